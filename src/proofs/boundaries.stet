// Counting along the grid gives the same figures as counting over the saved rows.
part of boundaries

proof fn grid_gives_the_counts(db: State, survey: Survey) {
  require is_permutation(survey.lines.map(line => line.id), facts.asked_ids(db))
  require every line in survey.lines { facts.are_the_cells(db, survey.places, line.id, line.cells) }
  claim every at in 0..survey.places.size - 1 {
    (upper, lower) = (survey.places[at], survey.places[at + 1])
    count_below(survey, at, :different) == facts.count(db, upper, lower, :different)
      and count_below(survey, at, :same) == facts.count(db, upper, lower, :same)
  } by {
    counts_agree(db, survey, at, :different)
    counts_agree(db, survey, at, :same)  // The same reasoning gives both figures.
  }
}

proof fn counts_agree(db: State, survey: Survey, at: Int, wanted: Verdict) {
  require is_permutation(survey.lines.map(line => line.id), facts.asked_ids(db))
  require every line in survey.lines { facts.are_the_cells(db, survey.places, line.id, line.cells) }
  require 0 <= at < survey.places.size - 1
  claim count_below(survey, at, wanted)
    == facts.count(db, survey.places[at], survey.places[at + 1], wanted)

  (upper, lower) = (survey.places[at].id, survey.places[at + 1].id)
  prove every line in survey.lines {
    compare.verdict(line.cells[at], line.cells[at + 1]) == facts.verdict(db, upper, lower, line.id)
  } by {
    facts.cells_give_the_verdicts(db, survey.places, line.id, line.cells)
  }

  prove count_below(survey, at, wanted)
    == survey.lines.map(line => line.id).count(id => facts.verdict(db, upper, lower, id) == wanted)
}
