// Compares each village with the next.
part proofs/boundaries

import calls
import server/backend { User }
import ./compare { Form, Tally, Verdict }
import ./earlier_names { EarlierNames }
import ./facts
import ./state { State }
import ./survey { Place, Survey }

// What two villages say for one meaning.
pub data Contrast {
  key meaning_id: Text,
  gloss: Text,
  german: Text,
  upper: List<Form>,
  lower: List<Form>,
  verdict: Verdict,
}

fn contrasts(survey: Survey, upper: Int, lower: Int) -> List<Contrast> {
  survey.lines.map(line => Contrast {
    meaning_id: line.id,
    gloss: line.wording.gloss,
    german: line.wording.german,
    upper: line.cells[upper],
    lower: line.cells[lower],
    verdict: compare.verdict(line.cells[upper], line.cells[lower]),
  })
}

// `examples` are the first few meanings on which the two villages differ.
pub data Boundary { upper: Place, lower: Place, tally: Tally, examples: List<Contrast> }

const max_examples = 4

fn between(survey: Survey, upper: Int, lower: Int) -> Boundary {
  compared = contrasts(survey, upper, lower)
  var examples = compared.filter(contrast => contrast.verdict is :different)
  examples.truncate(max_examples)
  Boundary {
    upper: survey.places[upper],
    lower: survey.places[lower],
    tally: compare.tally(compared.map(contrast => contrast.verdict)),
    examples,
  }
}

// How many meanings get this verdict between a village and the next one down the valley.
pub spec fn count_below(survey: Survey, upper: Int, wanted: Verdict) -> Int {
  survey.lines.count(line => compare.verdict(line.cells[upper], line.cells[upper + 1]) == wanted)
}

pub fn along(survey: Survey) -> List<Boundary> {
  claim result.size == max(survey.places.size - 1, 0)
  claim every at, boundary in result {
    boundary.upper == survey.places[at] and boundary.lower == survey.places[at + 1]
  }

  claim every at, boundary in result {
    boundary.tally.different == count_below(survey, at, :different)
      and boundary.tally.same == count_below(survey, at, :same)
  }

  List.filled_by(max(survey.places.size - 1, 0), upper => between(survey, upper, upper + 1))
}

spec fn has_true_figures(db: State, boundary: Boundary) -> Bool {
  boundary.tally.different == facts.count(db, boundary.upper, boundary.lower, :different)
    and boundary.tally.same == facts.count(db, boundary.upper, boundary.lower, :same)
}

pub data Valley { places: List<Place>, meaning_count: Int, boundaries: List<Boundary> }

export query valley(_: User, db: State) -> Valley {
  claim succeeds and facts.is_the_valley(db, result.places)
  claim succeeds and result.boundaries.size == max(result.places.size - 1, 0)
  claim succeeds and every at, it in result.boundaries {
    it.upper == result.places[at] and it.lower == result.places[at + 1] and has_true_figures(db, it)
  }

  whole = Survey(db)
  proof grid_gives_the_counts(db, whole)
  Valley { places: whole.places, meaning_count: whole.lines.size, boundaries: along(whole) }
}

// `previous` and `next` are the villages beyond the boundary's own two.
pub data Evidence {
  boundary: Boundary,
  contrasts: List<Contrast>,
  earlier: EarlierNames,
  previous: Place?,
  next: Place?,
}

export query evidence(_: User, db: State, upper_id: Text, lower_id: Text) -> Evidence {
  claim if succeeds {
    result.boundary.upper.id == upper_id and result.boundary.lower.id == lower_id
  }

  claim if succeeds {
    db.villages.row(upper_id)?.name == result.boundary.upper.name
      and db.villages.row(lower_id)?.name == result.boundary.lower.name
  }

  claim if succeeds {
    every it in result.contrasts { db.meanings.row(it.meaning_id)?.wording.gloss == it.gloss }
  }

  claim if succeeds { has_true_figures(db, result.boundary) }
  claim if succeeds {
    result.boundary.tally.unknown == result.contrasts.count(it => it.verdict is :unknown)
  }

  claim if succeeds {
    is_permutation(result.contrasts.map(it => it.meaning_id), facts.asked_ids(db))
  }

  claim if succeeds {
    every it in result.contrasts {
      facts.are_the_forms(db, upper_id, it.meaning_id, it.upper)
        and facts.are_the_forms(db, lower_id, it.meaning_id, it.lower)
        and it.verdict == facts.verdict(db, upper_id, lower_id, it.meaning_id)
    }
  }

  claim if succeeds {
    facts.are_the_earlier_names(db, [result.boundary.upper, result.boundary.lower], result.earlier)
  }

  whole = Survey(db)
  upper = along(whole).find_where(it => it.upper.id == upper_id and it.lower.id == lower_id)
    else fail calls.not_found("That boundary isn't on the chart. The villages may have been moved.")

  proof grid_gives_the_counts(db, whole)
  prove every line in whole.lines {
    compare.verdict(line.cells[upper], line.cells[upper + 1])
      == facts.verdict(db, upper_id, lower_id, line.id)
  } by {
    facts.cells_give_the_verdicts(db, whole.places, line.id, line.cells)
  }

  prove contrasts(whole, upper, upper + 1).map(it => it.meaning_id)
    == whole.lines.map(line => line.id)
  Evidence {
    boundary: between(whole, upper, upper + 1),
    contrasts: contrasts(whole, upper, upper + 1),
    earlier: earlier_names.among(db, [whole.places[upper], whole.places[upper + 1]]),
    previous: whole.places.get(upper - 1),
    next: whole.places.get(upper + 2),
  }
}
