// The word list, which has what every village says for every meaning.
import calls
import server/backend { User }
import ./access
import ./answers { ShownAnswer }
import ./compare { Form }
import ./earlier_names { EarlierNames }
import ./facts
import ./grouping
import ./meanings
import ./roles { Role }
import ./rows { Answer, Question, Wording }
import ./state { State }
import ./survey { Place, Scope, Survey }

pub data Cell { forms: List<Form>, differs_from_previous: Bool }
pub data ListedLine { key id: Text, wording: Wording, cells: List<Cell> }
pub data WordList { places: List<Place>, lines: List<ListedLine>, earlier: EarlierNames }

// Each cell has what its village says, and a line just where that village differs from the one
// above.
spec fn are_true_cells(db: State, places: [Place], meaning_id: Str, cells: [Cell]) -> Bool {
  cells.size == places.size and every at, cell in cells {
    facts.are_the_forms(db, places[at].id, meaning_id, cell.forms)
      and cell.differs_from_previous == has_line_above(db, places, meaning_id, at)
  }
}

spec fn has_line_above(db: State, places: [Place], meaning_id: Str, at: Int) -> Bool {
  at > 0 and facts.verdict(db, places[at - 1].id, places[at].id, meaning_id) is :different
}

export query whole(_: User, db: State) -> WordList {
  claim succeeds and facts.is_the_valley(db, result.places)
  claim succeeds and is_permutation(result.lines.map(line => line.id), facts.asked_ids(db))
  claim succeeds
    and every line in result.lines { are_true_cells(db, result.places, line.id, line.cells) }
  claim succeeds and every line in result.lines { facts.is_worded(db, line.id, line.wording) }
  claim succeeds and facts.are_the_earlier_names(db, result.places, result.earlier)

  Survey { places, lines } = Survey(db)
  listed =
    lines.map(line => ListedLine { id: line.id, wording: line.wording, cells: marked(line.cells) })
  prove every at in 0..lines.size {
    are_true_cells(db, places, lines[at].id, listed[at].cells)
  } by {
    facts.cells_give_the_verdicts(db, places, lines[at].id, lines[at].cells)
  }

  WordList { places, lines: listed, earlier: earlier_names.among(db, places) }
}

fn marked(cells: [List<Form>]) -> List<Cell> {
  claim result.size == cells.size
  claim every at, cell in result {
    cell.forms == cells[at]
      and cell.differs_from_previous
        == (at > 0 and compare.verdict(cells[at - 1], cells[at]) is :different)
  }

  List.filled_by(cells.size, at => Cell {
    forms: cells[at],
    differs_from_previous: at > 0 and compare.verdict(cells[at - 1], cells[at]) is :different,
  })
}

// ## The notes that the search looks in

pub data ListedNote {
  key answer_id: Text,
  village_id: Text,
  meaning_id: Text,
  spelling: Text,
  note: Text,
}

// These come oldest answer first, since ids sort by age. They may outweigh the list itself, so the
// page only gets them during a search.
export query notes(user: User, db: State, is_searching: Bool) -> List<ListedNote> {
  claim succeeds and every it in result { facts.is_true_note(db, it) }
  claim succeeds and every id: Text {
    (any it in result { it.answer_id == id })
      == (is_searching and user.role >= Role.fieldworker.rank() and facts.is_searched(db, id))
  }

  if not is_searching { return [] }
  scope = Scope(db, survey.compared_places(db))
  oldest_first = db.answers.all().to_list()
  prove every id: Text {
    if facts.is_searched(db, id) {
      any row in oldest_first { row.0 == id and scope.shows(row.1) }
    }
  }

  oldest_first.filter_map(((id, answer)) => {
    if scope.shows(answer) { listed_note(db, user, id, answer) } else { none }
  })
}

fn listed_note(db: State, user: User, answer_id: Str, answer: Answer) -> ListedNote? {
  Question { village_id, meaning_id, .. } = answer.entry.asked
  note = try access.field_note(db, user, answer_id)
  ListedNote { answer_id, village_id, meaning_id, spelling: answer.entry.spelling, note }
}

// ## One meaning

pub data SourcedForm { form: Form, answer: ShownAnswer }

// One village's standing answers, though a reader isn't sent those that are set aside. `question`
// has the names as they are now.
pub data Stop { question: Question, answers: List<SourcedForm>, differs_from_previous: Bool }

spec fn place_of(stop: Stop) -> Place {
  Place { id: stop.question.village_id, name: stop.question.village }
}

spec fn are_true_stops(db: State, meaning_id: Str, stops: [Stop]) -> Bool {
  places = stops.map(place_of)
  facts.is_the_valley(db, places) and every at, stop in stops {
    stop.differs_from_previous == has_line_above(db, places, meaning_id, at)
  }
}

spec fn is_not_set_aside(db: State, id: Str) -> Bool {
  db.answers.row(id) is some(answer) and answer.set_aside_by is none
}

pub data MeaningInFull { wording: Wording, stops: List<Stop> }

export query one(user: User, db: State, id: Text) -> MeaningInFull {
  claim if succeeds { are_true_stops(db, id, result.stops) }
  claim if succeeds { facts.is_worded(db, id, result.wording) }
  claim if succeeds and user.role <= Role.reader.rank() {
    every stop in result.stops {
      every it in stop.answers { is_not_set_aside(db, it.answer.id) }
    }
  }

  meaning = meanings.find(db, id)
  if meaning.is_set_aside {
    fail calls.not_found("An editor has set that meaning aside.")
  }

  stops = stops_for(db, id, meaning.wording, sourced_forms(db, user, id))
  MeaningInFull { wording: meaning.wording, stops }
}

fn stops_for(db: State, id: Str, wording: Wording, sourced: [SourcedForm]) -> List<Stop> {
  proved require db.meanings.row(id)?.is_set_aside == false
  claim are_true_stops(db, id, result)
  claim every stop in result {
    every it in stop.answers { sourced.has(it) }
  }

  places = survey.compared_places(db)
  forms = survey.cells_for(db, Scope(db, places), places, id)
  cells = marked(forms)
  stops = List.filled_by(places.size, at => Stop {
    question: places[at].question(id, wording),
    answers: sourced.filter(it => it.answer.asked.village_id == places[at].id),
    differs_from_previous: cells[at].differs_from_previous,
  })

  proof facts.cells_give_the_verdicts(db, places, id, forms)
  stops
}

fn sourced_forms(db: State, user: User, meaning_id: Str) -> List<SourcedForm> {
  words = grouping.saved(db, meaning_id)
  recorded = db.answers.all_with_key(it => it.meaning, meaning_id).to_list()
  visible = recorded.filter(((_, answer)) => access.may_see(user, answer))
  visible.map(((id, answer)) => SourcedForm {
    form: survey.form_of(answer.entry, words),
    answer: answers.shown(db, user, id, answer),
  })
}
