// The word list, which has what every village says for every meaning.
import calls
import server/backend { User }
import ./answers { Question, ShownAnswer }
import ./compare { Form }
import ./grouping
import ./meanings { Wording }
import ./state { State }
import ./survey { Place, Survey }

pub data Cell { forms: List<Form>, differs_from_previous: Bool }
pub data ListedLine { key id: Text, wording: Wording, cells: List<Cell> }
pub data WordList { places: List<Place>, lines: List<ListedLine> }

export query whole(_: User, db: State) -> WordList {
  Survey { places, lines } = Survey(db)
  listed =
    lines.map(line => ListedLine { id: line.id, wording: line.wording, cells: marked(line.cells) })
  WordList { places, lines: listed }
}

fn marked(cells: [List<Form>]) -> List<Cell> {
  List.filled_by(cells.size, at => Cell {
    forms: cells[at],
    differs_from_previous: at > 0 and compare.verdict(cells[at - 1], cells[at]) is :different,
  })
}

// ## One meaning

pub data SourcedForm { form: Form, answer: ShownAnswer }

// One village's standing answers. `question` has the names as they are now.
pub data Stop { question: Question, answers: List<SourcedForm>, differs_from_previous: Bool }

pub data MeaningInFull { wording: Wording, stops: List<Stop> }

export query one(user: User, db: State, id: Text) -> MeaningInFull {
  meaning = meanings.find(db, id)
  if meaning.is_set_aside {
    fail calls.not_found("An editor has set that meaning aside.")
  }

  places = survey.compared_places(db)
  (cells, sourced) = (marked(survey.cells_for(db, places, id)), sourced_forms(db, user, id))
  var stops = List<Stop>()
  for at, place in places {
    stops.push(Stop {
      question: place.question(id, meaning.wording),
      answers: sourced.filter(it => it.answer.asked.village_id == place.id),
      differs_from_previous: cells[at].differs_from_previous,
    })
  }

  MeaningInFull { wording: meaning.wording, stops }
}

fn sourced_forms(db: State, user: User, meaning_id: Str) -> List<SourcedForm> {
  words = grouping.saved(db, meaning_id)
  var sourced = List<SourcedForm>()
  for (id, answer) in db.answers.all_with_key(it => it.meaning, meaning_id).to_list() {
    if answer.is_withdrawn { continue }
    form = survey.form_of(answer.entry, words)
    sourced.push(SourcedForm { form, answer: answers.shown(db, user, id, answer) })
  }

  sourced
}
