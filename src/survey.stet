// Which answers the word list shows, and those answers as a grid, with a line for each meaning and
// a column for each village. The chart, the word list and the gaps are all worked out from the
// grid, so they can't disagree.
import ../share/words { Grouping }
import ./compare { Form }
import ./facts
import ./grouping
import ./meanings { ListedMeaning }
import ./rows { Answer, Entry, Question, Wording }
import ./state { State }
import ./villages

pub data Place { key id: Text, name: Text }

pub fn Place.question(self, meaning_id: Str, wording: Wording) -> Question {
  Question { village_id: @id, village: @name, meaning_id, gloss: wording.gloss }
}

// ## What's shown

pub fn compared_places(db: State) -> List<Place> {
  claim facts.is_the_valley(db, result)

  compared = villages.in_order(db).filter(village => not village.is_set_aside)
  compared.map(village => Place { id: village.id, name: village.name })
}

fn asked_meanings(db: State) -> List<ListedMeaning> {
  meanings.in_order(db).filter(meaning => not meaning.is_set_aside)
}

// The villages and the meanings that a screen has.
pub type Scope { village_ids: Set<Text>, meaning_ids: Set<Text> }

pub fn Scope.new(db: State, places: [Place]) -> Scope {
  claim every id: Text {
    result.village_ids.has(id) == any place in places { place.id == id }
  }

  claim every id: Text {
    result.meaning_ids.has(id) == (db.meanings.row(id)?.is_set_aside == false)
  }

  Scope {
    village_ids: Set.of(places.map(place => place.id)),
    meaning_ids: Set.of(asked_meanings(db).map(meaning => meaning.id)),
  }
}

// The grid, the CSV, the earlier names and the notes to search all ask here.
pub fn Scope.shows(self, answer: Answer) -> Bool {
  asked = answer.entry.asked
  answer.counts() and @village_ids.has(asked.village_id) and @meaning_ids.has(asked.meaning_id)
}

pub spec fn Scope.covers(self, places: [Place], meaning_id: Str) -> Bool {
  @meaning_ids.has(meaning_id) and every place in places { @village_ids.has(place.id) }
}

// These come oldest first, since ids sort by age.
pub fn shown_answers(db: State, scope: Scope, meaning_id: Str) -> List<Answer> {
  claim every answer: Answer {
    result.has(answer)
      == (answer.entry.asked.meaning_id == meaning_id
        and scope.shows(answer)
        and any id: Text { db.answers.row(id) == answer })
  }

  var answers = db.answers.all_with_key(it => it.meaning, meaning_id).values()
  prove every answer in answers { answer.entry.asked.meaning_id == meaning_id }
  prove every id: Text {
    if db.answers.row(id) is some(answer) and answer.entry.asked.meaning_id == meaning_id {
      answers.has(answer)
    }
  }

  answers.retain(answer => scope.shows(answer))
  answers
}

// ## The grid

// `cells` has each village's forms, in the order of the valley.
pub data Line { key id: Text, wording: Wording, cells: List<List<Form>> }

pub data Survey { places: List<Place>, lines: List<Line> }

// This leaves out the villages and meanings that are set aside.
pub fn Survey.new(db: State) -> Survey {
  claim facts.is_the_valley(db, result.places)
  claim is_permutation(result.lines.map(line => line.id), facts.asked_ids(db))
  claim every line in result.lines { facts.are_the_cells(db, result.places, line.id, line.cells) }
  claim every line in result.lines { facts.is_worded(db, line.id, line.wording) }

  places = compared_places(db)
  (scope, asked) = (Scope(db, places), asked_meanings(db))
  lines = asked.map(meaning => Line {
    id: meaning.id,
    wording: meaning.wording,
    cells: cells_for(db, scope, places, meaning.id),
  })

  spec saved = db.meanings.entries().map(row => meanings.listed(row.0, row.1))
  proof permutation_filter(meanings.in_order(db), saved, meaning => not meaning.is_set_aside)
  Survey { places, lines }
}

// A spelling that was recorded several times in a village is listed once. One sheet can give a
// village thousands, so they're gathered in a Set.
pub fn cells_for(db: State, scope: Scope, places: [Place], meaning_id: Str) -> List<List<Form>> {
  claim if scope.covers(places, meaning_id) { facts.are_the_cells(db, places, meaning_id, result) }

  grouped = grouping.saved(db, meaning_id)
  var by_village = Map<Text, Set<Form>>()
  answers = shown_answers(db, scope, meaning_id)
  for done, answer in answers {
    invariant every id, forms in by_village {
      every form in forms { facts.says(db, id, meaning_id, form) }
    }

    invariant every earlier in answers[..done] {
      by_village.get(earlier.entry.asked.village_id) is some(forms)
        and any form in forms { form.spelling == facts.spelling(earlier.entry) }
    }

    form = form_of(answer.entry, grouped)
    prove answers.has(answer)
    by_village.get_or_insert(answer.entry.asked.village_id, Set()).add(form)
  }

  places.map(place => by_village.get(place.id)?.keys() else [])
}

pub fn form_of(entry: Entry, grouped: Grouping) -> Form {
  spelling = grouping.spelling_of(entry)
  Form { spelling, word: grouped.get(spelling) }
}
