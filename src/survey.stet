// The answers that count as a grid, with a line for each meaning and a column for each village. The
// chart, the word list and the gaps are all worked out from it, so they can't disagree.
import ../share/words { Grouping }
import ./compare { Form }
import ./facts
import ./grouping
import ./meanings { Wording }
import ./rows { Entry, Question }
import ./state { State }
import ./villages

pub data Place { key id: Text, name: Text }

pub fn Place.question(self, meaning_id: Str, wording: Wording) -> Question {
  Question { village_id: @id, village: @name, meaning_id, gloss: wording.gloss }
}

// `cells` has each village's forms, in the order of the valley.
pub data Line { key id: Text, wording: Wording, cells: List<List<Form>> }

pub data Survey { places: List<Place>, lines: List<Line> }

// This leaves out the villages and meanings that are set aside.
pub fn Survey.new(db: State) -> Survey {
  claim facts.is_the_valley(db, result.places)
  claim is_permutation(result.lines.map(line => line.id), facts.asked_ids(db))
  claim every line in result.lines { facts.are_the_cells(db, result.places, line.id, line.cells) }
  claim every line in result.lines { facts.is_worded(db, line.id, line.wording) }

  places = compared_places(db)
  asked = meanings.in_order(db).filter(meaning => not meaning.is_set_aside)
  lines = asked.map(meaning => Line {
    id: meaning.id,
    wording: meaning.wording,
    cells: cells_for(db, places, meaning.id),
  })

  spec saved = db.meanings.entries().map(row => meanings.listed(row.0, row.1))
  proof permutation_filter(meanings.in_order(db), saved, meaning => not meaning.is_set_aside)
  Survey { places, lines }
}

pub fn compared_places(db: State) -> List<Place> {
  claim facts.is_the_valley(db, result)

  compared = villages.in_order(db).filter(village => not village.is_set_aside)
  compared.map(village => Place { id: village.id, name: village.name })
}

// A spelling that was recorded several times in a village is listed once. One sheet can give a
// village thousands, so they're gathered in a Set.
pub fn cells_for(db: State, places: [Place], meaning_id: Str) -> List<List<Form>> {
  claim facts.are_the_cells(db, places, meaning_id, result)

  grouped = grouping.saved(db, meaning_id)
  var by_village = Map<Text, Set<Form>>()
  entries = grouping.counted_entries(db, meaning_id)
  for done, entry in entries {
    invariant every id, forms in by_village {
      every form in forms { facts.says(db, id, meaning_id, form) }
    }

    invariant every earlier in entries[..done] {
      by_village.get(earlier.asked.village_id) is some(forms)
        and any form in forms { form.spelling == facts.spelling(earlier) }
    }

    form = form_of(entry, grouped)
    prove entries.has(entry)
    by_village.get_or_insert(entry.asked.village_id, Set()).add(form)
  }

  places.map(place => by_village.get(place.id)?.keys() else [])
}

pub fn form_of(entry: Entry, grouped: Grouping) -> Form {
  spelling = grouping.spelling_of(entry)
  Form { spelling, word: grouped.get(spelling) }
}
