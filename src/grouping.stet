// An editor's grouping of spellings into words. It's saved apart from the answers, so regrouping
// never touches what a fieldworker wrote down.
import calls { Seen }
import server/backend { User }
import ../share/answer_text
import ../share/naming
import ../share/words { Grouping }
import ./access
import ./facts
import ./meanings { ListedMeaning }
import ./rows { Entry }
import ./soundness { is_sound }
import ./state { State }
import ./villages

pub fn spelling_of(entry: Entry) -> Text { answer_text.as_compared(entry.spelling) }

pub fn counted_entries(db: State, meaning_id: Str) -> List<Entry> {
  claim every entry: Entry {
    result.has(entry) == (facts.counts(db, entry) and entry.asked.meaning_id == meaning_id)
  }

  answers = db.answers.all_with_key(it => it.meaning, meaning_id).values()
  prove every answer in answers { answer.entry.asked.meaning_id == meaning_id }
  prove every id: Text {
    if db.answers.row(id) is some(answer) and answer.entry.asked.meaning_id == meaning_id {
      answers.has(answer)
    }
  }

  answers.filter_map(answer => if answer.counts() { some(copy answer.entry) } else { none })
}

pub fn saved(db: State, meaning_id: Str) -> Grouping {
  claim every spelling: Text { result.get(spelling) == db.words.row((meaning_id, spelling)) }

  var grouping = Grouping()
  for row in db.words.all().under(meaning_id) {
    invariant every spelling: Text {
      grouping.get(spelling)
        == if _rest.rows_left().has((meaning_id, spelling)) {
          none
        } else {
          db.words.row((meaning_id, spelling))
        }
    }

    grouping[row.key().1] = row.value()
  }

  grouping
}

// ## The editor's queue

pub data Pile { key id: Text, gloss: Text, word_count: Int, ungrouped_count: Int }

export query piles(user: User, db: State) -> List<Pile> {
  access.permit(user, :editing)
  meanings.in_order(db)
    .filter(meaning => not meaning.is_set_aside)
    .map(meaning => pile(db, meaning))
}

fn pile(db: State, meaning: ListedMeaning) -> Pile {
  grouping = saved(db, meaning.id)
  spellings = counted_entries(db, meaning.id).map(spelling_of)
  Pile {
    id: meaning.id,
    gloss: meaning.wording.gloss,
    word_count: Set.of(grouping.values()).size,
    ungrouped_count: Set.of(spellings.filter(spelling => not grouping.has(spelling))).size,
  }
}

// ## One meaning's spellings

// `heard_in` is empty for a grouped spelling whose answers have all been withdrawn or set aside.
pub data Slip { key spelling: Text, heard_in: List<Text> }
pub data Board { meaning: ListedMeaning, slips: List<Slip>, grouping: Grouping }

export query board(user: User, db: State, id: Text) -> Board {
  access.permit(user, :editing)
  meaning = meanings.listed(id, meanings.find(db, id))
  (grouping, entries) = (saved(db, id), counted_entries(db, id))
  var places = Map<Text, List<Text>>()
  for village in villages.in_order(db) {
    for entry in entries {
      if entry.asked.village_id != village.id { continue }
      edit heard_in = places.get_or_insert(spelling_of(entry), [])
      if not heard_in.has(village.name) { heard_in.push(village.name) }
    }
  }

  for spelling, _ in grouping {
    if not places.has(spelling) { places[spelling] = [] }
  }

  Board {
    meaning,
    slips: places.map((spelling, heard_in) => Slip { spelling, heard_in }),
    grouping,
  }
}

// Replaces a meaning's grouping. `seen` is the one that the editor was looking at, so one editor
// can't undo another's work unawares.
export mutation regroup(
  user: User,
  edit db: State,
  id: Text,
  seen: Seen<Grouping>,
  next: Grouping,
) {
  access.permit(user, :editing)
  _ = meanings.find(db, id)
  current = saved(db, id)
  seen.check_unchanged(current, "These spellings have been regrouped meanwhile. Take another look.")
  save(edit db, id, next)
}

// Every grouping is saved through here.
pub fn save(edit db: State, id: Str, next: Grouping) {
  claim if succeeds and is_sound(old db) { is_sound(db) }
  claim if succeeds { soundness.adds_nothing_misleading(old db, db) }
  claim if succeeds {
    every key: (Text, Text) {
      db.words.row(key) == if key.0 == id { next.get(key.1) } else { (old db).words.row(key) }
    }
  }

  check_spellings(db, id, next)
  current = saved(db, id)
  check_new_words(current, next)
  for spelling, _ in current {
    invariant every key: (Text, Text) {
      db.words.row(key)
        == if key.0 == id and not next.has(key.1) and not _rest.has(key.1) {
          none
        } else {
          (old db).words.row(key)
        }
    }

    if not next.has(spelling) { db.words.remove((id, spelling)) }
  }

  for spelling, headword in next {
    invariant every key: (Text, Text) {
      db.words.row(key)
        == if key.0 == id and not _rest.has(key.1) {
          next.get(key.1)
        } else {
          (old db).words.row(key)
        }
    }

    db.words.put((id, spelling), headword)
  }
}

fn check_spellings(db: State, meaning_id: Str, grouping: Grouping) {
  claim if succeeds {
    every spelling, _ in grouping { soundness.was_recorded(db, meaning_id, spelling) }
  }

  answers = db.answers.all_with_key(it => it.meaning, meaning_id).values()
  prove every answer in answers { answer.entry.asked.meaning_id == meaning_id }
  prove every answer in answers {
    any id: Text { db.answers.row(id) == answer }
  }

  recorded = Set.of(answers.map(answer => spelling_of(answer.entry)))
  if grouping.any((spelling, _) => not recorded.has(spelling)) {
    fail calls.invalid("Only a spelling that a fieldworker has recorded can be grouped.")
  }
}

// Two words that look like one would show a difference that no reader could explain.
fn check_new_words(current: Grouping, next: Grouping) {
  claim if succeeds {
    every _, name in next {
      (any _, kept in current { kept == name })
        or (soundness.is_visible(name) and every _, other in next {
          other == name
            or (soundness.look_different(name, other)
              and soundness.differ_beyond_case(name, other)
              and soundness.differ_beyond_case(other, name))
        })
    }
  }

  keyed = next.values().map(name => (name, naming.key(name)))
  kept = Set.of(current.values())
  added = keyed.filter(((name, _)) => not kept.has(name))
  if added.any(((name, _)) => naming.is_blank(name)) {
    fail calls.invalid("Name the word. That name is blank.")
  }

  if added.any(((name, key)) => keyed.any(((other, its_key)) => its_key == key and other != name)) {
    fail calls.invalid("Two words can't have the same name. Merge them, or rename one.")
  }
}
