// What's always true of the saved rows. `State.rules` proves that every route keeps it true, and
// `State.invariants` checks it too, which covers rows that another release saved.
import unicode
import ../share/naming
import ./grouping
import ./state { State }

pub spec fn is_sound(db: State) -> Bool {
  questions_exist(db)
    and grouped_spellings_exist(db)
    and word_names_differ(db)
    and village_names_differ(db)
    and glosses_differ(db)
}

pub proof fn a_new_survey_is_sound() { claim is_sound(State {}) and notes_have_answers(State {}) }

pub spec fn questions_exist(db: State) -> Bool {
  every id: Text {
    if db.answers.row(id)?.entry.asked is some(asked) {
      db.villages.row(asked.village_id) is not none
        and db.meanings.row(asked.meaning_id) is not none
    }
  }
}

// Otherwise a new answer could find a note waiting for it.
pub spec fn notes_have_answers(db: State) -> Bool {
  every id: Text {
    db.field_notes.row(id) is none or db.answers.row(id) is not none
  }
}

spec fn grouped_spellings_exist(db: State) -> Bool {
  every key: (Text, Text) { db.words.row(key) is none or was_recorded(db, key.0, key.1) }
}

// A withdrawn answer counts here.
pub spec fn was_recorded(db: State, meaning_id: Str, spelling: Str) -> Bool {
  any id: Text {
    db.answers.row(id) is some(answer)
      and answer.entry.asked.meaning_id == meaning_id
      and is_typed_as(spelling, answer.entry.spelling)
  }
}

spec fn word_names_differ(db: State) -> Bool {
  every one: (Text, Text) {
    every other: (Text, Text) {
      if one.0 == other.0
          and db.words.row(one) is some(first)
          and db.words.row(other) is some(second) {
        first == second or differ_beyond_case(first, second)
      }
    }
  }
}

spec fn village_names_differ(db: State) -> Bool {
  every one: Text {
    every other: Text {
      if one != other
          and db.villages.row(one) is some(first)
          and db.villages.row(other) is some(second) {
        differ_beyond_case(first.name, second.name)
      }
    }
  }
}

spec fn glosses_differ(db: State) -> Bool {
  every one: Text {
    every other: Text {
      if one != other
          and db.meanings.row(one) is some(first)
          and db.meanings.row(other) is some(second) {
        differ_beyond_case(first.wording.gloss, second.wording.gloss)
      }
    }
  }
}

// These two say `returns` because a proof can't rule out that building a text runs out of memory.
spec fn is_typed_as(spelling: Str, typed: Str) -> Bool {
  opaque

  if unicode.trim(typed) returns trimmed and unicode.nfc(trimmed) returns normal {
    normal == spelling
  }
}

pub spec fn differ_beyond_case(first: Str, second: Str) -> Bool {
  opaque

  if unicode.name_key(first) returns one and unicode.name_key(second) returns other { one != other }
}

// ## New names
// A survey that was saved earlier may have look-alikes and blanks. So these only judge what a
// change adds, and a name that it leaves as it was can stay.

pub spec fn adds_nothing_misleading(before: State, after: State) -> Bool {
  new_villages_are_clear(before, after)
    and new_meanings_are_clear(before, after)
    and new_words_are_clear(before, after)
    and new_spellings_are_visible(before, after)
}

// The sample is loaded as many small changes in one.
pub proof fn two_changes_add_nothing_misleading(first: State, second: State, third: State) {
  require adds_nothing_misleading(first, second) and adds_nothing_misleading(second, third)
  claim adds_nothing_misleading(first, third)
}

spec fn new_villages_are_clear(before: State, after: State) -> Bool {
  every id: Text {
    if after.villages.row(id)?.name is some(name) and before.villages.row(id)?.name != name {
      is_visible(name) and every other_id: Text {
        if other_id != id and after.villages.row(other_id) is some(other) {
          look_different(name, other.name)
        }
      }
    }
  }
}

spec fn new_meanings_are_clear(before: State, after: State) -> Bool {
  every id: Text {
    if after.meanings.row(id)?.wording.gloss is some(gloss)
        and before.meanings.row(id)?.wording.gloss != gloss {
      is_visible(gloss) and every other_id: Text {
        if other_id != id and after.meanings.row(other_id) is some(other) {
          look_different(gloss, other.wording.gloss)
        }
      }
    }
  }
}

spec fn new_words_are_clear(before: State, after: State) -> Bool {
  every key: (Text, Text) {
    if after.words.row(key) is some(name) and not has_word(before, key.0, name) {
      is_visible(name) and every other_key: (Text, Text) {
        if other_key.0 == key.0 and after.words.row(other_key) is some(other) {
          other == name or look_different(name, other)
        }
      }
    }
  }
}

pub spec fn has_word(db: State, meaning_id: Str, name: Str) -> Bool {
  any key: (Text, Text) {
    key.0 == meaning_id and db.words.row(key) is some(word) and word == name
  }
}

spec fn new_spellings_are_visible(before: State, after: State) -> Bool {
  every id: Text {
    if after.answers.row(id)?.entry is some(entry) and before.answers.row(id)?.entry != entry {
      is_visible(entry.spelling)
    }
  }
}

pub spec fn is_visible(text: Str) -> Bool {
  opaque

  if naming.is_blank(text) returns is_blank { not is_blank }
}

pub spec fn look_different(first: Str, second: Str) -> Bool {
  opaque

  if naming.key(first) returns one and naming.key(second) returns other { one != other }
}

// The guard for a person's new name, in `State.rules`.
pub fn identifies(db: State, member_id: Str, name: Str) -> Bool {
  (everyone, wanted) = (db.names.all().to_list(), naming.key(name))
  not naming.is_blank(name)
    and everyone.all(((id, other)) => id == member_id or naming.key(other) != wanted)
}

// ## The guards for `State.invariants`

// Answers are never altered or deleted, so only a change to the words can break this.
pub fn groups_only_recorded(before: State, after: State) -> Bool {
  after.words.all_changes(
    before.words,
    (key, _, word) => word is none or is_recorded(after, key.0, key.1),
  )
}

fn is_recorded(db: State, meaning_id: Str, spelling: Str) -> Bool {
  answers = db.answers.all_with_key(it => it.meaning, meaning_id).values()
  answers.any(answer => grouping.spelling_of(answer.entry) == spelling)
}

pub fn keeps_words_apart(before: State, after: State) -> Bool {
  after.words.all_changes(
    before.words,
    (key, _, word) => word is not some(name) or stands_apart(after, key.0, name),
  )
}

fn stands_apart(db: State, meaning_id: Str, name: Str) -> Bool {
  (names, wanted) = (db.words.all().under(meaning_id).values(), unicode.name_key(name))
  names.all(other => other == name or unicode.name_key(other) != wanted)
}

pub fn keeps_villages_apart(before: State, after: State) -> Bool {
  has_no_new_name = after.villages.all_new_values(before.villages, it => it.name, _ => false)
  has_no_new_name
    or are_distinct(after.villages.all().map(row => row.read(it => unicode.name_key(it.name))))
}

pub fn keeps_meanings_apart(before: State, after: State) -> Bool {
  has_no_new_name =
    after.meanings.all_new_values(before.meanings, it => it.wording.gloss, _ => false)
  has_no_new_name
    or are_distinct(
      after.meanings.all().map(row => row.read(it => unicode.name_key(it.wording.gloss)))
    )
}

fn are_distinct(keys: [Text]) -> Bool { Set.of(keys).size == keys.size }
