// What the claims about field sheets mean. This is written from the rules in README.md and
// NOTES.md, so the code that it judges mustn't call it.
import unicode
import server/private_rows
import ./answers
import ./rows { Answer, Entry }
import ./sheet_file { WrittenRow }
import ./sheet_preview { Content, Finding, PreviewRow }
import ./state { State }

pub spec fn note_of(db: State, id: Str) -> Str {
  stored = db.field_notes.row(id) else return ""
  stored.read(private_rows.read_as(stored.owner)) else ""
}

// ## Repeats

pub spec fn content_of_row(row: PreviewRow) -> Content {
  opaque

  Content {
    village_id: row.village.id,
    meaning_id: row.meaning.id,
    spelling: unicode.nfc(unicode.trim(row.spelling)),
    note: unicode.nfc(unicode.trim(row.note)),
  }
}

pub spec fn content_of_entry(entry: Entry, note: Str) -> Content {
  opaque

  Content {
    village_id: entry.asked.village_id,
    meaning_id: entry.asked.meaning_id,
    spelling: unicode.nfc(unicode.trim(entry.spelling)),
    note: unicode.nfc(unicode.trim(note)),
  }
}

pub spec fn is_own_answer(db: State, author_id: Str, content: Content, id: Str) -> Bool {
  db.answers.row(id)?.entry is some(entry)
    and entry.author_id == author_id
    and content_of_entry(entry, note_of(db, id)) == content
}

// This counts an answer that's withdrawn or set aside too.
pub spec fn is_in_notebook(db: State, author_id: Str, content: Content) -> Bool {
  any id: Text { is_own_answer(db, author_id, content, id) }
}

pub spec fn stands(db: State, author_id: Str, content: Content) -> Bool {
  any id: Text {
    is_own_answer(db, author_id, content, id) and db.answers.row(id)?.is_withdrawn == false
  }
}

pub spec fn counts(db: State, author_id: Str, content: Content) -> Bool {
  any id: Text {
    is_own_answer(db, author_id, content, id)
      and db.answers.row(id) is some(answer)
      and not answer.is_withdrawn
      and answer.set_aside_by is none
  }
}

// The finding has a lapse just if the author has answers that say this, and none of them counts.
pub spec fn tells_of_lapse(db: State, author_id: Str, content: Content, finding: Finding) -> Bool {
  if counts(db, author_id, content) or not is_in_notebook(db, author_id, content) {
    finding is not :lapsed_repeat(_)
  } else if stands(db, author_id, content) {
    finding is :lapsed_repeat(:set_aside)
  } else {
    finding is :lapsed_repeat(:withdrawn)
  }
}

pub spec fn is_repeat(db: State, author_id: Str, rows: [PreviewRow], at: Int) -> Bool {
  0 <= at < rows.size
    and (is_in_notebook(db, author_id, content_of_row(rows[at]))
      or any earlier in 0..at { content_of_row(rows[earlier]) == content_of_row(rows[at]) })
}

// ## Recording

pub spec fn is_as_written(row: PreviewRow, written: WrittenRow) -> Bool {
  row.number == written.number
    and row.spelling == written.spelling
    and if written.note.is_blank() { row.note == "" } else { row.note == written.note }
}

// The row has today's names, nothing of it is set aside, and its note would be kept as it's shown.
pub spec fn can_be_recorded(db: State, row: PreviewRow) -> Bool {
  row.question() is some(asked)
    and answers.is_open(db, asked)
    and (row.note == "" or not row.note.is_blank())
}

// Each row has become the answer whose id is in the same place, and no other answer has changed.
pub spec fn adds_just(
  before: State,
  after: State,
  author_id: Str,
  rows: [PreviewRow],
  ids: [Text],
) -> Bool {
  ids.size == rows.size
    and (every at in 0..ids.size {
      before.answers.row(ids[at]) is none and is_saved_as(after, author_id, rows[at], ids[at])
    })
    and (every at in 0..ids.size {
      every earlier in 0..at { ids[earlier] != ids[at] }
    })
    and every id: Text {
      ids.has(id)
        or (after.answers.row(id) == before.answers.row(id)
          and note_of(after, id) == note_of(before, id))
    }
}

spec fn is_saved_as(db: State, author_id: Str, row: PreviewRow, id: Str) -> Bool {
  db.answers.row(id) is some(answer)
    and not answer.is_withdrawn
    and answer.set_aside_by is none
    and answer.entry.author_id == author_id
    and row.question() == answer.entry.asked
    and answer.entry.spelling == row.spelling
    and note_of(db, id) == row.note
}

// No new answer says the same as another of its author's, whether that's old or new.
pub spec fn adds_no_repeat(before: State, after: State) -> Bool {
  every id: Text {
    every other_id: Text {
      if before.answers.row(id) is none
          and other_id != id
          and after.answers.row(id)?.entry is some(added)
          and after.answers.row(other_id)?.entry is some(other) {
        added.author_id != other.author_id
          or content_of_entry(added, note_of(after, id))
            != content_of_entry(other, note_of(after, other_id))
      }
    }
  }
}

// The rows that a preview calls new are unlike each other, and unlike all of the sender's answers.
pub spec fn are_all_new(db: State, author_id: Str, rows: [PreviewRow]) -> Bool {
  every at in 0..rows.size { not is_repeat(db, author_id, rows, at) }
}

pub proof fn new_rows_add_no_repeat(
  before: State,
  after: State,
  author_id: Str,
  rows: [PreviewRow],
  ids: [Text],
) {
  require are_all_new(before, author_id, rows) and adds_just(before, after, author_id, rows, ids)
  claim adds_no_repeat(before, after)

  prove every at in 0..ids.size {
    after.answers.row(ids[at])?.entry is some(entry)
      and entry.author_id == author_id
      and content_of_entry(entry, note_of(after, ids[at])) == content_of_row(rows[at])
  }
}

// ## Taking a mistake back

pub spec fn is_from(db: State, author_id: Str, sheet_id: Str, answer_id: Str) -> Bool {
  db.sheets.row((author_id, sheet_id)) is some(sheet) and sheet.answer_ids.has(answer_id)
}

pub spec fn once_withdrawn(answer: Answer?) -> Answer? {
  if answer is some(it) and not it.is_withdrawn {
    Answer { ..it, is_withdrawn: true, went_with_sheet: true }
  } else {
    answer
  }
}

pub spec fn once_restored(answer: Answer?) -> Answer? {
  if answer is some(it) and it.went_with_sheet {
    Answer { ..it, is_withdrawn: false, went_with_sheet: false }
  } else {
    answer
  }
}
