// What fieldworkers write down. An answer is never edited: its author withdraws it, and records
// another.
import calls { Seen }
import server/backend { Tx, User }
import server/private_rows { Private }
import ../share/naming
import ./access
import ./account
import ./meanings
import ./roles { Role }
import ./rows { Answer, Entry, FieldNote, Question, Spelling }
import ./soundness { is_visible }
import ./state { State }
import ./villages

pub data Heard { spelling: Spelling, note: FieldNote = "" }

// `by` is the editor's name.
pub data SetAside { answer_id: Text, by: Text, reason: Text }

// `note` is empty for someone who may not read it.
pub data ShownAnswer {
  key id: Text,
  asked: Question,
  heard: Heard,
  author: Text,
  recorded_at: Moment,
  is_withdrawn: Bool,
  set_aside: SetAside?,
}

pub fn shown(db: State, user: User, id: Str, answer: Answer) -> ShownAnswer {
  ShownAnswer {
    id,
    asked: answer.entry.asked,
    heard: Heard { spelling: answer.entry.spelling, note: access.field_note(db, user, id) else "" },
    author: account.name_of(db, answer.entry.author_id),
    recorded_at: answer.entry.recorded_at,
    is_withdrawn: answer.is_withdrawn,
    set_aside: set_aside_of(db, user, id, answer),
  }
}

pub fn set_aside_of(db: State, user: User, id: Str, answer: Answer) -> SetAside? {
  by = account.name_of(db, try answer.set_aside_by)
  SetAside { answer_id: id, by, reason: try access.reason(db, user, id) }
}

// The user's own answers, newest first, including those that they've withdrawn.
export query mine(user: User, db: State) -> List<ShownAnswer> {
  access.permit(user, :fieldwork)
  newest_first = db.answers.all_with_key(it => it.author, user.id).reversed()
  newest_first.map(row => shown(db, user, row.key(), row.value()))
}

// `seen` is the question as the fieldworker saw it, so an answer can't land under a name that an
// editor has changed since. This returns the answer's id.
export mutation record(
  user: User,
  edit db: State,
  edit tx: Tx,
  seen: Seen<Question>,
  heard: Heard,
) -> Text {
  claim succeeds
    == (user.role >= Role.fieldworker.rank()
      and is_open(old db, seen.value)
      and is_visible(heard.spelling))
  claim if succeeds { is_new_answer(old db, db, result, seen.value, heard) }
  claim if succeeds { changes_only(old db, db, result, result) }

  access.permit(user, :fieldwork)
  asked = open_question(db, seen.value.village_id, seen.value.meaning_id)
  seen.check_unchanged(
    asked,
    "This question now reads “{asked.gloss}” in {asked.village}. Check that your answer still fits.",
  )
  write_down(edit db, edit tx, asked, heard)
}

// Withdraws an answer, and records another to the same question. This returns the new one's id.
export mutation correct(user: User, edit db: State, edit tx: Tx, id: Text, heard: Heard) -> Text {
  spec earlier = (old db).answers.row(id)
  claim succeeds
    == (is_own(earlier, user) and earlier?.is_withdrawn == false and is_visible(heard.spelling))
  claim if succeeds and earlier is some(it) {
    is_new_answer(old db, db, result, it.entry.asked, heard)
  }

  claim if succeeds { db.answers.row(id)?.is_withdrawn == true }
  claim if succeeds { changes_only(old db, db, id, result) }

  answer = access.own_answer(db, user, id)
  if answer.is_withdrawn {
    fail calls.invalid("You've already withdrawn or corrected that answer.")
  }

  db.answers.put(id, Answer { ..answer, is_withdrawn: true })
  write_down(edit db, edit tx, answer.entry.asked, heard)
}

export mutation set_withdrawn(user: User, edit db: State, id: Text, is_withdrawn: Bool) {
  claim succeeds == is_own((old db).answers.row(id), user)
  claim if succeeds { db.answers.row(id)?.is_withdrawn == is_withdrawn }
  claim if succeeds { db.answers.row(id)?.went_with_sheet == false }
  claim if succeeds { changes_only(old db, db, id, id) }

  db.answers.put(id, Answer {
    ..access.own_answer(db, user, id),
    is_withdrawn,
    went_with_sheet: false,
  })
}

pub fn open_question(db: State, village_id: Str, meaning_id: Str) -> Question {
  (village, meaning) = (villages.find(db, village_id), meanings.find(db, meaning_id))
  if village.is_set_aside { fail calls.invalid("An editor has set that village aside.") }
  if meaning.is_set_aside { fail calls.invalid("An editor has set that meaning aside.") }
  Question { village_id, village: village.name, meaning_id, gloss: meaning.wording.gloss }
}

pub fn write_down(edit db: State, edit tx: Tx, asked: Question, heard: Heard) -> Text {
  if naming.is_blank(heard.spelling) {
    fail calls.invalid("Write what you heard. That spelling is blank.", field: "spelling")
  }

  id = tx.new_id()
  entry = Entry { asked, spelling: heard.spelling, author_id: tx.user_id, recorded_at: tx.now }
  db.answers.insert(id, Answer { entry })
  if not heard.note.is_blank() { db.field_notes.insert(id, Private(tx.user_id, heard.note)) }
  id
}

// ## What the claims above mean

// The village and the meaning have these names now, and neither is set aside.
pub spec fn is_open(db: State, asked: Question) -> Bool {
  db.villages.row(asked.village_id) is some(village)
    and village.name == asked.village
    and not village.is_set_aside
    and db.meanings.row(asked.meaning_id) is some(meaning)
    and meaning.wording.gloss == asked.gloss
    and not meaning.is_set_aside
}

spec fn is_own(answer: Answer?, user: User) -> Bool {
  user.role >= Role.fieldworker.rank() and answer?.entry.author_id == user.id
}

// No other answer is added, withdrawn, restored, set aside or brought back.
pub spec fn changes_only(before: State, after: State, first: Str, second: Str) -> Bool {
  every id: Text {
    id == first or id == second or after.answers.row(id) == before.answers.row(id)
  }
}

// It counts, under that question, and is spelled exactly as it was typed.
spec fn is_new_answer(before: State, after: State, id: Str, asked: Question, heard: Heard) -> Bool {
  before.answers.row(id) is none
    and after.answers.row(id) is some(answer)
    and not answer.is_withdrawn
    and answer.set_aside_by is none
    and answer.entry.asked == asked
    and answer.entry.spelling == heard.spelling
}
