// The rows that the server saves. A form shows the message that follows each `where`.
import unicode
import ../share/answer_text { max_note, max_spelling }
import ../share/naming
import ../share/topics { Topic }

pub type UserName = Text
  where not unicode.trim(it).is_empty() and it.char_count() <= 100,
    "Enter a name of up to 100 characters."

// ## Villages

pub type VillageName = Text
  where not unicode.trim(it).is_empty() and it.char_count() <= 60,
    "Enter a name of up to 60 characters."

// `position` counts from the head of the valley. A village that's set aside keeps its place and
// its answers, but isn't compared.
pub data Village { name: VillageName, position: Int, is_set_aside: Bool = false }

// ## Meanings

pub type Gloss = Text
  where not unicode.trim(it).is_empty() and it.char_count() <= 80,
    "Enter a meaning of up to 80 characters."

pub type GermanGloss = Text where it.char_count() <= 80, "Keep this to 80 characters."
pub type Prompt = Text where it.char_count() <= 300, "Keep this to 300 characters."

pub data Wording {
  gloss: Gloss,
  german: GermanGloss = "",
  topic: Topic = :other,
  prompt: Prompt = "",
}

// A meaning that's set aside keeps its answers, but isn't asked or compared.
pub data Meaning { wording: Wording, is_set_aside: Bool = false }

// ## Answers

pub type Spelling = Text
  where not unicode.trim(it).is_empty() and it.char_count() <= max_spelling,
    "Write what you heard, in up to 80 characters."

pub type FieldNote = Text where it.char_count() <= max_note, "Keep the note to 500 characters."

// An answer keeps the names that its village and its meaning had at the time. Otherwise an editor
// could change what it says by renaming them.
pub data Question { village_id: Text, village: Text, meaning_id: Text, gloss: Text }

// What a fieldworker wrote down, which never changes.
pub data Entry { asked: Question, spelling: Spelling, author_id: Text, recorded_at: Moment }

// An answer is standing unless its author has withdrawn it. A standing answer counts unless an
// editor has set it aside, and then `set_aside_by` is their id. `went_with_sheet` is true if it was
// withdrawn with its sheet, and its author hasn't changed it since.
pub data Answer {
  entry: Entry,
  is_withdrawn: Bool = false,
  set_aside_by: Text? = none,
  went_with_sheet: Bool = false,
}

pub fn Answer.counts(self) -> Bool { not @is_withdrawn and @set_aside_by is none }

pub type Reason = Text
  where not naming.is_blank(it) and it.char_count() <= 200, "Give a reason of up to 200 characters."

// ## Field sheets

// `answer_ids` are the answers that it added, in its order. Their corrections aren't among them.
pub data Sheet { recorded_at: Moment, answer_ids: List<Text> }
