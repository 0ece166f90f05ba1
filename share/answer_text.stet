// The two texts that a fieldworker writes for an answer, which are its spelling and its note.
import unicode

// These count characters as they were typed. The message of a `where` can't have a hole, so those
// in src/rows.stet spell them out.
pub const max_spelling = 80
pub const max_note = 500

// Two spellings, or two notes, are the same if they differ only in what nobody can see: the spaces
// around them, or whether an accent was typed apart from its letter. Case counts, as it may mark a
// sound.
pub fn as_compared(written: Str) -> Text { unicode.nfc(unicode.trim(written)) }
