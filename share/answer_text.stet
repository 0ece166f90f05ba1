// The two texts that a fieldworker writes for an answer, which are its spelling and its note.
import unicode

// Two spellings, or two notes, are the same if they differ only in what nobody can see: the spaces
// around them, or whether an accent was typed apart from its letter. Case counts, as it may mark a
// sound.
pub fn as_compared(written: Str) -> Text { unicode.nfc(unicode.trim(written)) }
