// How one meaning's spellings are grouped into words. The editor's page makes a change with these
// functions, and sends the server the grouping that results.
import unicode
import ./naming

// The name that an editor gives a word.
pub type Headword = Text
  where not unicode.trim(it).is_empty() and it.char_count() <= 100,
    "Name the word in up to 100 characters."

// The word that each grouped spelling belongs to. A word exists for as long as it has a spelling.
pub type Grouping = Map<Text, Headword>

// Puts a spelling in a word, or with none, takes it out of the one that it's in.
pub fn moved(take grouping: Grouping, spelling: Str, to: Headword?) -> Grouping {
  claim result.get(spelling) == to
  claim every other: Text {
    other == spelling or result.get(other) == (old grouping).get(other)
  }

  match to {
    some(headword) => grouping[spelling] = headword
    none => _ = grouping.swap_remove(spelling)
  }

  grouping
}

// If `to` is another word's headword, this merges the two.
pub fn renamed(grouping: Grouping, from: Str, to: Headword) -> Grouping {
  var next = copy grouping
  for spelling, headword in grouping {
    if headword == from { next[spelling] = to }
  }

  next
}

// Whether a reader would take this name for one of the words, other than `except`.
pub fn is_taken(grouping: Grouping, name: Str, except: Str? = none) -> Bool {
  wanted = naming.key(name)
  grouping.any((_, headword) => except != headword and naming.key(headword) == wanted)
}

// The word to put a spelling in, for it to be alone there. If that takes a new word, it's named
// after the spelling, with a number if another word has that name.
pub fn own_headword(grouping: Grouping, spelling: Str) -> Headword {
  claim every other, headword in grouping { other == spelling or headword != result }
  claim if grouping.get(spelling) is some(own)
      and every other, headword in grouping { other == spelling or headword != own } {
    result == own
  }

  if grouping.get(spelling) is some(current)
      and grouping.all((other, headword) => other == spelling or headword != current) {
    return current
  }

  // Only a survey that was saved earlier can have a blank spelling.
  stem = if naming.is_blank(spelling) { "Blank" } else { spelling.first_chars(80) }
  var name = Text(stem), number = 1
  while is_taken(grouping, name) {
    number += 1
    name = "{stem} ({number})"
  }

  Headword.of(name) else panic("the stem is never blank")
}
