// What a reader can see of a name, whether it's a village's, a meaning's, a word's or a person's.
import unicode

// Two names are the same if they have the same key. This begins from `name_key`, so that whatever
// that takes for one name is one name here too.
pub fn key(name: Str) -> Text { unicode.name_key(as_seen(unicode.name_key(name))) }

pub fn is_blank(text: Str) -> Bool { text.char_list().all(c => c.is_space() or is_invisible(c)) }

// Drops what's invisible, and makes each run of whitespace one space.
fn as_seen(text: Str) -> Text {
  var seen = ""
  for c in text.chars {
    if c.is_space() {
      if not seen.ends_with(" ") { seen.push(' ') }
    } else if not is_invisible(c) {
      seen.push_char(c)
    }
  }

  seen
}

fn is_invisible(c: Char) -> Bool {
  unicode.category(c) is :control or unicode.is_default_ignorable(c)
}
