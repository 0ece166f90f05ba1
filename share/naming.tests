table Space   | text: Str {
  plain       | " "
  no_break    | "\u{a0}"
  tab         | "\t"
  next_line   | "\u{85}"
  ideographic | "\u{3000}"
}

table Invisible      | text: Str {
  zero_width_space   | "\u{200b}"
  soft_hyphen        | "\u{ad}"
  byte_order_mark    | "\u{feff}"
  right_to_left      | "\u{202e}"
  grapheme_joiner    | "\u{34f}"
  hangul_filler      | "\u{3164}"
  variation_selector | "\u{fe0f}"
  tag                | "\u{e0041}"
  null               | "\u{0}"
  unit_separator     | "\u{1f}"
  delete             | "\u{7f}"
}

fn joined(unseen: [Invisible]) -> Text { unseen.map(it => it.text).join("") }

test "a name is the same whatever its whitespace, and whatever is hidden in it" (
  first: Space,
  more: List<(Invisible, Space)>,
  unseen: List<Invisible>,
) {
  hidden = joined(unseen)
  gap = "{first.text}{more.map(it => "{it.0.text}{it.1.text}").join("")}"
  expect key("{hidden}{gap}O{hidden}\u{308}PFEL{gap}{hidden}Bätzi{gap}{hidden}")
    == key("öpfel bätzi")
  expect key("öpfel{hidden}bätzi") != key("öpfel{gap}bätzi")
  expect is_blank("{hidden}{gap}{hidden}") and is_blank(hidden)
  expect not is_blank("{hidden}ə{gap}")
}

test "letters that only resemble each other, and accents, stay different" {
  expect key("Au") != key(each("\u{391}u", "\u{410}u", "\u{ff21}u", "Äu", "A u"))
}

test "a name is blank just when it's the same as no name at all" (name: Text) {
  expect is_blank(name) == (key(name) == "")
}
