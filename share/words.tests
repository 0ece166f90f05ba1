fn butter() -> Grouping {
  var grouping = Grouping()
  for (spelling, headword) in [("Anke", "Anke"), ("Ankä", "Anke"), ("Schmaalz", "Schmalz")] {
    grouping[spelling] = headword
  }

  grouping
}

test "renaming a word takes all of its spellings along, and no others" {
  expect renamed(butter(), "Anke", "Anken").values() == ["Anken", "Anken", "Schmalz"]
  expect renamed(butter(), "Anke", "Schmalz").values() == ["Schmalz", "Schmalz", "Schmalz"]
}

test "a new word never takes the name of another" {
  expect own_headword(butter(), "Putter") == "Putter"
  expect own_headword(butter(), "anke") == "anke (2)"
  expect own_headword(butter(), "An\u{ad}ke") == "An\u{ad}ke (2)"
  expect own_headword(moved(butter(), "Anke", "Anke (2)"), "anke") == "anke (3)"
}

test "a new word is named after the whole of a long spelling" {
  spelling = "dr Chämifäger wo s Öpfelbütschgi übers Gärtlimüürli ghéit und drzue gjützet hät"
  expect own_headword(Grouping(), spelling) == spelling
}
