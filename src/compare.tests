const anke = Form { spelling: "Anke", word: "Anke" }
const ankae = Form { spelling: "Ankä", word: "Anke" }
const schmalz = Form { spelling: "Schmalz", word: "Schmalz" }
const butter = Form { spelling: "Putter", word: "Butter" }
const ungrouped = Form { spelling: "Aahe", word: none }

test "two spellings of one word are no difference, and two words are" {
  expect verdict([anke], [ankae]) is :same
  expect verdict([anke], [schmalz]) is :different
}

test "one shared word is enough, whatever else is said" {
  expect verdict([butter, anke], [schmalz, ankae]) is :same
  expect verdict([anke, ankae], [schmalz, butter]) is :different
}

test "a village with no grouped answer can't be compared, even on the same spelling" {
  expect verdict([], []) is :unknown
  expect verdict([anke], []) is :unknown
  expect verdict([ungrouped], [anke]) is :unknown
  expect verdict([ungrouped], [ungrouped]) is :unknown
}

test "an ungrouped answer changes nothing" (here: List<Form>, there: List<Form>) {
  expect verdict(here + [ungrouped], there + [ungrouped]) == verdict(here, there)
}

expect tally([:same, :different, :unknown, :same]) == Tally { different: 1, same: 2, unknown: 1 }
