// A reader tells a meaning's words apart by how their spellings look.
import test_tabs { BrowserTab, css }
import server/scenarios
import ./account { joined }
import ./main { play }
import ./team { Team, sheet_rows }

with scenarios, test_tabs

// `mark` is whatever shows beside the spelling.
data Look { color: Int, mark: Text }

// Each colored spelling on the screen, none of which may have a space.
fn looks(tab: BrowserTab) -> List<(Text, Look)> {
  var found = List<(Text, Look)>()
  for color in 0..8 {
    for text in tab.texts(css(".word-{color}")) {
      (spelling, mark) = text.cut(' ')
      found.push((spelling, Look { color, mark: mark else "" }))
    }
  }

  found
}

// `word_of` has each spelling that should be shown, and its word.
fn expect_alike_by_word(tab: BrowserTab, word_of: Map<Text, Text>) {
  shown = looks(tab)
  expect Set.of(shown.map(it => it.0)) == Set.of(word_of.keys())
  for (one, look) in shown {
    alike = shown.filter(it => it.1 == look).map(it => it.0)
    expect alike == shown.map(it => it.0).filter(other => word_of[other] == word_of[one])
  }
}

// Each village has one of these spellings for "apple core", grouped as that word.
fn apple_cores(word_of: Map<Text, Text>) -> Team {
  villages = word_of.keys().map(spelling => "{spelling}wil")
  team = Team(villages.map(it => it[..]), ["apple core"])
  for spelling, word in word_of {
    team.record("{spelling}wil", "apple core", spelling)
    team.group("apple core", word, [spelling])
  }

  team
}

test "a meaning's ninth word doesn't look like its first" {
  play(() => {
    words: List<Text> = [
      "Bütschgi", "Gigetschi", "Gröibschi", "Gürbsi", "Bätzi", "Urbsi", "Gäggi", "Huusi", "Murmutz",
    ]
    var word_of = Map.of(words, word => (word, word))
    word_of["Bitschgi"] = "Bütschgi"
    team = apple_cores(word_of)
    tab = joined("rita").open_tab("/words")
    expect_alike_by_word(tab, word_of)
    tab.click("apple core")
    expect_alike_by_word(tab, word_of)
    expect sheet_rows(team.eva).map(row => row.split(',').list()[4..6].join(","))
      == word_of.map((spelling, word) => "{spelling},{word}")
  })
}

test "of 20 words in 20 villages, no two look alike" {
  play(() => {
    word_of = Map.of(List.filled_by(20, n => "Wort{n}"), word => (word, word))
    tab = apple_cores(word_of).fritz.open_tab("/words")
    expect_alike_by_word(tab, word_of)
    tab.click("apple core")
    expect_alike_by_word(tab, word_of)
  })
}
