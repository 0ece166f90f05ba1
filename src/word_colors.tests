// A reader tells a meaning's words apart by how their spellings look.
import test_tabs { BrowserTab, css }
import server/scenarios
import ./account { joined }
import ./asides
import ./main { play }
import ./team { Team, answer_id, csv_rows, send_sheet }

with scenarios, test_tabs

// `mark` is whatever shows beside the spelling.
data Look { color: Int, mark: Text }

// Each colored spelling on the screen, none of which may have a space.
fn looks(tab: BrowserTab) -> List<(Text, Look)> {
  var found = List<(Text, Look)>()
  for color in 0..8 {
    for text in tab.texts(css(".word-{color}")) {
      (spelling, mark) = text.cut(' ')
      found.push((spelling, Look { color, mark: mark else "" }))
    }
  }

  found
}

// `word_of` has each spelling that should be shown, and its word.
fn expect_alike_by_word(tab: BrowserTab, word_of: Map<Text, Text>) {
  shown = looks(tab)
  expect Set.of(shown.map(it => it.0)) == Set.of(word_of.keys())
  for (one, look) in shown {
    alike = shown.filter(it => it.1 == look).map(it => it.0)
    expect alike == shown.map(it => it.0).filter(other => word_of[other] == word_of[one])
  }
}

// Each village has one of these spellings for "apple core", grouped as that word.
fn apple_cores(word_of: Map<Text, Text>) -> Team {
  villages = word_of.keys().map(spelling => "{spelling}wil")
  team = Team(villages.map(it => it[..]), ["apple core"])
  for spelling, word in word_of {
    team.record("{spelling}wil", "apple core", spelling)
    team.group("apple core", word, [spelling])
  }

  team
}

test "a meaning's ninth word doesn't look like its first" {
  play(() => {
    words: List<Text> = [
      "Bütschgi", "Gigetschi", "Gröibschi", "Gürbsi", "Bätzi", "Urbsi", "Gäggi", "Huusi", "Murmutz",
    ]
    var word_of = Map.of(words, word => (word, word))
    word_of["Bitschgi"] = "Bütschgi"
    team = apple_cores(word_of)
    tab = joined("rita").open_tab("/words")
    expect_alike_by_word(tab, word_of)
    tab.click("apple core")
    expect_alike_by_word(tab, word_of)
    expect csv_rows(team.eva).map(row => row.split(',').list()[4..6].join(","))
      == word_of.map((spelling, word) => "{spelling},{word}")
  })
}

test "of 20 words in 20 villages, no two look alike" {
  play(() => {
    word_of = Map.of(List.filled_by(20, n => "Wort{n}"), word => (word, word))
    tab = apple_cores(word_of).fritz.open_tab("/words")
    expect_alike_by_word(tab, word_of)
    tab.click("apple core")
    expect_alike_by_word(tab, word_of)
  })
}

test "setting a ninth word's answer aside ends the numbers, except on the board" {
  play(() => {
    team = Team(["Au", "Ried"], ["butter", "child"])
    words = List.filled_by(9, n => "W{n + 1}")
    for word in words {
      team.record("Au", "butter", word)
      team.group("butter", word, [word])
    }

    tab = team.eva.open_tab("/words")
    expect tab.texts(css(".word-chip")) == List.filled_by(9, n => "{words[n]} {n + 1}")
    expect tab.has_text(css("hgroup"), "circled number")

    team.eva.send(Server.asides.set_aside(answer_id(team.fritz, "W1"), "Unsure"))
    tab.reload()
    expect tab.texts(css(".word-chip")) == words[1..] and tab.texts(css(".word-0")) == ["W2"]
    expect not tab.has_text(css("hgroup"), "number")
    tab.click("butter")
    expect tab.texts(css(".word-chip")) == words[1..] and tab.texts(css(".spelling")) == words
    tab.click("Group the spellings")
    expect tab.texts(css("h2 .word-chip")) == List.filled_by(9, n => "{words[(n + 1) % 9]} {n + 1}")
  })
}

type WordCount = Int where 1 <= it <= 40
type VillageNumber = Int where 0 <= it < 3

// Each is a further spelling of a word, in some village.
type Variants = List<(VillageNumber, u8)> where it.size <= 12

fn expect_words_told_apart(word_count: Int, variants: [(VillageNumber, u8)]) {
  play(() => {
    team = Team(["V0", "V1", "V2"], ["apple core", "butter"])
    var word_of = Map<Text, Text>(), sheet = "Village;Meaning;Spelling\n"
    said = List.filled_by(word_count, n => (n % 3, n))
      + variants.map(((village, word)) => (Int(village), Int(word) % word_count))
    for at, (village, word) in said {
      word_of["S{at}"] = "S{word}"
      sheet.add("V{village};apple core;S{at}\n")
    }

    send_sheet(team.fritz, sheet)
    for word in Set.of(word_of.values()) {
      team.group(
        "apple core",
        word,
        word_of.keys().filter(it => word_of[it] == word).map(it => it[..]),
      )
    }

    tab = team.eva.open_tab("/words")
    expect tab.has_text(css("hgroup"), "number") == (word_count > 8)
    expect_alike_by_word(tab, word_of)
    in_list = Set.of(looks(tab))
    expect word_count > 8 or looks(tab).all(it => it.1.mark == "")
    tab.click("apple core")
    expect Set.of(looks(tab)) == in_list
    tab.click("Group the spellings")
    expect_alike_by_word(tab, Map.of(word_of.values(), word => (word, word)))
  })
}

test "on every screen, two spellings look alike just if they're one word" (
  word_count: WordCount,
  variants: Variants,
) {
  set_time_limit(5m)
  expect_words_told_apart(word_count, variants)
}

test "eight words have just their colors, and more have marks, which the word list explains" {
  set_time_limit(2m)
  expect_words_told_apart(each(8, 9, 17), [(2, 0), (0, 8), (0, 7)])
}
