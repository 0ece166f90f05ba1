import calls { Seen }
import test_tabs { css }
import server/scenarios
import ./account { joined }
import ./answers
import ./main { play }
import ./meanings
import ./team { Team, small_valley }
import ./villages

with scenarios

test "the chart follows the order of the villages, and what's set aside" {
  play(() => {
    team = small_valley()
    expect team.chart()
      == ["Alp-Berg 1 of 3, 2 unknown", "Berg-Ried 2 of 3, 2 unknown", "Ried-See 0 of 0, 5 unknown"]
    team.eva.send(Server.villages.set_aside(team.id("Berg"), true))
    expect team.chart() == ["Alp-Ried 4 of 4, 1 unknown", "Ried-See 0 of 0, 5 unknown"]
    team.eva.send(Server.meanings.set_aside(team.id("ant"), true))
    expect team.chart() == ["Alp-Ried 3 of 3, 1 unknown", "Ried-See 0 of 0, 4 unknown"]

    order = ["Alp", "Berg", "Ried", "See"].map(name => team.id(name))
    team.eva.send(Server.villages.reorder(Seen.of(order), order.reversed()))
    expect team.chart() == ["See-Ried 0 of 0, 4 unknown", "Ried-Alp 3 of 3, 1 unknown"]
  })
}

test "a spelling that's already grouped counts as soon as it's recorded, and until it's withdrawn" {
  play(() => {
    team = small_valley()
    id = team.record("See", "butter", "Anke")
    expect team.chart()[2] == "Ried-See 1 of 1, 4 unknown"
    team.fritz.send(Server.answers.set_withdrawn(id, true))
    expect team.chart()[2] == "Ried-See 0 of 0, 5 unknown"
  })
}

test "a spelling is grouped on the chart however its spaces and accents were typed" {
  play(() => {
    team = small_valley()
    team.record("See", "butter", "anke")  // Case counts, so this one isn't grouped.
    expect team.chart()[2] == "Ried-See 0 of 0, 5 unknown"
    team.record("See", "butter", each("Anke ", "\u{a0}Anke", "Anka\u{0308}"))
    expect team.chart()[2] == "Ried-See 1 of 1, 4 unknown"
  })
}

test "a reader opens a boundary, and sees why each meaning does or doesn't count" with test_tabs {
  play(() => {
    (_, tab) = (small_valley(), joined("rita").open_tab("/"))
    tab.click("Berg and Ried: 2 of 3 differ")
    expect tab.is_visible("They differ on 2 of the 3 meanings that can be compared.")
    expect tab.texts(css("thead th")) == ["Meaning", "Berg", "Ried", "Why"]
    expect tab.texts(css(".spellings")) == ["Ankä", "Butter", "Uustag", "Früelig, (Ustig)"]
    expect tab.texts(css(".remark")) == [
      "Anke gives way to Butter",
      "Uustag gives way to Früelig. An ungrouped spelling may change that",
    ]

    tab.click("Shared (1)")
    expect tab.texts(css(".remark")) == ["Both have the word Böle"]
    tab.click("Not compared (2)")
    expect tab.texts(css(".gloss")) == ["ant", "girl"]
    expect tab.texts(css(".remark"))
      == ["No answer from Berg", "Not grouped yet for Berg. No answer from Ried"]

    tab.click("Up the valley")
    expect tab.texts(css(".gloss")) == ["spring"] and not tab.is_visible("Up the valley")
    for _ in 0..2 { tab.click("Down the valley") }
    expect tab.texts(css("h1")) == ["Ried – See"] and not tab.is_visible("Down the valley")
    expect tab.texts(css("[role=tab]")) == ["Different (0)", "Shared (0)", "Not compared (5)"]
  })
}

test "a link to a boundary that has gone says so" with test_tabs {
  play(() => {
    team = Team(["Alp", "Berg", "Ried"], [])
    tab = team.fritz.open_tab("/boundaries/{team.id("Alp")}/{team.id("Ried")}")
    expect tab.has_text(css("h1"), "That boundary isn't on the chart.")
  })
}

// ## Against a plain model
// survey.tests compares the chart with a fuller model, but on two meanings, and for up to 24 steps
// after a fixed set of answers. This begins with no answers, and takes any number. It has three
// meanings, so one boundary can have a difference, a shared word and a gap at once.

type OneOfThree = Int where 0 <= it < 3

data Said { village: OneOfThree, meaning: OneOfThree, spelling: OneOfThree, is_withdrawn: Bool }

// Each meaning groups the three spellings in its own way. A 0 leaves one ungrouped.
const word_numbers = [[1, 2, 3], [1, 1, 2], [2, 0, 1]]

fn words_in(history: [Said], village: Int, meaning: Int) -> List<Int> {
  said =
    history.filter(it => it.village == village and it.meaning == meaning and not it.is_withdrawn)
  said.map(it => word_numbers[meaning][it.spelling]).filter(word => word != 0)
}

fn expected_bar(history: [Said], upper: Int) -> Text {
  var different = 0, compared = 0
  for meaning in 0..3 {
    (above, below) = (words_in(history, upper, meaning), words_in(history, upper + 1, meaning))
    if above.is_empty() or below.is_empty() { continue }
    compared += 1
    if not above.any(word => below.has(word)) { different += 1 }
  }

  "v{upper}-v{upper + 1} {different} of {compared}, {3 - compared} unknown"
}

test "the chart matches a plain count, whatever is recorded" (history: List<Said>) {
  set_time_limit(2m)
  play(() => {
    team = Team(["v0", "v1", "v2"], ["m0", "m1", "m2"])
    for said in history {
      id = team.record("v{said.village}", "m{said.meaning}", "s{said.spelling}")
      word = word_numbers[said.meaning][said.spelling]
      if word != 0 {
        team.group("m{said.meaning}", "w{word}", ["s{said.spelling}"])
      }

      if said.is_withdrawn { team.fritz.send(Server.answers.set_withdrawn(id, true)) }
    }

    expect team.chart() == [expected_bar(history, 0), expected_bar(history, 1)]
  })
}
