// Names that a reader couldn't tell apart, and names and spellings that they couldn't see at all.
import test_tabs { css }
import server/scenarios
import ./answers { Heard }
import ./fieldwork
import ./grouping
import ./main { play }
import ./meanings
import ./rows { Wording }
import ./team { Team }

with scenarios

test "a meaning can't be listed again with other whitespace" {
  play(() => {
    team = Team([], ["apple core"])
    twin = Wording { gloss: each("apple  core", "apple\u{a0}core") }
    expect team.eva.send(Server.meanings.add(twin)) fails e and e.message.contains("already in")
    _ = team.eva.send(Server.meanings.add(Wording { gloss: "applecore" }))
  })
}

test "an invisible character doesn't make a second village, or a second word" {
  play(() => {
    var team = Team(["Au", "Ried"], ["butter"])
    expect team.add_village("Au\u{200b}") fails e and e.message.contains("already a village")
    expect team.rename("Ried", "Au\u{200b}") fails e and e.message.contains("already a village")

    for spelling in ["Anke", "Putter"] { team.record("Au", "butter", spelling) }
    team.group("butter", "Anke", ["Anke"])
    expect team.group("butter", "Anke\u{200b}", ["Putter"]) fails e
      and e.message.contains("same name")
  })
}

test "an invisible spelling doesn't fill a gap" with test_tabs {
  play(() => {
    team = Team(["Au"], ["apple core"])
    tab = team.fritz.open_tab("/fieldwork")
    tab.click("Record apple core in Au")
    tab.type("Spelling, as you heard it", "\u{200b}")
    tab.click("Save")
    expect team.fritz.send(Server.fieldwork.agenda(none, 1)).gap_count == 1
    expect tab.has_text(css("dialog"), "Write what you heard")
  })
}

test "nothing can be given a blank name, and no answer corrected to a blank" {
  play(() => {
    var team = Team(["Au"], ["butter"])
    (id, blank) = (team.record("Au", "butter", "Anke"), each("\u{200b}", " \u{ad}\u{7} \u{3164}"))
    expect team.add_village(blank) fails e and e.message.contains("is blank")
    expect team.rename("Au", blank) fails e and e.message.contains("is blank")
    expect team.add_meaning(Wording { gloss: blank }) fails e and e.message.contains("is blank")
    expect team.reword("butter", blank) fails e and e.message.contains("is blank")
    expect team.group("butter", blank, ["Anke"]) fails e and e.message.contains("is blank")
    expect team.fritz.send(Server.answers.correct(id, Heard { spelling: blank })) fails e
      and e.message.contains("is blank")
    expect team.fritz.send(Server.answers.mine()).map(it => it.is_withdrawn) == [false]
  })
}

test "other spellings are saved and compared with their invisible characters" {
  play(() => {
    team = Team(["Au"], ["butter"])
    spellings: List<Text> = ["Anke", "Anke\u{200b}", "An ke", "An  ke"]
    for spelling in spellings { team.record("Au", "butter", spelling) }
    slips = team.eva.send(Server.grouping.board(team.id("butter"))).slips
    expect slips.map(it => it.spelling) == spellings
  })
}
