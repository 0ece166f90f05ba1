// Names that a reader couldn't tell apart, and names and spellings that they couldn't see at all.
import calls { Edit, Seen }
import test_tabs { css }
import server/scenarios
import ../share/words { Grouping }
import ./answers { Heard }
import ./fieldwork
import ./grouping
import ./main { play }
import ./meanings { Wording }
import ./team { Team }
import ./villages

with scenarios

test "a meaning can't be listed again with other whitespace" {
  play(() => {
    team = Team([], ["apple core"])
    twin = Wording { gloss: each("apple  core", "apple\u{a0}core") }
    expect team.eva.send(Server.meanings.add(twin)) fails e and e.message.contains("already in")
    _ = team.eva.send(Server.meanings.add(Wording { gloss: "applecore" }))
  })
}

test "an invisible character doesn't make a second village, or a second word" {
  play(() => {
    team = Team(["Au", "Ried"], ["butter"])
    expect team.eva.send(Server.villages.add("Au\u{200b}")) fails e
      and e.message.contains("already a village")
    expect team.eva.send(
      Server.villages.rename(team.id("Ried"), Edit.of("Ried", "Au\u{200b}"))
    ) fails e and e.message.contains("already a village")

    for spelling in ["Anke", "Putter"] { team.record("Au", "butter", spelling) }
    team.group("butter", "Anke", ["Anke"])
    expect team.group("butter", "Anke\u{200b}", ["Putter"]) fails e
      and e.message.contains("same name")
  })
}

test "an invisible spelling doesn't fill a gap" with test_tabs {
  play(() => {
    team = Team(["Au"], ["apple core"])
    tab = team.fritz.open_tab("/fieldwork")
    tab.click("Record apple core in Au")
    tab.type("Spelling, as you heard it", "\u{200b}")
    tab.click("Save")
    expect team.fritz.send(Server.fieldwork.agenda(none, 1)).gap_count == 1
    expect tab.has_text(css("dialog"), "Write what you heard")
  })
}

test "nothing can be given a blank name, and no answer corrected to a blank" {
  play(() => {
    (team, blank) = (Team(["Au"], ["butter"]), each("\u{200b}", " \u{ad}\u{7} \u{3164}"))
    id = team.record("Au", "butter", "Anke")
    rewording = Edit.of(Wording { gloss: "butter" }, Wording { gloss: blank })
    grouping = words.moved(Map(), "Anke", blank)
    for reply in [
      team.eva.post_call(Server.villages.add(blank)),
      team.eva.post_call(Server.villages.rename(team.id("Au"), Edit.of("Au", blank))),
      team.eva.post_call(Server.meanings.add(Wording { gloss: blank })),
      team.eva.post_call(Server.meanings.reword(team.id("butter"), rewording)),
      team.eva.post_call(Server.grouping.regroup(team.id("butter"), Seen.of(Grouping()), grouping)),
      team.fritz.post_call(Server.answers.correct(id, Heard { spelling: blank })),
    ] {
      expect reply.contains("is blank")
    }

    expect team.fritz.send(Server.answers.mine()).map(it => it.is_withdrawn) == [false]
  })
}

test "other spellings are saved and compared with their invisible characters" {
  play(() => {
    team = Team(["Au"], ["butter"])
    spellings: List<Text> = ["Anke", "Anke\u{200b}", "An ke", "An  ke"]
    for spelling in spellings { team.record("Au", "butter", spelling) }
    slips = team.eva.send(Server.grouping.board(team.id("butter"))).slips
    expect slips.map(it => it.spelling) == spellings
  })
}
