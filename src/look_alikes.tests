// Names that a reader couldn't tell apart, and names and spellings that they couldn't see at all.
import calls { Edit }
import test_tabs { css }
import server/scenarios
import ./fieldwork
import ./main { play }
import ./meanings { Wording }
import ./team { Team }
import ./villages

with scenarios

test "a meaning can't be listed again with other whitespace" {
  play(() => {
    team = Team([], ["apple core"])
    twin = Wording { gloss: each("apple  core", "apple\u{a0}core") }
    expect team.eva.send(Server.meanings.add(twin)) fails e and e.message.contains("already in")
    _ = team.eva.send(Server.meanings.add(Wording { gloss: "applecore" }))
  })
}

test "an invisible character doesn't make a second village, or a second word" {
  play(() => {
    team = Team(["Au", "Ried"], ["butter"])
    expect team.eva.send(Server.villages.add("Au\u{200b}")) fails e
      and e.message.contains("already a village")
    expect team.eva.send(
      Server.villages.rename(team.id("Ried"), Edit.of("Ried", "Au\u{200b}"))
    ) fails e and e.message.contains("already a village")

    for spelling in ["Anke", "Putter"] { team.record("Au", "butter", spelling) }
    team.group("butter", "Anke", ["Anke"])
    expect team.group("butter", "Anke\u{200b}", ["Putter"]) fails e
      and e.message.contains("same name")
  })
}

test "an invisible spelling doesn't fill a gap" with test_tabs {
  play(() => {
    team = Team(["Au"], ["apple core"])
    tab = team.fritz.open_tab("/fieldwork")
    tab.click("Record apple core in Au")
    tab.type("Spelling, as you heard it", "\u{200b}")
    tab.click("Save")
    expect team.fritz.send(Server.fieldwork.agenda(none, 1)).gap_count == 1
    expect tab.has_text(css("dialog"), "Write what you heard")
  })
}
