import tasks
import test_tabs { css }
import server/scenarios { anonymous, kill, start, wait }
import ./account { joined, signed_in }
import ./main { play }
import ./people { invited }
import ./team { Team }
import ./word_list

with scenarios

test "a spelling is kept exactly as it was typed, and saved once through a restart" {
  play(() => {
    team = Team(["Au"], ["butter"])
    heard = Heard { spelling: " A\u{0300}ŋkχə  ", note: "Rosa, 81" }
    recording = Server.answers.record(team.question("Au", "butter"), heard)
    same_call = team.fritz.with_header("idempotency-key", "k1")
    _ = same_call.send(recording)
    kill()
    start([])
    _ = same_call.send(recording)
    expect team.fritz.send(Server.answers.mine()).map(answer => answer.heard) == [heard]
  })
}

test "a reader or a visitor can't record an answer" {
  play(() => {
    team = Team(["Au"], ["butter"])
    recording = Server.answers.record(team.question("Au", "butter"), Heard { spelling: "Anke" })
    expect joined("rita").send(recording) fails e and e.kind is :forbidden
    expect anonymous().send(recording) fails e and e.kind is :signed_out
  })
}

test "not even an editor or an admin can correct or withdraw someone else's answer" {
  play(() => {
    team = Team(["Au"], ["butter"])
    id = team.record("Au", "butter", "Anke")
    for other in [copy team.eva, signed_in("admin"), copy team.flora] {
      expect other.send(Server.answers.correct(id, Heard { spelling: "Butter" })) fails e
        and e.kind is :forbidden
      expect other.send(Server.answers.set_withdrawn(id, true)) fails e and e.kind is :forbidden
      expect other.send(Server.answers.mine()).is_empty()
    }
  })
}

test "of two corrections at once, one is saved, and the first spelling is kept" {
  play(() => {
    team = Team(["Au"], ["butter"])
    id = team.record("Au", "butter", "Ankr")
    simulate(only: [], () => {
      correcting = Server.answers.correct(id, Heard { spelling: "Anke" })
      replies = tasks.map_index(2, _ => team.fritz.post_call(correcting))
      expect replies.count(reply => reply.status() == 200) == 1
    })

    [newer, older] = team.fritz.send(Server.answers.mine()) else panic("not two answers")
    expect newer.heard.spelling == "Anke" and not newer.is_withdrawn
    expect older.heard.spelling == "Ankr" and older.is_withdrawn
  })
}

test "an answer is refused if its question has been reworded or set aside meanwhile" {
  play(() => {
    var team = Team(["Au", "Ried"], ["butter", "ant", "bee"])
    team.reword("butter", "cream")
    expect team.record("Au", "butter", "Anke") fails e and e.message.contains("now reads “cream”")
    team.eva.send(Server.meanings.set_aside(team.id("ant"), true))
    expect team.record("Au", "ant", "Ameisi") fails e and e.message.contains("that meaning aside")
    team.eva.send(Server.villages.set_aside(team.id("Ried"), true))
    expect team.record("Ried", "bee", "Biili") fails e and e.message.contains("that village aside")
  })
}

test "an answer can be corrected after its village and its meaning are set aside" {
  play(() => {
    team = Team(["Au"], ["butter"])
    id = team.record("Au", "butter", "Ankr")
    team.eva.send(Server.villages.set_aside(team.id("Au"), true))
    team.eva.send(Server.meanings.set_aside(team.id("butter"), true))
    _ = team.fritz.send(Server.answers.correct(id, Heard { spelling: "Anke" }))
    notebook = team.fritz.send(Server.answers.mine())
    expect notebook.map(it => it.heard.spelling) == ["Anke", "Ankr"]
    expect notebook.map(it => it.is_withdrawn) == [false, true]
  })
}

test "a correction keeps the names under which its question was asked" {
  play(() => {
    var team = Team(["Au"], ["butter"])
    id = team.record("Au", "butter", "Ankr")
    team.rename("Au", "Ried")
    team.reword("butter", "cream")
    _ = team.fritz.send(Server.answers.correct(id, Heard { spelling: "Anke" }))
    asked = team.question("Au", "butter").value
    expect team.fritz.send(Server.answers.mine()).map(it => it.asked) == [asked, asked]
  })
}

test "a correction has its own note, and the first answer keeps the one that it had" {
  play(() => {
    team = Team(["Au"], ["butter"])
    (id, note) = (team.record("Au", "butter", "Ankr", note: "Rosa, 81"), each("", "Rosa, 82"))
    _ = team.fritz.send(Server.answers.correct(id, Heard { spelling: "Anke", note }))
    [newer, older] = team.fritz.send(Server.answers.mine()) else panic("not two answers")
    expect newer.heard.note == note and older.heard.note == "Rosa, 81"
  })
}

test "a fieldworker who is made a reader loses even their own notes, and their answers stay" {
  play(() => {
    (team, (flo, flo_id)) = (Team(["Au"], ["butter"]), invited("flo", :fieldworker))
    id = team.record("Au", "butter", "Anke", note: "Rosa, 81", by: flo)
    signed_in("admin").send(Server.people.set_role(flo_id, :reader))
    reader = signed_in("flo")
    expect reader.send(Server.answers.mine()) fails e and e.kind is :forbidden
    expect reader.send(Server.answers.set_withdrawn(id, true)) fails e and e.kind is :forbidden
    shown = reader.send(Server.word_list.one(team.id("butter"))).stops[0].answers
    expect shown.map(it => it.answer.heard) == [Heard { spelling: "Anke" }]
    expect not flo.post_call(Server.word_list.one(team.id("butter"))).contains("Rosa")
  })
}

test "a village or a meaning can't be deleted once it has an answer, even a withdrawn one" {
  play(() => {
    team = Team(["Au"], ["butter"])
    village = Seen.of(team.eva.send(Server.villages.list())[0])
    meaning = Seen.of(team.eva.send(Server.meanings.list())[0])
    team.fritz.send(Server.answers.set_withdrawn(team.record("Au", "butter", "Anke"), true))
    expect team.eva.send(Server.villages.delete(village)) fails e and e.message.contains("aside")
    expect team.eva.send(Server.meanings.delete(meaning)) fails e and e.message.contains("aside")
  })
}

// ## Through the page

const spelling_field = "Spelling, as you heard it"

test "a fieldworker records an answer once, whatever the network does" with test_tabs {
  set_time_limit(2m)
  play(() => {
    team = Team(["Au", "Ried"], ["butter"])
    tab = team.fritz.open_tab("/words/{team.id("butter")}")
    tab.click("Record in Ried")
    tab.type(spelling_field, "\u{a0}")
    tab.click("Save")
    expect tab.is_visible("Write what you heard, in up to 80 characters.")

    tab.type(spelling_field, "Anke")
    tab.type(css("textarea"), "Rosa, 81")
    tab.set_network(each(:lost_request(1), :lost_reply(1), :repeat(5s)))
    tab.click("Save")
    wait(45s)
    [answer] = team.fritz.send(Server.answers.mine()) else panic("not one answer")
    expect answer.asked.village == "Ried"
      and answer.heard == Heard { spelling: "Anke", note: "Rosa, 81" }
    expect tab.texts(css(".spelling")) == ["(Anke)"] and not tab.is_visible("Save")
    expect not joined("rita").open_tab(tab.address()).is_visible("Record in Ried")
  })
}

test "a tap beside the form doesn't throw away an answer" with test_tabs {
  set_time_limit(2m)
  play(() => {
    team = Team(["Au"], ["butter"])
    tab = team.fritz.open_tab("/fieldwork")
    tab.click("Record butter in Au")
    tab.type(spelling_field, "Anke")
    tab.type(css("textarea"), "Rosa, 81")
    tab.point_at(css("dialog"), -40.0, 20.0)
    tab.pointer_down()
    tab.pointer_up()
    expect tab.is_visible("Save")
    tab.click("Save")
    expect team.fritz.send(Server.answers.mine()).map(answer => answer.heard)
      == [Heard { spelling: "Anke", note: "Rosa, 81" }]
  })
}

test "a special letter goes in at the caret" with test_tabs {
  set_time_limit(2m)
  play(() => {
    team = Team(["Au"], ["butter"])
    tab = team.fritz.open_tab("/words/{team.id("butter")}")
    tab.click("Record in Au")
    tab.type(spelling_field, "Äe")
    tab.press("arrowleft")
    for letter in ["ŋ", "χ"] { tab.click(letter) }
    tab.press("end")
    tab.click("ː")
    expect tab.value(spelling_field) == "Äŋχeː" and tab.is_focused(spelling_field)
  })
}

test "a fieldworker corrects, withdraws and restores answers in their notebook" with test_tabs {
  play(() => {
    team = Team(["Au"], ["butter", "ant"])
    team.record("Au", "butter", "Ankr", note: "Rosa, 81")
    team.record("Au", "ant", "Ameisi")
    tab = team.fritz.open_tab("/fieldwork")
    tab.click("Your notebook")
    tab.click("Change Ankr in Au")
    tab.click("Correct")
    tab.type(spelling_field, "Anke")
    tab.click("Save")
    expect tab.texts(css(".spelling")) == ["Anke", "Ameisi", "Ankr"]
    expect team.fritz.send(Server.answers.mine())[0].heard.note == "Rosa, 81"

    tab.click("Change Ameisi in Au")
    tab.click("Withdraw")
    expect tab.texts(css("del")) == ["Ameisi", "Ankr"]
    tab.click("Change Ameisi in Au")
    tab.click("Restore")
    expect tab.texts(css("del")) == ["Ankr"]
  })
}
