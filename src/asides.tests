// An editor sets one answer aside, and brings it back.
import calls { Seen }
import json
import tasks
import test_tabs { css }
import server/scenarios { TestClient, kill, start, wait }
import ./account { joined, signed_in }
import ./answers { Heard }
import ./fieldwork
import ./main { play }
import ./people { invited }
import ./team { Team, answer_id, csv_rows, findings, three_villages }

with scenarios

fn lacking_butter(team: Team) -> List<Text> {
  gaps = team.eva.send(Server.fieldwork.agenda(none, 1)).questions.map(it => it.question)
  gaps.filter(it => it.gloss == "butter").map(it => it.village)
}

fn newest_decision(author: TestClient) -> Seen<SetAside> {
  decisions = author.send(Server.answers.mine()).filter_map(it => it.set_aside)
  Seen.of(decisions.first() else panic("nothing is set aside"))
}

test "an answer stays aside when its author restores it, but its correction counts" {
  play(() => {
    team = three_villages()
    in_ried = team.record("Ried", "butter", "Putter")
    team.eva.send(Server.asides.set_aside(in_ried, "Wrong village"))
    for is_withdrawn in [true, false] {
      team.fritz.send(Server.answers.set_withdrawn(in_ried, is_withdrawn))
      expect lacking_butter(team) == ["Ried"]
    }

    _ = team.fritz.send(Server.answers.correct(in_ried, Heard { spelling: "Anke" }))
    expect team.chart() == ["Au-Ried 0 of 1, 1 unknown", "Ried-Berg 1 of 1, 1 unknown"]
    expect team.fritz.send(Server.answers.mine())
        .map(it => (Text(it.heard.spelling), it.set_aside?.by))
      == [("Anke", none), ("Putter", some("eva"))]

    // "Putter" is still withdrawn, or Ried would share it with Berg.
    team.eva.send(Server.asides.bring_back(newest_decision(team.fritz)))
    expect team.chart() == ["Au-Ried 0 of 1, 1 unknown", "Ried-Berg 1 of 1, 1 unknown"]
  })
}

test "a word keeps the name of an answer that's aside, and an unchanged correction counts" {
  play(() => {
    team = Team(["Au", "Ried"], ["butter", "child"])
    in_au = team.record("Au", "butter", "Anke")
    team.record("Ried", "butter", "Ankä")
    team.group("butter", "Anke", ["Anke", "Ankä"])
    team.eva.send(Server.asides.set_aside(in_au, "Unsure"))
    expect csv_rows(joined("rita")) == ["Other,butter,,Ried,Ankä,Anke,butter,Ried"]

    _ = team.fritz.send(Server.answers.correct(in_au, Heard { spelling: "Anke" }))
    expect team.chart() == ["Au-Ried 0 of 1, 1 unknown"]
    expect findings(team.fritz, "Village;Meaning;Spelling\nAu;butter;Anke") == [(2, :repeat)]
  })
}

test "a fieldworker or a reader can't set an answer aside or bring one back, even their own" {
  play(() => {
    team = three_villages()
    in_ried = team.record("Ried", "butter", "Putter")
    signed_in("admin").send(Server.asides.set_aside(in_ried, "Wrong village"))
    in_au = answer_id(team.flora, "Anke")
    for person in [copy team.fritz, copy team.flora, joined("rita")] {
      expect person.send(Server.asides.set_aside(in_au, "Unsure")) fails e and e.kind is :forbidden
      expect person.send(Server.asides.bring_back(newest_decision(team.fritz))) fails e
        and e.kind is :forbidden
    }
  })
}

test "a reason has 1 to 200 characters, and isn't blank" {
  play(() => {
    team = three_villages()
    in_ried = team.record("Ried", "butter", "Putter")
    for reason in [Text(""), " ", "\u{200b}", "ä".repeat(201), "ä".repeat(200)] {
      reply = team.eva.post(
        "/_calls/asides/set_aside",
        json.fill(`{"id": ?, "reason": ?}`, in_ried, reason),
      )
      expect (reply.status() == 200) == (reason == "ä".repeat(200))
      expect reply.status() == 200 or reply.contains("Give a reason")
    }
  })
}

test "of two editors who set an answer aside at once, the second is told" {
  play(() => {
    team = Team(["Au"], ["butter"])
    (id, editors) =
      (team.record("Au", "butter", "Anke"), [copy team.eva, invited("emil", :editor).0])
    simulate(only: [], () => {
      replies =
        tasks.map_index(2, i => editors[i].post_call(Server.asides.set_aside(id, "Doubt {i}")))
      expect replies.count(reply => reply.contains("already been set aside")) == 1
      winner = replies.find_where(reply => reply.status() == 200) else panic("nobody won")
      decision = newest_decision(team.fritz).value
      expect decision.by == ["eva", "emil"][winner] and decision.reason == "Doubt {winner}"
    })
  })
}

test "an answer isn't brought back if it has been set aside again, for another reason" {
  play(() => {
    team = three_villages()
    in_ried = team.record("Ried", "butter", "Putter")
    team.eva.send(Server.asides.set_aside(in_ried, "Wrong village"))
    bringing_back = Server.asides.bring_back(newest_decision(team.fritz))
    team.eva.send(bringing_back)
    expect team.eva.send(bringing_back) fails e and e.message.contains("already been brought back")
    team.eva.send(Server.asides.set_aside(in_ried, "Misheard"))
    expect team.eva.send(bringing_back) fails e and e.code == "changed_elsewhere"
  })
}

// ## Through the page

test "an editor stops an answer from counting after its author has left" with test_tabs {
  set_time_limit(2m)
  play(() => {
    team = three_villages()
    team.record("Ried", "butter", "Putter")
    (admin, rita, address) = (signed_in("admin"), joined("rita"), "/words/{team.id("butter")}")
    fritz = admin.send(Server.people.list()).first_where(it => it.name == "fritz")
      else panic("not listed")
    admin.send(Server.people.set_disabled(fritz.id, true))

    tab = team.eva.open_tab(address)
    expect tab.is_visible("Set aside Putter in Ried")
    tab.click("Set aside Putter in Ried")
    tab.type(css("dialog input"), "Wrong village")
    tab.click("Save")
    if each(false, true) {
      kill()
      start([])
    }

    expect team.chart() == ["Au-Ried 0 of 0, 2 unknown", "Ried-Berg 0 of 0, 2 unknown"]
    expect lacking_butter(team) == ["Ried"]
    expect csv_rows(rita) == [
      "Food and kitchen,butter,Butter,Au,Anke,Anke,butter,Au",
      "Food and kitchen,butter,Butter,Berg,Putter,Butter,butter,Berg",
    ]
    colleague = team.flora.open_tab(address)
    expect colleague.texts(css(".set-aside .spelling")) == ["Putter"]
    expect colleague.is_visible("Set aside by eva: Wrong village")
    expect colleague.texts(css(".no-answer")) == ["No answer counts"]
    expect colleague.texts(css("main button")) == ["Record", "Record", "Record"]
    reader = rita.open_tab(address)
    expect reader.texts(css(".answers .spelling, .no-answer"))
      == ["Anke", "No answer yet", "Putter"]
    expect not reader.received_text().contains("Wrong village")

    tab.reload()
    tab.click("Bring back Putter in Ried")
    expect team.chart() == ["Au-Ried 1 of 1, 1 unknown", "Ried-Berg 0 of 1, 1 unknown"]
    expect not tab.has_text(css("main"), "Wrong village")
  })
}

test "its author's notebook says why an answer is aside, even once it's withdrawn" with test_tabs {
  play(() => {
    team = three_villages()
    in_ried = team.record("Ried", "butter", "Putter")
    team.eva.send(Server.asides.set_aside(in_ried, "Wrong village"))
    tab = team.fritz.open_tab("/fieldwork/notebook")
    expect tab.texts(css(".aside-note")) == ["Set aside by eva: Wrong village"]
      and tab.count(css("del")) == 0
    tab.click("Change Putter in Ried")
    tab.click("Withdraw")
    expect tab.texts(css(".aside-note")) == ["Set aside by eva: Wrong village"]
      and tab.texts(css("del")) == ["Putter"]
    expect team.eva.open_tab("/words/{team.id("butter")}").texts(css(".spelling, .no-answer"))
      == ["Anke", "No answer yet", "Putter"]
  })
}

test "the form asks for a reason, and keeps it if the answer is withdrawn meanwhile"
    with test_tabs {
  play(() => {
    team = three_villages()
    in_ried = team.record("Ried", "butter", "Putter")
    tab = team.eva.open_tab("/words/{team.id("butter")}")
    tab.click("Set aside Putter in Ried")
    tab.type("Reason", "\u{200b}")
    tab.click("Save")
    expect tab.is_visible("Give a reason of up to 200 characters.")
    tab.type("Reason", "Wrong village")
    team.fritz.send(Server.answers.set_withdrawn(in_ried, true))
    wait(3s)
    tab.click("Save")
    expect tab.is_visible("Its author has withdrawn that answer.")
      and tab.value("Reason") == "Wrong village"
  })
}
