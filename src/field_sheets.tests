import tasks
import test_tabs { css, in_row }
import server/scenarios { TestClient, kill, start, wait }
import ./account { joined, signed_in }
import ./asides
import ./fieldwork
import ./main { play }
import ./meanings
import ./team { Team, answer_id, confirmation, findings, rosa_csv, send_sheet, three_villages }
import ./word_list

with scenarios

// Their answers, oldest first. Those that are withdrawn are in brackets.
fn notebook(author: TestClient) -> List<Text> {
  oldest_first = author.send(Server.answers.mine()).reversed()
  oldest_first.map(it => if it.is_withdrawn { "({it.heard.spelling})" } else { it.heard.spelling })
}

fn sheets_of(sender: TestClient) -> List<(Text, Int)> {
  sender.send(Server.field_sheets.mine()).map(it => (it.file_name, it.answer_count))
}

// The chart once Ried's "Anke" counts, and while it doesn't.
const with_anke: List<Text> = ["Au-Ried 0 of 1, 1 unknown", "Ried-Berg 1 of 1, 1 unknown"]
const without_anke: List<Text> = ["Au-Ried 0 of 0, 2 unknown", "Ried-Berg 0 of 0, 2 unknown"]

test "each new row becomes an ordinary answer, in the sheet's order" {
  play(() => {
    team = three_villages()
    send_sheet(team.fritz, rosa_csv)
    recorded = team.fritz.send(Server.answers.mine()).reversed()
    expect recorded.map(it => (it.asked, it.heard)) == [
      (team.question("Ried", "butter").value, Heard { spelling: "Anke", note: "Rosa, 81" }),
      (team.question("Ried", "butter").value, Heard { spelling: "Ankä" }),
      (team.question("Ried", "child").value, Heard { spelling: "'s Chind" }),
    ]
    expect recorded.all(it => it.author == "fritz") and team.chart() == with_anke
    gaps = team.flora.send(Server.fieldwork.agenda(none, 1)).questions.map(it => it.question)
    expect gaps.map(it => "{it.gloss} in {it.village}").sorted() == ["child in Au", "child in Berg"]

    rita = joined("rita")
    earlier = rita.send(Server.word_list.whole()).earlier
    expect earlier.asked_as.is_empty() and earlier.recorded_as.is_empty()
    expect not rita.post_call(Server.word_list.one(team.id("butter"))).contains("Rosa")
    expect sheets_of(team.fritz) == [("rosa.csv", 3)] and sheets_of(team.flora).is_empty()
  })
}

test "a sheet doesn't add an answer again, though it's withdrawn, corrected or set aside"
    with test_tabs {
  play(() => {
    team = three_villages()
    fritz = team.fritz
    send_sheet(fritz, rosa_csv)
    fritz.send(Server.answers.set_withdrawn(answer_id(fritz, "Ankä"), true))
    _ = fritz.send(Server.answers.correct(answer_id(fritz, "'s Chind"), Heard {
      spelling: "Chind",
    }))

    team.eva.send(Server.asides.set_aside(answer_id(fritz, "Anke"), "Unsure"))
    for (person, words) in [
      (copy team.flora, "No answer counts"),
      (joined("rita"), "No answer yet"),
    ] {
      expect person.open_tab("/words/{team.id("butter")}").texts(css(".no-answer")) == [words]
    }

    expect findings(fritz, rosa_csv).map(it => it.1) == [
      :lapsed_repeat(:set_aside), :lapsed_repeat(:withdrawn), :lapsed_repeat(:withdrawn),
      :no_spelling,
    ]
    expect send_sheet(fritz, rosa_csv) fails e and e.message.contains("nothing to record")
    expect findings(team.flora, rosa_csv).map(it => it.1) == [:new, :new, :new, :no_spelling]

    longer = "{rosa_csv}\nRied;butter;Anke;Hans\nRied;butter;Anke;Hans"
    expect findings(fritz, longer)[4..] == [(7, :new), (8, :repeat)]
    send_sheet(fritz, longer, "hans.csv")
    expect notebook(fritz) == ["Anke", "(Ankä)", "('s Chind)", "Chind", "Anke"]
    expect sheets_of(fritz) == [("hans.csv", 1), ("rosa.csv", 3)]

    // By hand, an answer may still be repeated.
    team.record("Ried", "butter", "Anke", note: "Hans")
    expect notebook(fritz).size == 6
  })
}

test "a call that skips the page records nothing from a reader, or from a sheet with a problem" {
  play(() => {
    team = three_villages()
    expect joined("rita").send(confirmation(team.fritz, rosa_csv)) fails e and e.kind is :forbidden
    faulty = "{rosa_csv}\nReid;butter;Anke"
    expect send_sheet(team.fritz, faulty) fails e and e.message.contains("problems")
    without_it = Seen.of(team.fritz.send(Server.field_sheets.preview(rosa_csv)).rows)
    expect team.fritz.send(Server.field_sheets.record("rosa.csv", faulty.bytes, without_it)) fails e
      and e.code == "changed_elsewhere"
    expect notebook(team.fritz).is_empty() and sheets_of(team.fritz).is_empty()
  })
}

type Meanwhile = new_case | swapped_names | meaning_aside | recorded_by_hand

test "nothing is saved if the preview would be different by then" {
  play(() => {
    var team = three_villages()
    confirming = confirmation(team.fritz, rosa_csv)
    match each(Meanwhile.all) {
      :new_case => team.rename("Ried", "RIED")
      :swapped_names => {
        team.rename("Ried", "Matt")
        team.rename("Au", "Ried")
      }
      :meaning_aside => team.eva.send(Server.meanings.set_aside(team.id("child"), true))
      :recorded_by_hand => team.record("Ried", "butter", "Ankä")
    }

    before = notebook(team.fritz)
    expect team.fritz.send(confirming) fails e and e.code == "changed_elsewhere"
    expect notebook(team.fritz) == before and sheets_of(team.fritz).is_empty()
  })
}

test "a sheet that's confirmed twice at once is recorded once, and a colleague's is no obstacle" {
  play(() => {
    team = three_villages()
    senders = [copy team.fritz, copy team.fritz, copy team.flora]
    confirming = confirmation(team.fritz, rosa_csv)
    simulate(only: [], () => {
      replies = tasks.map_index(3, i => senders[i].post_call(confirming))
      expect replies[..2].count(reply => reply.contains("The preview has changed")) == 1
      expect notebook(team.fritz) == ["Anke", "Ankä", "'s Chind"]
      expect notebook(team.flora) == ["Anke", "Putter", "Anke", "Ankä", "'s Chind"]
      expect sheets_of(team.fritz) == [("rosa.csv", 3)]
        and sheets_of(team.flora) == [("rosa.csv", 3)]
    })
  })
}

test "a downloaded name fits though it was given a ', and a spelling keeps its own" {
  play(() => {
    team = Team(["Ried"], ["-li"])
    sheet = team.field_sheet("Ried").replace(`"`, "")
    expect sheet.lines()[1] == "Ried,'-li,,,,"
    spelling = each("-li", "'-li")
    send_sheet(team.fritz, sheet.replace("'-li,,,,", "'-li,,,{spelling},"))
    expect team.fritz.send(Server.answers.mine()).map(it => (it.asked.gloss, it.heard))
      == [("-li", Heard { spelling })]
  })
}

// ## Taking a mistake back

test "a sheet is withdrawn and restored, but for its corrections and what they replaced" {
  play(() => {
    team = three_villages()
    (fritz, id) = (team.fritz, send_sheet(team.fritz, rosa_csv))
    _ = fritz.send(Server.answers.correct(answer_id(fritz, "'s Chind"), Heard {
      spelling: "Chind",
    }))

    for _ in 0..each(1, 2) { fritz.send(Server.field_sheets.withdraw(id)) }
    expect notebook(fritz) == ["(Anke)", "(Ankä)", "('s Chind)", "Chind"]
    expect team.chart() == without_anke

    kill()
    start([])
    fritz.send(Server.field_sheets.restore(id))
    expect notebook(fritz) == ["Anke", "Ankä", "('s Chind)", "Chind"]
    expect team.chart() == with_anke and sheets_of(fritz) == [("rosa.csv", 3)]
  })
}

test "restoring a sheet leaves what its author has changed since, and what's set aside" {
  play(() => {
    team = three_villages()
    (fritz, id) = (team.fritz, send_sheet(team.fritz, rosa_csv))
    team.eva.send(Server.asides.set_aside(answer_id(fritz, "Anke"), "Unsure"))
    fritz.send(Server.field_sheets.withdraw(id))
    for spelling in ["Ankä", "'s Chind"] {
      fritz.send(Server.answers.set_withdrawn(answer_id(fritz, spelling), false))
    }

    fritz.send(Server.answers.set_withdrawn(answer_id(fritz, "Ankä"), true))
    _ = fritz.send(Server.answers.correct(answer_id(fritz, "'s Chind"), Heard {
      spelling: "Chind",
    }))

    expect notebook(fritz) == ["(Anke)", "(Ankä)", "('s Chind)", "Chind"]
    fritz.send(Server.field_sheets.restore(id))
    expect notebook(fritz) == ["Anke", "(Ankä)", "('s Chind)", "Chind"]
    expect team.chart() == without_anke
  })
}

test "nobody else withdraws or restores a sheet" {
  play(() => {
    team = three_villages()
    (id, other) = (send_sheet(team.fritz, rosa_csv), each(copy team.flora, signed_in("admin")))
    expect other.send(Server.field_sheets.withdraw(id)) fails e and e.kind is :not_found
    team.fritz.send(Server.field_sheets.withdraw(id))
    expect other.send(Server.field_sheets.restore(id)) fails e and e.kind is :not_found
    expect notebook(team.fritz) == ["(Anke)", "(Ankä)", "('s Chind)"]
  })
}

test "the notebook lists its owner's sheets, and asks before withdrawing one" with test_tabs {
  play(() => {
    team = three_villages()
    send_sheet(team.fritz, rosa_csv)
    wait(24h)
    send_sheet(team.fritz, "Village,Meaning,Spelling\nAu,child,Goof", "hans.csv")
    tab = team.fritz.open_tab("/fieldwork/notebook")
    expect tab.texts(css(".sheets tbody tr > *")) == [
      "hans.csv", "Mar 2, 2027", "1", "Withdraw sheet",
      "rosa.csv", "Mar 1, 2027", "3", "Withdraw sheet",
    ]

    tab.click(in_row("rosa.csv", "Withdraw sheet"))
    tab.click("Cancel")
    expect tab.count(css("del")) == 0
    tab.click(in_row("rosa.csv", "Withdraw sheet"))
    tab.click("Withdraw")
    expect tab.texts(css("del")) == ["'s Chind", "Ankä", "Anke"]
    expect tab.texts(css(".sheets tbody button")) == ["Withdraw sheet", "Restore sheet"]
    tab.click("Restore sheet")
    expect tab.count(css("del")) == 0 and not tab.is_visible("Restore sheet")
    expect not team.flora.open_tab("/fieldwork/notebook").received_text().contains("rosa.csv")
  })
}
