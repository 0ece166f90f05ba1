// An editor sets one answer aside, and brings it back.
import test_tabs { css }
import server/scenarios { kill, start }
import ./account { joined, signed_in }
import ./boundaries
import ./fieldwork
import ./main { play }
import ./people
import ./team { ButterValley, Team, sheet_rows }

with scenarios

// Each boundary's count of differences, and of meanings that aren't compared.
fn figures(team: Team) -> List<(Int, Int)> {
  boundaries = team.eva.send(Server.boundaries.valley()).boundaries
  boundaries.map(it => (it.tally.different, it.tally.unknown))
}

fn villages_with_gaps(team: Team) -> List<Text> {
  team.eva.send(Server.fieldwork.agenda(none, 1)).questions.map(it => it.question.village)
}

test "an editor stops an answer from counting after its author has left" with test_tabs {
  set_time_limit(2m)
  play(() => {
    ButterValley { team, flora, .. } = ButterValley()
    (admin, rita, address) = (signed_in("admin"), joined("rita"), "/words/{team.id("butter")}")
    fritz = admin.send(Server.people.list()).first_where(it => it.name == "fritz")
      else panic("not listed")
    admin.send(Server.people.set_disabled(fritz.id, true))

    tab = team.eva.open_tab(address)
    expect tab.is_visible("Set aside Putter in Ried")
    tab.click("Set aside Putter in Ried")
    tab.type(css("dialog input"), "Wrong village")
    tab.click("Save")
    if each(false, true) {
      kill()
      start([])
    }

    expect figures(team) == [(0, 1), (0, 1)] and villages_with_gaps(team) == ["Ried"]
    expect sheet_rows(rita)
      == ["Other,butter,,Au,Anke,Anke,butter,Au", "Other,butter,,Berg,Putter,Butter,butter,Berg"]
    colleague = flora.open_tab(address)
    expect colleague.texts(css(".set-aside .spelling")) == ["Putter"]
    expect colleague.is_visible("Set aside by eva: Wrong village")
    expect colleague.texts(css("main button")) == ["Record", "Record", "Record"]
    reader = rita.open_tab(address)
    expect reader.texts(css(".answers .spelling, .no-answer"))
      == ["Anke", "No answer yet", "Putter"]
    expect not reader.received_text().contains("Wrong village")

    tab.reload()
    tab.click("Bring back Putter in Ried")
    expect figures(team) == [(1, 0), (0, 0)] and not tab.has_text(css("main"), "Wrong village")
  })
}
