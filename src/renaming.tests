// What readers are told of answers whose village or meaning has been renamed since.
import calls { Edit, Seen }
import test_tabs { css }
import server/scenarios { TestClient }
import ./account { joined }
import ./answers { Heard, Question }
import ./main { play }
import ./meanings { Wording }
import ./team { ButterValley, Team, sheet_rows }
import ./villages

with scenarios, test_tabs

// The team's helpers go on knowing them as "Au" and "butter".
fn rename(team: Team, village: Str, gloss: Str) {
  rewording = Edit.of(team.eva.send(Server.meanings.list())[0].wording, Wording { gloss })
  _ = team.eva.send(Server.meanings.reword(team.id("butter"), rewording))
  renaming: Edit<villages.VillageName> =
    Edit.of(team.eva.send(Server.villages.list())[0].name, village)
  _ = team.eva.send(Server.villages.rename(team.id("Au"), renaming))
}

fn record_anke(team: Team, person: TestClient, village: Str, gloss: Str) {
  asked = Question { village_id: team.id("Au"), village, meaning_id: team.id("butter"), gloss }
  _ = person.send(Server.answers.record(Seen.of(asked), Heard { spelling: "Anke" }))
}

// What the word list and the two boundaries say about earlier names.
fn notices(team: Team, reader: TestClient) -> List<List<Text>> {
  addresses: List<Text> = [
    "/words",
    "/boundaries/{team.id("Au")}/{team.id("Ried")}",
    "/boundaries/{team.id("Ried")}/{team.id("Berg")}?show=same",
  ]

  addresses.map(address => reader.open_tab(address).texts(css(".earlier-name")))
}

const as_butter = "Asked as “butter”"
const as_au = "Recorded as “Au”"

test "the word list and a boundary show the names that their answers were recorded under" {
  set_time_limit(2m)
  play(() => {
    (team, rita) = (ButterValley().team, joined("rita"))
    expect notices(team, rita) == [[], [], []]
    rename(team, "Oberau", "cream")
    expect notices(team, rita) == [[as_au, as_butter], [as_au, as_butter], [as_butter]]
    expect sheet_rows(rita)[0] == "Other,cream,,Oberau,Anke,Anke,butter,Au"

    chart = rita.open_tab("/")
    expect chart.is_visible("Oberau and Ried: 1 of 1 differ")
    expect not chart.screen().contains("butter")
  })
}

test "an earlier name is shown for as long as an answer that has it counts" {
  set_time_limit(2m)
  play(() => {
    ButterValley { team, flora, in_au, .. } = ButterValley()
    rename(team, "Oberau", "cream")
    record_anke(team, flora, "Oberau", "cream")
    expect sheet_rows(flora)[0] == "Other,cream,,Oberau,Anke,Anke,butter; cream,Au; Oberau"

    team.fritz.send(Server.answers.set_withdrawn(in_au, true))
    expect sheet_rows(flora)[0] == "Other,cream,,Oberau,Anke,Anke,cream,Oberau"
    expect notices(team, flora) == [[as_butter], [as_butter], [as_butter]]
  })
}

test "each earlier name is listed once, oldest answer first, and today's isn't" {
  set_time_limit(2m)
  play(() => {
    ButterValley { team, flora, .. } = ButterValley()
    for (village, gloss) in [("Oberau", "cream"), ("AU", "Butter"), ("Au", "butter")] {
      rename(team, village, gloss)
      record_anke(team, flora, village, gloss)
    }

    rename(team, "Oberau", "cream")
    all: List<Text> = [as_au, "Recorded as “AU”", as_butter, "Asked as “Butter”"]
    expect notices(team, flora) == [all, all, [as_butter]]
    expect sheet_rows(flora)[0].ends_with(",butter; cream; Butter,Au; Oberau; AU")
  })
}
