// What readers are told of answers whose village or meaning has been renamed since.
import test_tabs { css }
import server/scenarios { TestClient }
import ./account { joined }
import ./answers
import ./main { play }
import ./meanings
import ./team { Team, answer_id, csv_rows, three_villages }
import ./villages

with scenarios, test_tabs

// Au differs from Ried, which shares its word with Berg.
fn differing_in_ried() -> Team {
  team = three_villages()
  team.record("Ried", "butter", "Putter")
  team
}

// Renames what began as Au and "butter".
fn rename_both(edit team: Team, village: Str, gloss: Str) {
  team.reword(team.eva.send(Server.meanings.list())[0].wording.gloss, gloss)
  team.rename(team.eva.send(Server.villages.list())[0].name, village)
}

// What the word list and the two boundaries say about earlier names.
fn notices(team: Team, reader: TestClient) -> List<List<Text>> {
  addresses: List<Text> = [
    "/words",
    "/boundaries/{team.id("Au")}/{team.id("Ried")}",
    "/boundaries/{team.id("Ried")}/{team.id("Berg")}?show=same",
  ]

  addresses.map(address => reader.open_tab(address).texts(css(".earlier-name")))
}

const as_butter = "Asked as “butter”"
const as_au = "Recorded as “Au”"

test "the word list and a boundary show the names that their answers were recorded under" {
  set_time_limit(2m)
  play(() => {
    var team = differing_in_ried()
    rita = joined("rita")
    expect notices(team, rita) == [[], [], []]
    rename_both(edit team, "Oberau", "cream")
    expect notices(team, rita) == [[as_au, as_butter], [as_au, as_butter], [as_butter]]
    expect csv_rows(rita)[0] == "Food and kitchen,cream,Butter,Oberau,Anke,Anke,butter,Au"

    chart = rita.open_tab("/")
    expect chart.is_visible("Oberau and Ried: 1 of 1 differ")
    expect not chart.screen().contains("butter")
  })
}

test "an earlier name is shown for as long as an answer that has it counts" {
  set_time_limit(2m)
  play(() => {
    var team = differing_in_ried()
    rename_both(edit team, "Oberau", "cream")
    team.record("Oberau", "cream", "Anke")
    expect csv_rows(team.flora)[0]
      == "Food and kitchen,cream,Butter,Oberau,Anke,Anke,butter; cream,Au; Oberau"

    team.flora.send(Server.answers.set_withdrawn(answer_id(team.flora, "Anke"), true))
    expect csv_rows(team.flora)[0] == "Food and kitchen,cream,Butter,Oberau,Anke,Anke,cream,Oberau"
    expect notices(team, team.flora) == [[as_butter], [as_butter], [as_butter]]
  })
}

test "each earlier name is listed once, oldest answer first, and today's isn't" {
  set_time_limit(2m)
  play(() => {
    var team = differing_in_ried()
    for (village, gloss) in [("Oberau", "cream"), ("AU", "Butter"), ("Au", "butter")] {
      rename_both(edit team, village, gloss)
      team.record(village, gloss, "Anke")
    }

    rename_both(edit team, "Oberau", "cream")
    all: List<Text> = [as_au, "Recorded as “AU”", as_butter, "Asked as “Butter”"]
    expect notices(team, team.flora) == [all, all, [as_butter]]
    expect csv_rows(team.flora)[0].ends_with(",butter; cream; Butter,Au; Oberau; AU")
  })
}
