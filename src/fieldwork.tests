import server/scenarios
import ./main { play }
import ./team { Team }

with scenarios

test "the second page begins where the first ends, and any later page is the last" {
  play(() => {
    team = Team(["A", "B", "C", "D", "E", "F", "G"], ["ant", "bee", "cow"])
    first = team.fritz.send(Server.fieldwork.agenda(none, each(1, 0)))
    expect first.gap_count == 21 and first.page_count == 2 and first.questions.size == 20
    last = team.fritz.send(Server.fieldwork.agenda(none, each(2, Int.max_value())))
    expect last.questions.map(it => it.question) == [team.question("G", "cow").value]
  })
}
