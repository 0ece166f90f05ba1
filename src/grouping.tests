import tasks
import server/scenarios
import ./main { play }
import ./people { invited }
import ./team { Team }
import ./answers

with scenarios

fn board_of(team: Team) -> Board { team.eva.send(Server.grouping.board(team.id("butter"))) }

test "answers share a slip if they differ only in what can't be seen" {
  play(() => {
    team = Team(["Au", "Ried"], ["butter", "ant"])
    team.record("Ried", "butter", " Anka\u{0308} ")
    for spelling in ["Ankä", "ankä", "Ankä"] { team.record("Au", "butter", spelling) }
    team.record("Au", "ant", "Ameisi")
    expect board_of(team).slips == [
      Slip { spelling: "Ankä", heard_in: ["Au", "Ried"] },
      Slip { spelling: "ankä", heard_in: ["Au"] },
    ]
  })
}

test "regrouping leaves the answers as they were, and other meanings alone" {
  play(() => {
    team = Team(["Au"], ["butter", "lard"])
    longest = "\u{1d160}".repeat(80)  // Its normal form is three times as long.
    for spelling in ["Schmalz", longest] { team.record("Au", "butter", spelling) }
    team.record("Au", "lard", "Schmalz")
    written = team.fritz.send(Server.answers.mine())
    team.group("butter", "Fett", ["Schmalz", unicode.nfc(longest)])
    expect team.fritz.send(Server.answers.mine()) == written
    queue = team.eva.send(Server.grouping.piles())
    expect queue.map(it => (it.word_count, it.ungrouped_count)) == [(1, 0), (0, 1)]
  })
}

test "an editor can't make up a spelling, or give two words one name" {
  play(() => {
    team = Team(["Au"], ["butter"])
    for spelling in ["Anke", "Ankä"] { team.record("Au", "butter", spelling) }
    expect team.group("butter", "Anke", ["Anken"]) fails e and e.message.contains("has recorded")
    team.group("butter", "Anke", ["Anke"])
    expect team.group("butter", "anke ", ["Ankä"]) fails e and e.message.contains("same name")
  })
}

test "of two editors who regroup at once, the second is told, and a fieldworker can't at all" {
  play(() => {
    team = Team(["Au"], ["butter"])
    team.record("Au", "butter", "Anke")
    callers = [copy team.fritz, copy team.eva, invited("emil", :editor).0]
    simulate(only: [], () => {
      replies = tasks.map_index(3, i => {
        next = words.moved(Map(), "Anke", "Word {i}")
        callers[i].post_call(Server.grouping.regroup(team.id("butter"), Seen.of(Grouping()), next))
      })

      expect replies[0].status() == 403
      expect replies.count(reply => reply.contains("regrouped meanwhile")) == 1
      winner = replies.find_where(reply => reply.status() == 200) else panic("nobody won")
      expect board_of(team).grouping.values() == ["Word {winner}"]
    })
  })
}
