import tasks
import test_tabs { css }
import unicode
import server/scenarios { wait }
import ./main { play }
import ./people { invited }
import ./team { Team }
import ./answers

with scenarios

fn board_of(team: Team) -> Board { team.eva.send(Server.grouping.board(team.id("butter"))) }

test "answers share a slip if they differ only in what can't be seen" {
  play(() => {
    team = Team(["Au", "Ried"], ["butter", "ant"])
    team.record("Ried", "butter", " Anka\u{0308} ")
    for spelling in ["Ankä", "ankä", "Ankä"] { team.record("Au", "butter", spelling) }
    team.record("Au", "ant", "Ameisi")
    expect board_of(team).slips == [
      Slip { spelling: "Ankä", heard_in: ["Au", "Ried"] },
      Slip { spelling: "ankä", heard_in: ["Au"] },
    ]
  })
}

test "regrouping leaves the answers as they were, and other meanings alone" {
  play(() => {
    team = Team(["Au"], ["butter", "lard"])
    longest = "\u{1d160}".repeat(80)  // Its normal form is three times as long.
    for spelling in ["Schmalz", longest] { team.record("Au", "butter", spelling) }
    team.record("Au", "lard", "Schmalz")
    written = team.fritz.send(Server.answers.mine())
    team.group("butter", "Fett", ["Schmalz", unicode.nfc(longest)])
    expect team.fritz.send(Server.answers.mine()) == written
    queue = team.eva.send(Server.grouping.piles())
    expect queue.map(it => (it.word_count, it.ungrouped_count)) == [(1, 0), (0, 1)]
  })
}

test "an editor can't make up a spelling, or give two words one name" {
  play(() => {
    team = Team(["Au"], ["butter"])
    for spelling in ["Anke", "Ankä"] { team.record("Au", "butter", spelling) }
    expect team.group("butter", "Anke", ["Anken"]) fails e and e.message.contains("has recorded")
    team.group("butter", "Anke", ["Anke"])
    expect team.group("butter", "anke ", ["Ankä"]) fails e and e.message.contains("same name")
  })
}

test "of two editors who regroup at once, the second is told, and a fieldworker can't at all" {
  play(() => {
    team = Team(["Au"], ["butter"])
    team.record("Au", "butter", "Anke")
    callers = [copy team.fritz, copy team.eva, invited("emil", :editor).0]
    simulate(only: [], () => {
      replies = tasks.map_index(3, i => {
        next = words.moved(Map(), "Anke", "Word {i}")
        callers[i].post_call(Server.grouping.regroup(team.id("butter"), Seen.of(Grouping()), next))
      })

      expect replies[0].status() == 403
      expect replies.count(reply => reply.contains("regrouped meanwhile")) == 1
      winner = replies.find_where(reply => reply.status() == 200) else panic("nobody won")
      expect board_of(team).grouping.values() == ["Word {winner}"]
    })
  })
}

// ## Through the page

fn three_spellings() -> Team {
  team = Team(["Au", "Ried"], ["ant", "butter"])
  for (village, spelling) in [
    ("Au", "Anke"), ("Ried", "Anke"), ("Ried", "Ankä"), ("Ried", "Putter"),
  ] {
    team.record(village, "butter", spelling)
  }

  team
}

test "an editor works through the queue, and can undo a step" with test_tabs {
  play(() => {
    tab = three_spellings().eva.open_tab("/grouping")
    expect tab.is_visible("3 spellings are waiting")
      and tab.texts(css(".gloss")) == ["butter", "ant"]
    tab.click("Group butter")
    expect tab.texts(css(".slip small")) == ["Au, Ried", "Ried", "Ried"]
    for (spelling, choice) in [("Anke", "A word of its own"), ("Ankä", "Same word as Anke")] {
      wait(10s)  // The last step's toast goes away.
      tab.click("Group {spelling}")
      tab.click(choice)
    }

    expect tab.texts(css("[aria-label=Anke] .spelling")) == ["Anke", "Ankä"]
    expect tab.is_visible("1 to group") and tab.is_visible("1 word")
    tab.click("Undo")
    expect tab.texts(css(".loose .spelling")) == ["Ankä", "Putter"]
  })
}

test "a slip can be dragged to a word, to a new word, and back out" with test_tabs {
  set_time_limit(2m)
  play(() => {
    team = three_spellings()
    team.group("butter", "Anke", ["Anke"])
    tab = team.eva.open_tab("/grouping/{team.id("butter")}")
    tab.drag("Move Ankä", css("ul[aria-label=Anke]"))
    tab.drag("Move Putter", css("ul[aria-label='New word']"))
    tab.drag("Move Anke", css("ul[aria-label='Not grouped yet']"))
    expect board_of(team).grouping.map((spelling, word) => "{spelling}: {word}")
      == ["Ankä: Anke", "Putter: Putter"]
  })
}

test "a spelling that's already a word of its own keeps that word's name" with test_tabs {
  set_time_limit(2m)
  play(() => {
    team = three_spellings()
    team.group("butter", "Anke", ["Anke"])
    team.group("butter", "Butter", ["Putter"])
    tab = team.eva.open_tab("/grouping/{team.id("butter")}")
    for slip in ["Move Anke", "Move Putter"] { tab.drag(slip, css("ul[aria-label='New word']")) }
    expect board_of(team).grouping.values() == ["Anke", "Butter"] and not tab.is_visible("Undo")
    tab.click("Group Anke")
    expect tab.texts(css("[role=menuitem]")) == ["Same word as Butter", "Ungroup"]
  })
}

test "a held slip stays with its word when a new answer changes the words' order" with test_tabs {
  set_time_limit(2m)
  play(() => {
    team = three_spellings()
    team.group("butter", "Anke", ["Ankä"])
    team.group("butter", "Butter", ["Putter"])
    tab = team.eva.open_tab("/grouping/{team.id("butter")}")
    tab.click("Move Anke")
    tab.press("arrowdown")
    team.record("Au", "butter", "Putter")
    wait(15s)
    tab.press("enter")
    expect board_of(team).grouping.get("Anke") == "Anke"
  })
}

test "Undo doesn't wipe out what another editor has done since" with test_tabs {
  play(() => {
    team = three_spellings()
    tab = invited("emil", :editor).0.open_tab("/grouping/{team.id("butter")}")
    tab.click("Group Anke")
    tab.click("A word of its own")
    team.group("butter", "Anke", ["Ankä"])
    tab.click("Undo")
    expect tab.has_text(css("body"), "regrouped meanwhile") and board_of(team).grouping.size == 2
  })
}

test "an editor renames and merges words, but can't merge them by a slip of the pen"
    with test_tabs {
  play(() => {
    team = three_spellings()
    for spelling in ["Anke", "Ankä", "Putter"] { team.group("butter", spelling, [spelling]) }
    tab = team.eva.open_tab("/grouping/{team.id("butter")}")
    tab.click("Change the word Putter")
    tab.click("Rename")
    tab.type("Name", "anke")
    tab.click("Save")
    expect tab.is_visible("Another word has that name. To make them one, merge them.")
    tab.type("Name", "Butter")
    tab.click("Save")
    tab.click("Change the word Ankä")
    tab.click("Merge into Anke")
    expect tab.texts(css("h2 .word-chip")) == ["Anke", "Butter"]
    expect board_of(team).grouping.values() == ["Anke", "Anke", "Butter"]
  })
}

test "a word can still be renamed after a new answer changes the words' order" with test_tabs {
  play(() => {
    team = three_spellings()
    for spelling in ["Ankä", "Putter"] { team.group("butter", spelling, [spelling]) }
    tab = team.eva.open_tab("/grouping/{team.id("butter")}")
    tab.click("Change the word Putter")
    tab.click("Rename")
    tab.type("Name", "Butter")
    team.record("Au", "butter", "Putter")
    wait(3s)
    expect tab.is_visible("Save")
    tab.click("Save")
    expect board_of(team).grouping.get("Putter") == "Butter"
  })
}

test "a spelling that looks like a word is offered to it, but only the editor groups it"
    with test_tabs {
  play(() => {
    team = three_spellings()
    team.group("butter", "Anke", ["Anke"])
    tab = team.eva.open_tab("/grouping/{team.id("butter")}")
    expect board_of(team).grouping.size == 1 and not tab.is_visible("Group Putter as Anke")
    tab.click("Group Ankä as Anke")
    expect board_of(team).grouping.get("Ankä") == "Anke"
  })
}

test "quick steps on a slow connection show at once, and are all saved" with test_tabs {
  set_time_limit(2m)
  play(() => {
    team = three_spellings()
    tab = team.eva.open_tab("/grouping/{team.id("butter")}")
    tab.set_network(each(:late_request(5s), :lost_reply(1), :lost_request(1)))
    tab.click("Group Anke")
    tab.click("A word of its own")
    tab.set_network(:ok)
    tab.click("Group Ankä as Anke")
    expect tab.texts(css("[aria-label=Anke] .spelling")) == ["Anke", "Ankä"]
    wait(45s)
    expect board_of(team).grouping.values() == ["Anke", "Anke"]
  })
}
