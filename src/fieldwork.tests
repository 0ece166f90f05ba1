import test_tabs { css }
import server/scenarios { becomes_true, wait }
import ./account { joined }
import ./main { play }
import ./team { Team, small_valley }
import ./answers

with scenarios

test "the second page begins where the first ends, and any later page is the last" {
  play(() => {
    team = Team(["A", "B", "C", "D", "E", "F", "G"], ["ant", "bee", "cow"])
    first = team.fritz.send(Server.fieldwork.agenda(none, each(1, 0)))
    expect first.gap_count == 21 and first.page_count == 2 and first.questions.size == 20
    last = team.fritz.send(Server.fieldwork.agenda(none, each(2, Int.max_value())))
    expect last.questions.map(it => it.question) == [team.question("G", "cow").value]
  })
}

test "the pages together have every gap once, with no empty page at the end" {
  play(() => {
    names = List.filled_by(each(10, 11), n => "V{n}")
    glosses = ["ant", "bee", "cow", "dog"]
    team = Team(names.map(name => name[..]), glosses)
    page_count = team.fritz.send(Server.fieldwork.agenda(none, 1)).page_count
    expect page_count == if names.size == 10 { 2 } else { 3 }
    pages = List.filled_by(page_count, n => team.fritz.send(Server.fieldwork.agenda(none, n + 1)))
    expect pages.flat_map(page => page.questions.map(it => it.question))
      == names.flat_map(name => glosses.map(gloss => team.question(name, gloss).value))
  })
}

test "a fieldworker sees the best gap first, and fills it" with test_tabs {
  play(() => {
    tab = small_valley().fritz.open_tab("/fieldwork")
    expect tab.texts(css(".gap")) == [
      "ant in Berg", "onion in See", "spring in See", "ant in See", "girl in Ried", "girl in See",
    ]
    reasons = tab.texts(css(".reason"))
    expect reasons[0] == "Alp and Ried differ. This answer would show where the word changes."
    expect reasons[1] == "It could be compared with one neighbor."
    expect reasons[4] == "No neighbor has a grouped answer yet."
    expect tab.texts(css(".covered")) == ["5 of 5", "4 of 5", "4 of 5", "1 of 5"]
    expect (tab.attribute(css("nav a:last-child .track span"), "style") else "").contains("20%")
    expect tab.has_text(css("main"), "6 questions have no answer.")

    tab.click("Berg: 4 of 5 answered")
    expect tab.texts(css(".gap")) == ["ant in Berg"]
    tab.click("Record ant in Berg")
    tab.type("Spelling, as you heard it", "Ameisi")
    tab.click("Save")
    expect tab.is_visible("There's nothing to ask.") and tab.is_visible("Berg: 5 of 5 answered")
  })
}

test "a run of gaps names the villages between which the word changes" with test_tabs {
  play(() => {
    team = Team(["Alp", "Berg", "Ried", "See"], ["butter"])
    for (village, spelling) in [("Alp", "Anke"), ("See", "Butter")] {
      team.record(village, "butter", spelling)
      team.group("butter", spelling, [spelling])
    }

    reason = "The word changes somewhere between Alp and See."
    expect team.fritz.open_tab("/fieldwork").texts(css(".reason")) == [reason, reason]
  })
}

test "two fieldworkers fill the same gap, and both answers are kept" with test_tabs {
  play(() => {
    team = Team(["Au"], ["ant"])
    tab = team.eva.open_tab("/fieldwork")
    tab.click("Record ant in Au")
    tab.type("Spelling, as you heard it", "Ameisi")
    team.record("Au", "ant", "Ambeissi")
    expect becomes_true(15s, () => tab.count(css(".gap")) == 0)
    tab.click("Save")
    tab.visit("/words/{team.id("ant")}")
    expect tab.texts(css(".spelling")) == ["(Ambeissi)", "(Ameisi)"]
  })
}

test "an answer can still be saved after its gap is filled and its village is renamed"
    with test_tabs {
  play(() => {
    var team = Team(["Au"], ["ant"])
    tab = team.fritz.open_tab("/fieldwork")
    tab.click("Record ant in Au")
    tab.type("Spelling, as you heard it", "Ameisi")
    team.record("Au", "ant", "Ambeissi")
    team.rename("Au", "Oberau")
    wait(3s)
    tab.click("Save")  // This only asks them to look at the new name.
    tab.click("Save")
    expect tab.is_visible("Recorded “ant” in Oberau")
  })
}

test "a reader isn't offered the team's screens, and is told why they're closed" with test_tabs {
  play(() => {
    tab = joined("rita").open_tab("/")
    expect tab.texts(css("nav a")) == ["Valley", "Words"]
    tab.visit("/fieldwork")
    expect tab.is_visible("That's for fieldworkers. An admin can make you one.")
    tab.visit("/villages")
    expect tab.is_visible("That's for editors. An admin can make you one.")
  })
}

test "what was typed for one question isn't offered for another" with test_tabs {
  play(() => {
    tab = Team(["Au"], ["ant", "bee"]).fritz.open_tab("/fieldwork")
    tab.click("Record ant in Au")
    tab.type("Spelling, as you heard it", "Ameisi")
    if each(true, false) { tab.click("Cancel") } else { tab.reload() }
    tab.click("Record bee in Au")
    expect tab.value("Spelling, as you heard it") == ""
  })
}

test "an answer outlasts a spell with no signal" with test_tabs {
  set_time_limit(2m)
  play(() => {
    team = Team(["Au"], ["ant"])
    tab = team.fritz.open_tab("/fieldwork")
    tab.click("Record ant in Au")
    tab.type("Spelling, as you heard it", "Ameisi")
    tab.set_network(:offline)
    tab.click("Save")
    wait(10m)
    expect tab.value("Spelling, as you heard it") == "Ameisi"
    tab.set_network(:ok)
    tab.click("Save")
    expect team.fritz.send(Server.answers.mine()).size == 1
  })
}
