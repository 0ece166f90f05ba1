import test_tabs { css }
import server/scenarios
import ./account { joined }
import ./main { play }
import ./team { Team, csv_rows, small_valley }
import ./villages

with scenarios

test "the word list colors each word, and draws a line only where neighbors differ" with test_tabs {
  play(() => {
    small_valley().record("Alp", "butter", "Anke")  // A second speaker says the same.
    tab = joined("rita").open_tab("/words")
    expect tab.texts(css("thead th")) == ["Meaning", "Alp", "Berg", "Ried", "See"]
    expect tab.texts(css(".changes")) == ["Butter", "Uustag", "Früelig (Ustig)"]

    tab.type(css("input[type=search]"), "putter")
    expect tab.texts(css(".gloss")) == ["butter"]
    expect tab.texts(css(".cell")) == ["Anke", "Ankä", "Butter", "(Putter)"]
    expect tab.texts(css(".word-0")) == ["Anke", "Ankä"] and tab.texts(css(".word-1")) == ["Butter"]
    tab.type(css("input[type=search]"), "ant")
    expect tab.texts(css(".cell")) == ["Amessa", "–", "Wurmeisle", "–"]
  })
}

test "a meaning's screen has each standing answer, and its notes only for the team" with test_tabs {
  play(() => {
    team = small_valley()
    team.record("Alp", "butter", "Anke", note: "Rosa, 81")
    team.fritz.send(Server.answers.set_withdrawn(team.record("Ried", "butter", "Anke"), true))
    tab = joined("rita").open_tab("/words")
    tab.click("butter")
    expect tab.texts(css(".spelling")) == ["Anke", "Anke", "Ankä", "Butter", "(Putter)"]
    expect tab.texts(css(".change + .stop h2")) == ["Ried"]
    expect tab.texts(css(".source"))[2] == "Grouped as Anke · recorded by fritz, Mar 1, 2027"
    expect not tab.received_text().contains("Rosa")
    expect team.fritz.open_tab(tab.address()).texts(css(".note")) == ["Rosa, 81"]
  })
}

test "an answer is credited to the name that its author now goes by" with test_tabs {
  play(() => {
    team = Team(["Au"], ["butter"])
    team.record("Au", "butter", "Anke")
    tab = team.fritz.open_tab("/account")
    tab.type("Your name, as others see it", "Fritz Imhof")
    tab.click("Change name")
    tab.visit("/words/{team.id("butter")}")
    expect tab.texts(css(".source")) == ["Not grouped yet · recorded by Fritz Imhof, Mar 1, 2027"]
  })
}

test "renaming can't pass an answer off as another village's, or another meaning's" with test_tabs {
  play(() => {
    var team = Team(["Au"], ["butter"])
    team.record("Au", "butter", "Anke")
    tab = team.fritz.open_tab("/words/{team.id("butter")}")
    expect not tab.has_text(css("main"), "Asked as")
    if each(true, false) { team.rename("Au", "Ried") } else { team.reword("butter", "cream") }
    tab.reload()
    expect tab.is_visible("Asked as “butter” in Au")
  })
}

test "a village that's set aside takes its earlier names, notes and CSV rows, but not its slips"
    with test_tabs {
  play(() => {
    var team = Team(["Au", "Ried"], ["butter", "child"])
    team.record("Au", "butter", "Anke", note: "Rosa")
    team.reword("butter", "lard")
    team.eva.send(Server.villages.set_aside(team.id("Au"), true))
    tab = team.fritz.open_tab("/words")
    expect tab.texts(css(".gloss")) == ["lard", "child"] and tab.count(css(".earlier-name")) == 0
    tab.type(css("input[type=search]"), "rosa")
    expect tab.count(css(".gloss")) == 0 and csv_rows(team.fritz).is_empty()
    board = team.eva.open_tab("/grouping/{team.id("lard")}")
    expect board.texts(css(".slip .spelling, .slip small")) == ["Anke", "Au"]

    team.eva.send(Server.villages.set_aside(team.id("Au"), false))
    tab.visit("/words")
    expect tab.texts(css(".earlier-name")) == ["Asked as “butter”"]
    tab.type(css("input[type=search]"), "rosa")
    expect tab.texts(css(".found-note p")) == ["Rosa"]
    expect csv_rows(team.fritz) == ["Other,lard,,Au,Anke,,butter,Au"]
  })
}
