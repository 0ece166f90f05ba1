// Reads the first screen back. team.tests has the answers that its figures are worked out from.
import test_tabs { css, open_tab }
import server/scenarios { becomes_true }
import ./account { join_by_form, joined, signed_in }
import ./main { play }
import ./team { Team, small_valley }

with scenarios

test "someone who joins sees each boundary's count, and the strongest first" with test_tabs {
  play(() => {
    (_, tab) = (small_valley(), open_tab("/"))
    join_by_form(tab, "rita")
    expect tab.texts(css("h1")) == ["The words change most between Berg and Ried"]
    expect tab.is_visible("4 villages from the head of the valley to its mouth, and 5 meanings.")
    expect tab.texts(css(".place")) == ["Alp", "Berg", "Ried", "See"]
    expect tab.texts(css(".figure b")) == ["1", "2", "?"]
    expect tab.texts(css(".figure small")) == ["of 3", "of 3", "no data"]
    expect tab.count(css(".bar i")) == 3 and tab.count(css(".strongest .bar i")) == 2
    expect (tab.attribute(css("li:nth-child(2) .bar"), "style") else "").contains("50")
    expect tab.texts(css("article h3")) == ["Berg – Ried", "Alp – Berg"]
    expect tab.texts(css("article a")) == ["See 2 differences", "See 1 difference"]
    expect tab.texts(css("article .spellings"))
      == ["Ankä", "Butter", "Uustag", "Früelig, (Ustig)", "Langsi", "Uustag"]
  })
}

test "an open chart follows the editor's regrouping, and owns up to a tie" with test_tabs {
  play(() => {
    (team, tab) = (small_valley(), joined("rita").open_tab("/"))
    team.group("spring", "Uustag", ["Ustig"])
    expect becomes_true(15s, () => tab.texts(css(".figure b")) == ["1", "1", "?"])
    expect tab.texts(css("h1")) == ["2 boundaries tie for the most differences"]
  })
}

test "having no answers isn't shown as agreeing" with test_tabs {
  play(() => {
    (team, tab) = (Team(["Au", "Ried"], ["butter"]), joined("rita").open_tab("/"))
    expect tab.is_visible("There's nothing to compare yet") and tab.texts(css(".figure b")) == ["?"]
    for village in ["Au", "Ried"] { team.record(village, "butter", "Anke") }
    team.group("butter", "Anke", ["Anke"])
    tab.reload()
    expect tab.is_visible("No neighbors differ so far") and tab.texts(css(".figure b")) == ["0"]
  })
}

test "a bar of over forty differences is drawn solid" with test_tabs {
  set_time_limit(2m)
  play(() => {
    glosses = List.filled_by(41, number => "thing {number}")
    team = Team(["Au", "Ried"], glosses.map(gloss => gloss[..]))
    for gloss in glosses {
      for village in ["Au", "Ried"] {
        team.record(village, gloss, village)
        team.group(gloss, village, [village])
      }
    }

    tab = team.fritz.open_tab("/")
    expect tab.texts(css(".figure b")) == ["41"] and tab.count(css(".bar i")) == 1
    expect tab.texts(css("article small")) == ["thing 0", "thing 1", "thing 2", "thing 3"]
  })
}

test "a new server offers the sample to its admin, and not to a reader" with test_tabs {
  play(() => {
    expect joined("rita").open_tab("/").is_visible("An editor is still setting up the survey.")
    tab = signed_in("admin").open_tab("/")
    tab.click("Try a sample valley")
    tab.click("Load the sample")
    expect tab.is_visible("The words change most between Underflue and Chlusmatt")
  })
}
