import test_tabs { css }
import server/scenarios
import ./account { joined }
import ./main { play }
import ./team { small_valley }

with scenarios

test "the word list colors each word, and draws a line only where neighbors differ" with test_tabs {
  play(() => {
    (_, tab) = (small_valley(), joined("rita").open_tab("/words"))
    expect tab.texts(css("thead th")) == ["Meaning", "Alp", "Berg", "Ried", "See"]
    expect tab.texts(css(".changes")) == ["Butter", "Uustag", "Früelig (Ustig)"]

    tab.type(css("input[type=search]"), "putter")
    expect tab.texts(css(".gloss")) == ["butter"]
    expect tab.texts(css(".cell")) == ["Anke", "Ankä", "Butter", "(Putter)"]
    expect tab.texts(css(".word-0")) == ["Anke", "Ankä"] and tab.texts(css(".word-1")) == ["Butter"]
    tab.type(css("input[type=search]"), "ant")
    expect tab.texts(css(".cell")) == ["Amessa", "–", "Wurmeisle", "–"]
  })
}
