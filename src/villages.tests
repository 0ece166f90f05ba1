import test_tabs { css }
import server/scenarios
import ./main { play }
import ./people { invited }

with scenarios

test "an editor adds villages in order, but none twice" with test_tabs {
  play(() => {
    tab = invited("eva", :editor).0.open_tab("/villages")
    expect tab.is_visible("There are no villages yet.")
    for name in ["Zälg", "Au", " ZÄLG"] {
      tab.type("New village", name)
      tab.click("Add village")
    }

    expect tab.is_visible("There's already a village with that name.")
    expect tab.texts(css(".village-name")) == ["Zälg", "Au"]
  })
}
