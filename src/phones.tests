// The screens in a narrow window.
import test_tabs { BrowserTab, css }
import server/scenarios
import ./main { play }
import ./people { invited }
import ./sample

with scenarios, test_tabs

// ## Grouping

fn queue(tab: BrowserTab) -> List<Text> { tab.texts(css("[aria-label=Meanings] li")) }

test "at any width, Grouping lists the meanings, and a board leads back to them" {
  set_time_limit(2m)
  play(() => {
    (eva, _) = invited("eva", :editor)
    eva.send(Server.sample.load())
    tab = eva.open_tab("/grouping")
    wide = queue(tab)
    expect wide.size == 28
    for width in [320, 390, 768, 900, 1024] {
      tab.resize(width, 800)
      tab.visit("/")
      tab.click("Grouping")
      expect queue(tab) == wide
      expect tab.has_text(css("li", showing: "apple core"), "2 to group")
      expect tab.has_text(css("li", showing: "tomcat"), "3 to group")
      tab.click("Group butter")
      expect tab.texts(css("h1")) == ["butter"]
      tab.click("Grouping")
      expect queue(tab) == wide
      tab.visit("/grouping")
      expect queue(tab) == wide
    }
  })
}
