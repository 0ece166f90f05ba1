// The screens in a narrow window.
import test_tabs { BrowserTab, css }
import server/scenarios
import ./account { signed_in }
import ./main { play }
import ./people { invited }
import ./sample
import ./team { Team }
import ./word_list

with scenarios, test_tabs

// These are on either side of each width at which the layout changes.
const widths = [320, 390, 767, 768, 769, 900, 1024, 1025]

// A board's own screen has the list of meanings beside it only if there's room.
fn headings_and_links(tab: BrowserTab) -> List<Text> {
  within = if tab.address().contains("/grouping/") { "article" } else { "main" }
  tab.texts(css("{within} h1, {within} h2, {within} a"))
}

test "no screen loses a heading or a link in a narrow window" {
  set_time_limit(3m)
  play(() => {
    admin = signed_in("admin")
    var addresses: List<Text> = [
      "/", "/words", "/fieldwork", "/fieldwork/notebook", "/grouping", "/villages",
      "/questionnaire", "/people", "/account",
    ]

    if each(true, false) {
      admin.send(Server.sample.load())
      list = admin.send(Server.word_list.whole())
      addresses.push("/boundaries/{list.places[0].id}/{list.places[1].id}")
      for screen in ["words", "grouping"] { addresses.push("/{screen}/{list.lines[0].id}") }
    }

    tab = admin.open_tab("/")
    for address in addresses {
      tab.resize(1280, 800)
      tab.visit(address)
      wide = headings_and_links(tab)
      expect not wide.is_empty()
      for width in widths {
        tab.resize(width, 800)
        expect (address, width, headings_and_links(tab)) == (address, width, wide)
      }
    }
  })
}

// ## Grouping

fn queue(tab: BrowserTab) -> List<Text> { tab.texts(css("[aria-label=Meanings] li")) }

test "at any width, Grouping lists the meanings, and a board leads back to them" {
  set_time_limit(2m)
  play(() => {
    (eva, _) = invited("eva", :editor)
    eva.send(Server.sample.load())
    tab = eva.open_tab("/grouping")
    wide = queue(tab)
    expect wide.size == 28
    for width in [320, 390, 768, 900, 1024] {
      tab.resize(width, 800)
      tab.visit("/")
      tab.click("Grouping")
      expect queue(tab) == wide
      expect tab.has_text(css("li", showing: "apple core"), "2 to group")
      expect tab.has_text(css("li", showing: "tomcat"), "3 to group")
      tab.click("Group butter")
      expect tab.texts(css("h1")) == ["butter"]
      tab.click("Grouping")
      expect queue(tab) == wide
      tab.visit("/grouping")
      expect queue(tab) == wide
    }
  })
}

const beestings = "the first milk that a cow gives in the days after she has calved"

test "the list and a board fit a phone, however long a meaning is" {
  play(() => {
    gloss = each(Text(beestings), "m".repeat(80))
    team = Team(["Au"], ["butter", gloss])
    team.record("Au", gloss, "Biest")
    tab = team.eva.open_tab("/grouping")
    tab.resize(320, 640)
    for link in ["Grouping", "Group butter", "Next: {gloss}"] {
      tab.click(link)
      expect not tab.overflows_horizontally(css("html, main, main > *"))
    }
  })
}
