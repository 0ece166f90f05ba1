// The screens in a narrow window.
import test_tabs { BrowserTab, css }
import server/scenarios
import ./account { signed_in }
import ./main { play }
import ./people { invited }
import ./sample
import ./team { Team }
import ./word_list

with scenarios, test_tabs

// These are on either side of each width at which the layout changes.
const widths = [320, 390, 767, 768, 769, 900, 1024, 1025]

// A board's own screen has the list of meanings beside it only if there's room.
fn headings_and_links(tab: BrowserTab) -> List<Text> {
  within = if tab.address().contains("/grouping/") { "article" } else { "main" }
  tab.texts(css("{within} h1, {within} h2, {within} a"))
}

test "no screen loses a heading or a link in a narrow window" {
  set_time_limit(3m)
  play(() => {
    admin = signed_in("admin")
    var addresses: List<Text> = [
      "/", "/words", "/fieldwork", "/fieldwork/notebook", "/grouping", "/villages",
      "/questionnaire", "/people", "/account",
    ]

    if each(true, false) {
      admin.send(Server.sample.load())
      list = admin.send(Server.word_list.whole())
      addresses.push("/boundaries/{list.places[0].id}/{list.places[1].id}")
      for screen in ["words", "grouping"] { addresses.push("/{screen}/{list.lines[0].id}") }
    }

    tab = admin.open_tab("/")
    for address in addresses {
      tab.resize(1280, 800)
      tab.visit(address)
      wide = headings_and_links(tab)
      expect not wide.is_empty()
      for width in widths {
        tab.resize(width, 800)
        expect (address, width, headings_and_links(tab)) == (address, width, wide)
      }
    }
  })
}

// ## Grouping

fn queue(tab: BrowserTab) -> List<Text> { tab.texts(css("[aria-label=Meanings] li")) }

test "at any width, Grouping lists the meanings, and a board leads back to them" {
  set_time_limit(2m)
  play(() => {
    (eva, _) = invited("eva", :editor)
    eva.send(Server.sample.load())
    tab = eva.open_tab("/grouping")
    wide = queue(tab)
    expect wide.size == 28
    for width in [320, 390, 768, 900, 1024] {
      tab.resize(width, 800)
      tab.visit("/")
      tab.click("Grouping")
      expect queue(tab) == wide
      expect tab.has_text(css("li", showing: "apple core"), "2 to group")
      expect tab.has_text(css("li", showing: "tomcat"), "3 to group")
      tab.click("Group butter")
      expect tab.texts(css("h1")) == ["butter"]
      tab.click("Grouping")
      expect queue(tab) == wide
      tab.visit("/grouping")
      expect queue(tab) == wide
    }
  })
}

const beestings = "the first milk that a cow gives in the days after she has calved"

test "the list and a board fit a phone, however long a meaning is" {
  play(() => {
    gloss = each(Text(beestings), "m".repeat(80))
    team = Team(["Au"], ["butter", gloss])
    team.record("Au", gloss, "Biest")
    tab = team.eva.open_tab("/grouping")
    tab.resize(320, 640)
    for link in ["Grouping", "Group butter", "Next: {gloss}"] {
      tab.click(link)
      expect not tab.overflows_horizontally(css("html, main, main > *"))
    }
  })
}

test "a board's buttons aren't squeezed in beside a short heading" {
  play(() => {
    team = Team(["Au"], ["to cry", "apple core"])
    team.record("Au", "apple core", "Bätzi")
    tab = team.eva.open_tab("/grouping/{team.id("to cry")}")
    heights = tab.bounding_boxes(css("article .button")).map(it => it.height)
    for width in [320, 390] {
      tab.resize(width, 640)
      expect tab.bounding_boxes(css("article .button")).map(it => it.height) == heights
    }
  })
}

// ## The word list

fn right_of(box: test_tabs.BoundingBox) -> F64 { box.x + box.width }

// The Meaning column stays over the others as they scroll, so they're read in the strip beside it.
fn expect_readable_list(tab: BrowserTab) {
  (scroller, contents) = (css(".pin-first"), css("td .spelling, .found-note p"))
  tab.scroll_by(scroller, -100000.0, 0.0)
  (frame, pinned) = (tab.bounding_box(scroller), tab.bounding_box(css("thead th:first-child")))
  expect pinned.width <= frame.width / 2.0
  expect not tab.overflows_horizontally(css("html, tbody tr > *"))
  expect tab.bounding_boxes(css(".gloss, tbody .earlier-name"))
    .all(it => right_of(it) <= right_of(pinned))
  expect tab.bounding_boxes(contents).all(it => it.x >= right_of(pinned))
  if tab.count(css(".found-note")) > 0 {
    expect tab.bounding_boxes(css(".found-note")).all(it => it.width <= frame.width - pinned.width)
  }

  tab.scroll_by(scroller, 100000.0, 0.0)
  expect tab.bounding_boxes(contents).all(it => right_of(it) <= right_of(frame))
}

test "on a phone, a long meaning leaves room for the spellings and the notes" {
  set_time_limit(2m)
  play(() => {
    var glosses: List<Text> = ["butter", beestings, "m".repeat(80)]
    var team = Team(["Au", "Ried"], ["butter", beestings, "m".repeat(80)])
    for gloss in glosses {
      for village in ["Au", "Ried"] { team.record(village, gloss, "Biestmilch", note: "Rosa") }
    }

    var asked_as = List<Text>()
    if each(false, true) {
      team.reword(beestings, "beestings")
      glosses[1] = "beestings"
      asked_as.push("Asked as “{beestings}”")
    }

    tab = team.fritz.open_tab("/words")
    for (search, note_count) in [("", 0), ("rosa", 6)] {
      tab.type(css("input[type=search]"), search)
      for width in [320, 390] {
        tab.resize(width, 800)
        expect tab.texts(css(".gloss")) == glosses and tab.texts(css(".earlier-name")) == asked_as
        expect tab.count(css(".cell .spelling")) == 6
          and tab.count(css(".found-note")) == note_count
        expect_readable_list(tab)
      }
    }
  })
}

// A text fills this share of its limit, in words of this many letters.
type Percent = Int where 1 <= it <= 100
type WordSize = Int where 1 <= it <= 80
data Shape { share: Percent, word_size: WordSize }

fn Shape.text(self, start: Str, limit: Int) -> Text {
  words = "{"m".repeat(@word_size)} ".repeat(limit)
  "{start}{words.first_chars((limit - start.size) * @share / 100).trim()}"
}

type VillageCount = Int where 1 <= it <= 4
type Width = Int where 320 <= it <= 1920

data DrawnList {
  village_count: VillageCount,
  village: Shape,
  asked_as: Shape,
  gloss: Shape,
  spelling: Shape,
  note: Shape,
}

fn expect_readable_at(sizes: [Int], drawn: DrawnList) {
  play(() => {
    gloss = drawn.asked_as.text("a", 80)
    var team = Team([], [gloss])
    for number in 0..drawn.village_count {
      village = drawn.village.text("{number}", 60)
      team.add_village(village)
      team.record(village, gloss, drawn.spelling.text("s", 80), note: drawn.note.text("Rosa", 500))
    }

    tab = team.fritz.open_tab("/words")
    for is_reworded in [false, true] {
      if is_reworded {
        team.reword(gloss, drawn.gloss.text("b", 80))
        tab.visit("/words?search=rosa")
      }

      for width in sizes {
        tab.resize(width, 800)
        expect_readable_list(tab)
      }
    }
  })
}

test "whatever its texts and its width, the Meaning column takes half of the list at most" (
  drawn: DrawnList,
  width: Width,
) {
  set_time_limit(5m)
  expect_readable_at([320, width], drawn)
}

test "the same goes for one village, with each text at its shortest or its longest" {
  set_time_limit(3m)
  (short, long) = (Shape { share: 1, word_size: 1 }, Shape { share: 100, word_size: 80 })
  (meaning, other) = (each(short, long), each(short, long))
  expect_readable_at([320, 768, 1280], DrawnList {
    village_count: 1,
    village: other,
    asked_as: meaning,
    gloss: meaning,
    spelling: other,
    note: other,
  })
}
