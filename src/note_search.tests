// The word list's search looks in the field notes.
import calls { Seen }
import test_tabs { BrowserTab, css }
import server/scenarios { TestClient }
import ./account { joined, signed_in }
import ./answers { Heard, SetAside }
import ./asides
import ./field_sheets
import ./main { play }
import ./meanings
import ./people { invited }
import ./rows { Wording }
import ./team { Team, answer_id, send_sheet, three_villages }
import ./villages

with scenarios, test_tabs

fn noted_villages() -> Team {
  team = three_villages()
  team.record("Au", "butter", "Anke", note: "Rosa Müller, 81")
  team.record("Au", "child", "Goof", note: "Hans, an old word")
  team.record("Au", "butter", "Aiche", note: "Rosa's mother said this", by: team.flora)
  team.record("Berg", "butter", "Putter", note: "Hans", by: team.flora)
  team.record("Ried", "child", "Chind", by: team.flora)
  team
}

const search_box = "input[type=search]"

// Returns the meanings that are listed.
fn search(tab: BrowserTab, typed: Str) -> List<Text> {
  tab.type(css(search_box), typed)
  tab.texts(css(".gloss"))
}

// The notes in these cells, each after its spelling.
fn notes(tab: BrowserTab, cells: Str = "td") -> List<Text> {
  spellings = tab.texts(css("{cells} .found-note .spelling"))
  written = tab.texts(css("{cells} .found-note p"))
  expect spellings.size == written.size
  List.filled_by(written.size, at => "{spellings[at]}: {written[at]}")
}

const au = "td:nth-child(2)"
const ried = "td:nth-child(3)"
const berg = "td:nth-child(4)"

const anke_note: Text = "Anke: Rosa Müller, 81"
const aiche_note: Text = "Aiche: Rosa's mother said this"

test "the team finds a meaning by anyone's note, whatever its case and accents" {
  play(() => {
    team = noted_villages()
    tab = each(copy team.flora, copy team.eva, signed_in("admin")).open_tab("/words")
    expect tab.name_of(css(search_box)) == "Search meanings, spellings and field notes"
    expect search(tab, "rosa") == ["butter"] and notes(tab, au) == [anke_note, aiche_note]
    expect tab.texts(css(berg)) == ["Putter"] and notes(tab).size == 2
    expect search(tab, "MULLER") == ["butter"] and notes(tab) == [anke_note]
    tab.reload()
    expect tab.texts(css(".gloss")) == ["butter"] and notes(tab) == [anke_note]
    expect search(tab, "üll") == ["butter"] and notes(tab) == [anke_note]
  })
}

test "each typed word has to be somewhere in the row, and a note needs only one" {
  play(() => {
    tab = noted_villages().fritz.open_tab("/words")
    expect search(tab, "hans").sorted() == ["butter", "child"]
    expect search(tab, "hans old") == ["child"] and notes(tab) == ["Goof: Hans, an old word"]
    expect search(tab, "rosa hans") == ["butter"]
    expect notes(tab, au) == [anke_note, aiche_note] and notes(tab, berg) == ["Putter: Hans"]
    expect search(tab, "rosa putter") == ["butter"] and notes(tab) == [anke_note, aiche_note]
    expect search(tab, "rosa goof").is_empty()

    // A word doesn't run on from one note into the next.
    expect search(tab, "81rosa").is_empty()
  })
}

test "a search finds a row's topic, Standard German and numbers, but shows a note only as typed" {
  play(() => {
    var team = Team(["Au", "Ried"], ["butter", "child"])
    team.set_wording("child", Wording { gloss: "child", german: "Kind", topic: :people })
    team.record("Au", "butter", "Anke", note: "heard at 1200 m")
    tab = team.fritz.open_tab("/words")
    for typed in ["kind", "people"] { expect search(tab, typed) == ["child"] }
    expect search(tab, "1200") == ["butter"] and notes(tab) == ["Anke: heard at 1200 m"]
    expect search(tab, "1,200") == ["butter"] and notes(tab).is_empty()
  })
}

test "the topic filter narrows a search of the notes" {
  play(() => {
    tab = noted_villages().fritz.open_tab("/words?filter=wording.topic:people")
    expect search(tab, "hans") == ["child"] and notes(tab) == ["Goof: Hans, an old word"]
  })
}

test "a search's page is kept while the notes come, as after a reload or Back" {
  play(() => {
    tab = noted_villages().fritz
      .open_tab("/words?search=hans&sort=wording.gloss&page_size=1&page=2")
    expect tab.texts(css(".gloss")) == ["child"]
    tab.click("child")
    tab.back()
    expect tab.texts(css(".gloss")) == ["child"] and notes(tab) == ["Goof: Hans, an old word"]
  })
}

test "no note is shown unless it has a typed word, and the CSV ignores the search" {
  play(() => {
    fritz = noted_villages().fritz
    (tab, csv) = (fritz.open_tab("/words"), fritz.get("/word-list.csv").body)
    unsearched = tab.texts(css("tbody tr"))
    expect unsearched.size == 2 and not tab.received_text().contains("Rosa")
    expect search(tab, "chind") == ["child"] and notes(tab).is_empty()
    expect search(tab, "rosa") == ["butter"]
    expect tab.attribute("Download CSV", "href") == "/word-list.csv"
    expect fritz.get("/word-list.csv").body == csv and csv.contains("Goof")
    expect search(tab, each("", " ")).size == 2 and notes(tab).is_empty()
    expect tab.texts(css("tbody tr")) == unsearched
  })
}

test "a note is only found while the list shows its answer" {
  play(() => {
    team = noted_villages()
    (anke, aiche) = (answer_id(team.fritz, "Anke"), answer_id(team.flora, "Aiche"))
    _ = team.fritz.send(Server.answers.correct(anke, Heard { spelling: "Ankä", note: "Vreni, 79" }))
    team.eva.send(Server.asides.set_aside(aiche, "Wrong village"))
    tab = team.flora.open_tab("/words")
    expect search(tab, "wrong").is_empty()
    expect search(tab, "vreni") == ["butter"] and notes(tab) == ["Ankä: Vreni, 79"]
    expect search(tab, "rosa").is_empty()

    decision = SetAside { answer_id: aiche, by: "eva", reason: "Wrong village" }
    team.eva.send(Server.asides.bring_back(Seen.of(decision)))
    expect test_tabs.becomes_true(5s, () => notes(tab) == [aiche_note])
    expect tab.texts(css(".gloss")) == ["butter"]

    team.eva.send(Server.villages.set_aside(team.id("Berg"), true))
    tab.reload()
    expect search(tab, "hans") == ["child"]
    team.eva.send(Server.meanings.set_aside(team.id("child"), true))
    expect test_tabs.becomes_true(5s, () => tab.count(css(".gloss")) == 0)
  })
}

test "a sheet's note is shown as it was written, until the sheet is withdrawn" {
  play(() => {
    team = noted_villages()
    id = send_sheet(
      team.fritz,
      "Village;Meaning;Spelling;Note\nRied;butter;Schmalz;<b>Her sister</b>",
    )
    tab = team.flora.open_tab("/words")
    expect search(tab, "sister") == ["butter"]
    expect notes(tab, ried) == ["Schmalz: <b>Her sister</b>"]
    team.fritz.send(Server.field_sheets.withdraw(id))
    expect test_tabs.becomes_true(5s, () => tab.count(css(".gloss")) == 0)
  })
}

test "notes stay with their answers, though those share a spelling and their village moves" {
  play(() => {
    team = noted_villages()
    team.record("Au", "butter", "Anke", note: "Rosa Müller, 81")
    team.record("Berg", "butter", "Anke", note: "Rosa's aunt")
    tab = team.flora.open_tab("/words?search=rosa")
    expect notes(tab, au) == [anke_note, aiche_note, anke_note]
    order = ["Au", "Ried", "Berg"].map(name => team.id(name))
    team.eva.send(Server.villages.reorder(Seen.of(order), order.reversed()))
    expect test_tabs.becomes_true(5s, () => tab.texts(css("thead th"))[1] == "Berg")
    expect notes(tab, "td:nth-child(2)") == ["Anke: Rosa's aunt"]
    expect notes(tab, "td:nth-child(4)") == [anke_note, aiche_note, anke_note]
  })
}

test "a reader's search doesn't look in the notes, and doesn't say that it does" {
  play(() => {
    _ = noted_villages()
    tab = joined("rita").open_tab("/words")
    expect tab.name_of(css(search_box)) == "Search meanings and spellings"
    expect search(tab, "rosa").is_empty() and search(tab, "putter hans").is_empty()
    expect search(tab, "a").size == 1 and notes(tab).is_empty()
    expect not tab.received_text().contains("Müller")
  })
}

test "the notes go from the screen of someone who is made a reader" {
  play(() => {
    _ = noted_villages()
    (franz, id) = invited("franz", :fieldworker)
    tab = franz.open_tab("/words?search=rosa")
    expect notes(tab).size == 2
    signed_in("admin").send(Server.people.set_role(id, :reader))
    expect test_tabs.becomes_true(5s, () => notes(tab).is_empty())
  })
}

test "with no connection, the search finds all else, and says that it lacks the notes" {
  play(() => {
    tab = noted_villages().fritz.open_tab("/words")
    tab.set_network(:offline)
    expect search(tab, "putter") == ["butter"] and search(tab, "rosa").is_empty()
    test_tabs.wait(each(1s, 1m))
    expect tab.is_visible("Waiting for the field notes…")
    tab.set_network(:ok)
    expect test_tabs.becomes_true(15s, () => notes(tab) == [anke_note, aiche_note])
    expect not tab.is_visible("Waiting for the field notes…")
  })
}

test "a long note is shown whole, and wraps to fit a phone" {
  play(() => {
    team = noted_villages()
    note = each("Vreni {"said ".repeat(98)}this", "Vreni{"m".repeat(495)}")
    team.record("Au", "butter", "Schmalz", note: note)
    tab = team.flora.open_tab("/words?search=vreni")
    tab.resize(390, 800)
    expect notes(tab) == ["Schmalz: {note}"]
    shown = tab.bounding_box(css(".found-note p"))
    expect shown.x + shown.width <= 390.0 and shown.y > tab.bounding_box(css("{au} .cell")).y
    expect not tab.overflows_horizontally(css(".found-note p"))
  })
}

// ## Any notes, and any search

// A piece of a note or of a search, and how it's compared.
table Piece | text: Str | plain: Str {
  rosa      | "Rosa"    | "rosa"
  roesi     | "RÖSI"    | "rosi"
  part      | "os"      | "os"
  spelling  | "Ankä"    | "anka"
  headword  | "Fett"    | "fett"
  gloss     | "chi"     | "chi"
  age       | "81,"     | "81,"
}

type Pieces = List<Piece> where 1 <= it.size <= 3
type Noted = List<(Bool, Bool, Pieces)> where it.size <= 6
type Searches = List<Pieces> where it.size <= 6

fn written(pieces: [Piece]) -> Text { pieces.map(it => it.text).join(" ") }

fn has_piece(pieces: [Piece], word: Piece) -> Bool {
  pieces.any(it => it.plain.contains(word.plain))
}

test "the notes only add to what a search finds, and each is shown with its own answer" (
  noted: Noted,
  searches: Searches,
) {
  set_time_limit(5m)
  play(() => {
    team = Team(["Au", "Ried"], ["butter", "child"])
    glosses: List<Text> = ["butter", "child"]
    team.record("Au", "butter", "Ankä")
    team.group("butter", "Fett", ["Ankä"])
    var said = List<(Text, Text, Text, List<Piece>)>()
    for number, (is_in_au, is_butter, note) in noted {
      village = if is_in_au { "Au" } else { "Ried" }
      gloss = if is_butter { "butter" } else { "child" }
      team.record(village, gloss, "W{number}", note: written(note))
      said.push((village, gloss, "W{number}", note))
    }

    (ours, readers) = (team.eva.open_tab("/words"), joined("rita").open_tab("/words"))
    for typed in searches {
      without_notes = glosses.filter(gloss => typed.all(word => is_in_list(gloss, word)))
      with_notes = glosses.filter(gloss => typed.all(word => {
        is_in_list(gloss, word) or said.any(it => it.1 == gloss and has_piece(it.3, word))
      }))

      found = search(ours, written(typed))
      expect found == with_notes and without_notes.all(gloss => found.has(gloss))
      expect search(readers, written(typed)) == without_notes and notes(readers).is_empty()
      for (village, cells) in [("Au", au), ("Ried", ried)] {
        shown = found
          .flat_map(gloss => said.filter(it => it.0 == village and it.1 == gloss))
          .filter(it => typed.any(word => has_piece(it.3, word)))
        expect notes(ours, cells) == shown.map(it => "{it.2}: {written(it.3)}")
      }
    }
  })
}

fn is_in_list(gloss: Str, word: Piece) -> Bool {
  if gloss == "butter" { word is :spelling | :headword } else { word is :gloss }
}
