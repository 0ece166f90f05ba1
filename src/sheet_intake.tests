// A sheet is brought back through the fieldwork screen.
import test_tabs { BrowserTab, css }
import server/scenarios { TestClient, wait }
import ./answers { Heard }
import ./asides
import ./field_sheets
import ./main { play }
import ./rows { Wording }
import ./team { Team, answer_id, rosa_csv, send_sheet, three_villages }
import ./villages

with scenarios, test_tabs

fn choose(tab: BrowserTab, file: [u8], name: Str = "rosa.csv") {
  tab.add_file(name, "text/csv", file)
  tab.type(css("input[type=file]"), name)
}

fn previewing(sender: TestClient, file: [u8]) -> BrowserTab {
  tab = sender.open_tab("/fieldwork")
  choose(tab, file)
  tab
}

fn column(tab: BrowserTab, number: Int) -> List<Text> {
  tab.texts(css(".sheet-preview tbody tr > :nth-child({number})"))
}

// The problems, the rows with no spelling, the repeats and the new rows.
fn counts(tab: BrowserTab) -> List<Text> { tab.texts(css(".stats dd")) }

fn offers_recording(tab: BrowserTab) -> Bool { tab.count(css(".sheet-preview button.primary")) > 0 }

// How many answers and sheets they have.
fn saved(sender: TestClient) -> (Int, Int) {
  (sender.send(Server.answers.mine()).size, sender.send(Server.field_sheets.mine()).size)
}

test "a fieldworker previews a sheet, and then records it" {
  play(() => {
    fritz = three_villages().fritz
    tab = previewing(fritz, rosa_csv)
    expect tab.is_visible("Preview of rosa.csv") and counts(tab) == ["0", "1", "0", "3"]
    expect [1, 2, 3, 4, 5, 6].map(number => column(tab, number).join("|")) == [
      "2|3|4|5",
      "Ried|Ried|Ried|Berg",
      "butter|butter|child|child",
      "Anke|Ankä|'s Chind|-",
      "Rosa, 81|||Didn't know",
      "New|New|New|No spelling Skipped, and its note isn't kept.",
    ]
    expect saved(fritz) == (0, 0) and tab.is_visible("Ried: 0 of 2 answered")

    tab.click("Record 3 answers")
    expect tab.is_visible("Recorded 3 answers from rosa.csv") and counts(tab).is_empty()
    expect tab.texts(css(".gap")).sorted() == ["child in Au", "child in Berg"]
    choose(tab, rosa_csv)
    expect counts(tab) == ["0", "1", "3", "0"] and not offers_recording(tab)
  })
}

test "a sheet that's sent back untouched has nothing to record" {
  play(() => {
    team = three_villages()
    tab = previewing(team.fritz, team.field_sheet("Au"))
    expect tab.is_visible("There's nothing to record.") and not offers_recording(tab)
    tab.click("Close")
    expect counts(tab).is_empty()
  })
}

test "problems are listed first, with their reasons, and stop the recording" {
  play(() => {
    tab = previewing(three_villages().fritz, "{rosa_csv}\nReid;cheese;Chäs\nAu;child;Goof;a;b")
    expect column(tab, 1) == ["7", "8", "2", "3", "4", "5"] and counts(tab) == ["2", "1", "0", "3"]
    expect column(tab, 6)[..2] == [
      "Problem No village has that name. That meaning isn't in the word list.",
      "Problem There are more cells than headings. A comma or a semicolon may need quotes.",
    ]
    expect not offers_recording(tab)
  })
}

test "a refused file says why, and takes the last preview away" {
  play(() => {
    tab = previewing(three_villages().fritz, rosa_csv)
    windows_1252 = concat(["Village;Meaning;Spelling\nRied;butter;Ank", [u8(0xe4)]])
    choose(tab, windows_1252, "hans.csv")
    expect tab.has_text(css(".alert"), "hans.csv: That file isn't UTF-8") and counts(tab).is_empty()
    choose(tab, List.filled(2_000_001, u8('a')), "long.csv")
    expect tab.has_text(css(".alert"), "more than 2,000,000 bytes")
    choose(tab, rosa_csv)
    expect offers_recording(tab) and tab.count(css(".alert")) == 0
  })
}

test "if the preview has changed, the page says so and shows the new one" {
  play(() => {
    var team = three_villages()
    tab = previewing(team.fritz, rosa_csv)
    team.reword("butter", "cream")
    wait(3s)
    tab.click("Record 3 answers")
    expect tab.is_visible("The preview has changed, so nothing was saved this time.")
    expect column(tab, 1)[..2] == ["2", "3"] and counts(tab) == ["2", "1", "0", "1"]
    expect saved(team.fritz) == (0, 0) and not offers_recording(tab)
  })
}

test "a sheet that's confirmed in two tabs is recorded once" {
  play(() => {
    fritz = three_villages().fritz
    tabs = [previewing(fritz, rosa_csv), previewing(fritz, rosa_csv)]
    tabs[0].set_network(:late_request(5s))
    for tab in tabs { tab.click("Record 3 answers") }
    wait(10s)
    expect saved(fritz) == (3, 1)
    expect tabs.map(tab => counts(tab).join(" ")).sorted() == ["", "0 1 3 0"]
  })
}

test "a sheet is recorded once, though its reply is lost or the line is down at first" {
  play(() => {
    fritz = three_villages().fritz
    tab = previewing(fritz, rosa_csv)
    tab.set_network(each(:lost_reply(1), :lost_reply(100), :offline))
    tab.click("Record 3 answers")
    wait(1m)
    tab.set_network(:ok)
    wait(1m)
    if offers_recording(tab) { tab.click("Record 3 answers") }
    expect saved(fritz) == (3, 1) and not offers_recording(tab)
  })
}

test "a sheet of 5,000 rows is previewed a page at a time, and recorded whole" {
  set_time_limit(2m)
  play(() => {
    fritz = three_villages().fritz
    lines = List.filled_by(5000, n => "Ried,butter,Wort {n},{"a".repeat(370)}")
    tab = previewing(fritz, "Village,Meaning,Spelling,Note\n{lines.join("\n")}")
    expect counts(tab) == ["0", "0", "0", "5,000"] and column(tab, 1).size == 25
    tab.click("Record 5,000 answers")
    expect saved(fritz) == (5000, 1)
  })
}

// ## Repeats that don't count

const sheet_a = "Village;Meaning;Spelling\nAu;butter;Anke\nAu;child;Goof\nRied;child;Chimd"

const ordinary = "Repeat Skipped, as it's in your notebook or in an earlier row."
const withdrawn = "Repeat Skipped, as it's in your notebook, where it's withdrawn."
const set_aside = "Repeat Skipped, as it's in your notebook, where it's set aside."

const one_row =
  "1 row repeats an answer of yours that doesn't count, and recording won't make it count."

const two_rows =
  "2 rows repeat answers of yours that don't count, and recording won't make them count."

const restoring = "You can restore a withdrawn answer, or its sheet, in your notebook."

fn two_villages() -> Team { Team(["Au", "Ried"], ["butter", "child"]) }

fn warnings(tab: BrowserTab) -> List<Text> { tab.texts(css(".sheet-preview .alert")) }

fn withdraw(team: Team, spelling: Str) {
  team.fritz.send(Server.answers.set_withdrawn(answer_id(team.fritz, spelling), true))
}

fn counted(team: Team) -> List<Text> { team.eva.open_tab("/words").texts(css(".spelling")) }

test "a mended sheet's preview says that the rest of it is still withdrawn" {
  play(() => {
    (team, mended) = (two_villages(), sheet_a.replace("Chimd", "Chind"))
    first = send_sheet(team.fritz, sheet_a)
    team.fritz.send(Server.field_sheets.withdraw(first))
    tab = previewing(team.fritz, mended)
    expect column(tab, 6) == [withdrawn, withdrawn, "New"] and counts(tab) == ["0", "0", "2", "1"]
    expect warnings(tab) == ["{two_rows} {restoring}"]
    expect tab.attribute(css(".sheet-preview .alert a"), "href") == "/fieldwork/notebook"
    tab.click("Record 1 answer")
    expect counted(team) == ["(Chind)"]

    team.fritz.send(Server.field_sheets.restore(first))
    withdraw(team, "Chimd")
    choose(tab, mended)
    expect column(tab, 6) == [ordinary, ordinary, ordinary] and warnings(tab).is_empty()
  })
}

test "a repeat says why none of its answers counts, and only to their author" {
  play(() => {
    team = two_villages()
    send_sheet(team.fritz, sheet_a)
    _ = team.fritz.send(Server.answers.correct(answer_id(team.fritz, "Chimd"), Heard {
      spelling: "Chind",
    }))

    withdraw(team, "Anke")
    team.record("Au", "butter", "Anke")
    team.eva.send(Server.asides.set_aside(answer_id(team.fritz, "Goof"), "Unsure"))
    tab = previewing(team.fritz, sheet_a)
    expect column(tab, 6) == [ordinary, set_aside, withdrawn]
    expect warnings(tab) == ["{two_rows} {restoring}"]

    withdraw(team, "Goof")
    choose(tab, sheet_a)
    expect column(tab, 6) == [ordinary, withdrawn, withdrawn]
    floras = previewing(team.flora, sheet_a)
    expect column(floras, 6) == ["New", "New", "New"] and warnings(floras).is_empty()
  })
}

test "the warning counts rows, and only points to the notebook if one is withdrawn" {
  play(() => {
    team = two_villages()
    team.record("Au", "child", "Goof")
    withdraw(team, "Goof")
    team.eva.send(Server.asides.set_aside(team.record("Au", "child", "Goof"), "Unsure"))
    tab = previewing(team.fritz, sheet_a)
    expect column(tab, 6) == ["New", set_aside, "New"] and warnings(tab) == [one_row]
    choose(tab, "{sheet_a}\nAu;child;Goof\nAu;butter;Anke")
    expect column(tab, 6) == ["New", set_aside, "New", set_aside, ordinary]
    expect warnings(tab) == [two_rows]
  })
}

test "a withdrawn sheet's rows are problems while their village is aside, and repeats once it's back" {
  play(() => {
    var team = two_villages()
    sheet = sheet_a.replace("Chimd", "Chind")
    team.fritz.send(Server.field_sheets.withdraw(send_sheet(team.fritz, sheet)))
    team.eva.send(Server.villages.set_aside(team.id("Au"), true))
    tab = previewing(team.fritz, sheet)
    problem = "Problem An editor has set that village aside."
    expect column(tab, 1) == ["2", "3", "4"] and column(tab, 6) == [problem, problem, withdrawn]
    expect warnings(tab) == ["{one_row} {restoring}"]

    team.eva.send(Server.villages.set_aside(team.id("Au"), false))
    team.rename("Au", "Oberau")
    choose(tab, sheet.replace("Au", "Oberau"))
    expect column(tab, 6) == [withdrawn, withdrawn, withdrawn]
  })
}

test "a sheet isn't recorded if a repeat has stopped counting since its preview" {
  play(() => {
    team = two_villages()
    team.record("Au", "child", "Goof")
    tab = previewing(team.fritz, sheet_a)
    withdraw(team, "Goof")
    tab.click("Record 2 answers")
    expect saved(team.fritz) == (1, 0) and warnings(tab) == ["{one_row} {restoring}"]
    tab.click("Record 2 answers")
    expect saved(team.fritz) == (3, 1)
  })
}

// ## Columns that aren't kept

fn unkept(names: [Text]) -> Text {
  these = if names.size == 1 { "This column" } else { "These columns" }
  "{these} won't be kept: {names.join(", ")}. Notes belong under “Note”."
}

test "the preview warns of each column that has text and won't be kept" {
  play(() => {
    team = two_villages()
    sheet = "Village;Meaning;Spelling;Notes;Speaker;Date\nAu;butter;Anke;an old word;Rosa;"
    tab = previewing(team.fritz, sheet.replace("Notes", "note"))
    expect warnings(tab) == [unkept(["“Speaker”"])] and column(tab, 5) == ["an old word"]
    choose(tab, sheet)
    expect warnings(tab) == [unkept(["“Notes”", "“Speaker”"])] and column(tab, 5) == [""]
    tab.click("Record 1 answer")
    expect team.fritz.send(Server.answers.mine()).map(it => it.heard)
      == [Heard { spelling: "Anke" }]
  })
}

test "a column with no heading is named by its position" {
  play(() => {
    tab = previewing(
      two_villages().fritz,
      "Village,Meaning,Spelling,Note,,\nAu,butter,Anke,Rosa, 81",
    )
    expect warnings(tab) == [unkept(["column 5"])]
    expect column(tab, 5) == ["Rosa"] and column(tab, 6) == ["New"]

    // The second row isn't listed, so its extra cell is no problem.
    choose(tab, "Village;Meaning;Spelling\nAu;butter;Anke\nAu;child;;Rosa didn't know")
    expect warnings(tab) == [unkept(["column 4"])] and column(tab, 6) == ["New"]
  })
}

test "the download's own columns get no warning" {
  play(() => {
    var team = two_villages()
    wording = Wording { gloss: "butter", german: "Butter", prompt: "What do you churn?" }
    team.set_wording("butter", wording)
    sheet = team.field_sheet("Au").replace(`"`, "").replace("churn?,,", "churn?,Anke,Rosa")
    tab = previewing(team.fritz, sheet)
    expect column(tab, 5) == ["Rosa"] and warnings(tab).is_empty()
  })
}

test "a doubled heading is warned of twice, unless it's the download's own" {
  play(() => {
    header = "Speaker;How to ask;Spelling;how to ask;Meaning;Speaker;Village"
    tab = previewing(two_villages().fritz, "{header}\nRosa;x;Anke;y;butter;Hans;Au")
    expect [4, 5, 6].map(number => column(tab, number)) == [["Anke"], [""], ["New"]]
    expect warnings(tab)
      == ["These columns won't be kept: “Speaker”, “Speaker”. Notes belong under “Note”."]
  })
}

// A heading, and whether its column may be passed over in silence.
table Heading     | text: Str          | is_quiet: Bool {
  notes           | "Notes"            | false
  field_note      | "Field note"       | false
  german          | "German"           | false
  empty           | ""                 | false
  unseen          | " \u{200b}"        | false
  standard_german | " standard GERMAN" | true
  how_to_ask      | "How to ask"       | true
}

table Filling | text: Str      | is_blank: Bool {
  empty       | ""             | true
  unseen      | "\u{a0}\u{ad}" | true
  dash        | "-"            | false
  name        | "Rosa"         | false
}

type Headings = List<Heading> where it.size <= 4
type Fillings = List<Filling> where it.size <= 6

// `others` are the cells that aren't a village, a meaning, a spelling or a note. They may stop
// short of the headings, or go past them.
data DrawnRow { spelling: Filling, note: Filling, others: Fillings }
type DrawnRows = List<DrawnRow> where 1 <= it.size <= 4

// `before` and `after` are the headings on either side of the four that are kept.
data DrawnSheet { before: Headings, after: Headings, rows: DrawnRows }

// A scene gets few runs, so each has many sheets.
type DrawnSheets = List<DrawnSheet> where it.size == 12

fn DrawnSheet.header(self) -> List<Text> {
  kept: List<Text> = ["Village", "Meaning", "Spelling", "Note"]
  @before.map(it => Text(it.text)) + kept + @after.map(it => Text(it.text))
}

fn DrawnSheet.cells(self, row: DrawnRow) -> List<Text> {
  var others = row.others.map(it => Text(it.text))
  while others.size < @before.size { others.push("") }
  kept: List<Text> = ["Au", "butter", row.spelling.text, row.note.text]
  others[..@before.size] + kept + others[@before.size..]
}

fn DrawnSheet.lost_columns(self) -> List<Text> {
  var names = List<Text>()
  for at in 0..6 {
    heading = (@before + @after).get(at) else Heading.empty
    has_text = @rows.any(row => row.others.get(at)?.is_blank == false)
    if heading.is_quiet or not has_text { continue }
    position = if at < @before.size { at + 1 } else { at + 5 }
    names.push(if heading is :empty | :unseen { "column {position}" } else { "“{heading.text}”" })
  }

  names
}

test "wherever a sheet has text that won't be kept, the preview names just those columns" (
  sheets: DrawnSheets,
) {
  set_time_limit(5m)
  play(() => {
    tab = two_villages().fritz.open_tab("/fieldwork")
    for sheet in sheets {
      lines = [sheet.header().join(";")] + sheet.rows.map(row => sheet.cells(row).join(";"))
      choose(tab, lines.join("\n"))
      lost = sheet.lost_columns()
      expect tab.is_visible("Preview of rosa.csv")
      expect warnings(tab) == if lost.is_empty() { [] } else { [unkept(lost)] }
    }
  })
}
