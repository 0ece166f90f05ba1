// A sheet is brought back through the fieldwork screen.
import calls { Edit }
import test_tabs { BrowserTab, css }
import server/scenarios { TestClient, wait }
import ./answers
import ./field_sheets
import ./main { play }
import ./meanings { Wording }
import ./team { SheetValley, rosa_csv }

with scenarios, test_tabs

fn choose(tab: BrowserTab, file: [u8], name: Str = "rosa.csv") {
  tab.add_file(name, "text/csv", file)
  tab.type(css("input[type=file]"), name)
}

fn previewing(sender: TestClient, file: [u8]) -> BrowserTab {
  tab = sender.open_tab("/fieldwork")
  choose(tab, file)
  tab
}

fn column(tab: BrowserTab, number: Int) -> List<Text> {
  tab.texts(css(".sheet-preview tbody tr > :nth-child({number})"))
}

// The problems, the rows with no spelling, the repeats and the new rows.
fn counts(tab: BrowserTab) -> List<Text> { tab.texts(css(".stats dd")) }

fn offers_recording(tab: BrowserTab) -> Bool { tab.count(css(".sheet-preview button.primary")) > 0 }

// How many answers and sheets they have.
fn saved(sender: TestClient) -> (Int, Int) {
  (sender.send(Server.answers.mine()).size, sender.send(Server.field_sheets.mine()).size)
}

test "a fieldworker previews a sheet, and then records it" {
  play(() => {
    fritz = SheetValley().team.fritz
    tab = previewing(fritz, rosa_csv)
    expect tab.is_visible("Preview of rosa.csv") and counts(tab) == ["0", "1", "0", "3"]
    expect [1, 2, 3, 4, 5, 6].map(number => column(tab, number).join("|")) == [
      "2|3|4|5",
      "Ried|Ried|Ried|Berg",
      "butter|butter|child|child",
      "Anke|Ankä|'s Chind|-",
      "Rosa, 81|||Didn't know",
      "New|New|New|No spelling Skipped, and its note isn't kept.",
    ]
    expect saved(fritz) == (0, 0) and tab.is_visible("Ried: 0 of 2 answered")

    tab.click("Record 3 answers")
    expect tab.is_visible("Recorded 3 answers from rosa.csv") and counts(tab).is_empty()
    expect tab.texts(css(".gap")).sorted() == ["child in Au", "child in Berg"]
    choose(tab, rosa_csv)
    expect counts(tab) == ["0", "1", "3", "0"] and not offers_recording(tab)
  })
}

test "a sheet that's sent back untouched has nothing to record" {
  play(() => {
    team = SheetValley().team
    tab = previewing(team.fritz, team.field_sheet("Au"))
    expect tab.is_visible("There's nothing to record.") and not offers_recording(tab)
    tab.click("Close")
    expect counts(tab).is_empty()
  })
}

test "problems are listed first, with their reasons, and stop the recording" {
  play(() => {
    tab = previewing(SheetValley().team.fritz, "{rosa_csv}\nReid;cheese;Chäs\nAu;child;Goof;a;b")
    expect column(tab, 1) == ["7", "8", "2", "3", "4", "5"] and counts(tab) == ["2", "1", "0", "3"]
    expect column(tab, 6)[..2] == [
      "Problem No village has that name. That meaning isn't in the word list.",
      "Problem There are more cells than headings. A comma or a semicolon may need quotes.",
    ]
    expect not offers_recording(tab)
  })
}

test "a refused file says why, and takes the last preview away" {
  play(() => {
    tab = previewing(SheetValley().team.fritz, rosa_csv)
    windows_1252 = concat(["Village;Meaning;Spelling\nRied;butter;Ank", [u8(0xe4)]])
    choose(tab, windows_1252, "hans.csv")
    expect tab.has_text(css(".alert"), "hans.csv: That file isn't UTF-8") and counts(tab).is_empty()
    choose(tab, List.filled(2_000_001, u8('a')), "long.csv")
    expect tab.has_text(css(".alert"), "more than 2,000,000 bytes")
    choose(tab, rosa_csv)
    expect offers_recording(tab) and tab.count(css(".alert")) == 0
  })
}

test "if the preview has changed, the page says so and shows the new one" {
  play(() => {
    team = SheetValley().team
    tab = previewing(team.fritz, rosa_csv)
    butter = copy team.eva.send(Server.meanings.list())[0]
    rewording = Edit.of(butter.wording, Wording { ..butter.wording, gloss: "cream" })
    _ = team.eva.send(Server.meanings.reword(butter.id, rewording))
    wait(3s)
    tab.click("Record 3 answers")
    expect tab.is_visible("The preview has changed, so nothing was saved this time.")
    expect column(tab, 1)[..2] == ["2", "3"] and counts(tab) == ["2", "1", "0", "1"]
    expect saved(team.fritz) == (0, 0) and not offers_recording(tab)
  })
}

test "a sheet that's confirmed in two tabs is recorded once" {
  play(() => {
    fritz = SheetValley().team.fritz
    tabs = [previewing(fritz, rosa_csv), previewing(fritz, rosa_csv)]
    tabs[0].set_network(:late_request(5s))
    for tab in tabs { tab.click("Record 3 answers") }
    wait(10s)
    expect saved(fritz) == (3, 1)
    expect tabs.map(tab => counts(tab).join(" ")).sorted() == ["", "0 1 3 0"]
  })
}

test "a sheet is recorded once, though its reply is lost or the line is down at first" {
  play(() => {
    fritz = SheetValley().team.fritz
    tab = previewing(fritz, rosa_csv)
    tab.set_network(each(:lost_reply(1), :lost_reply(100), :offline))
    tab.click("Record 3 answers")
    wait(1m)
    tab.set_network(:ok)
    wait(1m)
    if offers_recording(tab) { tab.click("Record 3 answers") }
    expect saved(fritz) == (3, 1) and not offers_recording(tab)
  })
}

test "a sheet of 5,000 rows is previewed a page at a time, and recorded whole" {
  set_time_limit(2m)
  play(() => {
    fritz = SheetValley().team.fritz
    lines = List.filled_by(5000, n => "Ried,butter,Wort {n},{"a".repeat(370)}")
    tab = previewing(fritz, "Village,Meaning,Spelling,Note\n{lines.join("\n")}")
    expect counts(tab) == ["0", "0", "0", "5,000"] and column(tab, 1).size == 25
    tab.click("Record 5,000 answers")
    expect saved(fritz) == (5000, 1)
  })
}
