// A survey with an editor and a fieldworker, which scenes begin from. Its methods go by the names
// of villages and meanings, and make the calls that the page would.
import calls { ExportCall, Seen }
import server/scenarios { TestClient }
import ./answers { Heard, Question }
import ./field_sheets
import ./grouping
import ./meanings { Wording }
import ./people { invited }
import ./sheet_preview { Finding }
import ./villages

pub data Team { eva: TestClient, fritz: TestClient, ids: Map<Text, Text> = Map() }

pub fn Team.new(village_names: [Str], glosses: [Str]) -> Team {
  var team = Team { eva: invited("eva", :editor).0, fritz: invited("fritz", :fieldworker).0 }
  for name in village_names { team.ids[name] = team.eva.send(Server.villages.add(name)) }
  for gloss in glosses {
    team.ids[gloss] = team.eva.send(Server.meanings.add(Wording { gloss }))
  }

  team
}

pub fn Team.id(self, name: Str) -> Text { @ids.get(name) else panic("not in the survey") }

pub fn Team.question(self, village: Str, gloss: Str) -> Seen<Question> {
  Seen.of(Question { village_id: @id(village), village, meaning_id: @id(gloss), gloss })
}

// Has Fritz record an answer, and returns its id.
pub fn Team.record(
  self,
  village: Str,
  gloss: Str,
  spelling: Str,
  note: Str = "",
) -> ignorable Text {
  @fritz.send(Server.answers.record(@question(village, gloss), Heard { spelling, note }))
}

// Has Eva put these spellings in one word.
pub fn Team.group(self, gloss: Str, headword: Str, spellings: [Str]) {
  seen = @eva.send(Server.grouping.board(@id(gloss))).grouping
  var next = copy seen
  for spelling in spellings { next[spelling] = headword }
  @eva.send(Server.grouping.regroup(@id(gloss), Seen.of(seen), next))
}

// This has one of each case. Brackets mark a spelling that isn't grouped.
//
//             Alp       Berg              Ried            See
//   butter    Anke      Ankä              Butter          (Putter)
//   onion     Zibele    Zibele, Böle      Böle
//   spring    Langsi    Uustag            Früelig, (Ustig)
//   ant       Amessa                      Wurmeisle
//   girl      Meitja    (Meitschi)
pub fn small_valley() -> Team {
  team = Team(["Alp", "Berg", "Ried", "See"], ["butter", "onion", "spring", "ant", "girl"])
  for (village, gloss, spelling, word) in [
    ("Alp", "butter", "Anke", "Anke"),
    ("Berg", "butter", "Ankä", "Anke"),
    ("Ried", "butter", "Butter", "Butter"),
    ("See", "butter", "Putter", ""),
    ("Alp", "onion", "Zibele", "Zibele"),
    ("Berg", "onion", "Zibele", "Zibele"),
    ("Berg", "onion", "Böle", "Böle"),
    ("Ried", "onion", "Böle", "Böle"),
    ("Alp", "spring", "Langsi", "Langsi"),
    ("Berg", "spring", "Uustag", "Uustag"),
    ("Ried", "spring", "Früelig", "Früelig"),
    ("Ried", "spring", "Ustig", ""),
    ("Alp", "ant", "Amessa", "Ameise"),
    ("Ried", "ant", "Wurmeisle", "Wurmeisle"),
    ("Alp", "girl", "Meitja", "Meitli"),
    ("Berg", "girl", "Meitschi", ""),
  ] {
    team.record(village, gloss, spelling)
    if word != "" { team.group(gloss, word, [spelling]) }
  }

  team
}

// Fritz's "Anke" in Au differs from his "Putter" in Ried, which Flora also heard in Berg. `in_au`
// and `in_ried` are the ids of his answers.
pub data ButterValley { team: Team, flora: TestClient, in_au: Text, in_ried: Text }

pub fn ButterValley.new() -> ButterValley {
  (team, (flora, _)) = (Team(["Au", "Ried", "Berg"], ["butter"]), invited("flora", :fieldworker))
  (in_au, in_ried) = (team.record("Au", "butter", "Anke"), team.record("Ried", "butter", "Putter"))
  _ = flora.send(Server.answers.record(team.question("Berg", "butter"), Heard {
    spelling: "Putter",
  }))

  team.group("butter", "Anke", ["Anke"])
  team.group("butter", "Butter", ["Putter"])
  ButterValley { team, flora, in_au, in_ried }
}

// Nothing is recorded in Ried, or for "child". For "butter", Flora has recorded "Anke" in Au and
// "Putter" in Berg, which are different words.
pub data SheetValley { team: Team, flora: TestClient }

pub fn SheetValley.new() -> SheetValley {
  var team = Team(["Au", "Ried", "Berg"], [])
  prompt = "What do you churn from cream?"
  for wording in [
    Wording { gloss: "child", topic: :people },
    Wording { gloss: "butter", german: "Butter", topic: :food, prompt },
  ] {
    team.ids[wording.gloss] = team.eva.send(Server.meanings.add(wording))
  }

  (flora, _) = invited("flora", :fieldworker)
  for (village, spelling, word) in [("Au", "Anke", "Anke"), ("Berg", "Putter", "Butter")] {
    _ = flora.send(Server.answers.record(team.question(village, "butter"), Heard { spelling }))
    team.group("butter", word, [spelling])
  }

  SheetValley { team, flora }
}

pub const rosa_csv = """
  \u{feff}Village;Meaning;Spelling;Note
  ried;BUTTER;Anke;Rosa, 81
  Ried;butter;Ankä
  Ried;child;'s Chind;
  Berg;child;-;Didn't know
  Au;child;;
  """

// Each listed row's number, and what the preview makes of it.
pub fn findings(sender: TestClient, file: [u8]) -> List<(Int, Finding)> {
  sender.send(Server.field_sheets.preview(file)).rows.map(it => (it.number, it.finding))
}

// Previews a sheet, and returns the call that would confirm it.
pub fn confirmation(sender: TestClient, file: [u8], name: Str = "rosa.csv") -> ExportCall<Text> {
  Server.field_sheets.record(
    name,
    file,
    Seen.of(sender.send(Server.field_sheets.preview(file)).rows),
  )
}

// Previews a sheet and records it, and returns its id.
pub fn send_sheet(sender: TestClient, file: [u8], name: Str = "rosa.csv") -> ignorable Text {
  sender.send(confirmation(sender, file, name))
}

// A village's field sheet, as Fritz downloads it.
pub fn Team.field_sheet(self, village: Str) -> Text {
  @fritz.get("/field-sheet/{@id(village)}").body
}

// The CSV's rows, after its headings.
pub fn sheet_rows(client: TestClient) -> List<Text> {
  client.get("/word-list.csv").body.replace(`"`, "").lines()[1..].map(row => Text(row))
}
