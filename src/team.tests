// A survey with the editor Eva and the fieldworkers Fritz and Flora. Its methods go by the names of
// villages and meanings, and make the calls that the page would. Begin a scene from one of these:
//
//   Team(villages, meanings)   has no answers, and suits most scenes.
//   three_villages()           has a gap between two words, for an answer or a sheet to fill.
//   small_valley()             has each way in which neighbors can compare, to read back.
import calls { Edit, ExportCall, Seen }
import server/scenarios { TestClient }
import ./answers { Heard }
import ./boundaries
import ./field_sheets
import ./grouping
import ./meanings { ListedMeaning }
import ./people { invited }
import ./rows { Question, Wording }
import ./sheet_preview { Finding }
import ./villages

// `ids` has each village and meaning under every name that it has had.
pub data Team {
  eva: TestClient,
  fritz: TestClient,
  flora: TestClient,
  ids: Map<Text, Text> = Map(),
}

pub fn Team.new(village_names: [Str], glosses: [Str]) -> Team {
  var team = Team {
    eva: invited("eva", :editor).0,
    fritz: invited("fritz", :fieldworker).0,
    flora: invited("flora", :fieldworker).0,
  }

  for name in village_names { team.add_village(name) }
  for gloss in glosses { team.add_meaning(Wording { gloss }) }
  team
}

pub fn Team.id(self, name: Str) -> Text { @ids.get(name) else panic("not in the survey") }

// ## Fieldwork

pub fn Team.question(self, village: Str, gloss: Str) -> Seen<Question> {
  Seen.of(Question { village_id: @id(village), village, meaning_id: @id(gloss), gloss })
}

// Records an answer, and returns its id. It's Fritz's, unless it's `by` someone else.
pub fn Team.record(
  self,
  village: Str,
  gloss: Str,
  spelling: Str,
  note: Str = "",
  by: TestClient? = none,
) -> ignorable Text {
  (by else @fritz).send(Server.answers.record(@question(village, gloss), Heard { spelling, note }))
}

// The id of their newest answer with this spelling.
pub fn answer_id(author: TestClient, spelling: Str) -> Text {
  author.send(Server.answers.mine()).first_where(it => it.heard.spelling == spelling)?.id
    else panic("not in the notebook")
}

// ## Eva's editing

pub fn Team.add_village(edit self, name: Str) { @ids[name] = @eva.send(Server.villages.add(name)) }

pub fn Team.add_meaning(edit self, wording: Wording) {
  @ids[wording.gloss] = @eva.send(Server.meanings.add(wording))
}

pub fn Team.rename(edit self, from: Str, to: Str) {
  village = @eva.send(Server.villages.list()).first_where(it => it.name == from)
    else panic("no village has that name now")
  _ = @eva.send(Server.villages.rename(village.id, Edit.of(village.name, to)))
  @ids[to] = village.id
}

// Changes a meaning's name, and keeps the rest of its wording.
pub fn Team.reword(edit self, from: Str, to: Str) {
  @set_wording(from, Wording { ..@meaning(from).wording, gloss: to })
}

pub fn Team.set_wording(edit self, gloss: Str, wording: Wording) {
  meaning = @meaning(gloss)
  _ = @eva.send(Server.meanings.reword(meaning.id, Edit.of(meaning.wording, wording)))
  @ids[wording.gloss] = meaning.id
}

fn Team.meaning(self, gloss: Str) -> ListedMeaning {
  @eva.send(Server.meanings.list()).first_where(it => it.wording.gloss == gloss)
    else panic("no meaning has that name now")
}

// Puts these spellings in one word.
pub fn Team.group(self, gloss: Str, headword: Str, spellings: [Str]) {
  seen = @eva.send(Server.grouping.board(@id(gloss))).grouping
  var next = copy seen
  for spelling in spellings { next[spelling] = headword }
  @eva.send(Server.grouping.regroup(@id(gloss), Seen.of(seen), next))
}

// ## Reading back

// Each boundary's differences, out of the meanings that are compared, and how many aren't.
pub fn Team.chart(self) -> List<Text> {
  @eva.send(Server.boundaries.valley()).boundaries.map(it => {
    figures = "{it.tally.different} of {it.tally.different + it.tally.same}"
    "{it.upper.name}-{it.lower.name} {figures}, {it.tally.unknown} unknown"
  })
}

// The word list's CSV, after its headings.
pub fn csv_rows(client: TestClient) -> List<Text> {
  client.get("/word-list.csv").body.replace(`"`, "").lines()[1..].map(row => Text(row))
}

// ## Surveys that have answers

// This has one of each case. Brackets mark a spelling that isn't grouped.
//
//             Alp       Berg              Ried            See
//   butter    Anke      Ankä              Butter          (Putter)
//   onion     Zibele    Zibele, Böle      Böle
//   spring    Langsi    Uustag            Früelig, (Ustig)
//   ant       Amessa                      Wurmeisle
//   girl      Meitja    (Meitschi)
pub fn small_valley() -> Team {
  team = Team(["Alp", "Berg", "Ried", "See"], ["butter", "onion", "spring", "ant", "girl"])
  for (village, gloss, spelling, word) in [
    ("Alp", "butter", "Anke", "Anke"),
    ("Berg", "butter", "Ankä", "Anke"),
    ("Ried", "butter", "Butter", "Butter"),
    ("See", "butter", "Putter", ""),
    ("Alp", "onion", "Zibele", "Zibele"),
    ("Berg", "onion", "Zibele", "Zibele"),
    ("Berg", "onion", "Böle", "Böle"),
    ("Ried", "onion", "Böle", "Böle"),
    ("Alp", "spring", "Langsi", "Langsi"),
    ("Berg", "spring", "Uustag", "Uustag"),
    ("Ried", "spring", "Früelig", "Früelig"),
    ("Ried", "spring", "Ustig", ""),
    ("Alp", "ant", "Amessa", "Ameise"),
    ("Ried", "ant", "Wurmeisle", "Wurmeisle"),
    ("Alp", "girl", "Meitja", "Meitli"),
    ("Berg", "girl", "Meitschi", ""),
  ] {
    team.record(village, gloss, spelling)
    if word != "" { team.group(gloss, word, [spelling]) }
  }

  team
}

// Flora has recorded these two, which are different words, and Fritz has recorded nothing.
//
//             Au        Ried      Berg
//   butter    Anke                Putter
//   child
pub fn three_villages() -> Team {
  var team = Team(["Au", "Ried", "Berg"], [])
  prompt = "What do you churn from cream?"
  team.add_meaning(Wording { gloss: "child", topic: :people })
  team.add_meaning(Wording { gloss: "butter", german: "Butter", topic: :food, prompt })
  for (village, spelling, word) in [("Au", "Anke", "Anke"), ("Berg", "Putter", "Butter")] {
    team.record(village, "butter", spelling, by: team.flora)
    team.group("butter", word, [spelling])
  }

  team
}

// ## Field sheets

pub const rosa_csv = """
  \u{feff}Village;Meaning;Spelling;Note
  ried;BUTTER;Anke;Rosa, 81
  Ried;butter;Ankä
  Ried;child;'s Chind;
  Berg;child;-;Didn't know
  Au;child;;
  """

// Each listed row's number, and what the preview makes of it.
pub fn findings(sender: TestClient, file: [u8]) -> List<(Int, Finding)> {
  sender.send(Server.field_sheets.preview(file)).rows.map(it => (it.number, it.finding))
}

// Previews a sheet, and returns the call that would confirm it.
pub fn confirmation(sender: TestClient, file: [u8], name: Str = "rosa.csv") -> ExportCall<Text> {
  Server.field_sheets.record(
    name,
    file,
    Seen.of(sender.send(Server.field_sheets.preview(file)).rows),
  )
}

// Previews a sheet and records it, and returns its id.
pub fn send_sheet(sender: TestClient, file: [u8], name: Str = "rosa.csv") -> ignorable Text {
  sender.send(confirmation(sender, file, name))
}

// A village's field sheet, as Fritz downloads it.
pub fn Team.field_sheet(self, village: Str) -> Text {
  @fritz.get("/field-sheet/{@id(village)}").body
}
