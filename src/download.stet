// The files that people download, which are the word list's CSV and each village's field sheet.
import csv
import error
import server/backend
import server/http { Request, SignedIn }
import server/sheets
import server/verbs { Verbs }
import ./access
import ./earlier_names
import ./grouping
import ./meanings
import ./rows { Wording }
import ./sheet_file { Column }
import ./state { database, State }
import ./survey { Scope, Survey }

pub fn add_downloads(edit router: backend.Router) {
  router.read("GET /word-list.csv", (_: SignedIn<Text>, request: Request) => {
    database.read(request, db => sheets.download("word-list.csv", word_list_csv(db)))
  })

  router.read("GET /field-sheet/:id", (caller: SignedIn<Text>, request: Request, id: Str) => {
    database.read(request, db => {
      access.permit_download(caller, :fieldwork)
      village = error.found(db.villages.get(id))
      if village.is_set_aside {
        fail error.not_found("An editor has set that village aside.")
      }

      sheets.download("{village.name}.csv", field_sheet(db, village.name))
    })
  })
}

fn field_sheet(db: State, village: Str) -> csv.Writer {
  var sheet = with_headings(Column.all.map(column => Text(column.heading)))
  for meaning in meanings.in_order(db) {
    if meaning.is_set_aside { continue }
    sheet.write_row(Column.all.map(column => prefilled(column, village, meaning.wording)))
  }

  sheet
}

fn prefilled(column: Column, village: Str, wording: Wording) -> Text {
  match column {
    :village => village
    :meaning => wording.gloss
    :german => wording.german
    :prompt => wording.prompt
    :spelling | :note => ""  // Known answers would sway the speaker.
  }
}

// The word list has a row for each spelling in each village.
fn word_list_csv(db: State) -> csv.Writer {
  grid = Survey(db)
  scope = Scope(db, grid.places)
  var file = with_headings([
    "Topic", "Meaning", "Standard German", "Village", "Spelling", "Word", "Asked as", "Recorded in",
  ])
  for line in grid.lines {
    wording = line.wording
    questions = survey.shown_answers(db, scope, line.id)
      .map(it => ((it.entry.asked.village_id, grouping.spelling_of(it.entry)), it.entry.asked))
    asked_as = earlier_names.by_key(questions.map(((row, asked)) => (row, asked.gloss)))
    recorded_in = earlier_names.by_key(questions.map(((row, asked)) => (row, asked.village)))
    for column, forms in line.cells {
      village = grid.places[column]
      for form in forms {
        row = (village.id, form.spelling)
        file.write_row([
          wording.topic.label,
          wording.gloss,
          wording.german,
          village.name,
          form.spelling,
          form.word else "",
          asked_as[row].join("; "),
          recorded_in[row].join("; "),
        ])
      }
    }
  }

  file
}

fn with_headings(headings: [Text]) -> csv.Writer {
  var file = csv.Writer.for_people(',', List.filled(headings.size, csv.ColumnFormat.words))
  file.write_row(headings)
  file
}
