// The word list as a spreadsheet, with a row for each spelling in each village.
import csv
import server/backend
import server/http { Request, SignedIn }
import server/sheets
import server/verbs { Verbs }
import ./earlier_names
import ./grouping
import ./state { database, State }
import ./survey { Survey }

pub fn add_route(edit router: backend.Router) {
  router.read("GET /word-list.csv", (_: SignedIn<Text>, request: Request) => {
    database.read(request, db => sheets.download("word-list.csv", sheet_of(db)))
  })
}

fn sheet_of(db: State) -> csv.Writer {
  survey = Survey(db)
  var sheet = csv.Writer.for_people(',', List.filled(8, csv.ColumnFormat.words))
  sheet.write_row([
    "Topic", "Meaning", "Standard German", "Village", "Spelling", "Word", "Asked as", "Recorded in",
  ])
  for line in survey.lines {
    wording = line.wording
    questions = grouping.counted_entries(db, line.id)
      .map(entry => ((entry.asked.village_id, grouping.spelling_of(entry)), entry.asked))
    asked_as = earlier_names.by_key(questions.map(((row, asked)) => (row, asked.gloss)))
    recorded_in = earlier_names.by_key(questions.map(((row, asked)) => (row, asked.village)))
    for column, forms in line.cells {
      village = survey.places[column]
      for form in forms {
        row = (village.id, form.spelling)
        sheet.write_row([
          wording.topic.label,
          wording.gloss,
          wording.german,
          village.name,
          form.spelling,
          form.word else "",
          asked_as[row].join("; "),
          recorded_in[row].join("; "),
        ])
      }
    }
  }

  sheet
}
