// The word list as a spreadsheet, with a row for each spelling in each village.
import csv
import server/backend
import server/http { Request, SignedIn }
import server/sheets
import server/verbs { Verbs }
import ./state { database }
import ./survey { Survey }

pub fn add_route(edit router: backend.Router) {
  router.read("GET /word-list.csv", (_: SignedIn<Text>, request: Request) => {
    database.read(request, db => sheets.download("word-list.csv", sheet_of(Survey(db))))
  })
}

fn sheet_of(survey: Survey) -> csv.Writer {
  var sheet = csv.Writer.for_people(',', List.filled(6, csv.ColumnFormat.words))
  sheet.write_row(["Topic", "Meaning", "Standard German", "Village", "Spelling", "Word"])
  for line in survey.lines {
    wording = line.wording
    for column, forms in line.cells {
      village = survey.places[column].name
      for form in forms {
        sheet.write_row([
          wording.topic.label,
          wording.gloss,
          wording.german,
          village,
          form.spelling,
          form.word else "",
        ])
      }
    }
  }

  sheet
}
