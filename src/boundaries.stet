// Compares each village with the next.
import calls
import server/backend { User }
import ./compare { Form, Tally, Verdict }
import ./state { State }
import ./survey { Place, Survey }

// What two villages say for one meaning.
pub data Contrast {
  key meaning_id: Text,
  gloss: Text,
  german: Text,
  upper: List<Form>,
  lower: List<Form>,
  verdict: Verdict,
}

fn contrasts(survey: Survey, upper: Int, lower: Int) -> List<Contrast> {
  survey.lines.map(line => Contrast {
    meaning_id: line.id,
    gloss: line.wording.gloss,
    german: line.wording.german,
    upper: line.cells[upper],
    lower: line.cells[lower],
    verdict: compare.verdict(line.cells[upper], line.cells[lower]),
  })
}

// `examples` are the first few meanings on which the two villages differ.
pub data Boundary { upper: Place, lower: Place, tally: Tally, examples: List<Contrast> }

const max_examples = 4

fn between(survey: Survey, upper: Int, lower: Int) -> Boundary {
  compared = contrasts(survey, upper, lower)
  var examples = compared.filter(contrast => contrast.verdict is :different)
  examples.truncate(max_examples)
  Boundary {
    upper: survey.places[upper],
    lower: survey.places[lower],
    tally: compare.tally(compared.map(contrast => contrast.verdict)),
    examples,
  }
}

pub fn along(survey: Survey) -> List<Boundary> {
  List.filled_by(max(survey.places.size - 1, 0), upper => between(survey, upper, upper + 1))
}

pub data Valley { places: List<Place>, meaning_count: Int, boundaries: List<Boundary> }

export query valley(_: User, db: State) -> Valley {
  whole = Survey(db)
  Valley { places: whole.places, meaning_count: whole.lines.size, boundaries: along(whole) }
}

// `previous` and `next` are the villages beyond the boundary's own two.
pub data Evidence { boundary: Boundary, contrasts: List<Contrast>, previous: Place?, next: Place? }

export query evidence(_: User, db: State, upper_id: Text, lower_id: Text) -> Evidence {
  whole = Survey(db)
  upper = along(whole).find_where(it => it.upper.id == upper_id and it.lower.id == lower_id)
    else fail calls.not_found("That boundary isn't on the chart. The villages may have been moved.")

  Evidence {
    boundary: between(whole, upper, upper + 1),
    contrasts: contrasts(whole, upper, upper + 1),
    previous: whole.places.get(upper - 1),
    next: whole.places.get(upper + 2),
  }
}
