// What's left for fieldworkers to ask.
import server/backend { User }
import ./access
import ./gaps { Gap, Worth }
import ./rows { Question, Wording }
import ./state { State }
import ./survey { Place, Survey }

// `above` and `below` name the nearest villages with a grouped answer.
pub data OpenQuestion {
  question: Question,
  wording: Wording,
  worth: Worth,
  above: Text?,
  below: Text?,
}

pub data Coverage { place: Place, answered: Int }

// `questions` is one page of the `gap_count` that were asked for.
pub data Agenda {
  coverage: List<Coverage>,
  meaning_count: Int,
  gap_count: Int,
  questions: List<OpenQuestion>,
  page: Size,
  page_count: Size,
}

const page_size = 20

// The gaps that are most worth filling, in one village or in the whole valley. Filling gaps
// shortens the list, so a page past its end gives the last one.
export query agenda(user: User, db: State, village_id: Text?, page: Int) -> Agenda {
  access.permit(user, :fieldwork)
  whole = Survey(db)
  wanted = gaps.ranked(whole)
    .filter(gap => village_id is none or village_id == whole.places[gap.column].id)
  page_count = max(wanted.size.ceil_div(page_size), 1)
  shown_page = page.clamp(1, page_count)
  shown = wanted[(shown_page - 1) * page_size..min(shown_page * page_size, wanted.size)]
  Agenda {
    coverage: coverage(whole),
    meaning_count: whole.lines.size,
    gap_count: wanted.size,
    questions: shown.map(gap => describe(whole, gap)),
    page: shown_page,
    page_count,
  }
}

fn coverage(survey: Survey) -> List<Coverage> {
  List.filled_by(survey.places.size, column => Coverage {
    place: survey.places[column],
    answered: survey.lines.count(line => not line.cells[column].is_empty()),
  })
}

fn describe(survey: Survey, gap: Gap) -> OpenQuestion {
  line = survey.lines[gap.line]
  OpenQuestion {
    question: survey.places[gap.column].question(line.id, line.wording),
    wording: line.wording,
    worth: gap.worth,
    above: gap.above.map(column => survey.places[column].name),
    below: gap.below.map(column => survey.places[column].name),
  }
}
