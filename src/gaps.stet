// Finds the questions that a village hasn't answered, and ranks them by what an answer would add to
// the chart.
import ./boundaries { Boundary }
import ./compare { Form, has_word }
import ./survey { Survey }

// What an answer would tell us, with the most valuable first.
pub type Worth =
  | pins_a_change     // The villages on either side differ from each other.
  | narrows_a_change  // The nearest grouped answers differ, but aren't both next door.
  | two_comparisons
  | one_comparison
  | no_comparison

// `line` and `column` are its place in the survey. `above` and `below` are the columns of the
// nearest grouped answers.
pub data Gap { line: Int, column: Int, worth: Worth, above: Int?, below: Int? }

// Of two gaps that are worth the same, the one beside the stronger boundary goes first.
pub fn ranked(survey: Survey) -> List<Gap> {
  var gaps = List<Gap>()
  for line_number, line in survey.lines {
    for column, forms in line.cells {
      if forms.is_empty() { gaps.push(gap_at(line.cells, line_number, column)) }
    }
  }

  along = boundaries.along(survey)
  gaps.sorted_by(gap => (Int(gap.worth), -strength_beside(along, gap.column), gap.column, gap.line))
}

fn gap_at(cells: [List<Form>], line: Int, column: Int) -> Gap {
  above: Int? = cells[..column].find_last_where(forms => has_word(forms))
  below = cells[column..].find_where(forms => has_word(forms)).map(distance => column + distance)
  hides_change = above is some(upper)
    and below is some(lower)
    and compare.verdict(cells[upper], cells[lower]) is :different
  worth = worth_of(hides_change, has_upper: above == column - 1, has_lower: below == column + 1)
  Gap { line, column, worth, above, below }
}

// `has_upper` and `has_lower` say whether each neighbor has a grouped answer.
table worth_of(hides_change: Bool, has_upper: Bool, has_lower: Bool) -> Worth {
  true  | true  | true  => :pins_a_change
  true  | _     | _     => :narrows_a_change
  false | true  | true  => :two_comparisons
  false | false | false => :no_comparison
  false | _     | _     => :one_comparison
}

fn strength_beside(along: [Boundary], column: Int) -> Int {
  max(along.get(column - 1)?.tally.different else 0, along.get(column)?.tally.different else 0)
}
