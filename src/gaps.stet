// Finds the questions that a village hasn't answered, and ranks them by what an answer would add to
// the chart.
import ./boundaries { Boundary }
import ./compare { Form, has_word }
import ./survey { Survey }

// What an answer would tell us, with the most valuable first.
pub type Worth =
  | pins_a_change     // The villages on either side differ from each other.
  | narrows_a_change  // The nearest grouped answers differ, but aren't both next door.
  | two_comparisons
  | one_comparison
  | no_comparison

// `line` and `column` are its place in the survey. `above` and `below` are the columns of the
// nearest grouped answers.
pub data Gap { line: Int, column: Int, worth: Worth, above: Int?, below: Int? }

// Of two gaps that are worth the same, the one beside the stronger boundary goes first.
pub fn ranked(survey: Survey) -> List<Gap> {
  // Nobody is sent to ask what's been answered, and no empty cell is missed or listed twice.
  claim every gap in result { is_true_gap(survey, gap) }
  claim every number, line in survey.lines {
    every column, forms in line.cells {
      if forms.is_empty() {
        any gap in result { gap.line == number and gap.column == column }
      }
    }
  }

  claim every later in 0..result.size {
    every earlier in 0..later { goes_before(survey, result[earlier], result[later]) }
  }

  var gaps = List<Gap>()
  for line_number, line in survey.lines {
    invariant every gap in gaps { is_true_gap(survey, gap) and gap.line < line_number }
    invariant are_distinct(gaps)
    invariant every number in 0..line_number {
      every at, cell in survey.lines[number].cells {
        if cell.is_empty() {
          any gap in gaps { gap.line == number and gap.column == at }
        }
      }
    }

    for column, forms in line.cells {
      invariant every gap in gaps {
        is_true_gap(survey, gap) and (gap.line, gap.column) < (line_number, column)
      }

      invariant are_distinct(gaps)
      invariant every number in 0..=line_number {
        every at, cell in survey.lines[number].cells {
          if cell.is_empty() and (number < line_number or at < column) {
            any gap in gaps { gap.line == number and gap.column == at }
          }
        }
      }

      if forms.is_empty() { gaps.push(gap_at(line.cells, line_number, column)) }
    }
  }

  along = boundaries.along(survey)
  prove every gap in gaps {
    strength_beside(along, gap.column) == strength(survey, gap.column)
  }

  sorted = gaps.sorted_by(
    gap => (Int(gap.worth), -strength_beside(along, gap.column), gap.column, gap.line)
  )
  prove are_distinct(sorted)
  prove every gap in sorted {
    strength_beside(along, gap.column) == strength(survey, gap.column)
  }

  sorted
}

fn gap_at(cells: [List<Form>], line: Int, column: Int) -> Gap {
  proved require 0 <= column < cells.size and cells[column].is_empty()
  claim result.line == line and result.column == column
  claim has_nearest_words(cells, result)
  claim result.worth == true_worth(cells, result)

  above: Int? = cells[..column].find_last_where(forms => has_word(forms))
  below = cells[column..].find_where(forms => has_word(forms)).map(distance => column + distance)
  hides_change = above is some(upper)
    and below is some(lower)
    and compare.verdict(cells[upper], cells[lower]) is :different
  worth = worth_of(hides_change, has_upper: above == column - 1, has_lower: below == column + 1)
  Gap { line, column, worth, above, below }
}

// `has_upper` and `has_lower` say whether each neighbor has a grouped answer.
table worth_of(hides_change: Bool, has_upper: Bool, has_lower: Bool) -> Worth {
  true  | true  | true  => :pins_a_change
  true  | _     | _     => :narrows_a_change
  false | true  | true  => :two_comparisons
  false | false | false => :no_comparison
  false | _     | _     => :one_comparison
}

fn strength_beside(along: [Boundary], column: Int) -> Int {
  max(along.get(column - 1)?.tally.different else 0, along.get(column)?.tally.different else 0)
}

// ## What's claimed of the ranking

spec fn is_true_gap(survey: Survey, gap: Gap) -> Bool {
  survey.lines.get(gap.line) is some(line)
    and line.cells.get(gap.column) is some(forms)
    and forms.is_empty()
    and has_nearest_words(line.cells, gap)
    and gap.worth == true_worth(line.cells, gap)
}

spec fn is_grouped(cells: [List<Form>], column: Int) -> Bool {
  0 <= column < cells.size and any form in cells[column] { form.word is not none }
}

spec fn has_nearest_words(cells: [List<Form>], gap: Gap) -> Bool {
  opaque

  (if gap.above is some(above) { above < gap.column and is_grouped(cells, above) })
    and (if gap.below is some(below) { below > gap.column and is_grouped(cells, below) })
    and every between in (gap.above else -1) + 1..(gap.below else cells.size) {
      not is_grouped(cells, between)
    }
}

spec fn true_worth(cells: [List<Form>], gap: Gap) -> Worth {
  opaque

  (has_upper, has_lower) = (is_grouped(cells, gap.column - 1), is_grouped(cells, gap.column + 1))
  if gap.above is some(above)
      and gap.below is some(below)
      and compare.verdict(cells[above], cells[below]) is :different {
    if below - above == 2 { :pins_a_change } else { :narrows_a_change }
  } else if has_upper and has_lower {
    :two_comparisons
  } else if has_upper or has_lower {
    :one_comparison
  } else {
    :no_comparison
  }
}

// The differences between a village and the next one down, or 0 past either end of the valley.
spec fn differences_below(survey: Survey, upper: Int) -> Int {
  if 0 <= upper < survey.places.size - 1 {
    boundaries.count_below(survey, upper, :different)
  } else {
    0
  }
}

spec fn strength(survey: Survey, column: Int) -> Int {
  opaque

  max(differences_below(survey, column - 1), differences_below(survey, column))
}

spec fn priority(worth: Worth) -> Int {
  match worth {
    :pins_a_change => 4
    :narrows_a_change => 3
    :two_comparisons => 2
    :one_comparison => 1
    :no_comparison => 0
  }
}

spec fn goes_before(survey: Survey, first: Gap, second: Gap) -> Bool {
  if first.worth != second.worth { return priority(first.worth) > priority(second.worth) }
  (ours, theirs) = (strength(survey, first.column), strength(survey, second.column))
  if ours != theirs { return ours > theirs }
  if first.column != second.column {
    first.column < second.column
  } else {
    first.line < second.line
  }
}

spec fn are_distinct(gaps: [Gap]) -> Bool {
  every i, first in gaps {
    every j, second in gaps {
      i == j or first.line != second.line or first.column != second.column
    }
  }
}
