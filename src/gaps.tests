import ./rows { Wording }
import ./survey { Line, Place }

// Each text is a meaning, with a character for each village. A letter is a word, "?" is an
// ungrouped answer, and "." is a gap.
fn drawn(lines: [Str]) -> Survey {
  Survey {
    places: List.filled_by(lines[0].size, column => Place { id: "{column}", name: "{column}" }),
    lines: lines.map(line => Line {
      id: line,
      wording: Wording { gloss: "thing" },
      cells: line.bytes.map(cell),
    }),
  }
}

fn cell(mark: u8) -> List<Form> {
  match mark {
    '.' => []
    '?' => [Form { spelling: "?", word: none }]
    else => [Form { spelling: "{Char(mark)}", word: "{Char(mark)}" }]
  }
}

fn worths(line: Str) -> List<Worth> {
  ranked(drawn([line])).sorted_by(gap => gap.column).map(gap => gap.worth)
}

test "a gap is worth most where it hides a change of word" {
  expect worths("a.b") == [:pins_a_change]
  expect worths("a...b") == [:narrows_a_change, :narrows_a_change, :narrows_a_change]
  expect worths("ba.ab") == [:two_comparisons]
  expect worths(".a...a.")
    == [:one_comparison, :one_comparison, :no_comparison, :one_comparison, :one_comparison]
  expect worths(".") == [:no_comparison]
}

test "an ungrouped answer isn't a gap, and isn't something to compare with" {
  expect worths("a?b").is_empty()
  expect worths("a.?b") == [:narrows_a_change]
  expect worths("?.?") == [:no_comparison]
}

test "gaps go by worth, then by the boundary beside them, and then down the valley" {
  survey = drawn(["a.aa", "aa.a", "aaab", "a.bb", ".aaa", "aaa."])
  expect ranked(survey).map(gap => gap.line) == [3, 1, 0, 5, 4]
  expect ranked(drawn(["a.", ".a", "a."])).map(gap => gap.line) == [1, 0, 2]
}
