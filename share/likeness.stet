// Guesses which word an ungrouped spelling belongs to. It's only a suggestion for the editor, and
// never groups anything.
import text_search
import ./words { Grouping, Headword }

// Returns the word of the closest grouped spelling, if three fifths of their letters agree.
pub fn suggestion(grouping: Grouping, spelling: Str) -> Headword? {
  scored = grouping.map((other, headword) => (unlikeness(spelling, other), headword))
  (score, headword) = try scored.min_by(((percent, _)) => percent)
  if score <= 40 { headword } else { none }
}

// The percentage of the longer spelling that would have to change, ignoring case and accents.
fn unlikeness(first: Str, second: Str) -> Int {
  (from, to) = (letters(first), letters(second))
  edit_distance(from, to) * 100 / max(max(from.size, to.size), 1)
}

fn letters(spelling: Str) -> List<Char> { text_search.fold(spelling).chars.list() }

// Levenshtein's distance. `costs[n]` is the distance from what has been read to `to[..n]`.
fn edit_distance(from: [Char], to: [Char]) -> Int {
  var costs = List.filled_by(to.size + 1, n => Int(n))
  for letter in from {
    var next: List<Int> = [costs[0] + 1]
    for n, wanted in to {
      replacing = costs[n] + (if letter == wanted { 0 } else { 1 })
      next.push(min(replacing, min(costs[n + 1], next[n]) + 1))
    }

    costs = next
  }

  costs[to.size]
}

expect edit_distance(letters("kitten"), letters("sitting")) == 3
expect edit_distance(letters("Anke"), letters("")) == 4

test "the closest word is suggested, unless none is close" {
  grouping: Grouping = Map.of(["Bätzgi", "Bütschgi"], word => (Text(word), Headword(word)))
  expect suggestion(grouping, "butschki") == "Bütschgi"
  expect suggestion(grouping, "Bätzi") == "Bätzgi"
  expect suggestion(grouping, "Murmutz") is none
  expect suggestion(Map(), "Bätzi") is none
}
