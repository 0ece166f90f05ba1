// The word list, which has what every village says for every meaning.
import server/backend { User }
import ./compare { Form }
import ./meanings { Wording }
import ./state { State }
import ./survey { Place, Survey }

pub data Cell { forms: List<Form>, differs_from_previous: Bool }
pub data ListedLine { key id: Text, wording: Wording, cells: List<Cell> }
pub data WordList { places: List<Place>, lines: List<ListedLine> }

export query whole(_: User, db: State) -> WordList {
  Survey { places, lines } = Survey(db)
  listed =
    lines.map(line => ListedLine { id: line.id, wording: line.wording, cells: marked(line.cells) })
  WordList { places, lines: listed }
}

fn marked(cells: [List<Form>]) -> List<Cell> {
  List.filled_by(cells.size, at => Cell {
    forms: cells[at],
    differs_from_previous: at > 0 and compare.verdict(cells[at - 1], cells[at]) is :different,
  })
}
