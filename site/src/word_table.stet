// The word list's table, with its search. word_cells.stet draws what's in the cells.
import fields
import text_search
import extra/data_table { Query }
import ../../src/rows { Wording }
import ../../src/survey { Place }
import ../../src/word_list { Cell, ListedLine, ListedNote, WordList }
import ./earlier_name_lines { RecordedAs }
import ./spellings
import ./table_columns { topic_column }
import ./word_cells { FoundNotes, MeaningCell, VillageCell }

// `spellings` and `notes` are only there to be searched.
data Row {
  id: Text,
  wording: Wording,
  cells: List<Cell>,
  words: List<Text>,
  spellings: Text,
  notes: Text,
}

Row is fields.Fields

fn Row.new(line: ListedLine, notes: [ListedNote]) -> Row {
  forms = line.cells.flat_map(cell => cell.forms)
  Row {
    id: line.id,
    wording: line.wording,
    cells: line.cells,
    words: spellings.words_of(forms),
    spellings: forms.map(form => "{form.spelling} {form.word else ""}").join(" "),
    notes: notes.map(it => it.note).join(" "),
  }
}

fn by_meaning(notes: [ListedNote]) -> Map<Text, List<ListedNote>> {
  var grouped = Map<Text, List<ListedNote>>()
  for note in notes { grouped.get_or_insert(note.meaning_id, []).push(note) }
  grouped
}

fn found_in(notes: [ListedNote], village_id: Str, typed: [Text]) -> List<ListedNote> {
  notes.filter(it => {
    it.village_id == village_id and typed.any(word => text_search.contains(it.note, word))
  })
}

fn columns_for(places: [Place]) -> List<data_table.Column> {
  var columns: List<data_table.Column> = [
    data_table.column("wording.gloss", "Meaning", also_shows: [
      "wording.german", "spellings", "notes",
    ]),
    topic_column("wording.topic", hidden: true),
  ]
  for place in places {
    columns.push(data_table.column(place.id, place.name, has_data: false))
  }

  columns
}

table search_label(sees_notes: Bool) -> Str {
  true  => "Search meanings, spellings and field notes"
  false => "Search meanings and spellings"
}

pub view WordTable(list: WordList, query: Query, sees_notes: Bool, on.query: Query) {
  // The notes aren't awaited, so that all else is still found at once, even with no connection.
  live typed = query.search_words()
  live searches_notes = sees_notes and not @typed.is_empty()
  live notes = Server.word_list.notes(@searches_notes)
  live lacks_notes = @searches_notes and @notes is none
  live notes_of = by_meaning(@notes else [])

  live rows = list.lines.map(line => Row(line, @notes_of.get(line.id) else []))
  live columns = columns_for(list.places)
  live table = data_table.table(
    @rows,
    row => row.id,
    @columns,
    query,
    is_loading: @lacks_notes,  // so that it keeps a page that only the notes will fill
    on.query: on.query(value),
  )

  // There's no column chooser, since hiding a village would put its lines beside the wrong one.
  <div class="row">
    <data_table.Search table={@table} label={search_label(sees_notes)}/>
    <data_table.Filter table={@table} field="wording.topic"/>
    <span class="muted" role="status">
      if @lacks_notes { "Waiting for the field notes…" }
    </span>
  </div>
  <data_table.Table
    table={@table}
    label="Word list"
    empty="There are no meanings yet."
    cards={false}
    class="pin-first"
  >
    // The table's own header has room for nothing but its label.
    view header(index, column) {
      if list.earlier.recorded_as.has(column.field) {
        <th scope="col">
          {column.label}<RecordedAs earlier={list.earlier} village_id={column.field}/>
        </th>
      } else {
        <data_table.Header table={@table} index={index} column={column}/>
      }
    }
    view cell(row, field) {
      if list.places.find_where(place => place.id == field) is some(column) {
        <VillageCell cell={row.cells[column]} words={row.words}/>
        <FoundNotes notes={found_in(@notes_of.get(row.id) else [], field, @typed)}/>
      } else {
        <MeaningCell id={row.id} gloss={row.wording.gloss} earlier={list.earlier}/>
      }
    }
  </data_table.Table>
  <data_table.Footer table={@table}/>
}
