// The whole word list as one table, in which the red lines stack up where the words change.
import fields
import icons { Icon }
import text_search
import extra/data_table { Query }
import ../../src/account
import ../../src/meanings { Wording }
import ../../src/survey { Place }
import ../../src/word_list { Cell, ListedLine, ListedNote }
import ./earlier_name_lines { AskedAs, RecordedAs }
import ./layout { Shell }
import ./questionnaire_screen { topic_column }
import ./spellings { Chips }

// `spellings` and `notes` are only there to be searched.
data Row {
  id: Text,
  wording: Wording,
  cells: List<Cell>,
  words: List<Text>,
  spellings: Text,
  notes: Text,
}

Row is fields.Fields

fn Row.new(line: ListedLine, notes: [ListedNote]) -> Row {
  forms = line.cells.flat_map(cell => cell.forms)
  Row {
    id: line.id,
    wording: line.wording,
    cells: line.cells,
    words: spellings.words_of(forms),
    spellings: forms.map(form => "{form.spelling} {form.word else ""}").join(" "),
    notes: notes.map(it => it.note).join(" "),
  }
}

fn by_meaning(notes: [ListedNote]) -> Map<Text, List<ListedNote>> {
  var grouped = Map<Text, List<ListedNote>>()
  for note in notes { grouped.get_or_insert(note.meaning_id, []).push(note) }
  grouped
}

fn found_in(notes: [ListedNote], village_id: Str, typed: [Text]) -> List<ListedNote> {
  notes.filter(it => {
    it.village_id == village_id and typed.any(word => text_search.contains(it.note, word))
  })
}

fn columns_for(places: [Place]) -> List<data_table.Column> {
  var columns: List<data_table.Column> = [
    data_table.column("wording.gloss", "Meaning", also_shows: [
      "wording.german", "spellings", "notes",
    ]),
    topic_column("wording.topic", hidden: true),
  ]
  for place in places {
    columns.push(data_table.column(place.id, place.name, has_data: false))
  }

  columns
}

table search_label(sees_notes: Bool) -> Str {
  true  => "Search meanings, spellings and field notes"
  false => "Search meanings and spellings"
}

view WordListScreen(
  edit search: Text = "",
  edit filter: Text = "",
  edit sort: Text = "",
  edit page: Int = 1,
  edit page_size: Int = 50,
) at "/words" in Shell {
  live me = await Server.account.me()
  live list = await Server.word_list.whole()
  live columns = columns_for(@list.places)
  live query = Query {
    search: @search,
    filter: @filter,
    sort: @sort,
    page: @page,
    page_size: @page_size,
  }

  // The notes aren't awaited, so that all else is still found at once, even with no connection.
  live typed = @query.search_words()
  live searches_notes = @me.may_record and not @typed.is_empty()
  live notes = Server.word_list.notes(@searches_notes)
  live lacks_notes = @searches_notes and @notes is none
  live notes_of = by_meaning(@notes else [])
  live rows = @list.lines.map(line => Row(line, @notes_of.get(line.id) else []))
  live table = data_table.table(
    @rows,
    row => row.id,
    @columns,
    @query,
    is_loading: @lacks_notes,  // so that it keeps a page that only the notes will fill
    on.query: (@search, @filter, @sort, @page, @page_size) = value.parts(),
  )

  <title>"Word list"</title>
  <main class="flow word-list">
    <header>
      <hgroup>
        <h1>"Word list"</h1>
        <p>
          "In each row, spellings of one word share a color, and a red line parts neighbors that share no word. A spelling in brackets isn't grouped yet."
          if @rows.any(row => spellings.needs_numbers(row.words.size)) {
            " Where a row has more words than there are colors, spellings of one word also share a circled number, which isn't part of the spelling."
          }
        </p>
      </hgroup>
      <a class="button" href="/word-list.csv" download="word-list.csv">
        <Icon name={icons.download}/>"Download CSV"
      </a>
    </header>
    // There's no column chooser, since hiding a village would put its lines beside the wrong one.
    <div class="row">
      <data_table.Search table={@table} label={search_label(@me.may_record)}/>
      <data_table.Filter table={@table} field="wording.topic"/>
      <span class="muted" role="status">
        if @lacks_notes { "Waiting for the field notes…" }
      </span>
    </div>
    <data_table.Table
      table={@table}
      label="Word list"
      empty="There are no meanings yet."
      cards={false}
      class="pin-first"
    >
      // The table's own header has room for nothing but its label.
      view header(index, column) {
        if @list.earlier.recorded_as.has(column.field) {
          <th scope="col">
            {column.label}<RecordedAs earlier={@list.earlier} village_id={column.field}/>
          </th>
        } else {
          <data_table.Header table={@table} index={index} column={column}/>
        }
      }
      view cell(row, field) {
        if @list.places.find_where(place => place.id == field) is some(column) {
          <VillageCell cell={row.cells[column]} words={row.words}/>
          <FoundNotes notes={found_in(@notes_of.get(row.id) else [], field, @typed)}/>
        } else {
          <div class="meaning">
            <a class="gloss" href="/words/{row.id}">{row.wording.gloss}</a>
            <AskedAs earlier={@list.earlier} meaning_id={row.id}/>
          </div>
        }
      }
    </data_table.Table>
    <data_table.Footer table={@table}/>
  </main>
}

view VillageCell(cell: Cell, words: [Text]) {
  if cell.differs_from_previous { <span class="sr-only">"Changes to "</span> }
  <span class="cell" class.changes={cell.differs_from_previous}>
    if cell.forms.is_empty() {
      <span class="no-answer" role="img" aria-label="No answer">"–"</span>
    } else {
      <Chips forms={cell.forms} words={words}/>
    }
  </span>
}

view FoundNotes(notes: [ListedNote]) {
  for found in notes {
    <div class="found-note">
      <div class="spelling" lang="gsw">{found.spelling}</div>
      <p>{found.note}</p>
    </div>
  }
}
