// The whole word list as one table, in which the red lines stack up where the words change.
import icons { Icon }
import extra/data_table { Query }
import ../../src/account
import ../../src/word_list { ListedLine }
import ./layout { Shell }
import ./spellings
import ./word_table { WordTable }

view WordListScreen(
  edit search: Text = "",
  edit filter: Text = "",
  edit sort: Text = "",
  edit page: Int = 1,
  edit page_size: Int = 50,
) at "/words" in Shell {
  live me = await Server.account.me()
  live list = await Server.word_list.whole()
  live query = Query {
    search: @search,
    filter: @filter,
    sort: @sort,
    page: @page,
    page_size: @page_size,
  }

  <title>"Word list"</title>
  <main class="flow word-list">
    <header>
      <hgroup><h1>"Word list"</h1><Legend lines={@list.lines}/></hgroup>
      <a class="button" href="/word-list.csv" download="word-list.csv">
        <Icon name={icons.download}/>"Download CSV"
      </a>
    </header>
    <WordTable
      list={@list}
      query={@query}
      sees_notes={@me.may_record}
      on.query={(@search, @filter, @sort, @page, @page_size) = value.parts()}
    />
  </main>
}

view Legend(lines: [ListedLine]) {
  live has_numbers = lines.any(line => {
    spellings.needs_numbers(spellings.words_of(line.cells.flat_map(cell => cell.forms)).size)
  })

  <p>
    "In each row, spellings of one word share a color, and a red line parts neighbors that share no word. A spelling in brackets isn't grouped yet."
    if @has_numbers {
      " Where a row has more words than there are colors, spellings of one word also share a circled number, which isn't part of the spelling."
    }
  </p>
}
