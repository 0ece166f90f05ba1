// A fieldworker's own answers and sheets, which only they can correct or withdraw.
import fields
import icons { Icon }
import locale
import extra/data_table { DataTable }
import widgets/dialog
import widgets/menus
import ../../src/answers { ShownAnswer }
import ../../src/field_sheets { ListedSheet }
import ./answer_forms { CorrectDialog }
import ./layout { Shell }
import ./spellings { SetAsideNote }

data Row { answer: ShownAnswer }

Row is fields.Fields

view NotebookScreen() at "/fieldwork/notebook" in Shell {
  live mine = await Server.answers.mine()
  live sheets = await Server.field_sheets.mine()
  live rows = @mine.map(answer => Row { answer })
  live columns = [
    data_table.column("answer.heard.spelling", "Spelling"),
    data_table.column("answer.asked.gloss", "Meaning"),
    data_table.column("answer.asked.village", "Village", filter: true),
    data_table.column("answer.heard.note", "Field note", cell_class: "wrap"),
    data_table.column("answer.recorded_at", "Recorded"),
    data_table.actions_column("Change"),
  ]
  live table = data_table.table(@rows, row => row.answer.id, @columns)

  // The dialog is kept here, so that it stays open if its row moves to another page.
  var correcting: ShownAnswer? = none

  <title>"Your notebook"</title>
  <main class="flow">
    <header>
      <hgroup>
        <h1>"Your notebook"</h1>
        <p>"All that you've written down. Only you can correct or withdraw it."</p>
      </hgroup>
      <a class="button" href="/fieldwork">"Back to the gaps"</a>
    </header>
    <DataTable table={@table} label="Your answers" empty="You haven't recorded anything yet.">
      view cell(row, field) {
        match field {
          "answer.heard.spelling" => <Written answer={row.answer}/>
          "answer.asked.gloss" => <a href="/words/{row.answer.asked.meaning_id}">
            {row.answer.asked.gloss}
          </a>
          "answer.recorded_at" => "{locale.moment_date(row.answer.recorded_at)}"
          "actions" => <AnswerMenu answer={row.answer} on.correct={@correcting = row.answer}/>
          else => "{@table.cell_text(row, field)}"
        }
      }
    </DataTable>
    if not @sheets.is_empty() { <Sheets sheets={@sheets}/> }
  </main>
  if @correcting is some(answer) {
    <CorrectDialog answer={answer} on.close={@correcting = none}/>
  }
}

view Written(answer: ShownAnswer) {
  if answer.is_withdrawn {
    <del class="spelling muted" lang="gsw">{answer.heard.spelling}</del>
    " "
    <span class="badge">"Withdrawn"</span>
  } else {
    <span class="spelling" lang="gsw">{answer.heard.spelling}</span>
  }
  if answer.set_aside is some(decision) { <SetAsideNote decision={decision}/> }
}

view AnswerMenu(answer: ShownAnswer, on.correct) {
  <menus.Menu
    class="ghost icon"
    aria-label="Change {answer.heard.spelling} in {answer.asked.village}"
  >
    view label() { <Icon name={icons.ellipsis}/> }
    if not answer.is_withdrawn {
      <menus.MenuItem on.click={on.correct()}>"Correct"</menus.MenuItem>
    }
    <menus.MenuItem on.click={Server.answers.set_withdrawn(answer.id, not answer.is_withdrawn)}>
      if answer.is_withdrawn { "Restore" } else { "Withdraw" }
    </menus.MenuItem>
  </menus.Menu>
}

data SheetRow { sheet: ListedSheet }

SheetRow is fields.Fields

view Sheets(sheets: [ListedSheet]) {
  live rows = sheets.map(sheet => SheetRow { sheet })
  live columns = [
    data_table.column("sheet.file_name", "File", cell_class: "wrap"),
    data_table.column("sheet.recorded_at", "Recorded"),
    data_table.column("sheet.answer_count", "Answers", numeric: true),
    data_table.actions_column("Change", width: 290),
  ]
  live table = data_table.table(@rows, row => row.sheet.id, @columns)

  <section class="stack sheets">
    <hgroup>
      <h2>"Your sheets"</h2>
      <p>"Nobody else sees these files' names."</p>
    </hgroup>
    <data_table.Table table={@table} label="Your sheets">
      view cell(row, field) {
        match field {
          "sheet.recorded_at" => "{locale.moment_date(row.sheet.recorded_at)}"
          "actions" => <SheetButtons sheet={row.sheet}/>
          else => "{@table.cell_text(row, field)}"
        }
      }
    </data_table.Table>
    if @table.page_count > 1 { <data_table.Footer table={@table}/> }
  </section>
}

view SheetButtons(sheet: ListedSheet) {
  fn withdraw() {
    id = Text(sheet.id)
    is_sure = await dialog.confirm(
      "Withdraw the answers from {sheet.file_name}?",
      detail: "Your corrections of them stay as they are. You can restore the sheet later.",
      accept: "Withdraw",
      is_destructive: true,
    )
    if is_sure { await Server.field_sheets.withdraw(id) }
  }

  if sheet.can_withdraw {
    <button class="small" on.click={await withdraw()}>"Withdraw sheet"</button>
  }
  if sheet.can_withdraw and sheet.can_restore { " " }
  if sheet.can_restore {
    <button class="small" on.click={await Server.field_sheets.restore(sheet.id)}>
      "Restore sheet"
    </button>
  }
}
