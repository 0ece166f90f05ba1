// The editor's list of meanings.
import calls
import fields
import icons { Icon }
import extra/data_table { DataTable }
import widgets/dialog
import widgets/menus
import ../../src/meanings { ListedMeaning }
import ./layout { Shell }
import ./meaning_forms { NewMeaningDialog, RewordDialog }
import ./table_columns { topic_column }

data Row { meaning: ListedMeaning }

Row is fields.Fields

view QuestionnaireScreen() at "/questionnaire" in Shell {
  live listed = await Server.meanings.list()
  live rows = @listed.map(meaning => Row { meaning })
  live columns = [
    data_table.column("meaning.wording.gloss", "Meaning"),
    data_table.column("meaning.wording.german", "Standard German"),
    topic_column("meaning.wording.topic"),
    data_table.column("meaning.wording.prompt", "How to ask", cell_class: "wrap"),
    data_table.actions_column("Change"),
  ]
  live table = data_table.table(@rows, row => row.meaning.id, @columns)
  var is_adding = false

  // The dialog is kept here, so that it stays open if its row moves to another page.
  var rewording_id: Text? = none

  <title>"Questionnaire"</title>
  <main class="flow">
    <header>
      <hgroup>
        <h1>"Questionnaire"</h1>
        <p>"The everyday things that each village is asked to name."</p>
      </hgroup>
      <button class="primary" on.click={@is_adding = true}>"Add a meaning"</button>
    </header>
    <DataTable table={@table} label="Meanings" empty="There are no meanings yet.">
      view cell(row, field) {
        match field {
          "meaning.wording.gloss" => <Gloss meaning={row.meaning}/>
          "actions" => <MeaningMenu
            meaning={row.meaning}
            on.reword={@rewording_id = row.meaning.id}
          />
          else => "{@table.cell_text(row, field)}"
        }
      }
    </DataTable>
  </main>
  if @is_adding { <NewMeaningDialog on.close={@is_adding = false}/> }
  if @listed.first_where(it => it.id == @rewording_id) is some(meaning) {
    <RewordDialog meaning={meaning} on.close={@rewording_id = none}/>
  }
}

view Gloss(meaning: ListedMeaning) {
  <span class="gloss" class.muted={meaning.is_set_aside}>{meaning.wording.gloss}</span>
  if meaning.is_set_aside { " " <span class="badge">"Set aside"</span> }
}

view MeaningMenu(meaning: ListedMeaning, on.reword) {
  live decision = calls.deciding_on(meaning)

  action delete() {
    skip if running

    question = "Delete “{meaning.wording.gloss}”?"
    if await dialog.confirm(question, accept: "Delete meaning", is_destructive: true) {
      await Server.meanings.delete(@decision.seen)
    }
  }

  <menus.Menu class="ghost icon" aria-label="Change {meaning.wording.gloss}">
    view label() { <Icon name={icons.ellipsis}/> }
    <menus.MenuItem on.click={on.reword()}>"Reword"</menus.MenuItem>
    <menus.MenuItem on.click={Server.meanings.set_aside(meaning.id, not meaning.is_set_aside)}>
      if meaning.is_set_aside { "Put back" } else { "Set aside" }
    </menus.MenuItem>
    <menus.MenuItem on.click={delete()}>"Delete"</menus.MenuItem>
  </menus.Menu>
}
