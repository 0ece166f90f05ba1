// Takes a field sheet back: its preview, and then its recording.
import calls { Seen }
import fields
import icons { Icon }
import uploads
import extra/data_table { DataTable }
import widgets/toasts
import ../../share/answer_text { max_note }
import ../../share/sheet_size
import ../../src/field_sheets { SheetPreview }
import ../../src/sheet_file { UnkeptColumn }
import ../../src/sheet_preview { Finding, PreviewRow }

// The file is read once, so what's recorded is what was previewed, even if it's edited meanwhile.
data Previewed { file_name: Text, bytes: List<u8>, preview: SheetPreview }

pub view SheetIntake() {
  var previewed: Previewed? = none
  var notice: Text? = none

  // A preview doesn't follow the team's changes, since it's what the sender is deciding on.
  fn show_preview(file_name: Str, bytes: List<u8>) {
    preview = await Server.field_sheets.preview(bytes)
    @previewed = Previewed { file_name, bytes, preview }
  }

  fn read_file(file: File) {
    sheet_size.check_bytes(Files.size(file))
    bytes = await Files.read_bytes(file) else fail calls.invalid("That file can't be opened.")
    await show_preview(Files.name(file), bytes)
  }

  action choose(file: File) {
    restart if running

    close()
    await read_file(file) catch refusal { @notice = "{Files.name(file)}: {refusal.message}" }
  }

  action record(sheet: Previewed) {
    skip if running

    @notice = none

    // allow(unchecked-edit): no refresh changes a preview, so these are the rows that were shown.
    seen = Seen.of(sheet.preview.rows)
    _ = await Server.field_sheets.record(sheet.file_name, sheet.bytes, seen) catch refusal {
      if refusal.code != "changed_elsewhere" { fail refusal }

      // Closing it first starts the table over, so no filter or page hides what has changed.
      close()
      @notice = refusal.message
      await show_preview(sheet.file_name, sheet.bytes)
      return
    }

    count = sheet.preview.rows.count(row => row.finding is :new).with_noun("answer", "answers")
    toasts.show("Recorded {count} from {sheet.file_name}", kind: :success)
    close()
  }

  fn close() {
    @previewed = none
    @notice = none
  }

  <div class="stack">
    <div class="row">
      <uploads.FileButton
        accept=".csv,text/csv"
        multiple={false}
        disabled={record.running}
        on.files={for file in value { choose(file) }}
      >
        <Icon name={icons.upload}/>"Bring back a sheet"
      </uploads.FileButton>
      <small class="muted" role="status">
        if choose.running {
          "Reading it…"
        } else {
          "For one village or several, saved as CSV UTF-8."
        }
      </small>
    </div>
    if @notice is some(notice) { <p class="alert danger" role="alert">{notice}</p> }
    if @previewed is some(sheet) {
      <Preview
        file_name={sheet.file_name}
        preview={sheet.preview}
        is_recording={record.running}
        on.record={record(sheet)}
        on.cancel={close()}
      />
    }
  </div>
}

table Kind    | label: Str    | heading: Str  | tone: Literal {
  problem     | "Problem"     | "Problems"    | "danger"
  no_spelling | "No spelling" | "No spelling" | "muted"
  repeat      | "Repeat"      | "Repeats"     | "muted"
  new         | "New"         | "New"         | "success"
}

table kind_of(finding: Finding) -> Kind {
  :problem(_)       => :problem
  :no_spelling      => :no_spelling
  :repeat           => :repeat
  :lapsed_repeat(_) => :repeat
  :new              => :new
}

data Row { shown: PreviewRow, kind: Kind }

Row is fields.Fields

view Preview(file_name: Str, preview: SheetPreview, is_recording: Bool, on.record, on.cancel) {
  live listed = preview.rows
    .map(shown => Row { shown, kind: kind_of(shown.finding) })
    .sorted_by(row => row.kind != :problem)
  live new_count = @listed.count(row => row.kind == :new)
  live has_problem = @listed.any(row => row.kind == :problem)
  live kinds = Kind.all.map(it => data_table.FilterOption { value: it.name, label: it.label })
  live columns = [
    data_table.column("shown.number", "Row", numeric: true),
    data_table.column("shown.village.name", "Village", cell_class: "wrap"),
    data_table.column("shown.meaning.name", "Meaning", cell_class: "wrap"),
    data_table.column("shown.spelling", "Spelling", cell_class: "wrap"),
    data_table.column("shown.note", "Note", cell_class: "wrap"),
    data_table.column("kind", "Outcome", options: @kinds, cell_class: "wrap"),
  ]
  live table = data_table.table(@listed, row => "{row.shown.number}", @columns)

  <section class="card stack sheet-preview" aria-label="Preview">
    <header>
      <hgroup>
        <h2>"Preview of {file_name}"</h2>
        <p>
          if @has_problem {
            "Nothing can be recorded yet. Mend the problems in your file, and bring it back again."
          } else if @new_count == 0 {
            "There's nothing to record."
          } else {
            "Nothing is saved until you record it."
          }
        </p>
      </hgroup>
      <div class="row">
        <button disabled={is_recording} on.click={on.cancel()}>"Close"</button>
        if @new_count > 0 and not @has_problem {
          <button class="primary" disabled={is_recording} on.click={on.record()}>
            "Record {@new_count.with_noun("answer", "answers")}"
          </button>
        }
      </div>
    </header>
    <ColumnWarning columns={preview.unkept_columns}/>
    <LapseWarning rows={preview.rows}/>
    <dl class="stats">
      for kind in Kind.all {
        <div>
          <dt>{kind.heading}</dt><dd>"{@listed.count(row => row.kind == kind).with_commas()}"</dd>
        </div>
      }
    </dl>
    <DataTable table={@table} label="Rows" empty="No row has a spelling or a note.">
      view cell(row, field) {
        match field {
          "shown.number" => "{row.shown.number}"
          "shown.spelling" => <span class="spelling" lang="gsw">
            {shortened(row.shown.spelling)}
          </span>
          "kind" => <Outcome row={row}/>
          else => "{shortened(@table.cell_text(row, field))}"
        }
      }
    </DataTable>
  </section>
}

view ColumnWarning(columns: [UnkeptColumn]) {
  if not columns.is_empty() {
    <div class="alert warning" role="status">
      <p>
        if columns.size == 1 { "This column" } else { "These columns" }
        " won't be kept: {columns.map(name_of).join(", ")}. Notes belong under “Note”."
      </p>
    </div>
  }
}

fn name_of(column: UnkeptColumn) -> Text {
  if column.heading is some(heading) {
    "“{shortened(heading)}”"
  } else {
    "column {column.position}"
  }
}

view LapseWarning(rows: [PreviewRow]) {
  live count = rows.count(row => row.finding is :lapsed_repeat(_))

  if @count > 0 {
    <div class="alert warning" role="status">
      <p>
        if @count == 1 {
          "1 row repeats an answer of yours that doesn't count, and recording won't make it count."
        } else {
          "{@count.with_commas()} rows repeat answers of yours that don't count, and recording won't make them count."
        }
        if rows.any(row => row.finding is :lapsed_repeat(:withdrawn)) {
          " You can restore a withdrawn answer, or its sheet, in "
          <a href="/fieldwork/notebook">"your notebook"</a>
          "."
        }
      </p>
    </div>
  }
}

// A heading or a problem's cell may hold most of the file. Whatever can be recorded is shown whole.
fn shortened(cell: Str) -> Text {
  if cell.char_count() > max_note { "{cell.first_chars(max_note)}…" } else { cell }
}

view Outcome(row: Row) {
  <span class="outcome">
    <span class="badge {row.kind.tone}">{row.kind.label}</span>
    match row.shown.finding {
      :problem(problems) => " {problems.map(it => it.reason).join(" ")}"
      :no_spelling => " Skipped, and its note isn't kept."
      :repeat => " Skipped, as it's in your notebook or in an earlier row."
      :lapsed_repeat(:withdrawn) => " Skipped, as it's in your notebook, where it's withdrawn."
      :lapsed_repeat(:set_aside) => " Skipped, as it's in your notebook, where it's set aside."
      :new => ""
    }
  </span>
}
