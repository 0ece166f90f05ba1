// Reads a field sheet's file into rows, or says why it can't be read. This knows nothing of the
// survey.
import calls
import csv
import ../share/naming
import ../share/sheet_size { max_rows }

// Four of these columns are kept, and the other two only have what the download wrote.
pub const download_headings: List<Text> = [
  "Village", "Meaning", "Standard German", "How to ask", "Spelling", "Note",
]

// Its cells are as they were written. `number` is the one that a spreadsheet shows beside it.
pub data WrittenRow {
  number: Int,
  village: Text,
  meaning: Text,
  spelling: Text,
  note: Text,
  has_extra_cells: Bool,
}

// A column that has text, which no row keeps. The first column's position is 1. It has no heading
// if that's blank, or if it's past the last one.
pub data UnkeptColumn { position: Int, heading: Text? }

pub data WrittenSheet { rows: List<WrittenRow>, unkept_columns: List<UnkeptColumn> }

pub fn read_sheet(bytes: [u8]) -> WrittenSheet {
  sheet_size.check_bytes(bytes.size)

  // UTF-16 can pass for UTF-8, but for its zeros.
  text = bytes.utf8() else fail not_utf8()
  if text.has('\0') { fail not_utf8() }
  separator: csv.Separator = if known_headings(text, ';') > known_headings(text, ',') {
    ';'
  } else {
    ','
  }

  read_cells(csv.repair(text, separator), separator)
}

fn not_utf8() -> calls.CallError {
  calls.invalid("That file isn't UTF-8 text. In your spreadsheet, save it as “CSV UTF-8”.")
}

// How many of the four headings are found with this separator, or -1 if the header can't be read
// with it. Only the header decides, since notes may be full of the other one.
fn known_headings(text: Str, separator: csv.Separator) -> Int {
  repaired = csv.repair(text, separator)
  var reader = csv.reader(repaired, separator)
  _ = reader.next() catch _ { return -1 }
  ["Village", "Meaning", "Spelling", "Note"].count(it => not columns(reader.row, it).is_empty())
}

fn read_cells(text: Str, separator: csv.Separator) -> WrittenSheet {
  var reader = csv.reader(text, separator)
  if not next_row(edit reader) { fail calls.invalid("That file is empty.") }
  village = required_column(reader.row, "Village")
  meaning = required_column(reader.row, "Meaning")
  spelling = required_column(reader.row, "Spelling")
  note = optional_column(reader.row, "Note")
  (header_number, header) = (reader.row_number, copy reader.row)

  var rows = List<WrittenRow>(), with_text = Set<Int>()
  while next_row(edit reader) {
    if reader.row_number - header_number > max_rows {
      fail calls.invalid(
        "That file has more than {max_rows.with_commas()} rows below its header. Send it in parts."
      )
    }

    rows.push(WrittenRow {
      number: reader.row_number,
      village: cell(reader.row, village),
      meaning: cell(reader.row, meaning),
      spelling: cell(reader.row, spelling),
      note: cell(reader.row, note),
      has_extra_cells: reader.row.size > header.size,
    })

    for at, written in reader.row {
      if not with_text.has(at) and not naming.is_blank(written) { with_text.add(at) }
    }
  }

  WrittenSheet { rows, unkept_columns: unkept_among(with_text.keys().sorted(), header) }
}

fn unkept_among(filled: [Int], header: [Text]) -> List<UnkeptColumn> {
  known = download_headings.map(it => naming.key(it))
  filled.filter_map(at => {
    heading = cell(header, at)
    if known.has(naming.key(heading)) { return none }
    UnkeptColumn {
      position: at + 1,
      heading: if naming.is_blank(heading) { none } else { heading },
    }
  })
}

fn next_row(edit reader: csv.Reader) -> Bool {
  reader.next() catch e {
    fail calls.invalid("That file can't be read as CSV. In line {e.line}, {e.kind.message()}.")
  }
}

// A row may leave off its last cells.
fn cell(row: [Text], column: Int?) -> Text {
  if column is some(at) and at < row.size { row[at] } else { "" }
}

fn required_column(header: [Text], heading: Str) -> Int {
  optional_column(header, heading) else fail calls.invalid(
    "That file has no {heading} column. Its first row needs the headings Village, Meaning and Spelling, parted by commas or semicolons."
  )
}

fn optional_column(header: [Text], heading: Str) -> Int? {
  found = columns(header, heading)
  if found.size > 1 {
    fail calls.invalid("That file has more than one {heading} column.")
  }

  found.first()
}

fn columns(header: [Text], heading: Str) -> List<Int> {
  wanted = naming.key(heading)
  var found = List<Int>()
  for at, written in header {
    if naming.key(written) == wanted { found.push(at) }
  }

  found
}
