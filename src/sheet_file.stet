// Reads a field sheet's file into rows, or says why it can't be read. This knows nothing of the
// survey.
import calls
import csv
import ../share/naming
import ../share/sheet_size { max_rows }

// A `guidance` column only has what the download wrote, so it isn't read back.
pub type Use = required | optional | guidance

// The columns of a downloaded sheet, in its order. A sheet may come back with them in any order.
pub table Column | heading: Str      | use: Use {
  village        | "Village"         | :required
  meaning        | "Meaning"         | :required
  german         | "Standard German" | :guidance
  prompt         | "How to ask"      | :guidance
  spelling       | "Spelling"        | :required
  note           | "Note"            | :optional
}

// Its cells are as they were written. `number` is the one that a spreadsheet shows beside it.
pub data WrittenRow {
  number: Int,
  village: Text,
  meaning: Text,
  spelling: Text,
  note: Text,
  has_extra_cells: Bool,
}

// A column that has text, which no row keeps. The first column's position is 1. It has no heading
// if that's blank, or if it's past the last one.
pub data UnkeptColumn { position: Int, heading: Text? }

pub data WrittenSheet { rows: List<WrittenRow>, unkept_columns: List<UnkeptColumn> }

pub fn read_sheet(bytes: [u8]) -> WrittenSheet {
  sheet_size.check_bytes(bytes.size)

  // UTF-16 can pass for UTF-8, but for its zeros.
  text = bytes.utf8() else fail not_utf8()
  if text.has('\0') { fail not_utf8() }
  separator = separator_of(text)
  read_cells(csv.repair(text, separator), separator)
}

fn not_utf8() -> calls.CallError {
  calls.invalid("That file isn't UTF-8 text. In your spreadsheet, save it as “CSV UTF-8”.")
}

// Only the header decides, since notes may be full of the other separator.
fn separator_of(text: Str) -> csv.Separator {
  with_semicolons = count_known_headings(text, ';') else return ','
  with_commas = count_known_headings(text, ',') else return ';'
  if with_semicolons > with_commas { ';' } else { ',' }
}

// This is none if the header can't be read with that separator.
fn count_known_headings(text: Str, separator: csv.Separator) -> Int? {
  repaired = csv.repair(text, separator)
  var reader = csv.reader(repaired, separator)
  _ = reader.next() catch _ { return none }
  Column.all.count(it => it.use is not :guidance and not positions(reader.row, it).is_empty())
}

fn read_cells(text: Str, separator: csv.Separator) -> WrittenSheet {
  var reader = csv.reader(text, separator)
  if not next_row(edit reader) { fail calls.invalid("That file is empty.") }
  village = position_of(reader.row, :village)
  meaning = position_of(reader.row, :meaning)
  spelling = position_of(reader.row, :spelling)
  note = position_of(reader.row, :note)
  (header_number, header) = (reader.row_number, copy reader.row)

  var rows = List<WrittenRow>(), with_text = Set<Int>()
  while next_row(edit reader) {
    if reader.row_number - header_number > max_rows {
      fail calls.invalid(
        "That file has more than {max_rows.with_commas()} rows below its header. Send it in parts."
      )
    }

    rows.push(WrittenRow {
      number: reader.row_number,
      village: cell(reader.row, village),
      meaning: cell(reader.row, meaning),
      spelling: cell(reader.row, spelling),
      note: cell(reader.row, note),
      has_extra_cells: reader.row.size > header.size,
    })

    for at, written in reader.row {
      if not with_text.has(at) and not naming.is_blank(written) { with_text.add(at) }
    }
  }

  WrittenSheet { rows, unkept_columns: unkept_among(with_text.keys().sorted(), header) }
}

fn unkept_among(filled: [Int], header: [Text]) -> List<UnkeptColumn> {
  known = Column.all.map(it => naming.key(it.heading))
  filled.filter_map(at => {
    heading = cell(header, at)
    if known.has(naming.key(heading)) { return none }
    UnkeptColumn {
      position: at + 1,
      heading: if naming.is_blank(heading) { none } else { heading },
    }
  })
}

fn next_row(edit reader: csv.Reader) -> Bool {
  reader.next() catch e {
    fail calls.invalid("That file can't be read as CSV. In line {e.line}, {e.kind.message()}.")
  }
}

// A row may leave off its last cells.
fn cell(row: [Text], position: Int?) -> Text {
  if position is some(at) and at < row.size { row[at] } else { "" }
}

fn position_of(header: [Text], column: Column) -> Int? {
  found = positions(header, column)
  if found.size > 1 {
    fail calls.invalid("That file has more than one {column.heading} column.")
  }

  if found.is_empty() and column.use is :required {
    fail calls.invalid(
      "That file has no {column.heading} column. Its first row needs the headings {required_headings()}, parted by commas or semicolons."
    )
  }

  found.first()
}

fn required_headings() -> Text {
  headings = Column.all.filter(it => it.use is :required).map(it => it.heading)
  last = headings.size - 1
  "{headings[..last].join(", ")} and {headings[last]}"
}

fn positions(header: [Text], column: Column) -> List<Int> {
  wanted = naming.key(column.heading)
  var found = List<Int>()
  for at, written in header {
    if naming.key(written) == wanted { found.push(at) }
  }

  found
}
