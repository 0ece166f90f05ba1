// Each name is its own id.
fn directory_of(names: [Text]) -> Directory { Directory(names.map(name => (name, name))) }

test "a cell fits a name that it looks like" {
  directory = directory_of(["Zürich West", "-li", "'s Dörfli"])
  for cell in ["Zürich West", " zu\u{308}rich  WEST ", "Zürich\u{a0}We\u{ad}st"] {
    expect directory.find(cell) == :one("Zürich West")
  }

  for cell in ["-li", "'-li", " '-LI "] { expect directory.find(cell) == :one("-li") }
  expect directory.find("'S dörfli") == :one("'s Dörfli")
  for cell in ["", "Zurich West", "s Dörfli"] { expect directory.find(cell) == :nothing }
}

test "only its exact name fits a twin, or a blank name" {
  directory = directory_of(["apple core", "apple  core", "\u{200b}"])
  for name in ["apple core", "apple  core", "\u{200b}"] {
    expect directory.find(name) == :one(name)
  }

  for cell in ["Apple core", "apple core "] { expect directory.find(cell) == :twins }
  for cell in ["", " "] { expect directory.find(cell) == :nothing }
}

// These are what the download marks, or marks with.
table Piece | text: Str {
  mark      | "'"
  minus     | "-"
  equals    | "="
  semicolon | ";"
  space     | " "
  line      | "\n"
  number    | "07"
  word      | "true"
  capitals  | "TRUE"
}

test "each downloaded name fits itself, whatever the others are" (spelled: List<List<Piece>>) {
  names = spelled.map(pieces => pieces.map(it => it.text).join("")).flat_map(it => [it, "'{it}"])
  directory = directory_of(names)
  for name in names {
    var sheet = csv.Writer.for_people(',', [:words, :words])
    sheet.write_row([name, "butter"])
    expect directory.find(csv.rows(sheet.take_text(), ',')[0][0]) == :one(name)
  }
}
