// Finds the village or the meaning that a field sheet's cell names.
import csv
import unicode
import ../share/naming

pub type Match = one(id: Text) | twins | nothing

pub type Directory { by_name: Map<Text, Text> = Map(), by_key: Map<Text, Match> = Map() }

// `names` has each id and its name.
pub fn Directory.new(names: [(Text, Text)]) -> Directory {
  var directory = Directory {}
  for (id, name) in names {
    directory.by_name[name] = id

    // An empty cell would pass for an earlier survey's blank name.
    if naming.is_blank(name) { continue }
    key = naming.key(name)
    directory.by_key[key] = if directory.by_key.has(key) { :twins } else { :one(id) }
  }

  directory
}

// The download puts a ' before some names. That reading comes first, so that each row of a
// downloaded sheet goes back to where it came from.
pub fn Directory.find(self, cell: Str) -> Match {
  if (@by_name.get(csv.unescape_formula(cell)) else @by_name.get(cell)) is some(id) {
    return :one(id)
  }

  unmarked = csv.unescape_formula(unicode.trim(cell))
  @by_key.get(naming.key(unmarked)) else @by_key.get(naming.key(cell)) else :nothing
}
