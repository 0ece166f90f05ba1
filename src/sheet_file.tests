fn cells(text: Str) -> List<Text> {
  read_sheet(text).rows.map(it => "{it.number}|{it.village}|{it.meaning}|{it.spelling}|{it.note}")
}

fn refusal(bytes: [u8]) -> Text {
  _ = read_sheet(bytes) catch e { return e.message }
  "It was accepted."
}

test "a sheet may have a byte-order mark, either separator and any line ending" {
  (mark, separator, ending) = (each("", "\u{feff}"), each(",", ";"), each("\n", "\r\n", "\r"))
  lines = ["Village|Meaning|Spelling|Note", "Au|butter| Ankä |Rosa", "Ried|child|'s Chind"]
  text = "{mark}{lines.join(ending)}{each("", ending)}".replace("|", separator)
  expect cells(text) == ["2|Au|butter| Ankä |Rosa", "3|Ried|child|'s Chind|"]
}

test "columns are found by their headings, and others are ignored, even if they're doubled" {
  expect cells("Who, when; SPELLING ;x;meaning;x;Village\na, b, c, d, e, f, g;Anke;;butter;;Au")
    == ["2|Au|butter|Anke|"]
  expect cells("note,a;b;c;d;e,Village,Meaning,Spelling\na;b,,Au,butter,Anke")
    == ["2|Au|butter|Anke|a;b"]
}

test "rows are numbered as in a spreadsheet" {
  expect cells("Village,Meaning,Spelling,Note\n\nAu,ant,a,\"two\nlines\"\n,,,\nAu,bee,b")
    == ["3|Au|ant|a|two\nlines", "4||||", "5|Au|bee|b|"]
}

test "a row has extra cells if it goes past the last heading" {
  rows = read_sheet("Village,Meaning,Spelling,x\na,b,c\na,b,c,d\na,b,c,d,\na,b,c,d,e").rows
  expect rows.map(it => it.has_extra_cells) == [false, false, true, true]
}

test "ditto marks, unquoted commas and cells of two lines are read as README.md says" {
  header = "Village,Meaning,Spelling,Note"
  expect cells("{header}\nAu,child,Goof,\"\nRied,child,Chind,\"")
    == ["2|Au|child|Goof|\nRied,child,Chind,"]
  expect refusal("{header}\nAu,child,Goof,\"\nRied,child,Chind,").contains("a quote isn't closed")
  expect cells("{header}\nAu,butter,Anke, Ankä") == ["2|Au|butter|Anke| Ankä"]
  expect cells("{header}\nAu,butter,\"Anke\nSchmalz\"") == ["2|Au|butter|Anke\nSchmalz|"]
}

test "another encoding is refused, and never guessed" {
  windows_1252 = concat(["Village;Meaning;Spelling\nRied;butter;Ank", [u8(0xe4)]])
  utf16 = "Village;Meaning;Spelling\nRied;butter;Anke".bytes.flat_map(byte => [byte, u8(0)])
  for bytes in [windows_1252, concat([[u8(0xff), 0xfe], utf16]), utf16] {
    expect refusal(bytes).contains("save it as “CSV UTF-8”")
  }
}

test "any other file is refused, with the reason" {
  for (text, reason) in [
    ("", "is empty"),
    ("Village;Meaning;Note\nAu;butter;Rosa", "no Spelling column"),
    ("Village,Spelling", "no Meaning column"),
    ("Village", "needs the headings Village, Meaning and Spelling, parted by"),
    ("Village\tMeaning\tSpelling", "commas or semicolons"),
    ("\"Dorf\";\"Wort\"", "no Village column"),
    ("Village;Meaning;Spelling;spelling", "more than one Spelling column"),
    ("Note,Village,Meaning,Spelling,NOTE", "more than one Note column"),
    ("Village;Meaning;Spelling\nAu;butter;\"Anke\nAu;child;Chind", "line 2, a quote isn't closed"),
    ("Village;Meaning;Spelling\nAu;butter;An\"ke", "line 2"),
  ] {
    expect refusal(text).contains(reason)
  }
}

test "a sheet has up to 5,000 rows below its header, and 2,000,000 bytes" {
  full = "Village,Meaning,Spelling\n{"Au,butter,Anke\n".repeat(5000)}"
  expect read_sheet("{full}\n\n").rows.size == 5000
  expect refusal("{full}Au,butter,").contains("more than 5,000 rows")
  expect read_sheet("Village,Meaning,Spelling\n".pad_end(2_000_000)).rows.size == 1
  expect refusal("Village,Meaning,Spelling\n".pad_end(2_000_001)).contains("2,000,000 bytes")
}

test "whatever a spreadsheet saves is read back as it was written" (
  written: List<(Text, Text)>,
  has_semicolons: Bool,
) {
  var sheet = csv.Writer.for_programs(if has_semicolons { ';' } else { ',' })
  sheet.write_row(["Note", "Village", "Meaning", "Spelling"])
  for (spelling, note) in written { sheet.write_row([note, "Au", "butter", spelling]) }
  text = sheet.take_text()
  if text.has('\0') {
    expect refusal(text).contains("UTF-8")
  } else {
    expect read_sheet(text).rows.map(it => (it.spelling, it.note)) == written
  }
}
