import json
import server/scenarios { TestClient }
import ./account { joined, signed_in }
import ./answers { Heard }
import ./field_sheets
import ./main { play }
import ./team { Team, csv_rows, findings, rosa_csv, three_villages }

with scenarios

test "each row is listed under today's names, unless its spelling and note are blank" {
  play(() => {
    team = three_villages()
    rows = team.fritz.send(Server.field_sheets.preview(rosa_csv)).rows
    expect rows.map(it => "{it.number}|{it.village.name}|{it.meaning.name}|{it.spelling}|{it.note}")
      == [
        "2|Ried|butter|Anke|Rosa, 81",
        "3|Ried|butter|Ankä|",
        "4|Ried|child|'s Chind|",
        "5|Berg|child|-|Didn't know",
      ]
    expect rows.map(it => it.finding) == [:new, :new, :new, :no_spelling]
    expect team.fritz.send(Server.answers.mine()).is_empty()
    expect findings(team.fritz, team.field_sheet("Au")).is_empty()
  })
}

test "only the team previews a sheet" {
  play(() => {
    team = three_villages()
    expect findings(each(copy team.eva, signed_in("admin")), rosa_csv).size == 4
    expect findings(joined("rita"), rosa_csv) fails e and e.kind is :forbidden
  })
}

test "a problem has its reasons, and comes before any other finding" {
  play(() => {
    team = three_villages()
    team.eva.send(Server.meanings.set_aside(team.id("child"), true))
    team.eva.send(Server.villages.set_aside(team.id("Au"), true))
    sheet = """
      spelling,MEANING,Village,Note
      Anke,butter,Ried,
      Anke,butter,Reid,
      Chind,child,Ried,
      {"ä".repeat(81)},butter,Ried,
      Anke,butter,Ried,{"ä".repeat(501)}
      Anke,butter,Berg,Rosa, 81
      ,butter,Reid,
      -,cheese,Au,
      Anke,butter,Ried,,
      {"ä".repeat(80)},butter,Ried,{"ä".repeat(500)}
      """
    expect findings(team.fritz, sheet) == [
      (2, :new),
      (3, :problem([:unknown_village])),
      (4, :problem([:meaning_aside])),
      (5, :problem([:long_spelling])),
      (6, :problem([:long_note])),
      (7, :problem([:extra_cells])),
      (9, :problem([:village_aside, :unknown_meaning])),
      (10, :problem([:extra_cells])),
      (11, :new),
    ]
  })
}

fn finding_of(sender: TestClient, spelling: Str, note: Str) -> Finding? {
  sheet = "Village;Meaning;Spelling;Note\nRied;butter;{spelling};{note}"
  findings(sender, sheet).first().map(it => it.1)
}

test "blanks, dashes and question marks are no spelling, alone or together" {
  play(() => {
    fritz = three_villages().fritz
    for spelling in ["", " ", "\u{ad}"] {
      expect finding_of(fritz, spelling, "Unsure") == :no_spelling
    }

    for spelling in ["-", "–", "—", "?", " ? ", "-\u{200b}", "??", "--", "- ?"] {
      for note in ["", "Unsure"] { expect finding_of(fritz, spelling, note) == :no_spelling }
    }

    for spelling in ["-li", "Anke?", "'-"] { expect finding_of(fritz, spelling, "") == :new }
    expect finding_of(fritz, "\u{200b}", "\u{ad} ") is none
  })
}

table Filler  | text: Str {
  hyphen      | "-"
  en_dash     | "–"
  em_dash     | "—"
  question    | "?"
  space       | " "
  no_break    | "\u{a0}"
  zero_width  | "\u{200b}"
  soft_hyphen | "\u{ad}"
}

test "any mix of those is no spelling, until it has something else" (
  before: List<Filler>,
  after: List<Filler>,
) {
  (start, end) = (before.map(it => it.text).join(""), after.map(it => it.text).join(""))
  expect is_no_spelling("{start}{end}")
  for other in ["ə", "'", "_", "−", "\u{308}"] { expect not is_no_spelling("{start}{other}{end}") }
}

test "a line of dashes is never too long, though its row may have another problem" {
  play(() => {
    fritz = three_villages().fritz
    expect finding_of(fritz, "-".repeat(81), "") == :no_spelling
    expect finding_of(fritz, "{"-".repeat(80)}a", "") == :problem([:long_spelling])
    expect finding_of(fritz, "-".repeat(81), "a".repeat(501)) == :problem([:long_note])
  })
}

test "a spelling's 80 characters are counted as they were typed, on a sheet and by hand" {
  play(() => {
    team = Team(["Au", "Ried"], ["butter", "child"])
    for (spelling, fits) in [
      ("a\u{308}".repeat(40), true),
      ("a\u{308}".repeat(41), false),
      (" {"a".repeat(80)}", false),
    ] {
      expected: Finding = if fits { :new } else { :problem([:long_spelling]) }
      expect finding_of(team.fritz, spelling, "") == expected

      // The page's own types wouldn't let it send one that's too long.
      by_hand = team.fritz.post(
        "/_calls/answers/record",
        json.fill(
          `{"seen": {"village_id": ?, "village": "Au", "meaning_id": ?, "gloss": "butter"}, "heard": {"spelling": ?}}`,
          team.id("Au"),
          team.id("butter"),
          spelling,
        ),
      )
      expect (by_hand.status() == 200) == fits
      expect fits or by_hand.contains("in up to 80 characters")
    }
  })
}

test "what a sheet skips can still be recorded by hand, and stays" {
  play(() => {
    team = three_villages()
    team.record("Ried", "butter", "??")
    expect finding_of(team.fritz, "??", "") == :no_spelling
    expect csv_rows(team.fritz).any(row => row.contains("Ried,??"))
  })
}

test "a row repeats an answer of the sender's own, if its spelling and its note are the same" {
  play(() => {
    team = three_villages()
    team.record("Ried", "butter", "Anka\u{308} ", note: " Ro\u{308}si")
    team.record("Ried", "butter", "Schmalz", note: "\u{200b}")
    team.record("Au", "butter", "Aichu")
    team.record("Ried", "child", "Aichu")
    for (spelling, note) in [(" Ankä", "Rösi "), ("Schmalz", ""), ("Schmalz", "\u{200b}")] {
      expect finding_of(team.fritz, spelling, note) == :repeat
      expect finding_of(team.flora, spelling, note) == :new
    }

    for (spelling, note) in [("ankä", "Rösi"), ("Ankä", "rösi"), ("Ankä", ""), ("Aichu", "")] {
      expect finding_of(team.fritz, spelling, note) == :new
    }
  })
}

test "a row repeats an earlier one, however each names its village" {
  play(() => {
    sheet =
      "Village,Meaning,Spelling\nAu,butter,Ankä\nAU,butter,Anka\u{308}\nAu,child,-\nAu,child,-"
    expect findings(three_villages().fritz, sheet)
      == [(2, :new), (3, :repeat), (4, :no_spelling), (5, :no_spelling)]
  })
}
