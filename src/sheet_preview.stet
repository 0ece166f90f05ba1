// Works out what recording a field sheet would do with each of its rows.
import server/backend { User }
import ../share/naming
import ./access
import ./grouping
import ./meanings
import ./rows { FieldNote, Question }
import ./sheet_file { WrittenRow }
import ./sheet_names { Directory, Match }
import ./state { State }
import ./villages

pub table Problem | reason: Str {
  unknown_village | "No village has that name."
  twin_villages   | "Several villages have a name like that. Write it as the downloaded sheet does."
  village_aside   | "An editor has set that village aside."
  unknown_meaning | "That meaning isn't in the word list."
  twin_meanings   | "Several meanings have a name like that. Write it as the downloaded sheet does."
  meaning_aside   | "An editor has set that meaning aside."
  long_spelling   | "The spelling has more than 80 characters."
  long_note       | "The note has more than 500 characters."
  extra_cells     | "There are more cells than headings. A comma or a semicolon may need quotes."
}

pub type Finding = problem(List<Problem>) | no_spelling | repeat | new

// A village or a meaning, under today's name. If the cell fits none, this has what was written.
pub data Named { id: Text?, name: Text }

pub data PreviewRow {
  key number: Int,
  village: Named,
  meaning: Named,
  spelling: Text,
  note: Text,
  finding: Finding,
}

pub fn PreviewRow.question(self) -> Question? {
  (village_id, meaning_id) = (try @village.id, try @meaning.id)
  Question { village_id, village: @village.name, meaning_id, gloss: @meaning.name }
}

// These keep the sheet's order.
pub fn rows_for(db: State, user: User, sheet: [WrittenRow]) -> List<PreviewRow> {
  village_names = Directory(villages.in_order(db).map(it => (it.id, it.name)))
  meaning_names = Directory(meanings.in_order(db).map(it => (it.id, it.wording.gloss)))
  var known = own_contents(db, user), previewed = List<PreviewRow>()
  for written in sheet {
    if naming.is_blank(written.spelling) and naming.is_blank(written.note) { continue }
    (village, meaning) = (village_names.find(written.village), meaning_names.find(written.meaning))
    var row = judged_alone(db, written, village, meaning)
    content = Content(row.village.id, row.meaning.id, row.spelling, row.note)
    if row.finding is :new and known.has(content) { row.finding = :repeat }
    known.add(content)
    previewed.push(row)
  }

  previewed
}

// ## One row

fn judged_alone(
  db: State,
  written: WrittenRow,
  in_village: Match,
  for_meaning: Match,
) -> PreviewRow {
  (village, village_problem) = named_village(db, written.village, in_village)
  (meaning, meaning_problem) = named_meaning(db, written.meaning, for_meaning)
  var problems = List<Problem>()
  if village_problem is some(problem) { problems.push(problem) }
  if meaning_problem is some(problem) { problems.push(problem) }
  if written.spelling.char_count() > 80 { problems.push(:long_spelling) }
  if FieldNote.of(written.note) is none { problems.push(:long_note) }
  if written.has_extra_cells { problems.push(:extra_cells) }

  finding: Finding = if not problems.is_empty() {
    :problem(problems)
  } else if is_no_spelling(written.spelling) {
    :no_spelling
  } else {
    :new
  }

  // `answers.write_down` doesn't save a blank note, so a row that kept one would never be a repeat.
  note = if written.note.is_blank() { "" } else { written.note }
  PreviewRow { number: written.number, village, meaning, spelling: written.spelling, note, finding }
}

fn is_no_spelling(cell: Str) -> Bool {
  naming.is_blank(cell) or naming.key(cell) is "-" | "–" | "?"
}

fn named_village(db: State, cell: Str, found: Match) -> (Named, Problem?) {
  if found is :one(id) and db.villages.get(id) is some(village) {
    return (
      Named { id, name: village.name },
      if village.is_set_aside { :village_aside } else { none },
    )
  }

  (Named { id: none, name: cell }, if found is :twins { :twin_villages } else { :unknown_village })
}

fn named_meaning(db: State, cell: Str, found: Match) -> (Named, Problem?) {
  if found is :one(id) and db.meanings.get(id) is some(meaning) {
    named = Named { id, name: meaning.wording.gloss }
    return (named, if meaning.is_set_aside { :meaning_aside } else { none })
  }

  (Named { id: none, name: cell }, if found is :twins { :twin_meanings } else { :unknown_meaning })
}

// ## Repeats

// One answer repeats another if this is the same.
data Content { village_id: Text?, meaning_id: Text?, spelling: Text, note: Text }

fn Content.new(village_id: Text?, meaning_id: Text?, spelling: Str, note: Str) -> Content {
  Content {
    village_id,
    meaning_id,
    spelling: grouping.as_compared(spelling),
    note: grouping.as_compared(note),
  }
}

// This includes the answers that are withdrawn or set aside, or an old sheet would revive them.
fn own_contents(db: State, user: User) -> Set<Content> {
  own = db.answers.all_with_key(it => it.author, user.id).to_list()
  Set.of(own.map(((id, answer)) => {
    (asked, note) = (answer.entry.asked, access.field_note(db, user, id) else "")
    Content(asked.village_id, asked.meaning_id, answer.entry.spelling, note)
  }))
}
