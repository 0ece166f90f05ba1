// Works out what recording a field sheet would do with each of its rows.
import server/backend { User }
import ../share/answer_text { max_note, max_spelling }
import ../share/naming
import ./access
import ./grouping
import ./meanings
import ./rows { Answer, Entry, Question }
import ./sheet_facts { can_be_recorded, is_as_written, is_in_notebook, is_repeat }
import ./sheet_file { WrittenRow }
import ./sheet_names { Directory, Match }
import ./state { State }
import ./villages

pub table Problem | reason: Str {
  unknown_village | "No village has that name."
  twin_villages   | "Several villages have a name like that. Write it as the downloaded sheet does."
  village_aside   | "An editor has set that village aside."
  unknown_meaning | "That meaning isn't in the word list."
  twin_meanings   | "Several meanings have a name like that. Write it as the downloaded sheet does."
  meaning_aside   | "An editor has set that meaning aside."
  long_spelling   | "The spelling has more than {max_spelling} characters."
  long_note       | "The note has more than {max_note} characters."
  extra_cells     | "There are more cells than headings. A comma or a semicolon may need quotes."
}

// Why none of the answers that a row repeats counts. It's `withdrawn` only if they all are.
pub type Lapse = withdrawn | set_aside

pub type Finding = problem(List<Problem>) | no_spelling | repeat | lapsed_repeat(Lapse) | new

// A village or a meaning, under today's name. If the cell fits none, this has what was written.
pub data Named { id: Text?, name: Text }

pub data PreviewRow {
  key number: Int,
  village: Named,
  meaning: Named,
  spelling: Text,
  note: Text,
  finding: Finding,
}

pub fn PreviewRow.question(self) -> Question? {
  (village_id, meaning_id) = (try @village.id, try @meaning.id)
  Question { village_id, village: @village.name, meaning_id, gloss: @meaning.name }
}

// These keep the sheet's order.
pub fn rows_for(db: State, user: User, sheet: [WrittenRow]) -> List<PreviewRow> {
  require access.may_do(user, :fieldwork)
  spec listed = sheet.filter(it => not (naming.is_blank(it.spelling) and naming.is_blank(it.note)))
  claim result.size == listed.size and every at, row in result { is_as_written(row, listed[at]) }
  claim every row in result {
    if row.finding is :new { can_be_recorded(db, row) }
  }

  claim every at, row in result {
    if row.finding is :new | :repeat | :lapsed_repeat(_) {
      (row.finding is not :new) == is_repeat(db, user.id, result, at)
    }
  }

  // No row is skipped for the sake of answers that don't count, unless the sender is told why.
  claim every row in result {
    if row.finding is :new | :repeat | :lapsed_repeat(_) {
      sheet_facts.tells_of_lapse(db, user.id, sheet_facts.content_of_row(row), row.finding)
    }
  }

  filled = sheet.filter(it => not naming.is_blank(it.spelling) or not naming.is_blank(it.note))
  with_repeats_marked(db, user, judged_rows(db, filled))
}

// ## Each row by itself

fn judged_rows(db: State, written: [WrittenRow]) -> List<PreviewRow> {
  village_names = Directory(villages.in_order(db).map(it => (it.id, it.name)))
  meaning_names = Directory(meanings.in_order(db).map(it => (it.id, it.wording.gloss)))
  written.map(it => {
    judged_alone(db, it, village_names.find(it.village), meaning_names.find(it.meaning))
  })
}

fn judged_alone(
  db: State,
  written: WrittenRow,
  in_village: Match,
  for_meaning: Match,
) -> PreviewRow {
  claim result.finding is :problem(_) | :no_spelling | :new and is_as_written(result, written)
  claim if result.finding is :new { can_be_recorded(db, result) }

  (village, village_problem) = named_village(db, written.village, in_village)
  (meaning, meaning_problem) = named_meaning(db, written.meaning, for_meaning)
  var problems = List<Problem>()
  if village_problem is some(problem) { problems.push(problem) }
  if meaning_problem is some(problem) { problems.push(problem) }
  has_spelling = not is_no_spelling(written.spelling)
  if has_spelling and written.spelling.char_count() > max_spelling { problems.push(:long_spelling) }
  if written.note.char_count() > max_note { problems.push(:long_note) }
  if written.has_extra_cells { problems.push(:extra_cells) }

  finding: Finding = if not problems.is_empty() {
    :problem(problems)
  } else if not has_spelling {
    :no_spelling
  } else {
    :new
  }

  // `answers.write_down` doesn't save a blank note, so a row that kept one would never be a repeat.
  note = if written.note.is_blank() { "" } else { written.note }
  PreviewRow { number: written.number, village, meaning, spelling: written.spelling, note, finding }
}

fn is_no_spelling(cell: Str) -> Bool {
  naming.is_blank(cell.replace("-", "").replace("–", "").replace("—", "").replace("?", ""))
}

fn named_village(db: State, cell: Str, found: Match) -> (Named, Problem?) {
  if found is :one(id) and db.villages.get(id) is some(village) {
    return (
      Named { id, name: village.name },
      if village.is_set_aside { :village_aside } else { none },
    )
  }

  (Named { id: none, name: cell }, if found is :twins { :twin_villages } else { :unknown_village })
}

fn named_meaning(db: State, cell: Str, found: Match) -> (Named, Problem?) {
  if found is :one(id) and db.meanings.get(id) is some(meaning) {
    named = Named { id, name: meaning.wording.gloss }
    return (named, if meaning.is_set_aside { :meaning_aside } else { none })
  }

  (Named { id: none, name: cell }, if found is :twins { :twin_meanings } else { :unknown_meaning })
}

// ## Repeats

fn with_repeats_marked(db: State, user: User, judged: [PreviewRow]) -> List<PreviewRow> {
  require access.may_do(user, :fieldwork)

  contents = judged.map(row => row.content())
  (own, is_above) = (own_statuses(db, user), came_before(contents))
  marked = List.filled_by(judged.size, at => {
    row = judged[at]
    if row.finding is not :new { return row }
    PreviewRow { ..row, finding: new_or_repeat(own.get(contents[at]), is_above[at]) }
  })

  prove every at in 0..marked.size { sheet_facts.content_of_row(marked[at]) == contents[at] }
  prove every at in 0..marked.size {
    (own.has(contents[at]) or is_above[at]) == is_repeat(db, user.id, marked, at)
  }

  marked
}

// An answer that doesn't count still makes a repeat, or an old sheet would revive it.
table new_or_repeat(in_notebook: Status?, is_above: Bool) -> Finding {
  some(:counted)   | _     => :repeat
  some(:set_aside) | _     => :lapsed_repeat(:set_aside)
  some(:withdrawn) | _     => :lapsed_repeat(:withdrawn)
  none             | true  => :repeat
  none             | false => :new
}

// One answer repeats another if this is the same.
pub data Content { village_id: Text?, meaning_id: Text?, spelling: Text, note: Text }

fn PreviewRow.content(self) -> Content {
  claim result == sheet_facts.content_of_row(self)

  Content {
    village_id: @village.id,
    meaning_id: @meaning.id,
    spelling: answer_text.as_compared(@spelling),
    note: answer_text.as_compared(@note),
  }
}

fn saved_content(db: State, user: User, id: Str, entry: Entry) -> Content {
  require access.may_do(user, :fieldwork)
  claim result == sheet_facts.content_of_entry(entry, sheet_facts.note_of(db, id))

  Content {
    village_id: entry.asked.village_id,
    meaning_id: entry.asked.meaning_id,
    spelling: grouping.spelling_of(entry),
    note: answer_text.as_compared(access.field_note(db, user, id) else ""),
  }
}

// Whether each is the same as an earlier one.
fn came_before(contents: [Content]) -> List<Bool> {
  claim result.size == contents.size
  claim every at, it in contents { result[at] == contents[..at].has(it) }

  var found = List<Bool>(), earlier = Set<Content>()
  for done, content in contents {
    invariant found.size == done
    invariant every it: Content { earlier.has(it) == contents[..done].has(it) }

    found.push(earlier.has(content))
    earlier.add(content)
  }

  found
}

// What has become of an answer, from furthest from counting to nearest.
type Status = withdrawn | set_aside | counted

fn status_of(answer: Answer) -> Status {
  if answer.counts() { :counted } else if answer.is_withdrawn { :withdrawn } else { :set_aside }
}

// All that the user's answers say. Where several say the same, the nearest to counting decides.
fn own_statuses(db: State, user: User) -> Map<Content, Status> {
  require access.may_do(user, :fieldwork)
  claim every it: Content { result.has(it) == is_in_notebook(db, user.id, it) }
  claim every it: Content {
    (result.get(it) is some(:set_aside | :counted)) == sheet_facts.stands(db, user.id, it)
  }

  claim every it: Content {
    (result.get(it) is some(:counted)) == sheet_facts.counts(db, user.id, it)
  }

  own = db.answers.all_with_key(it => it.author, user.id).to_list()
  prove every row in own {
    db.answers.row(row.0) == row.1 and row.1.entry.author_id == user.id
  }

  prove every id: Text {
    if db.answers.row(id) is some(answer) and answer.entry.author_id == user.id {
      any row in own { row.0 == id }
    }
  }

  var found = Map<Content, Status>()
  for done, (id, answer) in own {
    invariant every it: Content {
      found.has(it) == any row in own[..done] { sheet_facts.is_own_answer(db, user.id, it, row.0) }
    }

    invariant every it: Content {
      (found.get(it) is some(:set_aside | :counted)) == any row in own[..done] {
        sheet_facts.is_own_answer(db, user.id, it, row.0) and not row.1.is_withdrawn
      }
    }

    invariant every it: Content {
      (found.get(it) is some(:counted)) == any row in own[..done] {
        sheet_facts.is_own_answer(db, user.id, it, row.0) and row.1.counts()
      }
    }

    status = status_of(answer)
    edit nearest = found.get_or_insert(saved_content(db, user, id, answer.entry), status)
    if Int(status) > Int(nearest) { nearest = status }
  }

  found
}
