// Works out what recording a field sheet would do with each of its rows.
import server/backend { User }
import ../share/answer_text { max_note, max_spelling }
import ../share/naming
import ./access
import ./grouping
import ./meanings
import ./rows { Entry, Question }
import ./sheet_facts { can_be_recorded, is_as_written, is_in_notebook, is_repeat }
import ./sheet_file { WrittenRow }
import ./sheet_names { Directory, Match }
import ./state { State }
import ./villages

pub table Problem | reason: Str {
  unknown_village | "No village has that name."
  twin_villages   | "Several villages have a name like that. Write it as the downloaded sheet does."
  village_aside   | "An editor has set that village aside."
  unknown_meaning | "That meaning isn't in the word list."
  twin_meanings   | "Several meanings have a name like that. Write it as the downloaded sheet does."
  meaning_aside   | "An editor has set that meaning aside."
  long_spelling   | "The spelling has more than {max_spelling} characters."
  long_note       | "The note has more than {max_note} characters."
  extra_cells     | "There are more cells than headings. A comma or a semicolon may need quotes."
}

// Why none of the answers that a row repeats counts. It's `withdrawn` only if they all are.
pub type Lapse = withdrawn | set_aside

pub type Finding = problem(List<Problem>) | no_spelling | repeat | lapsed_repeat(Lapse) | new

// A village or a meaning, under today's name. If the cell fits none, this has what was written.
pub data Named { id: Text?, name: Text }

pub data PreviewRow {
  key number: Int,
  village: Named,
  meaning: Named,
  spelling: Text,
  note: Text,
  finding: Finding,
}

pub fn PreviewRow.question(self) -> Question? {
  (village_id, meaning_id) = (try @village.id, try @meaning.id)
  Question { village_id, village: @village.name, meaning_id, gloss: @meaning.name }
}

// These keep the sheet's order.
pub fn rows_for(db: State, user: User, sheet: [WrittenRow]) -> List<PreviewRow> {
  require access.may_do(user, :fieldwork)
  spec listed = sheet.filter(it => not (naming.is_blank(it.spelling) and naming.is_blank(it.note)))
  claim result.size == listed.size and every at, row in result { is_as_written(row, listed[at]) }
  claim every row in result {
    if row.finding is :new { can_be_recorded(db, row) }
  }

  claim every at, row in result {
    if row.finding is :new | :repeat | :lapsed_repeat(_) {
      (row.finding is not :new) == is_repeat(db, user.id, result, at)
    }
  }

  // No row is skipped for the sake of answers that don't count, unless the sender is told why.
  claim every row in result {
    if row.finding is :new | :repeat | :lapsed_repeat(_) {
      sheet_facts.tells_of_lapse(db, user.id, sheet_facts.content_of_row(row), row.finding)
    }
  }

  village_names = Directory(villages.in_order(db).map(it => (it.id, it.name)))
  meaning_names = Directory(meanings.in_order(db).map(it => (it.id, it.wording.gloss)))
  filled = sheet.filter(it => not naming.is_blank(it.spelling) or not naming.is_blank(it.note))
  judged = filled.map(it => {
    judged_alone(db, it, village_names.find(it.village), meaning_names.find(it.meaning))
  })

  contents = judged.map(row => row.content())
  own = own_contents(db, user)
  is_known = were_known(copy own.all, contents)
  marked = List.filled_by(judged.size, at => {
    row = judged[at]
    is_repeated = row.finding is :new and is_known[at]
    if is_repeated { PreviewRow { ..row, finding: own.repeat_of(contents[at]) } } else { row }
  })

  prove every at in 0..marked.size { sheet_facts.content_of_row(marked[at]) == contents[at] }
  prove every at in 0..marked.size { is_known[at] == is_repeat(db, user.id, marked, at) }
  marked
}

// ## One row

fn judged_alone(
  db: State,
  written: WrittenRow,
  in_village: Match,
  for_meaning: Match,
) -> PreviewRow {
  claim result.finding is :problem(_) | :no_spelling | :new and is_as_written(result, written)
  claim if result.finding is :new { can_be_recorded(db, result) }

  (village, village_problem) = named_village(db, written.village, in_village)
  (meaning, meaning_problem) = named_meaning(db, written.meaning, for_meaning)
  var problems = List<Problem>()
  if village_problem is some(problem) { problems.push(problem) }
  if meaning_problem is some(problem) { problems.push(problem) }
  has_spelling = not is_no_spelling(written.spelling)
  if has_spelling and written.spelling.char_count() > max_spelling { problems.push(:long_spelling) }
  if written.note.char_count() > max_note { problems.push(:long_note) }
  if written.has_extra_cells { problems.push(:extra_cells) }

  finding: Finding = if not problems.is_empty() {
    :problem(problems)
  } else if not has_spelling {
    :no_spelling
  } else {
    :new
  }

  // `answers.write_down` doesn't save a blank note, so a row that kept one would never be a repeat.
  note = if written.note.is_blank() { "" } else { written.note }
  PreviewRow { number: written.number, village, meaning, spelling: written.spelling, note, finding }
}

fn is_no_spelling(cell: Str) -> Bool {
  naming.is_blank(cell.replace("-", "").replace("–", "").replace("—", "").replace("?", ""))
}

fn named_village(db: State, cell: Str, found: Match) -> (Named, Problem?) {
  if found is :one(id) and db.villages.get(id) is some(village) {
    return (
      Named { id, name: village.name },
      if village.is_set_aside { :village_aside } else { none },
    )
  }

  (Named { id: none, name: cell }, if found is :twins { :twin_villages } else { :unknown_village })
}

fn named_meaning(db: State, cell: Str, found: Match) -> (Named, Problem?) {
  if found is :one(id) and db.meanings.get(id) is some(meaning) {
    named = Named { id, name: meaning.wording.gloss }
    return (named, if meaning.is_set_aside { :meaning_aside } else { none })
  }

  (Named { id: none, name: cell }, if found is :twins { :twin_meanings } else { :unknown_meaning })
}

// ## Repeats

// One answer repeats another if this is the same.
pub data Content { village_id: Text?, meaning_id: Text?, spelling: Text, note: Text }

fn PreviewRow.content(self) -> Content {
  claim result == sheet_facts.content_of_row(self)

  Content {
    village_id: @village.id,
    meaning_id: @meaning.id,
    spelling: answer_text.as_compared(@spelling),
    note: answer_text.as_compared(@note),
  }
}

fn saved_content(db: State, user: User, id: Str, entry: Entry) -> Content {
  require access.may_do(user, :fieldwork)
  claim result == sheet_facts.content_of_entry(entry, sheet_facts.note_of(db, id))

  Content {
    village_id: entry.asked.village_id,
    meaning_id: entry.asked.meaning_id,
    spelling: grouping.spelling_of(entry),
    note: answer_text.as_compared(access.field_note(db, user, id) else ""),
  }
}

// Whether each was known at the start, or has come before.
fn were_known(take known: Set<Content>, contents: [Content]) -> List<Bool> {
  claim result.size == contents.size
  claim every at, it in contents {
    result[at] == ((old known).has(it) or contents[..at].has(it))
  }

  var found = List<Bool>()
  for done, content in contents {
    invariant found.size == done
    invariant every it: Content {
      known.has(it) == ((old known).has(it) or contents[..done].has(it))
    }

    found.push(known.has(content))
    known.add(content)
  }

  found
}

// What one author's answers say. `all` includes those that are withdrawn or set aside, or an old
// sheet would revive them.
data OwnContents {
  all: Set<Content> = Set(),
  standing: Set<Content> = Set(),
  counted: Set<Content> = Set(),
}

fn OwnContents.repeat_of(self, content: Content) -> Finding {
  if @counted.has(content) or not @all.has(content) { return :repeat }
  :lapsed_repeat(if @standing.has(content) { :set_aside } else { :withdrawn })
}

fn own_contents(db: State, user: User) -> OwnContents {
  require access.may_do(user, :fieldwork)
  claim every it: Content { result.all.has(it) == is_in_notebook(db, user.id, it) }
  claim every it: Content {
    result.standing.has(it) == sheet_facts.stands(db, user.id, it)
  }

  claim every it: Content {
    result.counted.has(it) == sheet_facts.counts(db, user.id, it)
  }

  own = db.answers.all_with_key(it => it.author, user.id).to_list()
  prove every row in own {
    db.answers.row(row.0) == row.1 and row.1.entry.author_id == user.id
  }

  prove every id: Text {
    if db.answers.row(id) is some(answer) and answer.entry.author_id == user.id {
      any row in own { row.0 == id }
    }
  }

  var found = OwnContents {}
  for done, (id, answer) in own {
    invariant every it: Content {
      found.all.has(it)
        == any row in own[..done] { sheet_facts.is_own_answer(db, user.id, it, row.0) }
    }

    invariant every it: Content {
      found.standing.has(it) == any row in own[..done] {
        sheet_facts.is_own_answer(db, user.id, it, row.0) and not row.1.is_withdrawn
      }
    }

    invariant every it: Content {
      found.counted.has(it) == any row in own[..done] {
        sheet_facts.is_own_answer(db, user.id, it, row.0) and row.1.counts()
      }
    }

    content = saved_content(db, user, id, answer.entry)
    if answer.counts() { found.counted.add(content) }
    if not answer.is_withdrawn { found.standing.add(content) }
    found.all.add(content)
  }

  found
}
