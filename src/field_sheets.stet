// A fieldworker brings back a whole interview as a spreadsheet. download.stet has the empty sheet.
import calls { Seen }
import server/backend { Tx, User }
import server/private_rows { Private }
import ./access
import ./answers { Heard }
import ./rows { Answer, Sheet }
import ./sheet_facts { adds_just, adds_no_repeat, can_be_recorded, is_from }
import ./sheet_file { UnkeptColumn }
import ./sheet_preview { PreviewRow }
import ./soundness { notes_have_answers, questions_exist }
import ./state { State }

pub data SheetPreview { rows: List<PreviewRow>, unkept_columns: List<UnkeptColumn> }

// The file comes as plain bytes, since only a mutation can take an upload, and a mutation's reply
// is saved.
export query preview(user: User, db: State, file: List<u8>) -> SheetPreview {
  access.permit(user, :fieldwork)
  sheet = sheet_file.read_sheet(file)
  SheetPreview {
    rows: sheet_preview.rows_for(db, user, sheet.rows),
    unkept_columns: sheet.unkept_columns,
  }
}

// `seen` is the rows of the preview that the sender confirmed. Its columns depend on nothing but
// the file, so they can't have changed. This returns the sheet's id.
export mutation record(
  user: User,
  edit db: State,
  edit tx: Tx,
  file_name: Text,
  file: List<u8>,
  seen: Seen<List<PreviewRow>>,
) -> Text {
  require tx.user_id == user.id
  spec shown_as_new = seen.value.filter(row => row.finding is :new)
  claim if succeeds {
    shown_as_new.size > 0 and every row in seen.value { row.finding is not :problem(_) }
  }

  claim if succeeds and notes_have_answers(old db) {
    db.sheets.row((user.id, result)) is some(sheet)
      and adds_just(old db, db, user.id, shown_as_new, sheet.answer_ids)
  }

  claim if succeeds and notes_have_answers(old db) { adds_no_repeat(old db, db) }

  access.permit(user, :fieldwork)
  previewed = sheet_preview.rows_for(db, user, sheet_file.read_sheet(file).rows)
  seen.check_unchanged(previewed, "The preview has changed, so nothing was saved this time.")
  if previewed.any(row => row.finding is :problem(_)) {
    fail calls.invalid("Mend that sheet's problems first.")
  }

  new_rows = previewed.filter(row => row.finding is :new)
  if new_rows.is_empty() { fail calls.invalid("That sheet has nothing to record.") }
  answer_ids = write_down_all(edit db, edit tx, new_rows)
  id = tx.new_id()
  db.sheets.insert((user.id, id), Sheet { recorded_at: tx.now, answer_ids })
  db.file_names.insert(id, Private(user.id, file_name))
  id
}

fn write_down_all(edit db: State, edit tx: Tx, new_rows: [PreviewRow]) -> List<Text> {
  proved require every row in new_rows { can_be_recorded(db, row) }
  proved require sheet_facts.are_all_new(db, tx.user_id, new_rows)
  claim if succeeds and questions_exist(old db) { questions_exist(db) }
  claim if succeeds and notes_have_answers(old db) { adds_no_repeat(old db, db) }
  claim if succeeds and notes_have_answers(old db) {
    adds_just(old db, db, (old tx).user_id, new_rows, result)
  }

  var ids = List<Text>()
  for done, row in new_rows {
    invariant if questions_exist(old db) { questions_exist(db) }
    invariant if notes_have_answers(old db) { notes_have_answers(db) }
    invariant if notes_have_answers(old db) {
      adds_just(old db, db, tx.user_id, new_rows[..done], ids)
    }

    asked = row.question() else panic("a new row has a village and a meaning")
    heard = Heard { spelling: row.spelling, note: row.note }
    ids.push(answers.write_down(edit db, edit tx, asked, heard))
  }

  proof if notes_have_answers(old db) {
    sheet_facts.new_rows_add_no_repeat(old db, db, tx.user_id, new_rows, ids)
  }

  ids
}

// ## In the notebook

pub data ListedSheet {
  key id: Text,
  file_name: Text,
  recorded_at: Moment,
  answer_count: Int,
  can_withdraw: Bool,
  can_restore: Bool,
}

// The user's own sheets, newest first.
export query mine(user: User, db: State) -> List<ListedSheet> {
  access.permit(user, :fieldwork)
  newest_first = db.sheets.all().under(user.id).reversed()
  newest_first.map(row => listed(db, user, row.key().1, row.value()))
}

fn listed(db: State, user: User, id: Str, sheet: Sheet) -> ListedSheet {
  added = sheet.answer_ids.map(it => db.answers.get(it) else panic("no answer is ever deleted"))
  ListedSheet {
    id,
    file_name: access.file_name(db, user, id) else panic("a sheet is saved with its name"),
    recorded_at: sheet.recorded_at,
    answer_count: added.size,
    can_withdraw: added.any(answer => not answer.is_withdrawn),
    can_restore: added.any(answer => answer.went_with_sheet),
  }
}

export mutation withdraw(user: User, edit db: State, id: Text) {
  claim if succeeds {
    every it: Text {
      was = (old db).answers.row(it)
      db.answers.row(it)
        == if is_from(old db, user.id, id, it) { sheet_facts.once_withdrawn(was) } else { was }
    }
  }

  for answer_id in access.own_sheet(db, user, id).answer_ids {
    answer = access.own_answer(db, user, answer_id)
    if answer.is_withdrawn { continue }
    db.answers.put(answer_id, Answer { ..answer, is_withdrawn: true, went_with_sheet: true })
  }
}

export mutation restore(user: User, edit db: State, id: Text) {
  claim if succeeds {
    every it: Text {
      was = (old db).answers.row(it)
      db.answers.row(it)
        == if is_from(old db, user.id, id, it) { sheet_facts.once_restored(was) } else { was }
    }
  }

  for answer_id in access.own_sheet(db, user, id).answer_ids {
    answer = access.own_answer(db, user, answer_id)
    if not answer.went_with_sheet { continue }
    db.answers.put(answer_id, Answer { ..answer, is_withdrawn: false, went_with_sheet: false })
  }
}
