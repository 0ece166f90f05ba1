// What the server saves, and the rules that every change has to follow. The rows' types are in
// rows.stet, and access.stet says who may see what.
import server/members
import server/private_rows { Private }
import server/saved_state
import server/store
import ../share/words { Headword }
import ./roles { Role }
import ./rows { Answer, FieldNote, Meaning, Reason, Sheet, UserName, Village }
import ./soundness { is_sound }

pub type State {
  // By user id. Others are shown these, and not email addresses.
  pub names: store.Table<Text, UserName> = store.Table(),
  pub villages: store.Table<Text, Village> = store.Table(),
  pub meanings: store.Table<Text, Meaning> = store.Table(),
  pub answers: store.Table<Text, Answer, store.InMemory, AnswerIndexes> = store.Table(),
  pub field_notes: store.Table<Text, Private<FieldNote>> = store.Table(),  // by the answer's id
  pub reasons: store.Table<Text, Private<Reason>> = store.Table(),  // by the id of what's set aside
  pub words: store.Table<(Text, Text), Headword> = store.Table(),  // by meaning id and spelling
  pub sheets: store.Table<(Text, Text), Sheet> = store.Table(),  // by its sender's id and its own
  pub file_names: store.Table<Text, Private<Text>> = store.Table(),  // by the sheet's id
}

pub State is store.Tables

pub data AnswerIndexes {
  meaning: store.Index<Text>,
  village: store.Index<Text>,
  author: store.Index<Text>,
}

pub AnswerIndexes is store.Indexes<Text, Answer> {
  fn add_keys(edit self, _id: Text, answer: Answer) {
    @meaning.add(answer.entry.asked.meaning_id)
    @village.add(answer.entry.asked.village_id)
    @author.add(answer.entry.author_id)
  }
}

pub const database = saved_state.Database<State>.new()

// Users sign in with an email address that they've shown is theirs. Their session is in a cookie.
pub const store_options: saved_state.Options = saved_state.Options {
  members: members.Options {
    token_transport: :cookie,
    names: :confirmed_emails,
    top_role: Role.admin.rank(),  // This lets an admin who leaves be removed by another.
  },
}

pub State is saved_state.Stored {
  keeps_members = true
  keeps_jobs = true
  staff_role = Role.admin.rank()  // The lowest rank for an export that takes `Staff`.

  // This runs after every change. If a rule is broken, nothing is saved.
  fn rules(before: State, after: State, edit tx: saved_state.Tx) {
    State { names, villages, meanings, answers, field_notes, reasons, words, sheets, file_names } =
      after

    only_own_name = names.all_changes(before.names, (member_id, _, _) => member_id == tx.user_id)
    tx.guard_rule(
      "only an admin can set someone else's name",
      only_own_name or tx.role >= Role.admin.rank(),
    )

    // An earlier survey may have namesakes, so this can't be one of the `invariants`.
    names_are_clear = names.all_changes(before.names, (member_id, _, name) => {
      name is not some(given) or soundness.identifies(after, member_id, given)
    })

    kept_names = tx.keeps_rule("nobody is given a blank name, or someone else's", names_are_clear)
    proved require kept_names

    is_unedited = villages.all_changes(before.villages, (_, _, _) => false)
      and meanings.all_changes(before.meanings, (_, _, _) => false)
      and words.all_changes(before.words, (_, _, _) => false)
    kept_editing = tx.keeps_rule(
      "only an editor changes the villages, the meanings or the grouping",
      is_unedited or tx.role >= Role.editor.rank(),
    )
    proved require kept_editing

    is_unaltered = field_notes.all_old_rows(before.field_notes, _ => false)
      and answers.all_changes(before.answers, (_, old_answer, new_answer) => {
        old_answer is none or new_answer?.entry == old_answer?.entry
      })

    kept_unaltered = tx.keeps_rule("what a fieldworker wrote down is never altered", is_unaltered)
    proved require kept_unaltered

    is_own_work = answers.all_changes(before.answers, (_, old_answer, answer) => {
      is_as_left = old_answer?.entry == answer?.entry
        and old_answer?.is_withdrawn == answer?.is_withdrawn
        and old_answer?.went_with_sheet == answer?.went_with_sheet
      is_as_left or (answer?.entry.author_id == tx.user_id and tx.role >= Role.fieldworker.rank())
    })

    kept_own_work =
      tx.keeps_rule("a fieldworker records and withdraws only their own answers", is_own_work)
    proved require kept_own_work

    is_editors_call = answers.all_changes(before.answers, (_, old_answer, answer) => {
      editor_id = answer?.set_aside_by
      editor_id == old_answer?.set_aside_by
        or (tx.role >= Role.editor.rank() and (editor_id is none or editor_id == tx.user_id))
    })

    kept_asides = tx.keeps_rule(
      "only an editor sets an answer aside, in their own name, or brings it back",
      is_editors_call,
    )
    proved require kept_asides

    came_with_decision = reasons.all_changes(before.reasons, (id, _, _) => {
      answers.get(id)?.set_aside_by != before.answers.get(id)?.set_aside_by
    })

    kept_reasons = tx.keeps_rule(
      "a reason only changes as its answer is set aside or brought back",
      came_with_decision,
    )
    proved require kept_reasons

    came_with_answer = field_notes.all_changes(before.field_notes, (id, _, _) => {
      answers.has(id) and not before.answers.has(id)
    })

    kept_notes = tx.keeps_rule("a note is never added to an earlier answer", came_with_answer)
    proved require kept_notes

    is_own_new_sheet = sheets.all_changes(before.sheets, (key, old_sheet, _) => {
      old_sheet is none and key.0 == tx.user_id and tx.role >= Role.fieldworker.rank()
    })
      and file_names.all_changes(before.file_names, (_, old_name, name) => {
        old_name is none and name?.owner == tx.user_id
      })

    kept_sheets = tx.keeps_rule(
      "a fieldworker records a sheet in their own name, and it's never altered",
      is_own_new_sheet,
    )
    proved require kept_sheets

    // No route relies on `invariants` to stop it, or adds a look-alike or a blank.
    if not tx.skips_proof {
      proved require if is_sound(before) { is_sound(after) }
      proved require if soundness.notes_have_answers(before) { soundness.notes_have_answers(after) }
      proved require soundness.adds_nothing_misleading(before, after)
    }
  }

  fn invariants(before: State, after: State, edit checks: saved_state.Checks) {
    State { villages, meanings, answers, .. } = after

    question_exists = answers.all_new_values(
      before.answers,
      answer => answer.entry.asked,
      asked => villages.has(asked.village_id) and meanings.has(asked.meaning_id),
    )
    checks.guard_rule("an answer's village and meaning exist", question_exists)

    no_answer_is_stranded = villages.all_changes(before.villages, (id, _, _) => {
      villages.has(id) or answers.count_by(it => it.village, id) == 0
    })
      and meanings.all_changes(before.meanings, (id, _, _) => {
        meanings.has(id) or answers.count_by(it => it.meaning, id) == 0
      })

    kept_questions = checks.keeps_rule(
      "a village or a meaning that has answers isn't deleted",
      no_answer_is_stranded,
    )
    proved require kept_questions

    // Those two guards are enough to refuse an answer with no question, whoever saved it.
    proved require if soundness.questions_exist(before) and checks.have_passed() {
      soundness.questions_exist(after)
    }

    checks.guard_rule(
      "only a recorded spelling is grouped",
      soundness.groups_only_recorded(before, after),
    )
    checks.guard_rule(
      "no two words of a meaning have the same name",
      soundness.keeps_words_apart(before, after),
    )
    checks.guard_rule(
      "no two villages have the same name",
      soundness.keeps_villages_apart(before, after),
    )
    checks.guard_rule(
      "no two meanings have the same name",
      soundness.keeps_meanings_apart(before, after),
    )
  }
}
