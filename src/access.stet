// Who may see and do what. Anyone who is signed in may read the word list. For all else, queries
// and mutations ask here, and don't test the user themselves.
import calls
import error
import server/backend { User }
import server/http { SignedIn }
import server/private_rows
import ./roles { Role }
import ./rows { Answer, FieldNote, Reason, Sheet }
import ./state { State }

pub table Job | least_role: Role | refusal: Str {
  fieldwork   | :fieldworker     | "That's for fieldworkers. An admin can make you one."
  editing     | :editor          | "That's for editors. An admin can make you one."
}

pub fn may_do(user: User, job: Job) -> Bool { user.role >= job.least_role.rank() }

pub fn permit(user: User, job: Job) {
  if not may_do(user, job) { fail calls.forbidden(job.refusal) }
}

// The same for a plain route, which has another kind of caller and of refusal.
pub fn permit_download(caller: SignedIn<Text>, job: Job) {
  if caller.role < job.least_role.rank() { fail error.forbidden("Your role can't download that.") }
}

pub fn own_answer(db: State, user: User, id: Str) -> Answer {
  permit(user, :fieldwork)
  answer = db.answers.get(id) else fail calls.not_found("There's no such answer.")
  if answer.entry.author_id != user.id {
    fail calls.forbidden("Only the fieldworker who recorded an answer can correct or withdraw it.")
  }

  answer
}

pub fn own_sheet(db: State, user: User, id: Str) -> Sheet {
  permit(user, :fieldwork)
  db.sheets.get((user.id, id)) else fail calls.not_found("That sheet isn't in your notebook.")
}

// Whether a meaning's screen has this answer. One that's set aside stays within the team.
pub fn may_see(user: User, answer: Answer) -> Bool {
  if may_do(user, :fieldwork) { not answer.is_withdrawn } else { answer.counts() }
}

// A note may name the speaker, so it stays within the team.
pub fn field_note(db: State, user: User, answer_id: Str) -> FieldNote? {
  claim if user.role <= Role.reader.rank() { result is none }

  if not may_do(user, :fieldwork) { return none }
  stored = try db.field_notes.get(answer_id)
  stored.read(private_rows.read_as(stored.owner))
}

// So may the reason for setting an answer aside.
pub fn reason(db: State, user: User, answer_id: Str) -> Reason? {
  claim if user.role <= Role.reader.rank() { result is none }

  if not may_do(user, :fieldwork) { return none }
  stored = try db.reasons.get(answer_id)
  stored.read(private_rows.read_as(stored.owner))
}

// A sheet's file may be named after the speaker, so only its sender sees that name.
pub fn file_name(db: State, user: User, sheet_id: Str) -> Text? {
  claim if result is not none { db.file_names.row(sheet_id)?.owner == user.id }
  claim if user.role <= Role.reader.rank() { result is none }

  if not may_do(user, :fieldwork) { return none }
  stored = try db.file_names.get(sheet_id)
  stored.read(private_rows.read_as(user.id))
}
