// Who may see and do what. Anyone who is signed in may read the word list. For all else, queries
// and mutations ask here, and don't test the user themselves.
import calls
import server/backend { User }
import ./roles { Role }

pub table Job | least_role: Role | refusal: Str {
  fieldwork   | :fieldworker     | "That's for fieldworkers. An admin can make you one."
  editing     | :editor          | "That's for editors. An admin can make you one."
}

pub fn may_do(user: User, job: Job) -> Bool { user.role >= job.least_role.rank() }

pub fn permit(user: User, job: Job) {
  if not may_do(user, job) { fail calls.forbidden(job.refusal) }
}
