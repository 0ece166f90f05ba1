// An editor can stop a wrong answer from counting, even if its author has left. That neither alters
// it nor withdraws it.
import calls { Seen }
import server/backend { Tx, User }
import server/private_rows { Private }
import ./access
import ./answers { SetAside }
import ./roles { Role }
import ./rows { Answer, Reason }
import ./state { State }

export mutation set_aside(user: User, edit db: State, edit tx: Tx, id: Text, reason: Reason) {
  spec earlier = (old db).answers.row(id)
  claim succeeds
    == (user.role >= Role.editor.rank()
      and earlier is some(it)
      and not it.is_withdrawn
      and it.set_aside_by is none)
  claim if succeeds { db.answers.row(id)?.set_aside_by is not none }
  claim if succeeds { changes_nothing_else(old db, db, id) }

  access.permit(user, :editing)
  answer = find(db, id)
  if answer.is_withdrawn { fail calls.invalid("Its author has withdrawn that answer.") }
  if answer.set_aside_by is not none {
    fail calls.invalid("That answer has already been set aside.")
  }

  db.answers.put(id, Answer { ..answer, set_aside_by: tx.user_id })
  db.reasons.put(id, Private(tx.user_id, reason))
}

// `seen` has the reason that the editor read, so they can't overrule a later one unawares.
export mutation bring_back(user: User, edit db: State, seen: Seen<SetAside>) {
  claim if succeeds {
    db.answers.row(seen.value.answer_id) is some(it) and it.set_aside_by is none
  }

  claim if succeeds { changes_nothing_else(old db, db, seen.value.answer_id) }

  access.permit(user, :editing)
  id = seen.value.answer_id
  answer = find(db, id)
  current = answers.set_aside_of(db, user, id, answer)
    else fail calls.invalid("That answer has already been brought back.")
  seen.check_unchanged(current)
  db.answers.put(id, Answer { ..answer, set_aside_by: none })
  db.reasons.remove(id)
}

fn find(db: State, id: Str) -> Answer {
  db.answers.get(id) else fail calls.not_found("There's no such answer.")
}

// No other answer changes, and this one is neither withdrawn nor restored.
spec fn changes_nothing_else(before: State, after: State, id: Str) -> Bool {
  answers.changes_only(before, after, id, id)
    and after.answers.row(id)?.is_withdrawn == before.answers.row(id)?.is_withdrawn
}
