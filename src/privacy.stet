// Proves that a reader gets the same replies and refusals whatever the field notes, the reasons
// for setting answers aside and the sheets' file names are, and whether or not there are any.
// Nothing calls this code. Add a function for each new query that readers may use.
import server/backend { User }
import server/private_rows { Private }
import server/store
import ./boundaries
import ./rows { FieldNote, Reason }
import ./roles { Role }
import ./state { State }
import ./word_list

pub data Secrets {
  field_notes: store.Table<Text, Private<FieldNote>>,
  reasons: store.Table<Text, Private<Reason>>,
  file_names: store.Table<Text, Private<Text>>,
}

type Outcome<T, E> = replied(T) | refused(E)

fn outcome<T: Owned, E>(ask: fn() -> T fails E) -> Outcome<T, E> {
  :replied(ask() catch refusal { return :refused(refusal) })
}

fn with_secrets(take db: State, take secrets: Secrets) -> State {
  db.field_notes = secrets.field_notes
  db.reasons = secrets.reasons
  db.file_names = secrets.file_names
  db
}

pub fn the_chart_hides_the_secrets(db: State, secrets: Secrets, user: User) -> ProofOnly<Bool>
    fails nothing {
  claim result

  if user.role > Role.reader.rank() { return proof_only(true) }
  other = with_secrets(copy db, copy secrets)
  first = outcome(() => boundaries.valley(user, db))
  second = outcome(() => boundaries.valley(user, other))
  proof_only(identical(first, second))
}

pub fn a_boundary_hides_the_secrets(
  db: State,
  secrets: Secrets,
  user: User,
  upper: Text,
  lower: Text,
) -> ProofOnly<Bool> fails nothing {
  claim result

  if user.role > Role.reader.rank() { return proof_only(true) }
  other = with_secrets(copy db, copy secrets)
  first = outcome(() => boundaries.evidence(user, db, upper, lower))
  second = outcome(() => boundaries.evidence(user, other, upper, lower))
  proof_only(identical(first, second))
}

pub fn the_word_list_hides_the_secrets(db: State, secrets: Secrets, user: User) -> ProofOnly<Bool>
    fails nothing {
  claim result

  if user.role > Role.reader.rank() { return proof_only(true) }
  other = with_secrets(copy db, copy secrets)
  first = outcome(() => word_list.whole(user, db))
  second = outcome(() => word_list.whole(user, other))
  proof_only(identical(first, second))
}

pub fn the_search_hides_the_secrets(
  db: State,
  secrets: Secrets,
  user: User,
  is_searching: Bool,
) -> ProofOnly<Bool> fails nothing {
  claim result

  if user.role > Role.reader.rank() { return proof_only(true) }
  other = with_secrets(copy db, copy secrets)
  first = outcome(() => word_list.notes(user, db, is_searching))
  second = outcome(() => word_list.notes(user, other, is_searching))
  proof_only(identical(first, second))
}

pub fn a_meaning_hides_the_secrets(
  db: State,
  secrets: Secrets,
  user: User,
  id: Text,
) -> ProofOnly<Bool> fails nothing {
  claim result

  if user.role > Role.reader.rank() { return proof_only(true) }
  other = with_secrets(copy db, copy secrets)
  first = outcome(() => word_list.one(user, db, id))
  second = outcome(() => word_list.one(user, other, id))
  proof_only(identical(first, second))
}
