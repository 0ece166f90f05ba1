// Joining, signing in, and a user's own account.
import calls { Edit }
import error
import server/backend { Password, Session, User }
import ../share/joining { anyone_may_join }
import ../share/naming
import ./access
import ./account_mail
import ./roles { Role }
import ./rows { UserName }
import ./state { database, State }

pub fn name_of(db: State, user_id: Str) -> UserName { db.names.get(user_id) else "Someone" }

// Every name is saved through here. Answers are credited by name, so each is one person's alone.
// This fails with an `error.Error`, since that's all that the changes which add an account may fail
// with.
pub fn set_name(edit db: State, user_id: Str, name: UserName) {
  // An earlier survey's namesakes can stay as they are.
  if db.names.get(user_id) == name { return }
  if naming.is_blank(name) { fail error.bad_request("Enter a name. That one is blank.") }
  if is_taken(db, user_id, name) {
    fail error.bad_request("Someone else has that name. Choose another.")
  }

  db.names.put(user_id, name)
}

// Those who are disabled or only invited keep their names too.
pub fn is_taken(db: State, user_id: Str, name: Str) -> Bool {
  (everyone, wanted) = (db.names.all().to_list(), naming.key(name))
  everyone.any(((id, other)) => id != user_id and naming.key(other) == wanted)
}

// The page offers just the screens and buttons that these allow.
pub data Me { name: UserName, role: Role, may_record: Bool, may_edit: Bool }

export query me(user: User, db: State) -> Me {
  Me {
    name: name_of(db, user.id),
    role: roles.with_rank(user.role),
    may_record: access.may_do(user, :fieldwork),
    may_edit: access.may_do(user, :editing),
  }
}

export mutation rename(user: User, edit db: State, change: Edit<UserName>) -> UserName {
  name = change.over(name_of(db, user.id))
  set_name(edit db, user.id, name)
  name
}

// The page calls this twice: the first call mails a code, and the second brings it. Without that, a
// stranger could take someone's address, and be given their role by an admin who goes by it. The
// function that's passed last runs in the transaction that adds the user. It can refuse them or
// save rows.
export mutation join(
  edit session: Session,
  name: UserName,
  email: Text,
  password: Password,
  code: Text?,
) by anyone {
  safe to repeat

  if not anyone_may_join { fail calls.forbidden("You need an invitation to join.") }
  account_mail.check_can_send()
  backend.sign_up_with_code(edit session, email, password, code, database, (draft, user) => {
    set_name(edit draft.state, user.id, name)
  })
}

export mutation sign_in(edit session: Session, email: Text, password: Password) by anyone {
  safe to repeat

  backend.sign_in(edit session, email, password, database)
}

export mutation change_password(
  edit session: Session,
  user: User,
  old_password: Password,
  new_password: Password,
) {
  backend.change_password(edit session, user, old_password, new_password, database, (_, _) => {})
}
