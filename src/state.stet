// What the server saves, and the rules that every change has to follow. The rows' types are in
// rows.stet, and access.stet says who may see what.
import server/members
import server/saved_state
import server/store
import ./roles { Role }
import ./rows { Meaning, UserName, Village }

pub type State {
  // By user id. Others are shown these, and not email addresses.
  pub names: store.Table<Text, UserName> = store.Table(),
  pub villages: store.Table<Text, Village> = store.Table(),
  pub meanings: store.Table<Text, Meaning> = store.Table(),
}

pub State is store.Tables

pub const database = saved_state.Database<State>.new()

// Users sign in with an email address that they've shown is theirs. Their session is in a cookie.
pub const store_options: saved_state.Options = saved_state.Options {
  members: members.Options {
    token_transport: :cookie,
    names: :confirmed_emails,
    top_role: Role.admin.rank(),  // This lets an admin who leaves be removed by another.
  },
}

pub State is saved_state.Stored {
  keeps_members = true
  keeps_jobs = true
  staff_role = Role.admin.rank()  // The lowest rank for an export that takes `Staff`.

  // This runs after every change. If a rule is broken, nothing is saved.
  fn rules(before: State, after: State, edit tx: saved_state.Tx) {
    State { names, villages, meanings } = after

    only_own_name = names.all_changes(before.names, (member_id, _, _) => member_id == tx.user_id)
    tx.guard_rule(
      "only an admin can set someone else's name",
      only_own_name or tx.role >= Role.admin.rank(),
    )

    is_unedited = villages.all_changes(before.villages, (_, _, _) => false)
      and meanings.all_changes(before.meanings, (_, _, _) => false)
    kept_editing = tx.keeps_rule(
      "only an editor changes the villages or the meanings",
      is_unedited or tx.role >= Role.editor.rank(),
    )
    proved require kept_editing
  }
}
