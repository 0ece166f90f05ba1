// Each account has one role, which is saved as its rank (`user.role`). A role may do all that a
// lower one may.

pub type Role = reader | fieldworker | editor | admin

// The gap is for later roles, since a saved rank can't change its meaning.
pub table Role.rank(self) -> Int {
  :reader      => 0
  :fieldworker => 1
  :editor      => 2
  :admin       => 5
}

// The claims about who may do what compare ranks, and would say nothing of two roles that shared
// one.
claim Role.reader.rank() < Role.fieldworker.rank() < Role.editor.rank() < Role.admin.rank()

pub fn with_rank(rank: Int) -> Role {
  Role.all.filter(role => role.rank() <= rank).max_by(role => role.rank()) else :reader
}
