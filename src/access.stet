// Who may do what. Anyone who is signed in may read the whole catalog.
import server/saved_state { Tx }
import server/verbs

// Each role may do all that the ones above it may. A member's stored role is its rank.
pub table Role | rank: Int {
  student      | 0
  researcher   | 1
  curator      | 2
  admin        | 3
}

pub fn Role.of_rank(rank: Int) -> Role {
  Role.all.first_where(role => role.rank == rank) else panic("only these ranks are given out")
}

// A handler that takes one of these runs only for that role, or a higher one.
pub type Researcher = verbs.HasRole<Text, 1>
pub type Curator = verbs.HasRole<Text, 2>

// Whether whoever is making this change may change a scale that `curator_id` created.
pub fn may_revise(tx: Tx, curator_id: Str) -> Bool {
  tx.role >= Role.admin.rank or (tx.role >= Role.curator.rank and tx.user_id == curator_id)
}

// The same, for withdrawing a statement that `author_id` made.
pub fn may_withdraw(tx: Tx, author_id: Str) -> Bool {
  tx.role >= Role.admin.rank or (tx.role >= Role.researcher.rank and tx.user_id == author_id)
}

// The same, for giving this member another role. Nobody changes their own, so whoever demotes an
// admin is still one.
pub fn may_set_role(tx: Tx, member_id: Str) -> Bool {
  tx.role >= Role.admin.rank and tx.user_id != member_id
}
