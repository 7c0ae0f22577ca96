// Who may do what. Everyone who is signed in works for the one hospital group, and may read all of
// its data.
import server/http
import server/saved_state { Tx }
import server/verbs

// Each role includes those before it. A member's rank is saved, so don't renumber them.
pub table Role | rank: Int {
  buyer        | 0
  manager      | manager_rank
  admin        | 2
}

const manager_rank = 1

pub type Buyer = http.SignedIn<Text>
pub type Manager = verbs.HasRole<Text, manager_rank>
pub type Admin = http.Staff<Text>

pub fn role_of(rank: Int) -> Role {
  Role.all.first_where(role => role.rank == rank) else panic("members only get a Role's rank")
}

pub fn may_edit_catalog(tx: Tx) -> Bool { tx.role >= manager_rank }

pub fn may_remove_trial(tx: Tx, author_id: Str) -> Bool {
  tx.user_id == author_id or tx.role >= manager_rank
}
