// Who may do what. Everyone who is signed in works for the one hospital group, and may read all of
// its data.
import server/http
import server/members
import server/saved_state { Tx }
import server/verbs

// Each role includes those before it. A person's rank is saved, so don't renumber them. An admin's
// may be higher than the one here.
pub table Role | rank: Int {
  buyer        | 0
  manager      | manager_rank
  admin        | 2
}

const manager_rank = 1

pub type Buyer = http.SignedIn<Text>
pub type Manager = verbs.HasRole<Text, manager_rank>
pub type Admin = http.Staff<Text>

pub fn role_of(rank: Int) -> Role {
  Role.all.last_where(role => role.rank <= rank) else panic("nobody ranks below a buyer")
}

// A person can only be removed by someone who outranks them. So a new admin outranks everyone, and
// can remove an admin who has left, who can't remove them in turn. `name_holder` is whoever already
// has the name that the server was started with, and keeps their rank if they're an admin.
pub fn rank_for_admin(name_holder: members.Member?, people: [members.Member]) -> Int {
  if name_holder is some(holder) and role_of(holder.role) is :admin { return holder.role }

  max(Role.admin.rank, (people.map(person => person.role).max() else 0) + 1)
}

// The routes and `State.rules` both call these two, so only their own claims would notice a
// mistake.
pub fn may_edit_catalog(tx: Tx) -> Bool {
  claim if tx.role == Role.buyer.rank { not result }

  tx.role >= manager_rank
}

pub fn may_remove_trial(tx: Tx, author_id: Str) -> Bool {
  claim if tx.role == Role.buyer.rank and tx.user_id != author_id { not result }

  tx.user_id == author_id or tx.role >= manager_rank
}
