// Who may do what. A handler's first parameter names the lowest role that may call it. Everyone who
// has been approved shares all of the data, so no row is private.
import error
import server/http
import server/saved_state { Tx }
import server/verbs

// Each role may do all that the ones above it here may. A member's role is stored as its rank.
pub table Role | rank: Int {
  newcomer     | 0
  volunteer    | 1
  coordinator  | 2
  admin        | 3
}

pub fn Role.of_rank(rank: Int) -> Role {
  Role.all.first_where(role => role.rank == rank) else panic("only a Role's rank is ever stored")
}

pub type Volunteer = verbs.HasRole<Text, 1>
pub type Coordinator = http.Staff<Text>  // main.stet sets `staff_role` to their rank.

// Begin a coordinator's change with this. The route has already tested the caller, but the proof of
// the rules only knows about the change's own role.
pub fn check_coordinator(tx: Tx) {
  if tx.role < Role.coordinator.rank { fail error.forbidden() }
}
