// Who may do what. A handler's first parameter names the lowest role that may call it. Everyone who
// has been approved shares all of the data, so no row is private.
import server/http

// Each role may do all that the ones above it here may. A member's role is stored as its rank.
pub table Role | rank: Int {
  newcomer     | 0
  volunteer    | 1
  coordinator  | 2
  admin        | 3
}

pub type Coordinator = http.Staff<Text>  // main.stet sets `staff_role` to their rank.
