// Who may see and do what. Queries and mutations get their rows from these functions, and don't
// test the user themselves. An export that's only for leaders takes `Staff` in place of `User`.
import server/backend { User }
import ./roles { Role }
import ./state { State }

pub fn is_leader(user: User) -> Bool { user.role >= Role.leader.rank() }

// The ids of the mornings that `user` may see.
pub fn visible_mornings(db: State, user: User) -> List<Text> {
  if is_leader(user) { db.mornings.all().keys() } else { [] }
}
