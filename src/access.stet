// Who may see and do what. Queries and mutations get their rows from these functions, and don't
// test the caller themselves.
import server/backend { User }
import ./roles { Role }
import ./state { State }

// The ids of the days that the user may see.
pub fn day_ids(db: State, user: User) -> List<Text> {
  match roles.with_rank(user.role) {
    :boss => db.days.all().keys()
    :farmer | :shearer => db.days.all_with_key(it => it.person, user.id).keys()
    :waiting => []
  }
}
