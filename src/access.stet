// Who may see and do what. Queries and mutations get their rows from these functions, and don't
// test the user themselves.
import server/backend { User }
import ./state { Drill, State }

// The drills that the user is in, by id.
pub fn drills_of(db: State, user: User) -> List<(Text, Drill)> {
  db.drills.all_with_key(it => it.controller, user.id).map(row => (row.key(), row.value()))
}
