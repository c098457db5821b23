// Who may see and do what. Queries and mutations get their rows from these functions, and don't
// test the user themselves.
import calls
import server/backend { User }
import ./state { Drill, State }

// ## Drills

// The drills that the user is in, by id.
pub fn drills_of(db: State, user: User) -> List<(Text, Drill)> {
  controlled = db.drills.all_with_key(it => it.controller, user.id).keys()
  played = db.players.all_with_key(it => it.person, user.id).keys().map(key => key.0)
  (controlled + played).filter_map(id => (id, try db.drills.get(id)))
}

// To someone who isn't in it, a drill doesn't exist.
pub fn drill(db: State, user: User, id: Str) -> Drill {
  if db.drills.get(id) is some(found)
      and (found.controller_id == user.id or db.players.has((id, user.id))) {
    return found
  }

  fail calls.not_found("There's no such drill, or you aren't in it.")
}

pub fn controlled_drill(db: State, user: User, id: Str) -> Drill {
  found = drill(db, user, id)
  if found.controller_id != user.id {
    fail calls.forbidden("Only this drill's controller can do that.")
  }

  found
}

pub fn drill_to_change(db: State, user: User, id: Str) -> Drill {
  found = controlled_drill(db, user, id)
  if found.phase is :ended(_, _) {
    fail calls.invalid("This drill has ended, so it can't be changed.")
  }

  found
}
