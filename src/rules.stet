// The rules in `State.rules`. Each compares the State before a change with the State after it.
import server/saved_state { Tx }
import ./roles { Role }
import ./state { State }

pub fn names_are_own(before: State, after: State, tx: Tx) -> Bool {
  tx.role >= Role.controller.rank()
    or after.names.all_changes(before.names, (id, _, _) => id == tx.user_id)
}

pub fn drills_are_own(before: State, after: State, tx: Tx) -> Bool {
  after.drills.all_old_rows(before.drills, drill => drill.controller_id == tx.user_id)
    and after.drills.all_new_values(
      before.drills,
      drill => drill.controller_id,
      id => id == tx.user_id and tx.role >= Role.controller.rank(),
    )
}
