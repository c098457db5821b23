// The rules in `State.rules`. Each compares the State before a change with the State after it.
import server/private_rows { Private }
import server/saved_state { Tx }
import ./roles { Role }
import ./state { Drill, State }

pub fn names_are_own(before: State, after: State, tx: Tx) -> Bool {
  tx.role >= Role.controller.rank()
    or after.names.all_changes(before.names, (id, _, _) => id == tx.user_id)
}

pub fn drills_are_own(before: State, after: State, tx: Tx) -> Bool {
  after.drills.all_old_rows(before.drills, drill => drill.controller_id == tx.user_id)
    and after.drills.all_new_values(
      before.drills,
      drill => drill.controller_id,
      id => id == tx.user_id and tx.role >= Role.controller.rank(),
    )
}

pub fn players_are_chosen(before: State, after: State, tx: Tx) -> Bool {
  after.players.all_changes(before.players, (key, _, player) => {
    drill = drill_in_either(before, after, key.0) else return false
    drill.controller_id == tx.user_id
      and (drill.phase is :preparing or (drill.phase is :running(_) and player is not none))
  })
}

pub fn controllers_do_not_play(before: State, after: State) -> Bool {
  after.players.all_changes(before.players, (key, old_player, _) => {
    old_player is not none
      or (after.drills.get(key.0) is some(drill) and drill.controller_id != key.1)
  })
}

pub fn facts_are_prepared(before: State, after: State, tx: Tx) -> Bool {
  after.facts.all_changes(before.facts, (key, old_fact, _) => {
    drill = drill_in_either(before, after, key.0) else return false
    drill.controller_id == tx.user_id
      and (drill.phase is :preparing
        or (drill.phase is :running(_) and opened(old_fact)?.released is none))
  })
}

// A drill that's being created or deleted is in only one of the two.
fn drill_in_either(before: State, after: State, id: Str) -> Drill? {
  if before.drills.has(id) { before.drills.get(id) } else { after.drills.get(id) }
}

fn opened<T: Copy + Owned>(stored: Private<T>?) -> T? {
  row = try stored
  row.read(private_rows.read_as(row.owner))
}
