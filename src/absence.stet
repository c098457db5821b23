// Players who can't sign in, because they've left or haven't joined. Only their accounts say so.
import calls
import server/backend { Tx, User }
import server/members { Members }
import ./access
import ./playing_names
import ./state { State }

// Why someone can't sign in.
pub type Absence = not_joined | left

// They've been disabled, or have no account because their invitation was withdrawn.
pub fn has_left(accounts: Members, person_id: Str) -> Bool {
  accounts.get(person_id)?.disabled != false
}

pub fn absence_of(accounts: Members, person_id: Str) -> Absence? {
  if has_left(accounts, person_id) { return :left }
  if accounts.get(person_id)?.invited == true { :not_joined } else { none }
}

// The absent players whom the user may be told of, by id.
pub fn absences_in(db: State, accounts: Members, user: User, drill_id: Text) -> Map<Text, Absence> {
  claim succeeds == access.is_in(db, user.id, drill_id)
  claim if succeeds {
    every id: Text {
      (its, account) = (db.drills.row(drill_id), accounts.get(id))
      is_told = db.players.row((drill_id, id)) is not none
        and (its?.phase is some(:running(_))
          or (its?.phase is some(:preparing)
            and its?.controller_id == user.id
            and account?.invited != false))
      (result.get(id) is some(:left)) == (is_told and account?.disabled != false)
        and (result.get(id) is some(:not_joined))
          == (is_told and account?.disabled == false and account?.invited == true)
    }
  }

  drill = access.drill(db, user, drill_id)
  keys = db.players.all().under(drill_id).keys()
  ids = keys.map(key => key.1)
  prove every id: Text { ids.has(id) == keys.has((drill_id, id)) }
  prove every id: Text { ids.has(id) == (db.players.row((drill_id, id)) is not none) }
  shown = ids.filter(id => access.may_see_absence(drill, user, accounts.get(id)))
  var found = Map<Text, Absence>()
  for done, id in shown {
    invariant every other: Text {
      found.get(other) == if shown[..done].has(other) { absence_of(accounts, other) } else { none }
    }

    if absence_of(accounts, id) is some(why) { found[id] = why }
  }

  found
}

// Says who among these people is absent, as in "Ivy hasn't joined, and Bo and Cy have left".
// Returns none if nobody is.
pub fn explain(db: State, accounts: Members, drill_id: Str, people: [Text]) -> Text? {
  claim (result is none) == people.all(id => absence_of(accounts, id) is none)

  absentees = people.filter_map(id => (id, try absence_of(accounts, id)))
  if absentees.is_empty() { return none }

  var clauses = List<Text>()
  for absence in Absence.all {
    var names = absentees
      .filter(((_, why)) => why == absence)
      .map(((id, _)) => playing_names.name_in(db, drill_id, id))
    last = names.pop() else continue
    who = if names.is_empty() { last } else { "{names.join(", ")} and {last}" }
    clauses.push("{who} {predicate(absence, names.is_empty())}")
  }

  clauses.join(", and ")
}

table predicate(absence: Absence, is_one_person: Bool) -> Str {
  :not_joined | true  => "hasn't joined"
  :not_joined | false => "haven't joined"
  :left       | true  => "has left"
  :left       | false => "have left"
}

// Someone may have left since they were added, or since the drill that this one was copied from.
// Someone who only hasn't joined may start, and catch up later.
pub fn check_nobody_has_left(db: State, tx: Tx, drill_id: Str) {
  keys = db.players.all().under(drill_id).keys()
  (_, leaver) = keys.first_where(key => has_left(tx.members, key.1)) else return
  name = playing_names.name_in(db, drill_id, leaver)
  fail calls.invalid("{name} can't sign in any more. Take them out of the drill first.")
}
