// Who plays in a drill, and in what post.
import calls { Edit }
import server/backend { Staff, Tx, User }
import server/members { Members }
import ./access
import ./account
import ./playing_names
import ./roles
import ./state { database, Player, State }

pub type Post = state.Post

// They've been disabled, or have no account because their invitation was withdrawn.
pub fn has_left(accounts: Members, person_id: Str) -> Bool {
  accounts.get(person_id)?.disabled != false
}

// Why someone can't sign in.
pub type Absence = not_joined | left

pub fn absence_of(accounts: Members, person_id: Str) -> Absence? {
  if has_left(accounts, person_id) { return :left }
  if accounts.get(person_id)?.invited == true { :not_joined } else { none }
}

// The players to mark, by id. This isn't part of the overview, because a query that reads the
// accounts can't take `db`, and so is only followed every two seconds.
export query absences(user: User, drill_id: Text) -> Map<Text, Absence> {
  absences_in(database.state(), database.members(), user, drill_id)
}

fn absences_in(db: State, accounts: Members, user: User, drill_id: Text) -> Map<Text, Absence> {
  claim succeeds == access.is_in(db, user.id, drill_id)
  claim if succeeds {
    every id: Text {
      (its, account) = (db.drills.row(drill_id), accounts.get(id))
      is_told = db.players.row((drill_id, id)) is not none
        and (its?.phase is some(:running(_))
          or (its?.phase is some(:preparing)
            and its?.controller_id == user.id
            and account?.invited != false))
      (result.get(id) is some(:left)) == (is_told and account?.disabled != false)
        and (result.get(id) is some(:not_joined))
          == (is_told and account?.disabled == false and account?.invited == true)
    }
  }

  drill = access.drill(db, user, drill_id)
  keys = db.players.all().under(drill_id).keys()
  ids = keys.map(key => key.1)
  prove every id: Text { ids.has(id) == keys.has((drill_id, id)) }
  prove every id: Text { ids.has(id) == (db.players.row((drill_id, id)) is not none) }
  shown = ids.filter(id => access.may_see_absence(drill, user, accounts.get(id)))
  var found = Map<Text, Absence>()
  for done, id in shown {
    invariant every other: Text {
      found.get(other) == if shown[..done].has(other) { absence_of(accounts, other) } else { none }
    }

    if absence_of(accounts, id) is some(why) { found[id] = why }
  }

  found
}

// Says why these people can't sign in, as in "Ivy hasn't joined, and Bo and Cy have left".
pub fn explain_absences(db: State, accounts: Members, drill_id: Str, people: [Text]) -> Text {
  var clauses = List<Text>()
  for absence in Absence.all {
    var names = people
      .filter(id => absence_of(accounts, id) == absence)
      .map(id => playing_names.name_in(db, drill_id, id))
    last = names.pop() else continue
    who = if names.is_empty() { last } else { "{names.join(", ")} and {last}" }
    clauses.push("{who} {predicate(absence, names.is_empty())}")
  }

  clauses.join(", and ")
}

table predicate(absence: Absence, is_one_person: Bool) -> Str {
  :not_joined | true  => "hasn't joined"
  :not_joined | false => "haven't joined"
  :left       | true  => "has left"
  :left       | false => "have left"
}

// Someone may have left since they were added, or since the drill that this one was copied from.
pub fn check_can_sign_in(db: State, tx: Tx, drill_id: Str) {
  keys = db.players.all().under(drill_id).keys()
  (_, leaver) = keys.first_where(key => has_left(tx.members, key.1)) else return
  name = playing_names.name_in(db, drill_id, leaver)
  fail calls.invalid("{name} can't sign in any more. Take them out of the drill first.")
}

// Anyone can call themselves anything, so the controller chooses by address too.
pub data Candidate { key id: Text, name: Text, email: Text }

// The people who could still be added.
export query candidates(staff: Staff, drill_id: Text) -> List<Candidate> {
  db = database.state()
  _ = access.controlled_drill(db, User.of_staff(staff), drill_id)
  database.members()
    .list().items
    .filter(it => not it.disabled and it.id != staff.id and not db.players.has((drill_id, it.id)))
    .map(it => Candidate { id: it.id, name: account.name_of(db, it.id), email: it.name })
}

// A latecomer can be added while the drill runs.
export mutation add(
  user: User,
  edit db: State,
  edit tx: Tx,
  drill_id: Text,
  person_id: Text,
  post: Post,
) {
  roles.check_at_least(user.role, :controller)
  drill = access.drill_to_change(db, user, drill_id)
  if person_id == user.id {
    fail calls.invalid(
      "You know where the facts have to go, so you can't play.",
      field: "person_id",
    )
  }

  if has_left(tx.members, person_id) {
    fail calls.invalid("That person can't sign in any more.", field: "person_id")
  }

  if db.players.has((drill_id, person_id)) {
    fail calls.invalid("They're already playing.", field: "person_id")
  }

  db.players.insert((drill_id, person_id), Player { post })
  if drill.phase is :running(_) { playing_names.save_names(edit db, drill_id) }
}

export mutation set_post(
  user: User,
  edit db: State,
  drill_id: Text,
  person_id: Text,
  change: Edit<Post>,
) -> Post {
  _ = access.drill_to_change(db, user, drill_id)
  player =
    db.players.get((drill_id, person_id)) else fail calls.not_found("They're no longer playing.")
  post = change.over(player.post)
  db.players.put((drill_id, person_id), Player { ..player, post })
  post
}

export mutation remove(user: User, edit db: State, drill_id: Text, person_id: Text) {
  if access.drill_to_change(db, user, drill_id).phase is not :preparing {
    fail calls.invalid("The drill has started, so its players have to stay.")
  }

  for (_, fact) in access.facts(db, user, drill_id) {
    if fact.plan.first_recipient == person_id or fact.plan.needs.any(it => it.person == person_id) {
      fail calls.invalid("“{fact.plan.headline}” involves them. Change or remove that fact first.")
    }
  }

  db.players.remove((drill_id, person_id))
}
