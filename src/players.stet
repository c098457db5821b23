// The calls about a drill's roster, which choose who plays and in what post.
import calls { Edit }
import server/backend { Staff, Tx, User }
import ./absence { Absence }
import ./access
import ./account
import ./playing_names
import ./roles
import ./state { database, Player, State }

pub type Post = state.Post

// The players to mark, by id. This isn't part of the overview, because a query that reads the
// accounts can't take `db`, and so is only followed every two seconds.
export query absences(user: User, drill_id: Text) -> Map<Text, Absence> {
  absence.absences_in(database.state(), database.members(), user, drill_id)
}

// Anyone can call themselves anything, so the controller chooses by address too.
pub data Candidate { key id: Text, name: Text, email: Text }

// The people who could still be added.
export query candidates(staff: Staff, drill_id: Text) -> List<Candidate> {
  db = database.state()
  _ = access.controlled_drill(db, User.of_staff(staff), drill_id)
  database.members()
    .list().items
    .filter(it => not it.disabled and it.id != staff.id and not db.players.has((drill_id, it.id)))
    .map(it => Candidate { id: it.id, name: account.name_of(db, it.id), email: it.name })
}

// A latecomer can be added while the drill runs.
export mutation add(
  user: User,
  edit db: State,
  edit tx: Tx,
  drill_id: Text,
  person_id: Text,
  post: Post,
) {
  roles.check_at_least(user.role, :controller)
  drill = access.drill_to_change(db, user, drill_id)
  if person_id == user.id {
    fail calls.invalid(
      "You know where the facts have to go, so you can't play.",
      field: "person_id",
    )
  }

  if absence.has_left(tx.members, person_id) {
    fail calls.invalid("That person can't sign in any more.", field: "person_id")
  }

  if db.players.has((drill_id, person_id)) {
    fail calls.invalid("They're already playing.", field: "person_id")
  }

  db.players.insert((drill_id, person_id), Player { post })
  if drill.phase is :running(_) { playing_names.save_names(edit db, drill_id) }
}

export mutation set_post(
  user: User,
  edit db: State,
  drill_id: Text,
  person_id: Text,
  change: Edit<Post>,
) -> Post {
  _ = access.drill_to_change(db, user, drill_id)
  player =
    db.players.get((drill_id, person_id)) else fail calls.not_found("They're no longer playing.")
  post = change.over(player.post)
  db.players.put((drill_id, person_id), Player { ..player, post })
  post
}

export mutation remove(user: User, edit db: State, drill_id: Text, person_id: Text) {
  if access.drill_to_change(db, user, drill_id).phase is not :preparing {
    fail calls.invalid("The drill has started, so its players have to stay.")
  }

  for (_, fact) in access.facts(db, user, drill_id) {
    if fact.plan.first_recipient == person_id or fact.plan.needs.any(it => it.person == person_id) {
      fail calls.invalid("“{fact.plan.headline}” involves them. Change or remove that fact first.")
    }
  }

  db.players.remove((drill_id, person_id))
}
