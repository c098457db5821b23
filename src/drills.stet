// Drills: listing them, setting one up, and starting and ending it.
import calls { Edit }
import server/backend { Now, Staff, Tx, User }
import ./absence
import ./access
import ./account
import ./playing_names { Participant }
import ./state { Drill, Phase, Prose, State, Title }

pub data Details { title: Title, briefing: Prose }

pub data Summary { key id: Text, title: Text, phase: Phase, controller: Text, my_post: Text? }

// What everyone in a drill may know of it.
pub data Overview {
  key id: Text,
  details: Details,
  phase: Phase,
  controller: Text,
  players: List<Participant>,
  // This is none for the controller.
  me: Participant?,
}

fn Details.new(drill: Drill) -> Details { Details { title: drill.title, briefing: drill.briefing } }

// Gives the newest first.
export query list(user: User, db: State) -> List<Summary> {
  claim succeeds and every summary in result { access.is_in(db, user.id, summary.id) }

  var summaries = access.drills_of(db, user).map(((id, drill)) => Summary {
    id,
    title: drill.title,
    phase: drill.phase,
    controller: account.name_of(db, drill.controller_id),
    my_post: db.players.get((id, user.id))?.post,
  })

  summaries.sort_by(summary => summary.id[..])
  summaries.reversed()
}

export query overview(user: User, db: State, id: Text) -> Overview {
  claim succeeds == access.is_in(db, user.id, id)

  drill = access.drill(db, user, id)
  roster = playing_names.roster(db, id)
  Overview {
    id,
    details: Details(drill),
    phase: drill.phase,
    controller: account.name_of(db, drill.controller_id),
    me: roster.first_where(player => player.id == user.id),
    players: roster,
  }
}

export mutation create(_: Staff, edit db: State, edit tx: Tx, details: Details) -> Text {
  id = tx.new_id()
  Details { title, briefing } = details
  db.drills.insert(id, Drill { controller_id: tx.user_id, title, briefing })
  id
}

export mutation update(user: User, edit db: State, id: Text, change: Edit<Details>) -> Details {
  drill = access.drill_to_change(db, user, id)
  details = change.over(Details(drill))
  db.drills.put(id, Drill { ..drill, title: details.title, briefing: details.briefing })
  details
}

export mutation delete(user: User, edit db: State, id: Text) {
  if access.drill_to_change(db, user, id).phase is not :preparing {
    fail calls.invalid("This drill has started, so it can't be deleted.")
  }

  _ = db.facts.remove_range(:under(id))
  _ = db.players.remove_range(:under(id))
  db.drills.remove(id)
}

export mutation start(user: User, edit db: State, edit tx: Tx, id: Text) {
  drill = access.drill_to_change(db, user, id)
  if drill.phase is not :preparing { fail calls.invalid("This drill has already started.") }

  // A fact names at least two players, so a drill that has one has enough of those too.
  if db.facts.count_under(id) == 0 { fail calls.invalid("Prepare at least one fact first.") }
  playing_names.save_names(edit db, id)
  absence.check_nobody_has_left(db, tx, id)  // Its refusal uses those names.
  db.drills.put(id, Drill { ..drill, phase: :running(tx.now) })
}

export mutation end(user: User, edit db: State, edit tx: Tx, id: Text) {
  drill = access.controlled_drill(db, user, id)
  match drill.phase {
    :preparing => fail calls.invalid("This drill hasn't started.")
    :running(started) => db.drills.put(id, Drill { ..drill, phase: :ended(started, tx.now) })
    :ended(_, _) => fail calls.invalid("This drill has already ended.")
  }
}

// Ends the drills that someone was running when they were disabled. Nobody else could, and their
// players would never get a debrief.
pub fn end_abandoned(edit db: State, tx: Tx, controller_id: Str) {
  if tx.members.get(controller_id)?.disabled != true { return }
  earlier = copy db.drills
  for id in earlier.all_with_key(it => it.controller, controller_id).keys() {
    invariant every key: Text {
      identical(db.drills.row(key), earlier.row(key))
        or (earlier.row(key) is some(was)
          and was.controller_id == controller_id
          and was.phase is :running(since)
          and db.drills.row(key) == some(Drill { ..was, phase: :ended(since, tx.now) }))
    }

    drill = earlier.get(id) else continue
    if drill.phase is :running(started) {
      db.drills.put(id, Drill { ..drill, phase: :ended(started, tx.now) })
    }
  }
}

// The page's clocks go by this, since a device's own may be minutes out.
export query server_time(_user: User, now: Now) -> Moment { now }
