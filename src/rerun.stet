// Running a drill again.
import server/backend { Staff, Tx, User }
import server/private_rows { Private }
import ./access
import ./playing_names { Participant }
import ./state { Drill, Fact, Plan, Player, State }

// Makes a new drill with the same briefing, players and facts, none of them released.
export mutation create(staff: Staff, edit db: State, edit tx: Tx, id: Text) -> Text {
  user = User.of_staff(staff)
  original = access.controlled_drill(db, user, id)
  new_id = tx.new_id()
  db.drills.insert(new_id, Drill { ..original, controller_id: tx.user_id, phase: :preparing })
  seat_again(edit db, new_id, tx.user_id, playing_names.roster(db, id))
  plant_again(edit db, new_id, access.facts(db, user, id))
  new_id
}

fn seat_again(edit db: State, drill_id: Text, controller_id: Str, roster: [Participant]) {
  spec earlier = db.players
  for player in roster {
    invariant every key: (Text, Text) {
      db.players.row(key) == earlier.row(key)
        or (earlier.row(key) is none and key.0 == drill_id and key.1 != controller_id)
    }

    if player.id == controller_id { panic("a controller doesn't play in their own drill") }
    db.players.insert((drill_id, player.id), Player { post: player.post })
  }
}

fn plant_again(edit db: State, drill_id: Text, facts: [(Int, Fact)]) {
  spec earlier = db.facts
  for (number, fact) in facts {
    invariant every key: (Text, Int) {
      identical(db.facts.row(key), earlier.row(key))
        or (key.0 == drill_id and any plan: Plan {
          identical(db.facts.row(key), some(Private(drill_id, Fact { plan })))
        })
    }

    db.facts.insert((drill_id, number), Private(drill_id, Fact { plan: fact.plan }))
  }
}
