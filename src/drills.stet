// Drills: listing them, and creating one.
import server/backend { Staff, Tx, User }
import ./access
import ./account
import ./state { Drill, Phase, Prose, State, Title }

pub data Details { title: Title, briefing: Prose }

pub data Summary { key id: Text, title: Text, phase: Phase, controller: Text }

// Gives the newest first.
export query list(user: User, db: State) -> List<Summary> {
  var summaries = access.drills_of(db, user).map(((id, drill)) => Summary {
    id,
    title: drill.title,
    phase: drill.phase,
    controller: account.name_of(db, drill.controller_id),
  })

  summaries.sort_by(summary => summary.id[..])
  summaries.reversed()
}

export mutation create(_: Staff, edit db: State, edit tx: Tx, details: Details) -> Text {
  id = tx.new_id()
  Details { title, briefing } = details
  db.drills.insert(id, Drill { controller_id: tx.user_id, title, briefing })
  id
}
