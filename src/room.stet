// A player's side of a drill.
import server/backend { User }
import ./access
import ./state { State }

pub data KnownFact { key number: Int, headline: Text, detail: Text, received: Moment }

// `facts` has the latest first.
pub data Room { facts: List<KnownFact> }

export query get(user: User, db: State, drill_id: Text) -> Room {
  _ = access.played_drill(db, user, drill_id)
  var facts = access.receipts(db, user, drill_id).filter_map(((number, receipt)) => {
    wording = try access.wording(db, user, drill_id, number)
    KnownFact { number, headline: wording.headline, detail: wording.detail, received: receipt.at }
  })

  facts.sort_by(fact => fact.received)
  Room { facts: facts.reversed() }
}
