// A proof that a player's room doesn't depend on what's hidden from them. Nothing calls it. It asks
// for the room as the page would, changes a secret, and asks again.
import server/backend { User }
import server/private_rows { Private }
import ./access
import ./room
import ./state { Fact, State }

type Reply<T, E> = shown(T) | refused(E)

fn reply<T, E>(ask: fn() -> T fails E) -> Reply<T, E> {
  :shown(ask() catch refusal { return :refused(refusal) })
}

// Nothing about a fact makes a difference to a player's room, apart from the words of one that they
// have received. So the room can't give away who needs it, or how soon.
pub fn room_hides_plans(
  edit db: State,
  user: User,
  asked_id: Text,
  key: (Text, Int),
  fact: Fact,
  other: Fact,
) -> ProofOnly<Bool> fails nothing {
  claim result

  reads_the_same =
    other.plan.headline == fact.plan.headline and other.plan.detail == fact.plan.detail
  if db.receipts.has((key.0, user.id, key.1)) and not reads_the_same { return proof_only(true) }

  db.facts.put(key, Private(key.0, fact))
  before = reply(() => room.get(user, db, asked_id))
  spec first = db
  db.facts.put(key, Private(key.0, other))
  prove every number: Int {
    access.wording(first, user, asked_id, number) == access.wording(db, user, asked_id, number)
  }

  after = reply(() => room.get(user, db, asked_id))
  proof_only(identical(before, after))
}
