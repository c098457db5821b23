// Proofs that a player's room doesn't depend on what's hidden from them. Nothing calls them. They
// ask as the page would, change a secret, and ask again.
import server/backend { Tx, User }
import server/private_rows { Private }
import ./access
import ./debrief_spec
import ./invariants { is_valid }
import ./room
import ./state { Fact, Prose, State }

pub data Draft { recipient: Text, text: Prose, facts: List<Int> }

type Reply<T, E> = shown(T) | refused(E)

fn reply<T, E>(ask: fn() -> T fails E) -> Reply<T, E> {
  :shown(ask() catch refusal { return :refused(refusal) })
}

// Nothing about a fact makes a difference to a player's room, apart from the words of one that they
// have received. So the room can't give away who needs it, or how soon.
pub fn room_hides_plans(
  edit db: State,
  user: User,
  asked_id: Text,
  key: (Text, Int),
  fact: Fact,
  other: Fact,
) -> ProofOnly<Bool> fails nothing {
  claim result

  reads_the_same =
    other.plan.headline == fact.plan.headline and other.plan.detail == fact.plan.detail
  if db.receipts.has((key.0, user.id, key.1)) and not reads_the_same { return proof_only(true) }

  db.facts.put(key, Private(key.0, fact))
  before = reply(() => room.get(user, db, asked_id))
  spec first = db
  db.facts.put(key, Private(key.0, other))
  prove every number: Int {
    access.wording(first, user, asked_id, number) == access.wording(db, user, asked_id, number)
  }

  after = reply(() => room.get(user, db, asked_id))
  proof_only(identical(before, after))
}

// The two may have any messages between other players, before or after this player's own, and so
// may number those differently. Anyone else may have learned anything.
spec fn differ_only_in_others(one: State, other: State, drill_id: Text, player_id: Text) -> Bool {
  identical(other, State {
    ..one,
    messages: other.messages,
    sent_counts: other.sent_counts,
    receipts: other.receipts,
  })
    and one.sent_counts.row((drill_id, player_id)) == other.sent_counts.row((drill_id, player_id))
    and identical(
      access.own_messages(one, drill_id, player_id),
      access.own_messages(other, drill_id, player_id),
    )
    and every number: Int {
      key = (drill_id, player_id, number)
      one.receipts.row(key).map(it => (it.at, it.message is none))
        == other.receipts.row(key).map(it => (it.at, it.message is none))
    }
}

// Until the drill ends, a player's room is the same whatever the others have written to each other.
pub fn room_hides_others(one: State, other: State, user: User, drill_id: Text) -> ProofOnly<Bool>
    fails nothing {
  claim result

  if one.drills.get(drill_id)?.phase is some(:ended(_, _)) { return proof_only(true) }
  spec are_alike =
    is_valid(one) and is_valid(other) and differ_only_in_others(one, other, drill_id, user.id)
  (held, held_in_other) =
    (access.receipts(one.receipts, user, drill_id), access.receipts(other.receipts, user, drill_id))
  prove if are_alike { identical(held, held_in_other) } by {
    same_members_sorted(held, held_in_other, (a, b) => a.number < b.number)
  }

  prove if are_alike {
    every number: Int {
      access.wording(one, user, drill_id, number) == access.wording(other, user, drill_id, number)
    }
  }

  before = reply(() => room.get(user, one, drill_id))
  after = reply(() => room.get(user, other, drill_id))
  proof_only(if are_alike { identical(before, after) })
}

// So is whether their own message is accepted, and why not.
pub fn sending_hides_others(
  edit one: State,
  edit other: State,
  edit tx: Tx,
  user: User,
  drill_id: Text,
  draft: Draft,
) -> ProofOnly<Bool> fails nothing {
  claim result

  spec are_alike = differ_only_in_others(one, other, drill_id, user.id)
  before = reply(
    () => room.send(user, edit one, edit tx, drill_id, draft.recipient, draft.text, draft.facts)
  )
  after = reply(
    () => room.send(user, edit other, edit tx, drill_id, draft.recipient, draft.text, draft.facts)
  )
  proof_only(if are_alike { identical(before, after) })
}

// A message between two others changes nothing but what those two proofs let differ.
pub fn messages_reach_nobody_else(
  edit db: State,
  edit tx: Tx,
  sender: User,
  drill_id: Text,
  draft: Draft,
  player_id: Text,
) -> ProofOnly<Bool> fails nothing {
  claim result

  if player_id == sender.id or player_id == draft.recipient { return proof_only(true) }
  spec before = db
  _ = room.send(
    sender,
    edit db,
    edit tx,
    drill_id,
    draft.recipient,
    draft.text,
    draft.facts,
  ) catch _ {
    return proof_only(identical(db, before))
  }

  proof debrief_spec.transcript_grows(before, db, drill_id)
  proof_only(if is_valid(before) { differ_only_in_others(before, db, drill_id, player_id) })
}
