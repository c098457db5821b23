// A player's side of a drill: the facts that they know, and their own messages.
import calls
import server/backend { Tx, User }
import server/private_rows { Private }
import ./absence
import ./access { Learned, Wording }
import ./invariants
import ./state { Envelope, Message, Prose, Receipt, State, max_messages_each }

// `source` is the colleague who first told them, or none if the controller did. `told` has those
// whom they've passed it along to, and not those to whom they've only sent it back.
pub data KnownFact {
  key number: Int,
  headline: Text,
  detail: Text,
  received: Moment,
  source: Text?,
  told: List<Text>,
  // Those whom they've ticked it to, or who have ticked it to them. Others may have it too, but
  // saying so would give away messages that this player can't read.
  shared_with: Set<Text>,
}

// A message that the player sent to `colleague`, or got from them.
pub data OwnMessage { colleague: Text, is_mine: Bool, sent: Moment, text: Text, facts: List<Int> }

// The latest fact comes first, and the latest message last.
pub data Room { facts: List<KnownFact>, messages: List<OwnMessage>, read_counts: Map<Text, Size> }

export query get(user: User, db: State, drill_id: Text) -> Room {
  claim succeeds == (db.drills.has(drill_id) and db.players.has((drill_id, user.id)))

  claim if succeeds {
    every fact in result.facts { marks_follow(fact, result.messages) }
  }

  // A fact is never marked for a colleague who doesn't have it.
  claim if succeeds and invariants.is_valid(db) {
    every fact in result.facts {
      every colleague in fact.shared_with {
        db.receipts.row((drill_id, colleague, fact.number)) is not none
      }
    }
  }

  _ = access.played_drill(db, user, drill_id)
  held = access.receipts(db.receipts, user, drill_id).map(learned => {
    (learned, access.wording(db, user, drill_id, learned.number))
  })

  readable = access.messages(db, user, drill_id)
  prove if invariants.is_valid(db) {
    every message in readable { both_have_its_facts(db, drill_id, message.envelope) }
  }

  arrange(user.id, held, readable, access.read_counts(db.read_counts, user, drill_id))
}

// A fact is marked for a colleague just if a message between the two has it ticked.
spec fn marks_follow(fact: KnownFact, messages: [OwnMessage]) -> Bool {
  every colleague: Text {
    fact.shared_with.has(colleague)
      == messages.any(it => it.colleague == colleague and it.facts.has(fact.number))
  }
}

spec fn both_have_its_facts(db: State, drill_id: Text, envelope: Envelope) -> Bool {
  every number in envelope.facts {
    db.receipts.row((drill_id, envelope.sender, number)) is not none
      and db.receipts.row((drill_id, envelope.recipient, number)) is not none
  }
}

// This is given only what the player may see, which is what lets secrecy.stet prove that.
fn arrange(
  player_id: Str,
  held: [(Learned, Wording?)],
  readable: [Message],
  read_counts: Map<Text, Size>,
) -> Room {
  claim every fact in result.facts { marks_follow(fact, result.messages) }
  claim every own in result.messages {
    any message in readable {
      identical(message.envelope.facts, own.facts)
        and (message.envelope.sender == own.colleague
          or message.envelope.recipient == own.colleague)
    }
  }

  messages = readable.filter_map(message => as_own(message, player_id))
  facts = held.filter_map(((learned, wording)) => known_fact(learned, try wording, messages))
  Room { facts: facts.sorted_by(fact => fact.received).reversed(), messages, read_counts }
}

fn as_own(message: Message, player_id: Str) -> OwnMessage? {
  Envelope { sender, recipient, sent, facts } = message.envelope
  is_mine = sender == player_id
  if not is_mine and recipient != player_id { return none }
  colleague = if is_mine { recipient } else { sender }
  OwnMessage { colleague, is_mine, sent, text: message.text, facts }
}

fn known_fact(learned: Learned, wording: Wording, messages: [OwnMessage]) -> KnownFact {
  // They've told a colleague just if they ticked it to them before that colleague ticked it to
  // them.
  claim every colleague: Text {
    first = messages.first_where(it => it.colleague == colleague and it.facts.has(learned.number))
    result.told.has(colleague) == (first?.is_mine == true)
  }

  claim marks_follow(result, messages)

  carriers = messages.filter(message => message.facts.has(learned.number))
  var told = List<Text>(), shared_with = Set<Text>()
  for done, message in carriers {
    invariant every colleague: Text {
      first = carriers[..done].first_where(it => it.colleague == colleague)
      shared_with.has(colleague) == (first is not none)
        and told.has(colleague) == (first?.is_mine == true)
    }

    is_first = shared_with.add(message.colleague)
    if is_first and message.is_mine { told.push(message.colleague) }
  }

  KnownFact {
    number: learned.number,
    headline: wording.headline,
    detail: wording.detail,
    received: learned.at,
    source: if learned.is_from_colleague { carriers.first()?.colleague } else { none },
    told,
    shared_with,
  }
}

// `facts` has the numbers of those that are ticked.
export mutation send(
  user: User,
  edit db: State,
  edit tx: Tx,
  drill_id: Text,
  recipient: Text,
  text: Prose,
  facts: List<Int>,
) {
  spec before = old db
  spec key = (drill_id, before.messages.count_in(:under(drill_id)))
  claim succeeds
    == (before.drills.row(drill_id)?.phase is some(:running(_))
      and before.players.row((drill_id, user.id)) is not none
      and before.players.row((drill_id, recipient)) is not none
      and recipient != user.id
      and (old tx).members.get(recipient)?.disabled == false
      and (old tx).members.get(recipient)?.invited == false
      and not (text.is_blank() and facts.is_empty())
      and (before.sent_counts.row((drill_id, user.id)) else 0) < 2_000
      and every number in facts { before.receipts.row((drill_id, user.id, number)) is not none })

  // What's saved is what was written, with just the facts that were ticked.
  claim if succeeds {
    invariants.message_at(db, key) is some(saved)
      and saved.text == text
      and saved.envelope.sender == user.id
      and saved.envelope.recipient == recipient
      and every number: Int { saved.envelope.facts.has(number) == facts.has(number) }
  }

  // Nothing else changes but its sender's count and its recipient's receipts.
  claim if succeeds {
    identical(db, State {
      ..before,
      messages: db.messages,
      sent_counts: db.sent_counts,
      receipts: db.receipts,
    })
      and db.sent_counts.differs_only_at(before.sent_counts, (drill_id, user.id))
      and before.messages.row(key) is none
      and db.messages.differs_only_at(before.messages, key)
      and every held: (Text, Text, Int) {
        held.1 == recipient or db.receipts.row(held) == before.receipts.row(held)
      }
  }

  match access.played_drill(db, user, drill_id).phase {
    :preparing => fail calls.invalid("The drill hasn't started yet.")
    :ended(_, _) => fail calls.invalid("The drill has ended, so your message wasn't sent.")
    :running(_) => {}
  }

  access.check_colleague(db, user, drill_id, recipient)
  if absence.explain(db, tx.members, drill_id, [recipient]) is some(why) {
    fail calls.invalid("{why}, so your message wasn't sent.")
  }

  if text.is_blank() and facts.is_empty() { fail calls.invalid("Write something, or tick a fact.") }
  var ticked = facts.sorted()
  spec in_order = ticked
  ticked.dedup()
  prove every number in ticked { in_order.has(number) }
  prove every number: Int { ticked.has(number) == facts.has(number) }
  access.check_knows(db, user, drill_id, ticked)

  sent = db.sent_counts.get((drill_id, user.id)) else 0
  if sent >= max_messages_each {
    fail calls.invalid(
      "You've sent {max_messages_each.with_commas()} messages, which is all that one drill allows."
    )
  }

  db.sent_counts.put((drill_id, user.id), sent + 1)
  number = db.messages.count_under(drill_id)
  envelope = Envelope { sender: user.id, recipient, sent: tx.now, facts: ticked }
  db.messages.insert((drill_id, number), Private(drill_id, Message { envelope, text }))
  db.learn(drill_id, recipient, ticked, Receipt { at: tx.now, message: number })
  proof invariants.sending_keeps_sources(before, db, (drill_id, number))
}

// `count` is how many of the colleague's messages were on the screen, so one that has come since
// stays unread. A call that arrives late can't lower it.
export mutation mark_read(
  user: User,
  edit db: State,
  drill_id: Text,
  colleague: Text,
  count: Size,
) {
  if access.played_drill(db, user, drill_id).phase is not :running(_) { return }
  access.check_colleague(db, user, drill_id, colleague)
  key = (drill_id, user.id, colleague)
  if count > (db.read_counts.get(key) else 0) { db.read_counts.put(key, count) }
}
