// What's true of all the saved rows together, which the proofs about the debrief and the room rest
// on. Every change is proved to keep it, and a new version tests it on the rows that it starts
// with.
import server/private_rows
import ./rules { opened }
import ./state { Fact, Message, State }

pub spec fn is_valid(db: State) -> Bool {
  facts_belong_to_drills(db)
    and messages_belong_to_drills(db)
    and messages_have_no_gaps(db)
    and releases_are_in_started_drills(db)
    and receipts_have_sources(db)
    and senders_had_receipts(db)
    and recipients_have_receipts(db)
}

pub proof fn new_state_is_valid() { claim is_valid(State {}) }

// A row with any other owner would be left out of its drill's debrief.
pub spec fn facts_belong_to_drills(db: State) -> Bool {
  every key: (Text, Int) {
    if db.facts.row(key) is some(fact) { fact.owner == key.0 }
  }
}

pub spec fn messages_belong_to_drills(db: State) -> Bool {
  every key: (Text, Int) {
    if db.messages.row(key) is some(message) { message.owner == key.0 }
  }
}

// So a drill's count of messages is a number that comes after all of theirs.
pub spec fn messages_have_no_gaps(db: State) -> Bool {
  every key: (Text, Int) {
    if db.messages.row(key) is not none { 0 <= key.1 < db.messages.count_in(:under(key.0)) }
  }
}

// Only a drill that hasn't started can be deleted, so a released fact is there for good.
spec fn releases_are_in_started_drills(db: State) -> Bool {
  every key: (Text, Int) {
    if fact_at(db, key)?.released is not none {
      db.drills.row(key.0) is some(drill) and drill.phase is not :preparing
    }
  }
}

pub spec fn receipts_have_sources(db: State) -> Bool {
  every key: (Text, Text, Int) {
    if db.receipts.row(key) is some(receipt) {
      fact_at(db, (key.0, key.2)) is some(fact)
        and fact.released is not none
        and match receipt.message {
          none => fact.plan.first_recipient == key.1
          some(number) => message_at(db, (key.0, number)) is some(message)
            and message.envelope.recipient == key.1
            and message.envelope.facts.has(key.2)
        }
    }
  }
}

// A message's sender had each ticked fact from its release, or from a message with a lower number.
pub spec fn senders_had_receipts(db: State) -> Bool {
  every key: (Text, Int) {
    if message_at(db, key) is some(message) {
      every number in message.envelope.facts {
        db.receipts.row((key.0, message.envelope.sender, number)) is some(receipt)
          and (receipt.message else -1) < key.1
      }
    }
  }
}

// This is why a fact that a player has ticked to a colleague can be marked as one that they have.
spec fn recipients_have_receipts(db: State) -> Bool {
  every key: (Text, Int) {
    if message_at(db, key) is some(message) {
      every number in message.envelope.facts {
        db.receipts.row((key.0, message.envelope.recipient, number)) is not none
      }
    }
  }
}

pub spec fn fact_at(db: State, key: (Text, Int)) -> Fact? {
  stored = try db.facts.row(key)
  stored.read(private_rows.read_as(stored.owner))
}

pub spec fn message_at(db: State, key: (Text, Int)) -> Message? {
  stored = try db.messages.row(key)
  stored.read(private_rows.read_as(stored.owner))
}

// "First" in the debrief means the lowest number, so this is what makes that the first to be sent.
pub spec fn new_messages_come_last(before: State, after: State) -> Bool {
  every key: (Text, Int) {
    if before.messages.row(key) is none and after.messages.row(key) is not none {
      every earlier: Int {
        if before.messages.row((key.0, earlier)) is not none { earlier < key.1 }
      }
    }
  }
}

// Saving a message, and the receipts for its facts, keeps what's said above of those two tables.
pub proof fn sending_keeps_sources(before: State, after: State, key: (Text, Int)) {
  require identical(after.facts, before.facts)
    and after.messages.differs_only_at(before.messages, key)
  require before.messages.row(key) is none and key.1 == before.messages.count_in(:under(key.0))
  require message_at(after, key) is some(message)
    and (every number in message.envelope.facts {
      before.receipts.row((key.0, message.envelope.sender, number)) is not none
        and after.receipts.row((key.0, message.envelope.recipient, number)) is not none
    })
    and every held: (Text, Text, Int) {
      after.receipts.row(held) == before.receipts.row(held)
        or (before.receipts.row(held) is none
          and after.receipts.row(held)?.message == key.1
          and held.0 == key.0
          and held.1 == message.envelope.recipient
          and message.envelope.facts.has(held.2))
    }

  claim if is_valid(before) { receipts_have_sources(after) }
  claim if is_valid(before) { senders_had_receipts(after) }
  claim if is_valid(before) { recipients_have_receipts(after) }
}

// ## The test that a new version makes

pub fn all_rows_are_valid(db: State) -> Bool {
  claim result == is_valid(db)

  facts_are_valid(db) and receipts_are_valid(db) and messages_are_valid(db)
}

fn facts_are_valid(db: State) -> Bool {
  claim result == (facts_belong_to_drills(db) and releases_are_in_started_drills(db))

  for row in db.facts.all() {
    (drill_id, _) = row.key()
    stored = row.value()
    fact = stored.read(private_rows.read_as(drill_id)) else return false
    if fact.released is not none and db.drills.get(drill_id)?.phase is none | some(:preparing) {
      return false
    }
  }

  true
}

fn receipts_are_valid(db: State) -> Bool {
  claim result == receipts_have_sources(db)

  for row in db.receipts.all() {
    (drill_id, person_id, number) = row.key()
    fact = opened(db.facts.get((drill_id, number))) else return false
    if fact.released is none { return false }
    if row.value().message is some(sent) {
      envelope = opened(db.messages.get((drill_id, sent)))?.envelope else return false
      if envelope.recipient != person_id or not envelope.facts.has(number) { return false }
    } else if fact.plan.first_recipient != person_id {
      return false
    }
  }

  true
}

fn messages_are_valid(db: State) -> Bool {
  claim result
    == (messages_belong_to_drills(db)
      and messages_have_no_gaps(db)
      and senders_had_receipts(db)
      and recipients_have_receipts(db))

  for row in db.messages.all() {
    (drill_id, sent) = row.key()
    stored = row.value()
    envelope = stored.read(private_rows.read_as(drill_id))?.envelope else return false
    if sent < 0 or sent >= db.messages.count_under(drill_id) { return false }
    for number in envelope.facts {
      receipt = db.receipts.get((drill_id, envelope.sender, number)) else return false
      if (receipt.message else -1) >= sent { return false }
      if not db.receipts.has((drill_id, envelope.recipient, number)) { return false }
    }
  }

  true
}
