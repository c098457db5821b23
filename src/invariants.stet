// What's true of all the saved rows together, which the proofs about the debrief rest on. Every
// change is proved to keep it, and a new release tests it on the rows that it starts with.
import ./state { Fact, Message, State }

pub spec fn is_valid(db: State) -> Bool { rows_belong_to_drills(db) and messages_have_no_gaps(db) }

pub proof fn new_state_is_valid() { claim is_valid(State {}) }

// A row with any other owner would be left out of its drill's debrief.
pub spec fn rows_belong_to_drills(db: State) -> Bool {
  every key: (Text, Int) {
    (if db.facts.row(key) is some(fact) { fact.owner == key.0 })
      and (if db.messages.row(key) is some(message) { message.owner == key.0 })
  }
}

// So a drill's count of messages is a number that comes after all of theirs.
pub spec fn messages_have_no_gaps(db: State) -> Bool {
  every key: (Text, Int) {
    if db.messages.row(key) is not none { 0 <= key.1 < db.messages.count_in(:under(key.0)) }
  }
}

// "First" in the debrief means the lowest number, so this is what makes that the first to be sent.
pub spec fn new_messages_come_last(before: State, after: State) -> Bool {
  every key: (Text, Int) {
    if before.messages.row(key) is none and after.messages.row(key) is not none {
      every earlier: Int {
        if before.messages.row((key.0, earlier)) is not none { earlier < key.1 }
      }
    }
  }
}

pub fn all_rows_are_valid(db: State) -> Bool {
  claim result == is_valid(db)

  for row in db.facts.all() {
    if row.value().owner != row.key().0 { return false }
  }

  for row in db.messages.all() {
    (key, message) = (row.key(), row.value())
    if message.owner != key.0 or not (0 <= key.1 < db.messages.count_under(key.0)) { return false }
  }

  true
}
