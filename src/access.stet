// Who may see and do what. Queries and mutations get their rows from these functions, and don't
// test the user themselves.
import calls
import server/backend { User }
import server/members { Member }
import server/private_rows { Private }
import server/store
import ./debrief_spec { are_all_facts, are_all_messages, transcript }
import ./invariants { fact_at, is_valid }
import ./state { Drill, Envelope, Fact, Lesson, Message, Receipt, State }

// ## Drills

pub spec fn is_in(db: State, person_id: Str, drill_id: Str) -> Bool {
  db.drills.row(drill_id) is some(its)
    and (its.controller_id == person_id or db.players.row((drill_id, person_id)) is not none)
}

// The drills that the user is in, by id.
pub fn drills_of(db: State, user: User) -> List<(Text, Drill)> {
  claim every (id, found) in result { db.drills.row(id) == found and is_in(db, user.id, id) }

  controlled = db.drills.all_with_key(it => it.controller, user.id).keys()
  played = db.players.all_with_key(it => it.person, user.id).keys().map(key => key.0)
  (controlled + played).filter_map(id => (id, try db.drills.get(id)))
}

// To someone who isn't in it, a drill doesn't exist.
pub fn drill(db: State, user: User, id: Str) -> Drill {
  claim succeeds == is_in(db, user.id, id)
  claim if succeeds { identical(db.drills.row(id), some(result)) }

  if db.drills.get(id) is some(found)
      and (found.controller_id == user.id or db.players.has((id, user.id))) {
    return found
  }

  fail calls.not_found("There's no such drill, or you aren't in it.")
}

pub fn controlled_drill(db: State, user: User, id: Str) -> Drill {
  found = drill(db, user, id)
  if found.controller_id != user.id {
    fail calls.forbidden("Only this drill's controller can do that.")
  }

  found
}

pub fn drill_to_change(db: State, user: User, id: Str) -> Drill {
  found = controlled_drill(db, user, id)
  if found.phase is :ended(_, _) {
    fail calls.invalid("This drill has ended, so it can't be changed.")
  }

  found
}

pub fn played_drill(db: State, user: User, id: Str) -> Drill {
  found = drill(db, user, id)
  if not db.players.has((id, user.id)) {
    fail calls.forbidden("Only this drill's players can do that.")
  }

  found
}

pub fn check_debrief(db: State, user: User, id: Str) {
  if drill(db, user, id).phase is not :ended(_, _) {
    fail calls.forbidden("The debrief opens when the drill ends.")
  }
}

// Once a drill has ended, its rows can be opened for anyone in it. Of a fact that was never
// released, though, a player must be sent only the number and the headline.
fn may_see_all(db: State, user: User, drill_id: Str) -> Bool {
  claim result
    == (db.drills.get(drill_id) is some(its)
      and its.phase is :ended(_, _)
      and (its.controller_id == user.id or db.players.has((drill_id, user.id))))

  found = db.drills.get(drill_id) else return false
  if found.phase is not :ended(_, _) { return false }
  found.controller_id == user.id or db.players.has((drill_id, user.id))
}

pub fn check_colleague(db: State, user: User, drill_id: Str, person_id: Str) {
  if person_id == user.id or not db.players.has((drill_id, person_id)) {
    fail calls.invalid("Choose one of the other players.")
  }
}

// Whether to tell someone who is in a drill that one of its players can't sign in. Before the
// start, only its controller is told, and only of those who never accepted their invitation.
pub fn may_see_absence(its: Drill, user: User, account: Member?) -> Bool {
  match its.phase {
    :preparing => its.controller_id == user.id and account?.invited != false
    :running(_) => true
    :ended(_, _) => false
  }
}

// ## Facts

// A whole fact, which says who needs it.
pub fn fact(db: State, user: User, drill_id: Str, number: Int) -> Fact? {
  claim if result is not none {
    db.drills.get(drill_id)?.controller_id == user.id or may_see_all(db, user, drill_id)
  }

  is_controller = db.drills.get(drill_id)?.controller_id == user.id
  if not is_controller and not may_see_all(db, user, drill_id) { return none }
  stored = try db.facts.get((drill_id, number))
  stored.read(private_rows.read_as(drill_id))
}

// The whole facts that the user may see, by number.
pub fn facts(db: State, user: User, drill_id: Str) -> List<(Int, Fact)> {
  spec sees_facts =
    db.drills.get(drill_id)?.controller_id == user.id or may_see_all(db, user, drill_id)
  claim if is_valid(db) and sees_facts { are_all_facts(result, db, drill_id) }

  keys = db.facts.all().under(drill_id).keys()
  var found = List<(Int, Fact)>()
  for done, (_, number) in keys {
    invariant every (its_number, its) in found {
      identical(fact_at(db, (drill_id, its_number)), some(its))
    }

    invariant every i in 1..found.size { found[i - 1].0 < found[i].0 }
    invariant if found.last() is some(last) { done > 0 and last.0 <= keys[done - 1].1 }
    invariant if is_valid(db) and sees_facts {
      found.size == done and every i in 0..done { found[i].0 == keys[i].1 }
    }

    if fact(db, user, drill_id, number) is some(whole) { found.push((number, whole)) }
  }

  found
}

// All that a player may see of a fact until the drill ends.
pub data Wording { headline: Text, detail: Text }

pub fn wording(db: State, user: User, drill_id: Str, number: Int) -> Wording? {
  claim if result is not none { db.receipts.has((drill_id, user.id, number)) }

  if not db.receipts.has((drill_id, user.id, number)) { return none }
  stored = try db.facts.get((drill_id, number))
  plan = (try stored.read(private_rows.read_as(drill_id))).plan
  Wording { headline: plan.headline, detail: plan.detail }
}

// All that a player may see of a receipt. Its message's number would count other people's.
pub data Learned { number: Int, at: Moment, is_from_colleague: Bool }

pub spec fn learned_from(number: Int, receipt: Receipt) -> Learned {
  Learned { number, at: receipt.at, is_from_colleague: receipt.message is not none }
}

// The user's own receipts, in the order of their facts' numbers. Each walk that a room needs is
// given just its own table, so that the proof in secrecy.stet can tell that it reads no fact.
pub fn receipts(
  table: store.Table<(Text, Text, Int), Receipt>,
  user: User,
  drill_id: Str,
) -> List<Learned> {
  claim every learned: Learned {
    result.has(learned)
      == (table.row((drill_id, user.id, learned.number)) is some(receipt)
        and learned == learned_from(learned.number, receipt))
  }

  claim every i in 1..result.size { result[i - 1].number < result[i].number }

  table.all().under((drill_id, user.id)).to_list().map(((key, receipt)) => Learned {
    number: key.2,
    at: receipt.at,
    is_from_colleague: receipt.message is not none,
  })
}

// The refusal is the same whether or not such a fact exists, so a player learns nothing by trying.
pub fn check_knows(db: State, user: User, drill_id: Str, numbers: [Int]) {
  if not numbers.all(number => db.receipts.has((drill_id, user.id, number))) {
    fail calls.forbidden("You can only pass on facts that you've received.")
  }
}

// ## Messages

// The messages that the user may read, in the order that they were sent. Their numbers are left
// out, since the gaps would count other people's.
pub fn messages(db: State, user: User, drill_id: Str) -> List<Message> {
  claim may_see_all(db, user, drill_id) or every found in result {
    found.envelope.sender == user.id or found.envelope.recipient == user.id
  }

  claim if is_valid(db) and may_see_all(db, user, drill_id) {
    identical(result, transcript(db, drill_id)) and are_all_messages(result, db, drill_id)
  }

  claim if is_valid(db) and not may_see_all(db, user, drill_id) {
    identical(result, own_messages(db, drill_id, user.id))
  }

  everyones = all_messages(db, drill_id)
  if may_see_all(db, user, drill_id) { everyones } else { involving(everyones, user.id) }
}

pub spec fn own_messages(db: State, drill_id: Text, id: Text) -> [Message] {
  transcript(db, drill_id).filter(it => it.envelope.sender == id or it.envelope.recipient == id)
}

fn rows_of(
  table: store.Table<(Text, Int), Private<Message>>,
  drill_id: Str,
) -> List<((Text, Int), Private<Message>)> {
  table.all().under(drill_id).to_list()
}

fn all_messages(db: State, drill_id: Str) -> List<Message> {
  claim if is_valid(db) { are_all_messages(result, db, drill_id) }
  claim if is_valid(db) { identical(result, transcript(db, drill_id)) } by {
    debrief_spec.is_the_transcript(result, db, drill_id)
  }

  rows = rows_of(db.messages, drill_id)
  reader = private_rows.read_as(drill_id)
  prove if is_valid(db) {
    every i, row in rows { row.0.1 == i }
  } by {
    counts_up(rows.map(row => row.0.1))
  }

  rows.map(((_, stored)) => stored.read(reader) else panic("a message belongs to its drill"))
}

proof fn counts_up(numbers: [Int]) {
  require every i in 1..numbers.size { numbers[i - 1] < numbers[i] }
  require every number in numbers { 0 <= number < numbers.size }

  claim every i, number in numbers { number == i }
}

fn involving(take everyones: List<Message>, id: Str) -> List<Message> {
  var own = everyones
  own.retain(it => it.envelope.sender == id or it.envelope.recipient == id)
  own
}

// Who wrote to whom, and which facts went with it, in the order that they were sent.
pub fn envelopes(db: State, user: User, drill_id: Str) -> List<Envelope> {
  claim if not result.is_empty() { db.drills.get(drill_id)?.controller_id == user.id }
  claim if is_valid(db) and db.drills.get(drill_id)?.controller_id == user.id {
    identical(result, transcript(db, drill_id).map(message => message.envelope))
      and are_all_messages(transcript(db, drill_id), db, drill_id)
  }

  if db.drills.get(drill_id)?.controller_id != user.id { return [] }
  all_messages(db, drill_id).map(message => message.envelope)
}

// How many of each colleague's messages the user has read. Nobody else can see that.
pub fn read_counts(
  table: store.Table<(Text, Text, Text), Size>,
  user: User,
  drill_id: Str,
) -> Map<Text, Size> {
  var counts = Map<Text, Size>()
  for row in table.all().under((drill_id, user.id)) { counts[row.key().2] = row.value() }
  counts
}

// ## Lessons

// A drill's lessons, by id.
pub fn lessons(db: State, user: User, drill_id: Str) -> List<(Text, Lesson)> {
  check_debrief(db, user, drill_id)
  db.lessons.all().under(drill_id).map(row => (row.key().1, row.value()))
}

pub fn check_own_lesson(db: State, user: User, drill_id: Str, id: Str) {
  check_debrief(db, user, drill_id)
  lesson = db.lessons.get((drill_id, id)) else fail calls.not_found("That lesson has been removed.")
  if lesson.author_id != user.id { fail calls.forbidden("Only its author can remove a lesson.") }
}
