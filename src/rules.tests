// These tests break each rule on purpose. The mutations never do, so nothing else would notice if a
// rule were weakened or removed. The good changes beside them break no rule at all.
import server/members
import server/saved_state
import ./invariants
import ./state { database, Drill, Envelope, Fact, Lesson, Message, Phase, Player, Receipt }
import ./team { plan_for, some_password }

const now = Moment.from_seconds(600)
const running = Phase.running(Moment.epoch())
const ended = Phase.ended(Moment.epoch(), Moment.from_seconds(300))
const player = Player { post: "Seismologist" }

fn drill_in(phase: Phase) -> Drill {
  Drill { controller_id: "cora", title: "Night shift", briefing: "", phase }
}

type Account = enabled | invited | disabled | withdrawn

// Returns the new account's id.
fn add_account(edit tx: Tx, email: Str, account: Account) -> Text {
  password = if account is :invited | :withdrawn { members.no_password() } else { some_password() }
  id = members.add_account(edit tx, email, password, database).id
  match account {
    :enabled | :invited => {}
    :disabled => members.disable(edit tx, id, members.allowed_by_app(), database)
    :withdrawn => members.remove_account(edit tx, id, members.allowed_by_app(), database)
  }

  id
}

// The ids of the sample's players, and their accounts. All three can sign in.
data Crew { ana: Text, bo: Text, cy: Text, accounts: members.Members }

fn Crew.new() -> Crew {
  var tx = saved_state.fake_tx("cora", now)
  ana = add_account(edit tx, "ana@example.com", :enabled)
  bo = add_account(edit tx, "bo@example.com", :enabled)
  cy = add_account(edit tx, "cy@example.com", :enabled)
  Crew { ana, bo, cy, accounts: tx.members }
}

fn Crew.fact_for(
  self,
  first_recipient: Str,
  released: Moment? = none,
  owner: Str = "d",
) -> Private<Fact> {
  needed_by = if first_recipient == @cy { @ana } else { @cy }
  plan = plan_for("Station down", first_recipient, [(needed_by, 5.0)])
  Private(owner, Fact { plan, released })
}

fn message_from(
  sender: Str,
  recipient: Str,
  facts: List<Int>,
  sent: Moment = now,
) -> Private<Message> {
  Private("d", Message { envelope: Envelope { sender, recipient, sent, facts }, text: "Hello" })
}

// Cora controls the drill "d", in which Ana, Bo and Cy play. Fact 1 has been released to Ana, and
// fact 2 hasn't been released. Bo has written to Ana, and Ana has written a lesson.
fn Crew.sample(self, phase: Phase) -> State {
  var db = State {}
  db.drills.put("d", drill_in(phase))
  for id in [@ana, @bo, @cy] { db.players.put(("d", id), player) }
  db.facts.put(("d", 1), @fact_for(@ana, released: Moment.epoch()))
  db.facts.put(("d", 2), @fact_for(@ana))
  db.receipts.put(("d", @ana, 1), Receipt { at: Moment.epoch() })
  db.messages.put(("d", 0), message_from(@bo, @ana, []))
  db.sent_counts.put(("d", @bo), 1)
  db.lessons.put(("d", "anas"), Lesson { author_id: @ana, text: "Speak up." })
  db
}

// Cora and Dev have the controller's role.
fn Crew.tx(self, user_id: Str) -> Tx {
  role = if user_id is "cora" | "dev" { Role.controller } else { Role.member }
  var tx = saved_state.fake_tx(user_id, now, role.rank())
  tx.members = copy @accounts
  tx
}

// Returns the name of the first rule that the edit breaks, or none if it's allowed.
fn Crew.broken_by(self, user_id: Str, phase: Phase, make_edit: fn(edit State)) -> Text? {
  before = @sample(phase)
  var after = copy before, tx = @tx(user_id)
  make_edit(edit after)
  saved_state.run_rules(before, after, edit tx)
  tx.broken_rule.map(it => "{it.text()}")
}

test "only a controller can set someone else's name" {
  crew = Crew()
  (ana, bo) = (crew.ana, crew.bo)
  expect crew.broken_by(each(ana, "cora"), :preparing, db => db.names.put(ana, "Ana")) is none
  expect crew.broken_by(bo, :preparing, db => db.names.put(ana, "Ana"))
    == "only a controller can set someone else's name"
}

test "only a controller can create a drill, and only they can change it" {
  crew = Crew()
  rule = "only a controller can create a drill, and only they can change it"
  anas = Drill { ..drill_in(:preparing), controller_id: crew.ana }
  renamed = Drill { ..drill_in(:preparing), title: "Day shift" }
  expect crew.broken_by("cora", :preparing, db => db.drills.put(each("d", "new"), renamed)) is none
  expect crew.broken_by("dev", :preparing, db => db.drills.put(each("d", "new"), renamed)) == rule
  expect crew.broken_by("dev", :preparing, db => db.drills.remove("d")) == rule
  expect crew.broken_by(
    "dev",
    running,
    db => db.drills.put("d", drill_in(:ended(Moment.epoch(), now))),
  ) == rule
  expect crew.broken_by(crew.ana, :preparing, db => db.drills.put("new", anas)) == rule
}

test "someone else may end a drill whose controller is disabled, and do nothing more to it" {
  var tx = saved_state.fake_tx("dev", now, Role.admin.rank())
  id = members.add_account(edit tx, "cora@example.com", members.no_password(), database).id
  members.disable(edit tx, id, members.allowed_by_app(), database)
  abandoned = Drill { ..drill_in(running), controller_id: id }
  over = Drill { ..abandoned, phase: :ended(Moment.epoch(), now) }
  var before = State {}
  before.drills.put("d", abandoned)
  for drill in [copy over, Drill { ..over, title: "Mine" }, Drill { ..abandoned, title: "Mine" }] {
    var after = copy before
    after.drills.put("d", drill)
    expect drills_are_own(before, after, tx) == (drill == over)
  }
}

test "only a drill's controller can choose its players, who stay once it has started" {
  crew = Crew()
  rule = "only a drill's controller can choose its players, who stay once it has started"
  expect crew.broken_by("cora", :preparing, db => db.players.put(("d", "dee"), player)) is none
  expect crew.broken_by("cora", :preparing, db => db.players.remove(("d", crew.cy))) is none
  expect crew.broken_by(each("dev", "dee"), :preparing, db => db.players.put(("d", "dee"), player))
    == rule
  expect crew.broken_by("cora", ended, db => db.players.put(("d", "dee"), player)) == rule
  expect crew.broken_by("cora", running, db => db.players.remove(("d", crew.cy))) == rule
}

test "nobody plays in a drill that they control" {
  crew = Crew()
  expect crew.broken_by("cora", :preparing, db => db.players.put(("d", "cora"), player))
    == "nobody plays in a drill that they control"
}

test "the name that someone plays under never changes" {
  crew = Crew()
  bo = crew.bo
  var before = crew.sample(running)
  before.players.put(("d", bo), Player { ..player, name: "Bo" })
  var after = copy before
  after.players.put(("d", bo), Player { post: "Shift lead", name: "Bo" })
  expect playing_names_stay(before, after)
  after.players.put(("d", bo), Player { ..player, name: each(none, some("Cy")) })
  expect not playing_names_stay(before, after)
}

test "only a drill's controller can change its facts, and none once it's released" {
  crew = Crew()
  (ana, bo) = (crew.ana, crew.bo)
  rule = "only a drill's controller can change its facts, and none once it's released"
  expect crew.broken_by("cora", running, db => db.facts.put(("d", each(2, 3)), crew.fact_for(bo)))
    is none
  expect crew.broken_by(each(ana, "dev"), running, db => db.facts.remove(("d", 2))) == rule
  expect crew.broken_by("cora", ended, db => db.facts.put(("d", 3), crew.fact_for(bo))) == rule
  expect crew.broken_by("cora", running, db => db.facts.put(("d", 1), crew.fact_for(bo))) == rule
  expect crew.broken_by("cora", running, db => db.facts.remove(("d", 1))) == rule
}

test "a drill is prepared, then runs, then ends, and never goes back" {
  crew = Crew()
  rule = "a drill is prepared, then runs, then ends, and never goes back"
  (starting, ending) = (drill_in(:running(now)), drill_in(:ended(Moment.epoch(), now)))
  expect crew.broken_by("cora", :preparing, db => db.drills.put("d", starting)) is none
  expect crew.broken_by("cora", running, db => db.drills.put("d", ending)) is none
  expect crew.broken_by("cora", :preparing, db => db.drills.put("d", ending)) == rule
  expect crew.broken_by("cora", each(running, ended), db => db.drills.put("d", starting)) == rule
  expect crew.broken_by("cora", each(running, ended), db => db.drills.remove("d")) == rule
  expect crew.broken_by("cora", ended, db => db.drills.put("d", ending)) == rule

  // The times that it saves are the real ones.
  earlier = now - 1m
  expect crew.broken_by("cora", :preparing, db => db.drills.put("d", drill_in(:running(earlier))))
    == rule
  backdated = each(Phase.ended(Moment.epoch(), earlier), :ended(earlier, now))
  expect crew.broken_by("cora", running, db => db.drills.put("d", drill_in(backdated))) == rule
}

fn Crew.release_to_bo(self, edit db: State, at: Moment = now) {
  db.facts.put(("d", 2), @fact_for(@bo, released: at))
  db.receipts.put(("d", @bo, 2), Receipt { at: now })
}

test "a fact is released while its drill runs, and reaches its first recipient" {
  crew = Crew()
  (ana, bo, cy) = (crew.ana, crew.bo, crew.cy)
  rule = "a fact is released while its drill runs, and reaches its first recipient"
  expect crew.broken_by("cora", running, db => crew.release_to_bo(edit db)) is none
  expect crew.broken_by("cora", :preparing, db => crew.release_to_bo(edit db)) == rule
  expect crew.broken_by("cora", running, db => crew.release_to_bo(edit db, at: now - 1m)) == rule
  expect crew.broken_by(
    "cora",
    running,
    db => db.facts.put(("d", 2), crew.fact_for(bo, released: now)),
  ) == rule

  // Dee isn't playing.
  (first_recipient, one, other) = each(("dee", cy, ana), (bo, "dee", cy), (bo, cy, "dee"))
  plan = plan_for("Sirens failed", first_recipient, [(one, 5.0), (other, 5.0)])
  expect rule == crew.broken_by("cora", running, db => {
    db.facts.put(("d", 2), Private("d", Fact { plan, released: now }))
    db.receipts.put(("d", first_recipient, 2), Receipt { at: now })
  })
}

test "a player learns a fact only when it's given to them, and never loses it" {
  crew = Crew()
  (ana, bo, cy) = (crew.ana, crew.bo, crew.cy)
  rule = "a player learns a fact only when it's given to them, and never loses it"
  receipt = Receipt { at: now }
  expect crew.broken_by(bo, running, db => db.receipts.put(("d", bo, each(1, 2)), receipt)) == rule
  expect crew.broken_by(ana, running, db => db.receipts.put(("d", ana, each(1, 2)), receipt))
    == rule
  expect crew.broken_by("cora", running, db => db.receipts.remove(("d", ana, 1))) == rule
  expect rule == crew.broken_by("cora", running, db => {
    crew.release_to_bo(edit db)
    db.receipts.put(("d", cy, 2), receipt)
  })

  // The message is to Bo, and has only fact 1.
  (person_id, number) = each((cy, 1), (bo, 2))
  expect rule == crew.broken_by(ana, running, db => {
    tell(edit db, ana, bo, [1])
    db.receipts.put(("d", person_id, number), Receipt { at: now, message: 1 })
  })
}

test "a receipt has the time and the message at which its fact was first heard" {
  crew = Crew()
  (ana, bo) = (crew.ana, crew.bo)
  rule = "a player learns a fact only when it's given to them, and never loses it"
  expect rule == crew.broken_by(ana, running, db => {
    tell(edit db, ana, bo, [1])
    db.receipts.put(("d", bo, 1), Receipt { at: now - 1m, message: 1 })
  })

  // Bo is told by message 1, and then again by message 2.
  var before = crew.sample(running)
  tell(edit before, ana, bo, [1])
  var after = copy before
  after.messages.put(("d", 2), message_from(ana, bo, [1]))
  tx = saved_state.fake_tx(ana, now)
  expect receipts_are_earned(before, after, tx)
  after.receipts.put(("d", bo, 1), Receipt { at: now, message: 2 })
  expect not receipts_are_earned(before, after, tx)

  // Nor can a receipt be added later, for a message that's already saved.
  before.receipts.remove(("d", bo, 1))
  after = copy before
  after.receipts.put(("d", bo, 1), Receipt { at: now, message: 1 })
  expect not receipts_are_earned(before, after, tx)
}

// Saves a message as the server would, but with none of its checks.
fn tell(edit db: State, sender: Str, recipient: Str, facts: List<Int>, sent: Moment = now) {
  db.messages.put(("d", 1), message_from(sender, recipient, facts, sent: sent))
  db.sent_counts.put(("d", sender), (db.sent_counts.get(("d", sender)) else 0) + 1)
  db.learn("d", recipient, facts, Receipt { at: now, message: 1 })
}

test "a message goes from its sender to another player while the drill runs, and never changes" {
  crew = Crew()
  (ana, bo, cy) = (crew.ana, crew.bo, crew.cy)
  rule = "a message goes from its sender to another player while the drill runs, and never changes"
  expect crew.broken_by(ana, running, db => tell(edit db, ana, bo, [])) is none
  expect crew.broken_by(cy, running, db => tell(edit db, ana, bo, [])) == rule
  expect crew.broken_by("cora", running, db => tell(edit db, "cora", bo, [])) == rule
  expect crew.broken_by(ana, running, db => tell(edit db, ana, each(ana, "cora"), [])) == rule
  expect crew.broken_by(ana, each(:preparing, ended), db => tell(edit db, ana, bo, [])) == rule
  expect crew.broken_by(ana, running, db => tell(edit db, ana, bo, [], sent: now - 1m)) == rule
  expect crew.broken_by(bo, running, db => db.messages.put(("d", 0), message_from(bo, cy, [])))
    == rule
  expect crew.broken_by(bo, running, db => db.messages.remove(("d", 0))) == rule
}

test "a player passes on only facts that they have received" {
  crew = Crew()
  (ana, bo, cy) = (crew.ana, crew.bo, crew.cy)
  rule = "a player passes on only facts that they have received"
  expect crew.broken_by(ana, running, db => tell(edit db, ana, bo, [1])) is none
  expect crew.broken_by(ana, running, db => tell(edit db, ana, bo, [1, 2])) == rule
  expect crew.broken_by(bo, running, db => tell(edit db, bo, cy, [1])) == rule
}

test "a message's recipient learns each fact that's ticked on it" {
  crew = Crew()
  (ana, bo) = (crew.ana, crew.bo)
  expect crew.broken_by(ana, running, db => db.messages.put(("d", 1), message_from(ana, bo, [1])))
    == "a message's recipient learns each fact that's ticked on it"
}

test "only a player can mark their own messages as read" {
  crew = Crew()
  (ana, bo) = (crew.ana, crew.bo)
  expect crew.broken_by(ana, running, db => db.read_counts.put(("d", ana, bo), 1)) is none
  expect crew.broken_by(bo, running, db => db.read_counts.put(("d", ana, bo), 1))
    == "only a player can mark their own messages as read"
}

fn write_lesson(edit db: State, author_id: Str) {
  db.lessons.put(("d", "new"), Lesson { author_id, text: "Ask twice." })
}

test "only the people in a drill that has ended write its lessons, and each changes only their own" {
  crew = Crew()
  (ana, bo) = (crew.ana, crew.bo)
  rule =
    "only the people in a drill that has ended write its lessons, and each changes only their own"
  expect crew.broken_by(bo, ended, db => write_lesson(edit db, bo)) is none
  expect crew.broken_by(bo, running, db => write_lesson(edit db, bo)) == rule
  expect crew.broken_by(bo, ended, db => write_lesson(edit db, ana)) == rule
  expect crew.broken_by("dev", ended, db => write_lesson(edit db, "dev")) == rule
  expect crew.broken_by("cora", ended, db => db.lessons.remove(("d", "anas"))) == rule
}

test "a fact or a message belongs to its drill" {
  crew = Crew()
  (ana, bo) = (crew.ana, crew.bo)
  rule = "a fact or a message belongs to its drill"
  expect crew.broken_by(
    "cora",
    running,
    db => db.facts.put(("d", 2), crew.fact_for(bo, owner: "cora")),
  ) == rule
  envelope = Envelope { sender: ana, recipient: bo, sent: now, facts: [] }
  anas = Private(ana, Message { envelope, text: "Hello" })
  expect crew.broken_by(ana, running, db => db.messages.put(("d", 1), anas)) == rule
}

test "a new message is numbered next after its drill's earlier ones" {
  crew = Crew()
  (ana, bo) = (crew.ana, crew.bo)
  message = message_from(ana, bo, [])
  expect crew.broken_by(ana, running, db => tell(edit db, ana, bo, [])) is none
  expect crew.broken_by(ana, running, db => db.messages.put(("d", each(-1, 2)), message))
    == "a new message is numbered next after its drill's earlier ones"
}

test "each message is counted against its sender's limit, and nobody else's" {
  crew = Crew()
  (bo, cy) = (crew.bo, crew.cy)
  rule = "each message is counted against its sender's limit, and nobody else's"
  expect crew.broken_by(bo, running, db => tell(edit db, bo, cy, [])) is none
  expect crew.broken_by(bo, running, db => db.sent_counts.remove(("d", bo))) == rule
  (person_id, count) = each((bo, 1), (bo, 3), (cy, 1))
  expect rule == crew.broken_by(bo, running, db => {
    tell(edit db, bo, cy, [])
    db.sent_counts.put(("d", person_id), count)
  })

  var before = crew.sample(running)
  for sent in [1_999, 2_000] {
    before.sent_counts.put(("d", bo), Size(sent))
    var after = copy before
    tell(edit after, bo, cy, [])
    expect messages_are_within_limit(before, after, saved_state.fake_tx(bo, now)) == (sent < 2_000)
  }
}

test "nobody has more than their limit of a drill's lessons" {
  crew = Crew()
  rule = "nobody has more than their limit of a drill's lessons"
  for count in [100, 101] {
    broken = crew.broken_by(crew.bo, ended, db => {
      for i in 0..count {
        db.lessons.put(("d", "{i}"), Lesson { author_id: crew.bo, text: "Ask." })
      }
    })

    expect broken == if count == 100 { none } else { some(rule) }
  }
}

test "a drill can start, or take a latecomer, just if none who enter it has left" {
  var tx = saved_state.fake_tx("cora", now, Role.controller.rank())
  account = each(Account.all)
  id = add_account(edit tx, "dee@example.com", account)
  var before = State {}
  is_latecomer = each(false, true)
  before.drills.put("d", drill_in(if is_latecomer { :running(now) } else { :preparing }))
  if not is_latecomer { before.players.put(("d", id), player) }
  var after = copy before
  after.drills.put("d", drill_in(:running(now)))
  after.players.put(("d", id), player)
  saved_state.run_rules(before, after, edit tx)
  expect tx.broken_rule.map(it => "{it.text()}")
    == if account is :enabled | :invited {
      none
    } else {
      some("nobody enters a running drill who can no longer sign in")
    }
}

test "a message or a release is allowed just if all that it's meant for can sign in" {
  crew = Crew()
  rule =
    "no message goes to a player who can't sign in, and no fact is released to them or for them"
  (is_message, dees, elis) = (each(true, false), each(Account.all), each(Account.all))
  var tx = crew.tx(if is_message { crew.ana } else { "cora" })
  dee = add_account(edit tx, "dee@example.com", dees)
  eli = add_account(edit tx, "eli@example.com", elis)
  flo = add_account(edit tx, "flo@example.com", :enabled)
  var before = crew.sample(running)
  for id in [copy dee, copy eli, copy flo] { before.players.put(("d", id), player) }

  var after = copy before
  if is_message {
    tell(edit after, crew.ana, dee, each([], [1]))
  } else {
    plan =
      plan_for("Rumor", dee, each([(eli, 5.0)], [(flo, 1.0), (eli, 5.0)], [(eli, 1.0), (flo, 5.0)]))
    after.facts.put(("d", 2), Private("d", Fact { plan, released: now }))
    after.receipts.put(("d", dee, 2), Receipt { at: now })
  }

  saved_state.run_rules(before, after, edit tx)
  is_allowed = dees is :enabled and (is_message or elis is :enabled)
  expect tx.broken_rule.map(it => "{it.text()}") == if is_allowed { none } else { some(rule) }
}

// ## The check of saved rows when a new version starts

// Says whether a new version would start on the sample's rows after this edit.
fn Crew.starts_after(self, make_edit: fn(edit State)) -> Bool {
  var db = @sample(running)
  make_edit(edit db)
  invariants.all_rows_are_valid(db)
}

test "a new version doesn't start on rows that have the wrong owner, or a gap in their numbers" {
  crew = Crew()
  (ana, bo) = (crew.ana, crew.bo)
  message = message_from(ana, bo, [])
  expect crew.starts_after(db => db.messages.put(("d", 1), message))
  expect not crew.starts_after(
    db => db.messages.put(each(("d", -1), ("d", 2), ("other", 0)), message)
  )
  expect not crew.starts_after(db => db.facts.put(("d", 2), crew.fact_for(bo, owner: "cora")))
}

test "a new version doesn't start if someone knew or passed on a fact that nobody had given them" {
  crew = Crew()
  (ana, bo, cy) = (crew.ana, crew.bo, crew.cy)
  expect crew.starts_after(db => tell(edit db, ana, bo, [1]))
  expect not crew.starts_after(db => tell(edit db, bo, cy, [1]))
  expect not crew.starts_after(db => db.drills.put("d", drill_in(:preparing)))

  // Fact 1 was released to Ana, fact 2 wasn't released, and message 0 has no facts.
  (person_id, number, message) = each<(Text, Int, Int?)>((bo, 1, none), (ana, 2, none), (ana, 1, 0))
  receipt = Receipt { at: now, message }
  expect not crew.starts_after(db => db.receipts.put(("d", person_id, number), receipt))

  // Bo is only told by the message after his own.
  expect not crew.starts_after(db => {
    tell(edit db, ana, bo, [1])
    db.messages.put(("d", 0), message_from(bo, ana, [1]))
  })
}

test "a new version doesn't start if a ticked fact never reached its message's recipient" {
  crew = Crew()
  message = message_from(crew.ana, crew.bo, [1])
  expect not crew.starts_after(db => db.messages.put(("d", 1), message))
}
