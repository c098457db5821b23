// These tests break each rule on purpose. The mutations never do, so nothing else would notice if a
// rule were weakened or removed.
import server/saved_state
import ./state { Drill, Fact, Phase, Plan, Player, Receipt }

const now = Moment.from_seconds(600)
const running = Phase.running(Moment.epoch())
const ended = Phase.ended(Moment.epoch(), Moment.from_seconds(300))
const player = Player { post: "Seismologist" }

fn drill_in(phase: Phase) -> Drill {
  Drill { controller_id: "cora", title: "Night shift", briefing: "", phase }
}

fn fact_for(first_recipient: Str, released: Moment? = none) -> Private<Fact> {
  needed_by = if first_recipient == "cy" { "ana" } else { "cy" }
  plan = Plan { headline: "Station down", detail: "", first_recipient, needed_by, minutes: 5.0 }
  Private("d", Fact { plan, released })
}

// Cora controls the drill "d", in which Ana, Bo and Cy play. Fact 1 has been released to Ana, and
// fact 2 hasn't been released.
fn sample(phase: Phase) -> State {
  var db = State {}
  db.drills.put("d", drill_in(phase))
  for id in ["ana", "bo", "cy"] { db.players.put(("d", id), player) }
  db.facts.put(("d", 1), fact_for("ana", released: Moment.epoch()))
  db.facts.put(("d", 2), fact_for("ana"))
  db.receipts.put(("d", "ana", 1), Receipt { at: Moment.epoch() })
  db
}

// Returns the name of the first rule that the edit breaks, or "" if it's allowed. Cora and Dev have
// the controller's role.
fn broken_by(user_id: Str, phase: Phase, make_edit: fn(edit State)) -> Text {
  role = if user_id is "cora" | "dev" { Role.controller } else { Role.member }
  before = sample(phase)
  var after = copy before, tx = saved_state.fake_tx(user_id, now, role.rank())
  make_edit(edit after)
  saved_state.run_rules(before, after, edit tx)
  if tx.broken_rule is some(rule) { "{rule.text()}" } else { "" }
}

test "only a controller can set someone else's name" {
  expect broken_by(each("ana", "cora"), :preparing, db => db.names.put("ana", "Ana")) == ""
  expect broken_by("bo", :preparing, db => db.names.put("ana", "Ana")).contains("else's name")
}

test "only a controller can create a drill, and only they can change it" {
  rule = "only a controller can create a drill, and only they can change it"
  anas = Drill { ..drill_in(:preparing), controller_id: "ana" }
  renamed = Drill { ..drill_in(:preparing), title: "Day shift" }
  expect broken_by("cora", :preparing, db => db.drills.put(each("d", "new"), renamed)) == ""
  expect broken_by("dev", :preparing, db => db.drills.put(each("d", "new"), renamed)) == rule
  expect broken_by("dev", :preparing, db => db.drills.remove("d")) == rule
  expect broken_by("ana", :preparing, db => db.drills.put("new", anas)) == rule
}

test "only a drill's controller can choose its players, who stay once it has started" {
  rule = "only a drill's controller can choose its players, who stay once it has started"
  expect broken_by("cora", each(:preparing, running), db => db.players.put(("d", "di"), player))
    == ""
  expect broken_by("cora", :preparing, db => db.players.remove(("d", "cy"))) == ""
  expect broken_by(each("dev", "di"), :preparing, db => db.players.put(("d", "di"), player)) == rule
  expect broken_by("cora", ended, db => db.players.put(("d", "di"), player)) == rule
  expect broken_by("cora", running, db => db.players.remove(("d", "cy"))) == rule
}

test "nobody plays in a drill that they control" {
  expect broken_by("cora", :preparing, db => db.players.put(("d", "cora"), player))
    == "nobody plays in a drill that they control"
}

test "only a drill's controller can change its facts, and none once it's released" {
  rule = "only a drill's controller can change its facts, and none once it's released"
  expect broken_by("cora", running, db => db.facts.put(("d", each(2, 3)), fact_for("bo"))) == ""
  expect broken_by(each("ana", "dev"), running, db => db.facts.remove(("d", 2))) == rule
  expect broken_by("cora", ended, db => db.facts.put(("d", 3), fact_for("bo"))) == rule
  expect broken_by("cora", running, db => db.facts.put(("d", 1), fact_for("bo"))) == rule
  expect broken_by("cora", running, db => db.facts.remove(("d", 1))) == rule
}

test "a drill is prepared, then runs, then ends, and never goes back" {
  rule = "a drill is prepared, then runs, then ends, and never goes back"
  (starting, ending) = (drill_in(:running(now)), drill_in(:ended(Moment.epoch(), now)))
  expect broken_by("cora", :preparing, db => db.drills.put("d", starting)) == ""
  expect broken_by("cora", running, db => db.drills.put("d", ending)) == ""
  expect broken_by("cora", :preparing, db => db.drills.put("d", ending)) == rule
  expect broken_by("cora", each(running, ended), db => db.drills.put("d", starting)) == rule
  expect broken_by("cora", each(running, ended), db => db.drills.remove("d")) == rule
  expect broken_by("cora", ended, db => db.drills.put("d", ending)) == rule
}

fn release_to_bo(edit db: State, at: Moment = now) {
  db.facts.put(("d", 2), fact_for("bo", released: at))
  db.receipts.put(("d", "bo", 2), Receipt { at: now })
}

test "a fact is released while its drill runs, and reaches its first recipient" {
  rule = "a fact is released while its drill runs, and reaches its first recipient"
  expect broken_by("cora", running, db => release_to_bo(edit db)) == ""
  expect broken_by("cora", :preparing, db => release_to_bo(edit db)) == rule
  expect broken_by("cora", running, db => release_to_bo(edit db, at: now - 1m)) == rule
  expect broken_by("cora", running, db => db.facts.put(("d", 2), fact_for("bo", released: now)))
    == rule
}

test "a player learns a fact only when it's given to them, and never loses it" {
  rule = "a player learns a fact only when it's given to them, and never loses it"
  receipt = Receipt { at: now }
  expect broken_by("bo", running, db => db.receipts.put(("d", "bo", each(1, 2)), receipt)) == rule
  expect broken_by("ana", running, db => db.receipts.put(("d", "ana", each(1, 2)), receipt)) == rule
  expect broken_by("cora", running, db => db.receipts.remove(("d", "ana", 1))) == rule
  expect rule == broken_by("cora", running, db => {
    release_to_bo(edit db)
    db.receipts.put(("d", "cy", 2), receipt)
  })
}
