// Plays random drills through the real mutations, and compares every room and debrief with a replay
// that's written from SPEC.md. The proofs take each row's time as it was saved, and this doesn't.
import calls { Seen }
import server/backend { fake_user }
import server/members
import server/saved_state { Tx, fake_tx }
import ./debrief
import ./drills
import ./facts { PreparedFact }
import ./room
import ./state { database, Drill, Plan, Player, State }
import ./team { plan_for, some_password }

type Name = ana | bo | cy | dee

// Both drills have the same people and the same two facts, so anything that strays is noticed.
type Shift = day | night

type Step =
  | release(Shift, Bool)
  | tell(Shift, Name, Name, ticks: (Bool, Bool))
  | disable_or_enable(Name)
  | accept_invitation
  | pause(ms: u16)
  | set_clock_back(ms: u16)

// The players' accounts. `ids` is in the order of `Name`.
data Cast {
  accounts: members.Members,
  ids: List<Text>,
  invitee: Text?,
  password: members.PasswordHash,
  leavers: Set<Text> = Set(),
}

fn Cast.new(now: Moment, invitee: Name?) -> Cast {
  password = some_password()
  var tx = fake_tx("cora", now), ids = List<Text>()
  for name in Name.all {
    email = "{name.name}@example.com"
    theirs = if name == invitee { members.no_password() } else { copy password }
    ids.push(members.add_account(edit tx, email, theirs, database).id)
  }

  Cast { accounts: tx.members, invitee: invitee.map(name => ids[Int(name)]), ids, password }
}

fn Cast.can_sign_in(self, id: Str) -> Bool { not @leavers.has(id) and @invitee != id }

fn Cast.id(self, name: Name) -> Text { @ids[Int(name)] }

fn Cast.plans(self) -> List<Plan> {
  (ana, bo, cy, dee) = (@id(:ana), @id(:bo), @id(:cy), @id(:dee))
  [plan_for("Down", ana, [(cy, 1.0)]), plan_for("Rumor", bo, [(ana, 1.0), (dee, 1.0)])]
}

fn Cast.tx(self, user_id: Str, now: Moment) -> Tx {
  var tx = fake_tx(user_id, now)
  tx.members = copy @accounts
  tx
}

fn Cast.disable_or_enable(edit self, name: Name, now: Moment) {
  id = @id(name)
  var tx = @tx("cora", now)
  if @leavers.swap_remove(id) {
    members.enable(edit tx, id, members.allowed_by_app(), database)
  } else {
    members.disable(edit tx, id, members.allowed_by_app(), database)
    @leavers.add(id)
  }

  @accounts = tx.members
}

fn Cast.accept_invitation(edit self, now: Moment) {
  id = @invitee.take() else return
  var tx = @tx(id, now)
  members.set_password(edit tx, id, @password, members.allowed_by_app(), database)
  @accounts = tx.members
}

// How someone first heard a fact. `route` has everyone that it came through, and then themselves.
// `told` has those whom they passed it along to, and `tellers` those who have ticked it to them.
data Heard { at: Moment, route: List<Text>, told: List<Text> = [], tellers: List<Text> = [] }

data Replay {
  // For each fact, by person, in the order that they heard it.
  heard: List<Map<Text, Heard>> = [Map(), Map()],
  // The sender, recipient and words of each message.
  messages: List<(Text, Text, Text)> = [],
}

fn Replay.release(edit self, cast: Cast, fact: Int, now: Moment) -> Bool {
  plan = cast.plans()[fact]
  first = plan.first_recipient
  if not cast.can_sign_in(first) or not plan.needs.all(need => cast.can_sign_in(need.person)) {
    return false
  }

  if not @heard[fact].is_empty() { return false }
  @heard[fact][first] = Heard { at: now, route: [first] }
  true
}

fn Replay.tell(
  edit self,
  cast: Cast,
  from: Str,
  to: Str,
  text: Str,
  ticked: [Int],
  now: Moment,
) -> Bool {
  if from == to or not cast.can_sign_in(to) or not ticked.all(fact => @heard[fact].has(from)) {
    return false
  }

  @messages.push((from, to, text))
  for fact in ticked {
    var sender = @heard[fact].get(from) else never
    @heard[fact].get_or_insert(to, Heard { at: now, route: sender.route + [to] }).tellers.push(from)
    if not sender.tellers.has(to) { sender.told.push_unique(to) }
    @heard[fact][from] = sender
  }

  true
}

fn two_drills(cast: Cast, now: Moment) -> State {
  var db = State {}
  for shift in Shift.all {
    db.drills.put(shift.name, Drill {
      controller_id: "cora",
      title: "Drill",
      briefing: "",
      phase: :running(now),
    })

    for id in cast.ids { db.players.put((shift.name, id), Player { post: "Analyst" }) }
    for plan in cast.plans() { _ = facts.add(fake_user("cora"), edit db, shift.name, plan) }
  }

  db
}

fn is_accepted<E>(change: fn() fails E) -> Bool {
  change() catch _ { return false }
  true
}

fn check_room(db: State, plans: [Plan], shift: Shift, person: Str, replay: Replay) {
  shown = room.get(fake_user(person), db, shift.name)
  expect shown.messages.map(it => if it.is_mine {
    (Text(person), it.colleague, it.text)
  } else {
    (it.colleague, Text(person), it.text)
  }) == replay.messages.filter(it => it.0 == person or it.1 == person)

  expect shown.facts.size == replay.heard.count(it => it.has(person))
  for known in shown.facts {
    heard = replay.heard[known.number - 1].get(person) else panic("they haven't heard it")
    expect known.headline == plans[known.number - 1].headline and known.received == heard.at
    expect known.source == heard.route.get(heard.route.size - 2) and known.told == heard.told

    // A mark is for a tick either way between the two, and never for someone who lacks the fact.
    everyone = replay.heard[known.number - 1]
    marked = everyone.keys().filter(other => {
      heard.tellers.has(other) or everyone.get(other)?.tellers.has(person) == true
    })

    expect known.shared_with == Set.of(marked)
  }
}

fn check_debrief(db: State, cast: Cast, shift: Shift, replay: Replay) {
  plans = cast.plans()
  shown = debrief.get(fake_user("cora"), db, shift.name)
  for id in cast.ids { expect debrief.get(fake_user(id), db, shift.name) == shown }

  expect shown.messages.map(it => (it.sender, it.recipient, it.text)) == replay.messages
  expect shown.traces.size == replay.heard.count(it => not it.is_empty())
  expect shown.unreleased.size == plans.size - shown.traces.size
  for traced in shown.traces {
    (plan, heard) = (plans[traced.number - 1], replay.heard[traced.number - 1])
    released = heard.get(plan.first_recipient)?.at else panic("it wasn't released")
    expect traced.deliveries.map(it => it.need) == plan.needs
    for delivery in traced.deliveries {
      arrival = heard.get(delivery.need.person)
      expect delivery.delay
        == arrival.map(it => 1s * max((it.at - released).ms(), 0).ceil_div(1_000))
      expect [plan.first_recipient] + delivery.route.map(leg => leg.recipient)
        == (arrival?.route else [plan.first_recipient])
    }

    expect traced.stops.map(stop => stop.person) == heard.keys()
    needers = plan.needs.map(need => need.person)
    var holders = heard.keys().filter(it => heard.get(it)?.told == [])
    if needers.all(it => heard.has(it)) { holders.retain(it => not needers.has(it)) }
    expect traced.holders == holders
  }
}

test "every room and debrief agrees with a replay of two drills" (
  is_under_way: Bool,
  invitee: Name?,
  steps: List<Step>,
) {
  var now = Moment.from_seconds(1_000_000), replays = [Replay {}, Replay {}]
  var cast = Cast(now, invitee)
  var db = two_drills(cast, now)
  plans = cast.plans()
  opening: List<Step> = if is_under_way {
    [:release(:day, false), :release(:day, true), :release(:night, false)]
  } else {
    []
  }

  for at, step in opening + steps {
    match step {
      :release(shift, is_second) => {
        fact = if is_second { 1 } else { 0 }
        seen = Seen.of(PreparedFact { number: fact + 1, plan: plans[fact] })
        var tx = cast.tx("cora", now)
        expect is_accepted(
          () => facts.release(fake_user("cora"), edit db, edit tx, shift.name, seen)
        ) == replays[Int(shift)].release(cast, fact, now)
      }
      :tell(shift, sender, recipient, ticks) => {
        (from, to) = (cast.id(sender), cast.id(recipient))
        if not cast.can_sign_in(from) { continue }
        ticked = [0, 1].filter(fact => if fact == 0 { ticks.0 } else { ticks.1 })
        var tx = cast.tx(from, now)
        expect is_accepted(
          () => room.send(
            fake_user(from),
            edit db,
            edit tx,
            shift.name,
            to,
            "{at}",
            ticked.map(fact => fact + 1),
          )
        ) == replays[Int(shift)].tell(cast, from, to, "{at}", ticked, now)
      }
      :disable_or_enable(name) => cast.disable_or_enable(name, now)
      :accept_invitation => cast.accept_invitation(now)
      :pause(ms) => now += 1ms * Int(ms)
      :set_clock_back(ms) => now -= 1ms * Int(ms)
    }
  }

  for shift in Shift.all {
    for id in cast.ids { check_room(db, plans, shift, id, replays[Int(shift)]) }
    var tx = fake_tx("cora", now)
    drills.end(fake_user("cora"), edit db, edit tx, shift.name)
    check_debrief(db, cast, shift, replays[Int(shift)])
  }
}
