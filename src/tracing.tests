import ../share/needs { Allowance, Need }
import ./team { plan_for }

const start = Moment.from_seconds(1_000)

// Fact 1 goes first to Ana, and Cy needs it.
const to_cy = Plan {
  headline: "Down",
  detail: "",
  first_recipient: "ana",
  needs: [Need { id: 0, person: "cy", minutes: 5.0 }],
}

fn sent(sender: Str, recipient: Str, after: Duration, facts: List<Int> = [1]) -> Envelope {
  Envelope { sender, recipient, sent: start + after, facts }
}

fn path(delivery: Delivery) -> List<Text> { delivery.route.map(it => "{it.sender}>{it.recipient}") }

fn only(traced: Trace) -> Delivery {
  [delivery] = traced.deliveries else panic("it has one need")
  delivery
}

test "a fact that nobody passes on is held by its first recipient" {
  traced = trace(1, to_cy, start, [sent("ana", "cy", 5s, facts: each([], [2]))])
  expect only(traced).delay is none and only(traced).route.is_empty() and traced.holders == ["ana"]
}

test "the route is the one that arrived first, and not the shortest" {
  traced = trace(1, to_cy, start, [
    sent("ana", "dee", 5s),
    sent("ana", "bo", 10s),
    sent("bo", "ana", 20s),
    sent("bo", "cy", 30s),
    sent("ana", "cy", 40s),
    sent("cy", "eli", 50s),
  ])

  expect only(traced).delay == 30s and path(only(traced)) == ["ana>bo", "bo>cy"]
  expect traced.holders == ["dee", "eli"]
  expect traced.stops[0] == Stop { person: "ana", received: 0s, passed: 5s }
}

test "of two messages in the same instant, the one that was saved first counts" {
  traced =
    trace(1, to_cy, start, [sent("ana", "bo", 0s), sent("bo", "cy", 0s), sent("ana", "cy", 0s)])
  expect only(traced).delay == 0s and path(only(traced)) == ["ana>bo", "bo>cy"]
}

test "a delay is rounded up, and is never negative if the clock is set back" {
  expect only(trace(1, to_cy, start, [sent("ana", "cy", 5m + 1ms)])).delay == 5m + 1s
  expect only(trace(1, to_cy, start, [sent("ana", "cy", -1h)])).delay == 0s
}

test "someone who needed a fact holds it only if another who needed it never got it" {
  plan = plan_for("Down", "ana", [("dee", 5.0), ("bo", 1.0), ("cy", 2.0)])
  messages = [sent("ana", "bo", 30s), sent("ana", "eli", 40s), sent("bo", "cy", 150s)]
  missed = trace(1, plan, start, messages)
  expect missed.deliveries.map(it => it.delay) == [some(30s), some(150s), none]
  expect path(missed.deliveries[1]) == ["ana>bo", "bo>cy"] and missed.holders == ["eli", "cy"]
  expect trace(1, plan, start, messages + [sent("ana", "dee", 1h)]).holders == ["eli"]
}

type Name = ana | bo | cy | dee | eli

// The model plays the drill forward. Each player keeps the route by which they first heard.
test "a trace agrees with a replay of the drill" (
  wanted: List<(Name, Bool)>,
  moves: List<(Name, Name, Bool, u8)>,
) {
  var envelopes = List<Envelope>(), time = 0s
  var routes = Map<Text, List<Text>>()
  var heard = Map<Text, Duration>()
  var passed = Map<Text, Duration>()
  var ticks = List<(Name, Name)>()
  (routes["ana"], heard["ana"]) = ([], 0s)
  for (from, to, is_ticked, pause) in moves {
    time += 1s * Int(pause)
    if from == to { continue }
    carries = is_ticked and routes.has(from.name)
    envelopes.push(sent(from.name, to.name, time, facts: if carries { [1, 2] } else { [2] }))
    if not carries { continue }

    if not ticks.has((to, from)) { _ = passed.get_or_insert(from.name, time) }
    ticks.push((from, to))
    _ = heard.get_or_insert(to.name, time)
    onward = (routes.get(from.name) else never) + ["{from.name}>{to.name}"]
    _ = routes.get_or_insert(to.name, onward)
  }

  // Each person is allowed one minute or two. Cy needs it if nobody else does.
  var needs = List<(Text, Allowance)>()
  for (name, is_urgent) in wanted {
    if name == :ana or needs.any(it => it.0 == name.name) { continue }
    needs.push((name.name, if is_urgent { 1.0 } else { 2.0 }))
  }

  if needs.is_empty() { needs.push(("cy", 2.0)) }
  traced = trace(1, plan_for("Down", "ana", needs), start, envelopes)
  expect traced.deliveries.map(it => (it.need.person, it.need.minutes))
    == needs.filter(it => it.1 == 1.0) + needs.filter(it => it.1 == 2.0)
  for delivery in traced.deliveries {
    person = delivery.need.person
    expect delivery.delay == heard.get(person) and path(delivery) == (routes.get(person) else [])
    expect only(trace(1, Plan { ..to_cy, needs: [delivery.need] }, start, envelopes)) == delivery
  }

  expect traced.stops
    == heard.map((person, received) => Stop { person, received, passed: passed.get(person) })
  var holders = heard.keys().filter(person => not passed.has(person))
  if needs.all(it => heard.has(it.0)) { holders.retain(person => needs.all(it => it.0 != person)) }
  expect traced.holders == holders
}

test "each released fact is traced once, from the earliest on, and ties keep their order" {
  facts = [
    (1, Fact { plan: to_cy, released: start + 1m }),
    (2, Fact { plan: to_cy }),
    (3, Fact { plan: to_cy, released: start }),
    (4, Fact { plan: to_cy, released: start }),
  ]

  traces = trace_all(facts, [sent("ana", "cy", 90s, facts: [1, 4])])
  expect traces.map(it => (it.number, only(it).delay))
    == [(3, none), (4, some(90s)), (1, some(30s))]
}
