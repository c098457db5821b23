import ../share/needs { Need }

const start = Moment.from_seconds(1_000)

// Fact 1 goes first to Ana, and Cy needs it.
const to_cy = Plan {
  headline: "Down",
  detail: "",
  first_recipient: "ana",
  needs: [Need { id: 0, person: "cy", minutes: 5.0 }],
}

fn sent(sender: Str, recipient: Str, after: Duration, facts: List<Int> = [1]) -> Envelope {
  Envelope { sender, recipient, sent: start + after, facts }
}

fn path(traced: Trace) -> List<Text> { traced.route.map(it => "{it.sender}>{it.recipient}") }

test "a fact that nobody passes on is held by its first recipient" {
  traced = trace(1, to_cy, start, [sent("ana", "cy", 5s, facts: each([], [2]))])
  expect traced.delay is none and traced.route.is_empty() and traced.holders == ["ana"]
}

test "the route is the one that arrived first, and not the shortest" {
  traced = trace(1, to_cy, start, [
    sent("ana", "di", 5s),
    sent("ana", "bo", 10s),
    sent("bo", "ana", 20s),
    sent("bo", "cy", 30s),
    sent("ana", "cy", 40s),
    sent("cy", "ed", 50s),
  ])

  expect traced.delay == 30s and path(traced) == ["ana>bo", "bo>cy"]
  expect traced.holders == ["di", "ed"]
  expect traced.stops[0] == Stop { person: "ana", received: 0s, passed: 5s }
}

test "of two messages in the same instant, the one that was saved first counts" {
  traced =
    trace(1, to_cy, start, [sent("ana", "bo", 0s), sent("bo", "cy", 0s), sent("ana", "cy", 0s)])
  expect traced.delay == 0s and path(traced) == ["ana>bo", "bo>cy"]
}

test "a delay is rounded up, and is never negative if the clock is set back" {
  expect trace(1, to_cy, start, [sent("ana", "cy", 5m + 1ms)]).delay == 5m + 1s
  expect trace(1, to_cy, start, [sent("ana", "cy", -1h)]).delay == 0s
}

type Name = ana | bo | cy | di | ed

// The model plays the drill forward. Each player keeps the route by which they first heard.
test "a trace agrees with a replay of the drill" (moves: List<(Name, Name, Bool, u8)>) {
  var envelopes = List<Envelope>(), time = 0s
  var routes = Map<Text, List<Text>>()
  var heard = Map<Text, Duration>()
  var passed = Map<Text, Duration>()
  var ticks = List<(Name, Name)>()
  (routes["ana"], heard["ana"]) = ([], 0s)
  for (from, to, is_ticked, pause) in moves {
    time += 1s * Int(pause)
    if from == to { continue }
    carries = is_ticked and routes.has(from.name)
    envelopes.push(sent(from.name, to.name, time, facts: if carries { [1, 2] } else { [2] }))
    if not carries { continue }

    if not ticks.has((to, from)) { _ = passed.get_or_insert(from.name, time) }
    ticks.push((from, to))
    _ = heard.get_or_insert(to.name, time)
    onward = (routes.get(from.name) else never) + ["{from.name}>{to.name}"]
    _ = routes.get_or_insert(to.name, onward)
  }

  traced = trace(1, to_cy, start, envelopes)
  expect traced.delay == heard.get("cy") and path(traced) == (routes.get("cy") else [])
  expect traced.stops
    == heard.map((person, received) => Stop { person, received, passed: passed.get(person) })
  expect traced.holders == heard.keys().filter(person => person != "cy" and not passed.has(person))
}

test "each released fact is traced once, from the earliest on, and ties keep their order" {
  facts = [
    (1, Fact { plan: to_cy, released: start + 1m }),
    (2, Fact { plan: to_cy }),
    (3, Fact { plan: to_cy, released: start }),
    (4, Fact { plan: to_cy, released: start }),
  ]

  traces = trace_all(facts, [sent("ana", "cy", 90s, facts: [1, 4])])
  expect traces.map(it => (it.number, it.delay)) == [(3, none), (4, some(90s)), (1, some(30s))]
}
