// Works out how a fact traveled, from the drill's messages in the order that they were sent.
import time { Seconds }
import ../share/timing { clocked }
import ./state { Envelope, Fact, Plan }

// A message that had the fact ticked. `after` is the time since the release.
pub data Handover { sender: Text, recipient: Text, after: Seconds }

// Someone who knew the fact: when they learned it, and when they first passed it on.
pub data Stop { key person: Text, received: Seconds, passed: Seconds? }

pub data Trace {
  key number: Int,
  plan: Plan,
  released: Moment,
  handovers: List<Handover>,
  // In the order that they learned it.
  stops: List<Stop>,
  delay: Seconds?,
  // The handovers that first brought it to the person who needs it. It's empty if none did.
  route: List<Handover>,
  // Those who held it without passing it along.
  holders: List<Text>,
}

// Traces the facts that have been released, from the earliest on.
pub fn trace_all(facts: [(Int, Fact)], envelopes: [Envelope]) -> List<Trace> {
  facts
    .filter_map(((number, fact)) => trace(number, fact.plan, try fact.released, envelopes))
    .sorted_by(traced => traced.released)
}

pub fn trace(number: Int, plan: Plan, released: Moment, envelopes: [Envelope]) -> Trace {
  // The delay runs from the release to the first message that brings the fact to whoever needs it.
  claim match envelopes.find_where(it => brings(it, number, plan.needed_by)) {
    some(first) => result.delay == some(clocked(released, envelopes[first].sent))
    none => result.delay is none
  }

  claim every person: Text {
    has_had_it = person == plan.first_recipient or envelopes.any(it => brings(it, number, person))
    has_passed_it = envelopes.any(it => it.sender == person and it.facts.has(number))
    result.holders.has(person) == (has_had_it and not has_passed_it and person != plan.needed_by)
  }

  handovers = envelopes.filter(it => it.facts.has(number)).map(it => Handover {
    sender: it.sender,
    recipient: it.recipient,
    after: clocked(released, it.sent),
  })

  knowers = knowers_of(plan.first_recipient, handovers)
  arrival = envelopes.first_where(it => it.recipient == plan.needed_by and it.facts.has(number))
  Trace {
    number,
    plan,
    released,
    stops: knowers.map(person => stop_at(person, plan.first_recipient, handovers)),
    delay: arrival.map(it => clocked(released, it.sent)),
    route: route_to(plan.needed_by, plan.first_recipient, handovers) else [],
    holders: knowers.filter(person => {
      person != plan.needed_by and not handovers.any(it => it.sender == person)
    }),
    handovers,
  }
}

spec fn brings(envelope: Envelope, number: Int, person: Str) -> Bool {
  envelope.recipient == person and envelope.facts.has(number)
}

fn knowers_of(first_recipient: Str, handovers: [Handover]) -> List<Text> {
  claim every person: Text {
    result.has(person) == (person == first_recipient or handovers.any(it => it.recipient == person))
  }

  var knowers: List<Text> = [first_recipient]
  for handover in handovers { knowers.push_unique(handover.recipient) }
  knowers
}

fn stop_at(person: Str, first_recipient: Str, handovers: [Handover]) -> Stop {
  received = if person == first_recipient {
    0s
  } else {
    handovers.first_where(it => it.recipient == person)?.after else panic("someone told them")
  }

  Stop { person, received, passed: handovers.first_where(it => it.sender == person)?.after }
}

// Follows the fact backward, from each person to whoever told them first.
// allow(deep-input): it goes one call deep for each player on the route, who is on it only once.
fn route_to(person: Str, first_recipient: Str, handovers: [Handover]) -> List<Handover>? {
  claim if result is some(legs) {
    (legs.first()?.sender else person) == first_recipient
      and (legs.last()?.recipient else first_recipient) == person
      and (every i in 1..legs.size { legs[i].sender == legs[i - 1].recipient })
      and (every leg in legs { handovers.has(leg) })
  }

  decreases handovers.size

  if person == first_recipient { return some([]) }
  at = try handovers.find_where(it => it.recipient == person)
  var route = try route_to(handovers[at].sender, first_recipient, handovers[..at])
  route.push(handovers[at])
  route
}
