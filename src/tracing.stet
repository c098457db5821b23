// Works out how a fact traveled, from the drill's messages in the order that they were sent.
part tracing_proofs

import time { Seconds }
import ../share/needs { Need, shortest_first }
import ../share/timing { clocked, run_time }
import ./state { Envelope, Fact, Plan }
import ./trace_spec
import ./trace_spec {
  are_knowers, brings, handovers_of, is_route, learned_at, passes_along, senders_knew,
}

// A message that had the fact ticked. `after` is the time since the release.
pub data Handover { sender: Text, recipient: Text, after: Seconds }

// Someone who knew the fact: when they learned it, and when they first passed it along.
pub data Stop { key person: Text, received: Seconds, passed: Seconds? }

// How one need fared. `route` has the handovers that first brought the fact to that person, and is
// empty if none did.
pub data Delivery { need: Need, delay: Seconds?, route: List<Handover> }

pub data Trace {
  key number: Int,
  plan: Plan,
  released: Moment,
  handovers: List<Handover>,
  // In the order that they learned it.
  stops: List<Stop>,
  // One for each need, with the shortest allowance first.
  deliveries: List<Delivery>,
  // Those who held it without passing it along.
  holders: List<Text>,
}

// Traces the facts that have been released, from the earliest on.
pub fn trace_all(facts: [(Int, Fact)], envelopes: [Envelope]) -> List<Trace> {
  claim trace_spec.are_traces_of(result, facts, envelopes)

  var traces = List<Trace>()
  for done, (number, fact) in facts {
    invariant identical(
      traces.map(trace_spec.fact_of),
      facts[..done].filter(((_, it)) => it.released is not none),
    )
    invariant every traced in traces { trace_spec.is_true_to(traced, envelopes) }

    if fact.released is some(released) {
      traces.push(trace(number, fact.plan, released, envelopes))
    }
  }

  spec unsorted = traces
  traces.sort_by(traced => traced.released)
  proof permutation_map(traces, unsorted, trace_spec.fact_of)
  traces
}

pub fn trace(number: Int, plan: Plan, released: Moment, envelopes: [Envelope]) -> Trace {
  claim result.number == number and identical(result.plan, plan) and result.released == released
  claim trace_spec.is_true_to(result, envelopes)

  handovers = envelopes.filter(it => it.facts.has(number)).map(it => Handover {
    sender: it.sender,
    recipient: it.recipient,
    after: clocked(released, it.sent),
  })

  prove identical(handovers, handovers_of(envelopes, number, released))
  proof same_people(envelopes, number, released)
  proof handovers_follow_messages(envelopes, number, released, plan.first_recipient)
  knowers = knowers_of(plan.first_recipient, handovers)
  stops = knowers.map(person => stop_at(person, plan.first_recipient, handovers))
  deliveries =
    shortest_first(plan.needs).map(need => delivery_of(need, plan.first_recipient, handovers))
  prove every need in plan.needs { deliveries.any(it => it.need.person == need.person) }
  prove every delivery in deliveries { plan.needs.any(need => need.person == delivery.need.person) }
  prove every delivery in deliveries {
    match envelopes.find_where(it => brings(it, number, delivery.need.person)) {
      some(first) => delivery.delay == some(clocked(released, envelopes[first].sent))
      none => delivery.delay is none
    }
  } by {
    first_handover_is_first_message(envelopes, number, released, delivery.need.person)
  }

  prove deliveries.any(it => it.delay is none)
    == plan.needs.any(need => not envelopes.any(it => brings(it, number, need.person)))

  Trace {
    number,
    plan,
    released,
    holders: holders_among(stops, deliveries),
    deliveries,
    stops,
    handovers,
  }
}

// This isn't given the fact's other needs, so they can't make a difference to it.
fn delivery_of(need: Need, first_recipient: Str, handovers: [Handover]) -> Delivery {
  Delivery {
    need,
    delay: handovers.first_where(it => it.recipient == need.person)?.after,
    route: route_to(need.person, first_recipient, handovers) else [],
  }
}

fn knowers_of(first_recipient: Str, handovers: [Handover]) -> List<Text> {
  claim every person: Text {
    result.has(person) == (person == first_recipient or handovers.any(it => it.recipient == person))
  }

  claim are_knowers(result, first_recipient, handovers)

  var knowers: List<Text> = [first_recipient]
  for handover in handovers { knowers.push_unique(handover.recipient) }
  knowers
}

fn stop_at(person: Str, first_recipient: Str, handovers: [Handover]) -> Stop {
  received = if person == first_recipient {
    0s
  } else {
    handovers.first_where(it => it.recipient == person)?.after else panic("someone told them")
  }

  Stop { person, received, passed: first_pass(person, handovers) }
}

// A tick to someone who had already ticked it to them only sends it back.
fn first_pass(person: Str, handovers: [Handover]) -> Seconds? {
  claim trace_spec.is_first_pass(result, person, handovers)

  var tellers = Set<Text>()
  for done, handover in handovers {
    invariant every teller: Text {
      tellers.has(teller)
        == handovers[..done].any(it => it.sender == teller and it.recipient == person)
    }

    invariant every at in 0..done { not passes_along(person, at, handovers) }

    if handover.sender == person and not tellers.has(handover.recipient) { return handover.after }
    if handover.recipient == person { tellers.add(handover.sender) }
  }

  none
}

// Someone who needed a fact only answers for passing it along if another who needed it never got
// it.
fn holders_among(stops: [Stop], deliveries: [Delivery]) -> List<Text> {
  claim every person: Text {
    result.has(person)
      == (stops.any(it => it.person == person and it.passed is none)
        and (deliveries.any(it => it.delay is none)
          or deliveries.all(it => it.need.person != person)))
  }

  have_all_got_it = deliveries.all(it => it.delay is not none)
  stops
    .filter(
      stop => stop.passed is none
        and not (have_all_got_it and deliveries.any(it => it.need.person == stop.person))
    )
    .map(stop => stop.person)
}

// Follows the fact backward, from each person to whoever told them first.
// allow(deep-input): it goes one call deep for each player on the route, who is on it only once.
fn route_to(person: Str, first_recipient: Str, handovers: [Handover]) -> List<Handover>? {
  claim if result is some(legs) { is_route(legs, person, first_recipient, handovers) }
  claim if result is none and senders_were_told(handovers, first_recipient) {
    learned_at(person, first_recipient, handovers) is none
  }

  decreases handovers.size

  if person == first_recipient { return some([]) }
  at = try handovers.find_where(it => it.recipient == person)
  var route = try route_to(handovers[at].sender, first_recipient, handovers[..at])
  route.push(handovers[at])
  route
}
