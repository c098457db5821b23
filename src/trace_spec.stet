// What the debrief has to say of a fact, given its drill's messages in the order that they were
// sent. tracing.stet is proved to say it. None of this runs.
import ../share/needs { is_shortest_first }
import ../share/timing { clocked }
import ./state { Envelope, Fact }
import ./tracing { Delivery, Handover, Trace }

// There's one trace for each fact that was released, from the earliest on.
pub spec fn are_traces_of(traces: [Trace], facts: [(Int, Fact)], envelopes: [Envelope]) -> Bool {
  is_permutation(traces.map(fact_of), facts.filter(((_, fact)) => fact.released is not none))
    and (every i in 1..traces.size { traces[i - 1].released <= traces[i].released })
    and (every traced in traces { is_true_to(traced, envelopes) })
}

pub spec fn fact_of(traced: Trace) -> (Int, Fact) {
  (traced.number, Fact { plan: traced.plan, released: traced.released })
}

pub spec fn is_true_to(traced: Trace, envelopes: [Envelope]) -> Bool {
  opaque
  is_shortest_first(traced.deliveries.map(it => it.need), traced.plan.needs)
    and has_its_holders(traced, envelopes)
    and has_its_handovers(traced, envelopes)
    and has_its_stops(traced)
    and every delivery in traced.deliveries {
      has_its_delay(traced, delivery, envelopes) and has_its_route(traced, delivery, envelopes)
    }
}

pub spec fn brings(envelope: Envelope, number: Int, person: Str) -> Bool {
  envelope.recipient == person and envelope.facts.has(number)
}

// A need's delay runs from the release to the first message that brings the fact to that person.
pub spec fn has_its_delay(traced: Trace, delivery: Delivery, envelopes: [Envelope]) -> Bool {
  match envelopes.find_where(it => brings(it, traced.number, delivery.need.person)) {
    some(first) => delivery.delay == some(clocked(traced.released, envelopes[first].sent))
    none => delivery.delay is none
  }
}

// Ticking a fact to someone who had ticked it to you in an earlier message is sending it back.
// Every other tick passes it along, even to someone who already knew.
pub spec fn passes_along(person: Str, at: Int, handovers: [Handover]) -> Bool {
  handovers.get(at) is some(tick)
    and tick.sender == person
    and not handovers[..at].any(it => it.sender == tick.recipient and it.recipient == person)
}

// `passed` is the time of the first handover by which they passed it along, or none if none did.
pub spec fn is_first_pass(passed: Duration?, person: Str, handovers: [Handover]) -> Bool {
  match passed {
    some(after) => any first in 0..handovers.size {
      passes_along(person, first, handovers)
        and handovers[first].after == after
        and every at in 0..first { not passes_along(person, at, handovers) }
    }
    none => every at in 0..handovers.size { not passes_along(person, at, handovers) }
  }
}

// If anyone who needed it never got it, its holders are everyone who had it and never passed it
// along. Otherwise they're those people, less all who needed it.
pub spec fn has_its_holders(traced: Trace, envelopes: [Envelope]) -> Bool {
  (number, plan) = (traced.number, traced.plan)
  was_anyone_missed =
    plan.needs.any(need => not envelopes.any(it => brings(it, number, need.person)))
  every person: Text {
    has_had_it = person == plan.first_recipient or envelopes.any(it => brings(it, number, person))
    has_passed_it = any at in 0..traced.handovers.size {
      passes_along(person, at, traced.handovers)
    }

    has_needed_it = plan.needs.any(need => need.person == person)
    traced.holders.has(person)
      == (has_had_it and not has_passed_it and (was_anyone_missed or not has_needed_it))
  }
}

// Passing along, the stops and the route are described in terms of these.
pub spec fn has_its_handovers(traced: Trace, envelopes: [Envelope]) -> Bool {
  traced.handovers == handovers_of(envelopes, traced.number, traced.released)
}

pub spec fn handovers_of(envelopes: [Envelope], number: Int, released: Moment) -> [Handover] {
  envelopes.filter(it => it.facts.has(number)).map(it => Handover {
    sender: it.sender,
    recipient: it.recipient,
    after: clocked(released, it.sent),
  })
}

// The position of the handover that first told them. It's -1 for the first recipient, who knew
// before any.
pub spec fn learned_at(person: Str, first_recipient: Str, handovers: [Handover]) -> Int? {
  if person == first_recipient { return -1 }
  handovers.find_where(it => it.recipient == person)
}

// This has everyone who knew the fact, once each and in the order that they learned it.
pub spec fn are_knowers(people: [Text], first_recipient: Str, handovers: [Handover]) -> Bool {
  (every person: Text {
    people.has(person) == (learned_at(person, first_recipient, handovers) is not none)
  })
    and (every later in 0..people.size {
      every earlier in 0..later {
        learned_at(people[earlier], first_recipient, handovers) is some(one)
          and learned_at(people[later], first_recipient, handovers) is some(other)
          and one < other
      }
    })
}

pub spec fn has_its_stops(traced: Trace) -> Bool {
  (first_recipient, handovers) = (traced.plan.first_recipient, traced.handovers)
  are_knowers(traced.stops.map(stop => stop.person), first_recipient, handovers)
    and every stop in traced.stops {
      learned_at(stop.person, first_recipient, handovers) is some(at)
        and stop.received == (if at < 0 { 0s } else { handovers[at].after })
        and is_first_pass(stop.passed, stop.person, handovers)
    }
}

// An unbroken chain from the first recipient to this person. Each leg is the handover that first
// told its recipient, and its sender knew the fact by then.
pub spec fn is_route(
  legs: [Handover],
  person: Str,
  first_recipient: Str,
  handovers: [Handover],
) -> Bool {
  (legs.first()?.sender else person) == first_recipient
    and (legs.last()?.recipient else first_recipient) == person
    and (every i in 1..legs.size { legs[i].sender == legs[i - 1].recipient })
    and (every leg in legs { is_first_news(leg, first_recipient, handovers) })
}

pub spec fn is_first_news(leg: Handover, first_recipient: Str, handovers: [Handover]) -> Bool {
  learned_at(leg.recipient, first_recipient, handovers) is some(at)
    and at >= 0
    and leg == handovers[at]
    and learned_at(leg.sender, first_recipient, handovers) is some(earlier)
    and earlier < at
}

// A need that was met has a route, which ends at its delay. That can only fail if someone passed on
// a fact before they had it.
pub spec fn has_its_route(traced: Trace, delivery: Delivery, envelopes: [Envelope]) -> Bool {
  (first_recipient, route) = (traced.plan.first_recipient, delivery.route)
  match route.last() {
    some(last) => is_route(route, delivery.need.person, first_recipient, traced.handovers)
      and delivery.delay == some(last.after)
    none => delivery.delay is none or not senders_knew(envelopes, traced.number, first_recipient)
  }
}

// Whoever ticked the fact was its first recipient, or had been sent it earlier.
pub spec fn senders_knew(envelopes: [Envelope], number: Int, first_recipient: Str) -> Bool {
  every at, envelope in envelopes {
    if envelope.facts.has(number) and envelope.sender != first_recipient {
      any earlier in 0..at { brings(envelopes[earlier], number, envelope.sender) }
    }
  }
}
