// `trace` works from a fact's handovers. These lemmas relate those to the drill's messages.
part of tracing

// `senders_knew`, said of a fact's handovers.
spec fn senders_were_told(handovers: [Handover], first_recipient: Str) -> Bool {
  opaque
  every at, handover in handovers {
    learned_at(handover.sender, first_recipient, handovers) is some(earlier) and earlier < at
  }
}

proof fn first_handover_is_first_message(
  envelopes: [Envelope],
  number: Int,
  released: Moment,
  person: Str,
) {
  spec handovers = handovers_of(envelopes, number, released)
  claim match envelopes.find_where(it => brings(it, number, person)) {
    some(first) => handovers.find_where(it => it.recipient == person) is some(at)
      and handovers[at].after == clocked(released, envelopes[first].sent)
    none => handovers.find_where(it => it.recipient == person) is none
  }

  if envelopes.size > 0 {
    first_handover_is_first_message(envelopes[..envelopes.size - 1], number, released, person)
  }
}

proof fn handovers_follow_messages(
  envelopes: [Envelope],
  number: Int,
  released: Moment,
  first_recipient: Str,
) {
  claim if senders_knew(envelopes, number, first_recipient) {
    senders_were_told(handovers_of(envelopes, number, released), first_recipient)
  }

  if envelopes.last() is some(last) {
    earlier = envelopes[..envelopes.size - 1]
    handovers_follow_messages(earlier, number, released, first_recipient)
    first_handover_is_first_message(earlier, number, released, last.sender)
    if senders_knew(envelopes, number, first_recipient) {
      prove senders_knew(earlier, number, first_recipient)
      (before, after) =
        (handovers_of(earlier, number, released), handovers_of(envelopes, number, released))
      if last.facts.has(number) {
        handover = Handover {
          sender: last.sender,
          recipient: last.recipient,
          after: clocked(released, last.sent),
        }

        prove identical(after, before + [handover])
        prove learned_at(last.sender, first_recipient, before) is not none
        one_more_handover(before, handover, first_recipient)
      } else {
        prove identical(after, before)
      }
    }
  }
}

proof fn one_more_handover(before: [Handover], handover: Handover, first_recipient: Str) {
  require senders_were_told(before, first_recipient)
  require learned_at(handover.sender, first_recipient, before) is not none

  claim senders_were_told(before + [handover], first_recipient)
}

proof fn same_people(envelopes: [Envelope], number: Int, released: Moment) {
  spec handovers = handovers_of(envelopes, number, released)
  claim every person: Text {
    handovers.any(it => it.recipient == person) == envelopes.any(it => brings(it, number, person))
  }
}

// Whatever counts as sending a fact back, nobody who helped to deliver one is named for holding it.
pub proof fn messengers_are_not_holders(traced: Trace, envelopes: [Envelope]) {
  require trace_spec.is_true_to(traced, envelopes)
  require senders_knew(envelopes, traced.number, traced.plan.first_recipient)

  claim every delivery in traced.deliveries {
    every leg in delivery.route { not traced.holders.has(leg.sender) }
  }

  handovers_follow_messages(envelopes, traced.number, traced.released, traced.plan.first_recipient)
  prove every delivery in traced.deliveries {
    every leg in delivery.route {
      learned_at(leg.recipient, traced.plan.first_recipient, traced.handovers) is some(at)
        and passes_along(leg.sender, at, traced.handovers)
    }
  }
}

// A need's delay and route are the same whoever else needs the fact, or if nobody else does.
pub fn needs_are_independent(
  number: Int,
  plan: Plan,
  other: Plan,
  released: Moment,
  envelopes: [Envelope],
) -> ProofOnly<Bool> {
  claim result

  if other.first_recipient != plan.first_recipient { return proof_only(true) }
  traced = trace(number, plan, released, envelopes)
  retraced = trace(number, other, released, envelopes)
  proof_only(
    every one in traced.deliveries {
      every same in retraced.deliveries {
        if one.need.person == same.need.person {
          one.delay == same.delay and one.route == same.route
        }
      }
    }
  )
}

// Unless the server's clock was changed, a fact is released after the start, and each message is
// sent before the end. No delay or other time in its trace is then longer than the drill ran.
pub proof fn times_fit_the_drill(
  traced: Trace,
  envelopes: [Envelope],
  started: Moment,
  ended: Moment,
) {
  require trace_spec.is_true_to(traced, envelopes)
  require started <= traced.released and every envelope in envelopes { envelope.sent <= ended }

  spec ran = run_time(started, ended)
  claim every delivery in traced.deliveries { (delivery.delay else 0s) <= ran }
  claim every handover in traced.handovers { 0s <= handover.after <= ran }
  claim every stop in traced.stops { stop.received >= 0s and (stop.passed else 0s) <= ran }
}
