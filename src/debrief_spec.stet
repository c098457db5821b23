// What the debrief has to say of a drill, given the saved rows. None of this runs.
import ./debrief { SentMessage, UnreleasedFact }
import ./invariants { fact_at, is_valid, message_at }
import ./state { Envelope, Fact, Message, State }
import ./trace_spec { are_traces_of, brings, fact_of, is_true_to, senders_knew }
import ./tracing { Trace }

// All of a drill's messages, in the order that they were sent.
pub spec fn transcript(db: State, drill_id: Text) -> [Message] {
  opaque

  // No table has more rows than this, but a proof's numbers have no limit.
  first_messages(db, drill_id, min(db.messages.count_in(:under(drill_id)), 1 << 56))
}

spec fn first_messages(db: State, drill_id: Text, count: Size) -> [Message] {
  range_list(0, count).filter_map(number => message_at(db, (drill_id, number)))
}

pub spec fn lists_all_messages(listed: [SentMessage], db: State, drill_id: Text) -> Bool {
  listed.size == db.messages.count_in(:under(drill_id)) and every number, shown in listed {
    message_at(db, (drill_id, number)) is some(Message { envelope, text })
      and shown == SentMessage {
        sender: envelope.sender,
        recipient: envelope.recipient,
        sent: envelope.sent,
        text,
        facts: envelope.facts,
      }
  }
}

// Each released fact has one trace, which is true to all of the drill's messages. Each of its
// needs has a route just if it was met.
pub spec fn traces_all_releases(traces: [Trace], db: State, drill_id: Text) -> Bool {
  envelopes = transcript(db, drill_id).map(message => message.envelope)
  (every number: Int {
    if fact_at(db, (drill_id, number))?.released is not none {
      any traced in traces { traced.number == number }
    }
  })
    and traces.all_distinct(traced => traced.number)
    and (every traced in traces {
      fact_at(db, (drill_id, traced.number)) == some(fact_of(traced).1)
        and is_true_to(traced, envelopes)
        and traced.deliveries.all(it => it.route.is_empty() == (it.delay is none))
    })
}

pub spec fn lists_unreleased(listed: [UnreleasedFact], db: State, drill_id: Text) -> Bool {
  every shown: UnreleasedFact {
    listed.has(shown)
      == (fact_at(db, (drill_id, shown.number)) is some(fact)
        and fact.released is none
        and fact.plan.headline == shown.headline)
  }
}

// ## What access.stet reads

pub spec fn are_all_messages(messages: [Message], db: State, drill_id: Text) -> Bool {
  messages.size == db.messages.count_in(:under(drill_id)) and every number, message in messages {
    identical(message_at(db, (drill_id, number)), some(message))
  }
}

pub spec fn are_all_facts(facts: [(Int, Fact)], db: State, drill_id: Text) -> Bool {
  (every (number, fact) in facts { identical(fact_at(db, (drill_id, number)), some(fact)) })
    and (every number: Int {
      if fact_at(db, (drill_id, number)) is some(fact) { facts.has((number, fact)) }
    })
    and (every i in 1..facts.size { facts[i - 1].0 < facts[i].0 })
}

// ## Lemmas

pub proof fn is_the_transcript(messages: [Message], db: State, drill_id: Text) {
  claim if are_all_messages(messages, db, drill_id) {
    identical(messages, transcript(db, drill_id))
  }

  if are_all_messages(messages, db, drill_id) { are_first_messages(messages, db, drill_id) }
}

proof fn are_first_messages(messages: [Message], db: State, drill_id: Text) {
  require every number, message in messages {
    identical(message_at(db, (drill_id, number)), some(message))
  }

  claim identical(messages, first_messages(db, drill_id, messages.size))

  if messages.size > 0 {
    are_first_messages(messages[..messages.size - 1], db, drill_id)
  }
}

pub proof fn transcript_grows(before: State, after: State, drill_id: Text) {
  spec count = before.messages.count_in(:under(drill_id))
  claim if identical(before.messages, after.messages) {
    identical(transcript(after, drill_id), transcript(before, drill_id))
  }

  claim if count < 1 << 56
      and after.messages.differs_only_at(before.messages, (drill_id, count))
      and message_at(before, (drill_id, count)) is none
      and message_at(after, (drill_id, count)) is some(message) {
    identical(transcript(after, drill_id), transcript(before, drill_id) + [message])
  }

  same_first_messages(before, after, drill_id, min(count, 1 << 56))
}

proof fn same_first_messages(one: State, other: State, drill_id: Text, count: Size) {
  claim if every number in 0..count {
    identical(message_at(one, (drill_id, number)), message_at(other, (drill_id, number)))
  } {
    identical(first_messages(one, drill_id, count), first_messages(other, drill_id, count))
  }

  if count > 0 { same_first_messages(one, other, drill_id, count - 1) }
}

// This is why a need that was met has a route.
proof fn saved_senders_knew(db: State, drill_id: Text, number: Int, first_recipient: Text) {
  require is_valid(db) and are_all_messages(transcript(db, drill_id), db, drill_id)
  require fact_at(db, (drill_id, number))?.plan.first_recipient == first_recipient

  claim senders_knew(
    transcript(db, drill_id).map(message => message.envelope),
    number,
    first_recipient,
  )
}

pub proof fn traces_cover_the_drill(
  traces: [Trace],
  facts: [(Int, Fact)],
  db: State,
  drill_id: Text,
) {
  require is_valid(db) and are_all_messages(transcript(db, drill_id), db, drill_id)
  require are_all_facts(facts, db, drill_id)
  require are_traces_of(traces, facts, transcript(db, drill_id).map(message => message.envelope))

  claim traces_all_releases(traces, db, drill_id)

  prove every traced in traces {
    fact_at(db, (drill_id, traced.number)) == some(fact_of(traced).1)
  }

  prove every traced in traces {
    traced.deliveries.all(it => it.route.is_empty() == (it.delay is none))
  } by {
    saved_senders_knew(db, drill_id, traced.number, traced.plan.first_recipient)
  }

  released = facts.filter(((_, fact)) => fact.released is not none)
  prove facts.all_distinct(it => it.0)
  prove released.all_distinct(it => it.0)
  prove traces.map(fact_of).all_distinct(it => it.0)
  prove traces.all_distinct(traced => traced.number)
}
