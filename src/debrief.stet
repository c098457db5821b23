// What everyone in a drill sees once it has ended.
import server/backend { User }
import ./access
import ./debrief_spec
import ./invariants { is_valid }
import ./state { Envelope, Fact, Message, State }
import ./tracing { Trace }

pub data SentMessage { sender: Text, recipient: Text, sent: Moment, text: Text, facts: List<Int> }

fn SentMessage.new(message: Message) -> SentMessage {
  Envelope { sender, recipient, sent, facts: ticked } = message.envelope
  SentMessage { sender, recipient, sent, text: message.text, facts: ticked }
}

// The rest of its plan stays secret, since "Run it again" will use it.
pub data UnreleasedFact { key number: Int, headline: Text }

pub data Debrief {
  traces: List<Trace>,
  unreleased: List<UnreleasedFact>,
  messages: List<SentMessage>,
}

export query get(user: User, db: State, drill_id: Text) -> Debrief {
  // It's given to everyone in a drill that has ended, and to nobody else.
  claim succeeds
    == (db.drills.get(drill_id) is some(drill)
      and drill.phase is :ended(_, _)
      and (drill.controller_id == user.id or db.players.has((drill_id, user.id))))

  claim if succeeds and is_valid(db) {
    debrief_spec.lists_all_messages(result.messages, db, drill_id)
      and debrief_spec.traces_all_releases(result.traces, db, drill_id)
      and debrief_spec.lists_unreleased(result.unreleased, db, drill_id)
  }

  access.check_debrief(db, user, drill_id)
  all_facts = access.facts(db, user, drill_id)
  messages = access.messages(db, user, drill_id)
  traces = tracing.trace_all(all_facts, messages.map(message => message.envelope))
  prove if is_valid(db) { debrief_spec.traces_all_releases(traces, db, drill_id) } by {
    debrief_spec.traces_cover_the_drill(traces, all_facts, db, drill_id)
  }

  Debrief {
    traces,
    unreleased: unreleased_among(all_facts),
    messages: messages.map(message => SentMessage(message)),
  }
}

fn unreleased_among(facts: [(Int, Fact)]) -> List<UnreleasedFact> {
  claim every shown: UnreleasedFact {
    result.has(shown) == facts.any(((number, fact)) => {
      number == shown.number and fact.released is none and fact.plan.headline == shown.headline
    })
  }

  facts
    .filter(((_, fact)) => fact.released is none)
    .map(((number, fact)) => UnreleasedFact { number, headline: fact.plan.headline })
}
