// What everyone in a drill sees once it has ended.
import server/backend { User }
import ./access
import ./facts { PreparedFact }
import ./state { Envelope, Message, State }
import ./tracing { Trace }

pub data SentMessage { sender: Text, recipient: Text, sent: Moment, text: Text, facts: List<Int> }

fn SentMessage.new(message: Message) -> SentMessage {
  Envelope { sender, recipient, sent, facts: ticked } = message.envelope
  SentMessage { sender, recipient, sent, text: message.text, facts: ticked }
}

pub data Debrief {
  traces: List<Trace>,
  unreleased: List<PreparedFact>,
  messages: List<SentMessage>,
}

export query get(user: User, db: State, drill_id: Text) -> Debrief {
  access.check_debrief(db, user, drill_id)
  all_facts = access.facts(db, user, drill_id)
  messages = access.messages(db, user, drill_id)
  Debrief {
    traces: tracing.trace_all(all_facts, messages.map(message => message.envelope)),
    unreleased: facts.unreleased(all_facts),
    messages: messages.map(message => SentMessage(message)),
  }
}
