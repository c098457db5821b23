// What a trace comes to, as of the drill's end.
import ../../share/outcome { Outcome }
import ../../share/timing { clocked, duration_of, run_time }
import ../../src/debrief { SentMessage }
import ../../src/tracing { Delivery, Stop, Trace }

// What one need comes to.
pub data NeedFinding { delivery: Delivery, allowance: Duration, status: Outcome }

// `length` is the time from the fact's release to the end of the drill.
pub data Finding { trace: Trace, length: Duration, needs: List<NeedFinding> }

pub fn Finding.new(trace: Trace, ended: Moment) -> Finding {
  // Each need's verdict goes by its own delay and allowance. Only one that hadn't been met, and
  // still had time at the end, is left out of the count.
  claim result.needs.size == trace.deliveries.size and every i, delivery in trace.deliveries {
    allowance = duration_of(delivery.need.minutes)
    identical(result.needs[i].delivery, delivery)
      and result.needs[i].status == match delivery.delay {
        some(delay) => if delay <= allowance { :on_time } else { :late }
        none => if ended - trace.released <= allowance { :open } else { :overdue }
      }
  }

  length = clocked(trace.released, ended)
  needs = trace.deliveries.map(delivery => {
    allowance = duration_of(delivery.need.minutes)
    NeedFinding { delivery, allowance, status: outcome.outcome(delivery.delay, allowance, length) }
  })

  Finding { trace, length, needs }
}

fn Finding.has_a_need(self, status: Outcome) -> Bool { @needs.any(need => need.status == status) }

// The verdict on the report's badge.
pub fn Finding.status(self) -> Outcome {
  // A badge never hides a need that was missed, nor gives a verdict that no need has.
  claim (result is :on_time) == @needs.all(need => need.status is :on_time)
  claim (result is :overdue) == @needs.any(need => need.status is :overdue)
  claim (result is :overdue | :late) == @needs.any(need => need.status is :overdue | :late)
  claim @needs.is_empty() or @needs.any(need => need.status == result)

  [Outcome.overdue, :late, :open].first_where(status => @has_a_need(status)) else :on_time
}

// Its holders might still have got it in time to everyone who lacked it.
pub fn Finding.was_time_left(self) -> Bool { @has_a_need(:open) and not @has_a_need(:overdue) }

pub fn Finding.need_of(self, person: Str) -> read NeedFinding? {
  @needs.first_where(it => it.delivery.need.person == person)
}

pub fn Finding.is_needed_by(self, person: Str) -> Bool { @need_of(person) is not none }

// How long someone had the fact before they passed it on, or else before the drill ended.
pub fn Finding.wait_at(self, stop: Stop) -> Duration {
  max((stop.passed else @length) - stop.received, 0s)
}

// No fact was out, or held, for longer than the drill ran. src/tracing_proofs.stet shows that a
// trace's stops are like this one, unless the server's clock was changed.
pub proof fn waits_fit_the_drill(trace: Trace, stop: Stop, started: Moment, ended: Moment) {
  spec ran = run_time(started, ended)

  require started <= trace.released and stop.received >= 0s and (stop.passed else 0s) <= ran

  claim Finding(trace, ended).length <= ran and Finding(trace, ended).wait_at(stop) <= ran
}

pub fn Finding.is_held_by(self, person: Str) -> Bool { @trace.holders.has(person) }

// If just one person needed a fact, what they did with it doesn't count.
pub fn Finding.is_passed_on_at(self, stop: Stop) -> Bool {
  stop.passed is not none and (@needs.size > 1 or not @is_needed_by(stop.person))
}

// Those who needed the fact and never got it.
pub fn Finding.missed(self) -> List<Text> {
  @trace.deliveries.filter(it => it.delay is none).map(it => it.need.person)
}

// Why holding a fact may have done no harm.
pub type Excuse = already_arrived | time_was_left

pub data Holder { key person: Text, held_for: Duration, needed_it: Bool, excuse: Excuse? }

// In the order that they heard.
pub fn Finding.holders(self) -> List<Holder> {
  // Where the last who needed it got it, if they all did. The stops are in the order that people
  // heard, which their times can't tell within a second.
  arrival = if @missed().is_empty() {
    @trace.stops.find_last_where(it => @is_needed_by(it.person))
  } else {
    none
  }

  was_time_left = @was_time_left()
  var holders = List<Holder>()
  for position, stop in @trace.stops {
    if not @is_held_by(stop.person) { continue }
    excuse: Excuse? = if arrival is some(arrived) and position > arrived {
      :already_arrived
    } else if was_time_left {
      :time_was_left
    } else {
      none
    }

    holders.push(Holder {
      person: stop.person,
      held_for: @wait_at(stop),
      needed_it: @is_needed_by(stop.person),
      excuse,
    })
  }

  holders
}

// A message on which the fact was ticked. `after` is the time since the release.
pub data Carrier { message: SentMessage, after: Duration, already_knew: Bool }

pub fn Finding.carriers(self, messages: [SentMessage]) -> List<Carrier> {
  var knowers = Set.of([@trace.plan.first_recipient]), carriers = List<Carrier>()
  for message in messages {
    if not message.facts.has(@trace.number) { continue }
    is_news = knowers.add(message.recipient)
    after = clocked(@trace.released, message.sent)
    carriers.push(Carrier { message, after, already_knew: not is_news })
  }

  carriers
}

pub table verdict(status: Outcome) -> Str {
  :on_time => "On time"
  :late    => "Late"
  :overdue => "Never arrived"
  :open    => "Cut short"
}
