// What a trace comes to, as of the drill's end.
import ../../share/outcome { Outcome }
import ../../share/timing { clocked, duration_of }
import ../../src/tracing { Stop, Trace }

// `length` is the time from the fact's release to the end of the drill.
pub data Finding { trace: Trace, allowance: Duration, length: Duration, status: Outcome }

pub fn Finding.new(trace: Trace, ended: Moment) -> Finding {
  // Only a fact that hadn't arrived, and still had time at the end, is left out of the count.
  claim (result.status is :open)
    == (trace.deliveries[0].delay is none
      and ended - trace.released <= duration_of(trace.deliveries[0].need.minutes))
  claim match trace.deliveries[0].delay {
    some(delay) => result.status
      == if delay <= duration_of(trace.deliveries[0].need.minutes) { :on_time } else { :late }
    none => result.status is :open | :overdue
  }

  (allowance, length) =
    (duration_of(trace.deliveries[0].need.minutes), clocked(trace.released, ended))
  Finding {
    trace,
    allowance,
    length,
    status: outcome.outcome(trace.deliveries[0].delay, allowance, length),
  }
}

// How long someone had the fact before they passed it on, or else before the drill ended.
pub fn Finding.wait_at(self, stop: Stop) -> Duration {
  max((stop.passed else @length) - stop.received, 0s)
}

pub fn Finding.is_held_by(self, person: Str) -> Bool { @trace.holders.has(person) }

pub table verdict(status: Outcome) -> Str {
  :on_time => "On time"
  :late    => "Late"
  :overdue => "Never arrived"
  :open    => "Cut short"
}
