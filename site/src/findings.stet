// What a trace comes to, as of the drill's end.
import ../../share/outcome { Outcome }
import ../../share/timing { clocked, duration_of }
import ../../src/tracing { Stop, Trace }

// `length` is the time from the fact's release to the end of the drill.
pub data Finding { trace: Trace, allowance: Duration, length: Duration, status: Outcome }

pub fn Finding.new(trace: Trace, ended: Moment) -> Finding {
  (allowance, length) = (duration_of(trace.plan.minutes), clocked(trace.released, ended))
  Finding { trace, allowance, length, status: outcome.outcome(trace.delay, allowance, length) }
}

// How long someone had the fact before they passed it on, or else before the drill ended.
pub fn Finding.wait_at(self, stop: Stop) -> Duration {
  max((stop.passed else @length) - stop.received, 0s)
}

pub fn Finding.is_held_by(self, person: Str) -> Bool { @trace.holders.has(person) }

pub table verdict(status: Outcome) -> Str {
  :on_time => "On time"
  :late    => "Late"
  :overdue => "Never arrived"
  :open    => "Cut short"
}
