// Lengths of time, as the server and the page both reckon them.

// Tenths allow for the half minutes that matter in a warning center.
pub type Minutes = Decimal(1)

pub fn duration_of(minutes: Minutes) -> Duration {
  claim if 0.0 <= minutes <= 1_440.0 { result.ms() * 10 == minutes.units * 60_000 }

  6s * minutes.units
}

expect duration_of(2.5) == 150s

// The server's clock may be set back during a drill, but nothing takes less than no time.
pub fn time_between(start: Moment, end: Moment) -> Duration {
  claim result == if end >= start { end - start } else { 0s }

  max(end - start, 0s)
}

// The time since a release, in whole seconds, so that the legs of a route add up to its delay on
// the screen. It's rounded up, so that a fact that's late by a fraction doesn't look on time.
pub fn clocked(released: Moment, at: Moment) -> Duration {
  claim result >= 0s and result >= at - released
  claim if at >= released { result - 1s < at - released } else { result == 0s }

  // A Duration stops growing at some 36,000 years, which isn't a whole number of seconds.
  claim if at - released <= 36_000 * 365 * 24h { result % 1s == 0s }

  time_between(released, at).round_up(1s)
}

test clocked {
  Moment.epoch(), Moment.epoch()       => 0s
  Moment.epoch(), Moment.epoch() + 1us => 1s
  Moment.epoch(), Moment.epoch() + 1s  => 1s
  Moment.epoch(), Moment.epoch() - 1ms => 0s
}

// The debrief's "Ran for". It's rounded up too, or a fact could seem to outlast its drill.
pub fn run_time(started: Moment, ended: Moment) -> Duration { clocked(started, ended) }

test run_time {
  Moment.epoch(), Moment.epoch() + 70s   => 70s
  Moment.epoch(), Moment.epoch() + 70.4s => 71s
}

// Rounding never changes a verdict: a time is within its allowance just when the exact time was.
pub proof fn rounding_is_fair(released: Moment, at: Moment, minutes: Minutes) {
  require 0.0 <= minutes <= 1_440.0

  spec allowance = duration_of(minutes)
  claim (clocked(released, at) <= allowance) == (at - released <= allowance)
}

// How long each leg of a route took, given the time since the release at which each one ended.
pub fn leg_times(ends: [Duration]) -> List<Duration> {
  spec never_went_back = every j in 0..ends.size {
    every i in 0..=j { 0s <= ends[i] <= ends[j] }
  }

  claim result.size == ends.size
  claim if never_went_back {
    every i in 0..ends.size {
      result[i] == ends[i] - if i == 0 { 0s } else { ends[i - 1] }
    }
  }

  // Even if the clock was set back on the way, no leg is negative, and they add up to the delay.
  claim every leg in result { leg >= 0s }
  claim if ends.last() is some(delay) and delay >= 0s {
    result.sum(leg => leg.micros()) == delay.micros()
  }

  delay = ends.last() else return []
  var legs = List<Duration>(), began = 0s
  for done, end in ends {
    invariant legs.sum(leg => leg.micros()) == began.micros() and 0s <= began <= max(delay, 0s)
    invariant if done > 0 { began >= min(ends[done - 1], delay) }
    invariant if never_went_back {
      began == (if done == 0 { 0s } else { ends[done - 1] }) and every i in 0..done {
        legs[i] == ends[i] - if i == 0 { 0s } else { ends[i - 1] }
      }
    }

    reached = max(began, min(end, delay))
    legs.push(reached - began)
    began = reached
  }

  legs
}

expect leg_times([30s, 75s, 75s]) == [30s, 45s, 0s]
expect leg_times([10s, 60s, 5s, 25s]) == [10s, 15s, 0s, 0s]

// Writes a time as a stopwatch would, in whole seconds.
pub fn stopwatch(time: Duration) -> Text {
  seconds = time.seconds()
  (hours, minutes) = (seconds / 3_600, seconds / 60 % 60)
  start = if hours > 0 { "{hours}:{minutes.zero_pad(2)}" } else { "{minutes}" }
  "{start}:{(seconds % 60).zero_pad(2)}"
}

expect stopwatch(0s) == "0:00"
expect stopwatch(59.9s) == "0:59"
expect stopwatch(754s) == "12:34"
expect stopwatch(1h + 5s) == "1:00:05"
