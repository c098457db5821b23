// Lengths of time, as the server and the page both reckon them.

// Tenths allow for the half minutes that matter in a warning center.
pub type Minutes = Decimal(1)

pub fn duration_of(minutes: Minutes) -> Duration { 6s * minutes.units }

expect duration_of(2.5) == 150s

// The server's clock may be set back during a drill, but nothing takes less than no time.
pub fn time_between(start: Moment, end: Moment) -> Duration {
  claim result == if end >= start { end - start } else { 0s }

  max(end - start, 0s)
}

// The time since a release, in whole seconds, so that the legs of a route add up to its delay on
// the screen. It's rounded up, so that a fact that's late by a fraction doesn't look on time.
pub fn clocked(released: Moment, at: Moment) -> Duration {
  claim result >= 0s and result >= at - released
  claim if at >= released { result - 1s < at - released }

  time_between(released, at).round_up(1s)
}

// Writes a time as a stopwatch would, in whole seconds.
pub fn stopwatch(time: Duration) -> Text {
  seconds = time.seconds()
  (hours, minutes) = (seconds / 3_600, seconds / 60 % 60)
  start = if hours > 0 { "{hours}:{minutes.zero_pad(2)}" } else { "{minutes}" }
  "{start}:{(seconds % 60).zero_pad(2)}"
}

expect stopwatch(0s) == "0:00"
expect stopwatch(59.9s) == "0:59"
expect stopwatch(754s) == "12:34"
expect stopwatch(1h + 5s) == "1:00:05"
