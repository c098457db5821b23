// How a fact has fared against its allowance. The desk asks as the clock runs, and the debrief asks
// as of the drill's end.

// The last two haven't arrived. One that's `open` still has time.
pub type Outcome = on_time | late | overdue | open

// `elapsed` is the time since the fact's release.
pub fn outcome(delay: Duration?, allowance: Duration, elapsed: Duration) -> Outcome {
  claim (result is :on_time) == (delay is some(taken) and taken <= allowance)
  claim (result is :late) == (delay is some(taken) and taken > allowance)

  // A team is never marked down for a fact while it still had time to deliver it.
  claim (result is :overdue) == (delay is none and elapsed > allowance)

  // Nor is it let off one that has arrived, or whose time has run out.
  claim (result is :open) == (delay is none and elapsed <= allowance)

  match delay {
    some(taken) => if taken <= allowance { :on_time } else { :late }
    none => if elapsed <= allowance { :open } else { :overdue }
  }
}

expect outcome(5m, 5m, 1h) is :on_time
expect outcome(5m + 1s, 5m, 1h) is :late
expect outcome(none, 5m, 5m) is :open
expect outcome(none, 5m, 5m + 1s) is :overdue
