// The clock of a drill that's running.
import ../../share/timing { stopwatch, time_between }
import ../../src/drills

// The time by the server's clock. ExerciseBanner keeps it going.
pub var now = Clock.now()

// Marks a screen as practice, so that nobody who passes it takes an invented fact for a real one.
pub view ExerciseBanner(started: Moment) {
  var skew = 0s

  task ask_server {
    loop {
      // Without an answer, the clock goes on as it was.
      server_now = await Server.drills.server_time() catch _ { Clock.now() + @skew }
      @skew = server_now - Clock.now()
      @now = server_now
      await sleep(1m)
    }
  }

  task tick {
    loop {
      @now = Clock.now() + @skew
      await sleep(500ms)
    }
  }

  <div class="exercise">
    <p><b>"Exercise"</b> <span class="wide-only">" Every fact here is invented."</span></p>
    <span role="timer" aria-label="Time since the start">
      {stopwatch(time_between(started, @now))}
    </span>
  </div>
}
