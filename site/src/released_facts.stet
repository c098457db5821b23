// The controller's live view of the facts that are out.
import locale
import ../../share/outcome { Outcome }
import ../../share/timing { duration_of, stopwatch, time_between }
import ../../src/drills { Overview }
import ../../src/facts
import ../../src/players { Participant }
import ../../src/tracing { Trace }
import ./clock
import ./player_parts { name_in }
import ./route { Route }

pub view ReleasedFacts(drill: Overview) {
  live progress = Server.facts.progress(drill.id)

  <section class="card stack">
    <h2>"Released facts"</h2>
    if @progress is some(traces) {
      if traces.is_empty() {
        <p class="muted">"Release a fact, and you can follow it here."</p>
      }
      <ul class="list">
        for trace in traces.reversed() { <ReleasedFact trace={trace} players={drill.players}/> }
      </ul>
    }
  </section>
}

view ReleasedFact(trace: Trace, players: [Participant]) {
  live allowance = duration_of(trace.deliveries[0].need.minutes)
  live elapsed = time_between(trace.released, clock.now).round_down(1s)
  live status = outcome.outcome(trace.deliveries[0].delay, @allowance, @elapsed)
  live taken = trace.deliveries[0].delay else @elapsed

  <li class="released outcome-{@status.name}">
    <header>
      <h3>{trace.plan.headline}</h3>
      <span class="badge outcome">{status_text(@status, @taken, @allowance)}</span>
    </header>
    <div class="allowance" aria-hidden="true">
      <div style.width="{min(100, @taken * 100 / @allowance)}%"></div>
    </div>
    if trace.deliveries[0].delay is none {
      knowers = locale.list(trace.stops.map(stop => name_in(players, stop.person)))
      <p class="whereabouts">
        "Known to {knowers}. "
        <b>{name_in(players, trace.deliveries[0].need.person)}</b>
        " needs it."
      </p>
    } else {
      <Route trace={trace} players={players}/>
    }
  </li>
}

fn status_text(status: Outcome, taken: Duration, allowance: Duration) -> Text {
  match status {
    :on_time => "On time: {stopwatch(taken)}"
    :late => "Late: {stopwatch(taken)}"
    :overdue => "{stopwatch(taken - allowance)} overdue"
    :open => "{stopwatch(allowance - taken)} left"
  }
}
