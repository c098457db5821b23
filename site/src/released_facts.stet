// The controller's live view of the facts that are out.
import locale
import ../../share/outcome { Outcome }
import ../../share/timing { duration_of, stopwatch, time_between }
import ../../src/drills { Overview }
import ../../src/facts
import ../../src/playing_names { Participant }
import ../../src/tracing { Delivery, Trace }
import ./clock
import ./player_parts { name_in }
import ./route { Route }

pub view ReleasedFacts(drill: Overview) {
  live progress = Server.facts.progress(drill.id)

  <section class="card stack">
    <h2>"Released facts"</h2>
    if @progress is some(traces) {
      if traces.is_empty() {
        <p class="muted">"Release a fact, and you can follow it here."</p>
      }
      <ul class="list">
        for trace in traces.reversed() { <ReleasedFact trace={trace} players={drill.players}/> }
      </ul>
    }
  </section>
}

view ReleasedFact(trace: Trace, players: [Participant]) {
  live waiting = trace.deliveries.filter(it => it.delay is none).map(it => it.need.person)

  <li class="released">
    <h3>{trace.plan.headline}</h3>
    if not @waiting.is_empty() {
      knowers = locale.list(trace.stops.map(stop => name_in(players, stop.person)))
      <p class="whereabouts">
        "Known to {knowers}. "
        <b>{locale.list(@waiting.map(person => name_in(players, person)))}</b>
        if @waiting.size == 1 { " needs it." } else { " need it." }
      </p>
    }
    for delivery in trace.deliveries key delivery.need.person {
      <NeedProgress released={trace.released} delivery={delivery} players={players}/>
    }
  </li>
}

view NeedProgress(released: Moment, delivery: Delivery, players: [Participant]) {
  live allowance = duration_of(delivery.need.minutes)
  live elapsed = time_between(released, clock.now).round_down(1s)
  live status = outcome.outcome(delivery.delay, @allowance, @elapsed)
  live taken = delivery.delay else @elapsed

  <div class="need outcome-{@status.name}">
    <header>
      <p>
        <b>{name_in(players, delivery.need.person)}</b>
        <span class="muted">" within {stopwatch(@allowance)}"</span>
      </p>
      <span class="badge outcome">{status_text(@status, @taken, @allowance)}</span>
    </header>
    <div class="allowance" aria-hidden="true">
      <div style.width="{min(100, @taken * 100 / @allowance)}%"></div>
    </div>
    <Route legs={delivery.route} players={players}/>
  </div>
}

fn status_text(status: Outcome, taken: Duration, allowance: Duration) -> Text {
  match status {
    :on_time => "On time: {stopwatch(taken)}"
    :late => "Late: {stopwatch(taken)}"
    :overdue => "{stopwatch(taken - allowance)} overdue"
    :open => "{stopwatch(allowance - taken)} left"
  }
}
