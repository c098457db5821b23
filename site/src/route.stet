// The people through whom a fact arrived, with how long each step took.
import ../../share/timing { leg_times, stopwatch }
import ../../src/players { Participant }
import ../../src/tracing { Trace }
import ./player_parts { name_in }

pub view Route(trace: Trace, players: [Participant]) {
  live times = leg_times(trace.deliveries[0].route.map(leg => leg.after))

  <ol class="route" aria-label="Route">
    <li><span class="stop">{name_in(players, trace.plan.first_recipient)}</span></li>
    for i, leg in trace.deliveries[0].route key i {
      <li>
        <span class="leg">{stopwatch(@times[i])}</span>
        " "
        <span class="stop">{name_in(players, leg.recipient)}</span>
      </li>
    }
  </ol>
}
