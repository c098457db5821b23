// The people through whom a fact arrived, with how long each step took.
import ../../share/timing { stopwatch }
import ../../src/players { Participant }
import ../../src/tracing { Trace }
import ./player_parts { name_in }

pub view Route(trace: Trace, players: [Participant]) {
  <ol class="route" aria-label="Route">
    <li><span class="stop">{name_in(players, trace.plan.first_recipient)}</span></li>
    for i, leg in trace.route key i {
      began = if i == 0 { 0s } else { trace.route[i - 1].after }
      <li>
        <span class="leg">{stopwatch(leg.after - began)}</span>
        " "
        <span class="stop">{name_in(players, leg.recipient)}</span>
      </li>
    }
  </ol>
}
