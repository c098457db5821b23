// The people through whom a fact arrived, with how long each step took.
import ../../share/timing { leg_times, stopwatch }
import ../../src/playing_names { Participant }
import ../../src/tracing { Handover }
import ./player_parts { name_in }

// This draws nothing if there are no legs.
pub view Route(legs: [Handover], players: [Participant]) {
  live times = leg_times(legs.map(leg => leg.after))

  first = legs.first() else return

  <ol class="route" aria-label="Route">
    <li><span class="stop">{name_in(players, first.sender)}</span></li>
    for i, leg in legs key i {
      <li>
        <span class="leg">{stopwatch(@times[i])}</span>
        " "
        <span class="stop">{name_in(players, leg.recipient)}</span>
      </li>
    }
  </ol>
}
