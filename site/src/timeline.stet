// Draws a fact's journey. Each person has a lane, time runs to the right, and each message is an
// arrow from one lane to another. Across is in percent, so that the words keep their size on a
// phone.
import ../../share/timing { stopwatch }
import ../../src/players { Participant }
import ../../src/tracing { Handover, Stop }
import ./findings { Finding }
import ./player_parts { name_in }

// In pixels. timeline.css has these too.
const lane_height = 32
const margin = 22

const tick_steps: [Duration] = [5s, 10s, 30s, 1m, 2m, 5m, 10m, 30m, 1h, 3h, 6h]

// Who has each lane, and how much time the drawing covers.
data Frame { lanes: List<Text>, span: Duration }

fn Frame.new(finding: Finding) -> Frame {
  var lanes = finding.trace.stops.map(stop => stop.person)
  lanes.push_unique(finding.trace.deliveries[0].need.person)
  last_message = finding.trace.handovers.map(it => it.after).max() else 0s
  Frame { lanes, span: max(finding.needs[0].allowance, last_message) * 5 / 4 }
}

fn Frame.x(self, time: Duration) -> F64 { F64(min(time, @span) * 1_000 / @span) / 10.0 }

fn Frame.y(self, person: Str) -> Int {
  lane = @lanes.find(person) else panic("everyone who knew the fact has a lane")
  margin + lane * lane_height + lane_height / 2
}

fn Frame.bottom(self) -> Int { margin + @lanes.size * lane_height }

fn Frame.ticks(self) -> List<Duration> {
  step = tick_steps.first_where(it => @span / it < 5) else (@span / 4).round_up(1h)
  List.filled_by(@span / step + 1, i => step * i).filter(time => @x(time) < 95.0)
}

pub view Timeline(finding: Finding, players: [Participant]) {
  live frame = Frame(finding)
  live needed_by = finding.trace.deliveries[0].need.person

  <figure class="timeline">
    <ol class="lanes">
      for person in @frame.lanes {
        <li class.needs={person == @needed_by}>{name_in(players, person)}</li>
      }
    </ol>
    <svg
      height="{@frame.bottom() + margin}"
      role="img"
      aria-label="A timeline of the messages that are listed below"
    >
      <rect
        class="goal"
        x="0"
        y="{@frame.y(@needed_by) - lane_height / 2}"
        width="100%"
        height="{lane_height}"
      />
      <Axis frame={@frame} finding={finding}/>
      for stop in finding.trace.stops { <Bar frame={@frame} finding={finding} stop={stop}/> }
      for i, handover in finding.trace.handovers key i {
        <Arrow
          frame={@frame}
          handover={handover}
          is_on_route={finding.trace.deliveries[0].route.has(handover)}
        />
      }
    </svg>
  </figure>
}

view Axis(frame: Frame, finding: Finding) {
  for i, time in frame.ticks() key i {
    <line
      class="tick"
      x1="{frame.x(time)}%"
      x2="{frame.x(time)}%"
      y1="{margin}"
      y2="{frame.bottom()}"
    />
    <text class="time" x="{frame.x(time)}%" y="{frame.bottom() + 16}">{stopwatch(time)}</text>
  }
  if finding.length < frame.span {
    <rect
      class="over"
      x="{frame.x(finding.length)}%"
      y="{margin}"
      width="{100.0 - frame.x(finding.length)}%"
      height="{frame.bottom() - margin}"
    />
  }

  deadline = frame.x(finding.needs[0].allowance)

  <line class="deadline" x1="{deadline}%" x2="{deadline}%" y1="{margin - 4}" y2="{frame.bottom()}"/>
  <text class="due" x="{deadline}%" y="{margin - 9}">
    "Due {stopwatch(finding.needs[0].allowance)}"
  </text>
}

// A bar lasts until its person passed the fact along.
view Bar(frame: Frame, finding: Finding, stop: Stop) {
  live start = frame.x(stop.received)
  live y = frame.y(stop.person)

  if stop.person == finding.trace.deliveries[0].need.person {
    <circle class="arrival" cx="{@start}%" cy="{@y}" r="7"/>
  } else {
    <line
      class="bar"
      class.held={finding.is_held_by(stop.person)}
      x1="{@start}%"
      x2="{frame.x(stop.received + finding.wait_at(stop))}%"
      y1="{@y}"
      y2="{@y}"
    />
  }
}

view Arrow(frame: Frame, handover: Handover, is_on_route: Bool) {
  live from = frame.y(handover.sender)
  live to = frame.y(handover.recipient)
  live direction = if @to > @from { 1 } else { -1 }
  live tip = @to - 7 * @direction

  <svg class="arrow" class.on-route={is_on_route} x="{frame.x(handover.after)}%">
    <circle cx="0" cy="{@from}" r="2.5"/>
    <path d="M0 {@from}V{@tip}m-4 {-6 * @direction}l4 {6 * @direction}l4 {-6 * @direction}"/>
  </svg>
}

pub view TimelineKey() {
  <ul class="key" aria-label="Key to the timelines">
    <li><i class="waiting"></i>"Had it, before passing it on"</li>
    <li><i class="held"></i>"Never passed it on"</li>
    <li><i class="taken"></i>"On the route"</li>
    <li><i class="aside"></i>"Other messages"</li>
    <li><i class="over"></i>"After the drill"</li>
  </ul>
}
