// Draws a fact's journey. Each person has a lane, time runs to the right, and each message is an
// arrow from one lane to another. Across is in percent, so that the words keep their size on a
// phone.
import ../../share/timing { stopwatch }
import ../../src/playing_names { Participant }
import ../../src/tracing { Handover, Stop }
import ./findings { Finding, NeedFinding }
import ./player_parts { name_in }

// In pixels. timeline.css has these too.
const lane_height = 32
const margin = 22

const tick_steps: [Duration] = [5s, 10s, 30s, 1m, 2m, 5m, 10m, 30m, 1h, 3h, 6h]

// Who has each lane, and how much time the drawing covers.
data Frame { lanes: List<Text>, span: Duration }

fn Frame.new(finding: Finding) -> Frame {
  var lanes = finding.trace.stops.map(stop => stop.person)
  for delivery in finding.trace.deliveries { lanes.push_unique(delivery.need.person) }
  last_message = finding.trace.handovers.map(it => it.after).max() else 0s
  Frame {
    lanes,
    span: last_to_fit(finding.needs.map(need => need.allowance), last_message) * 5 / 4,
  }
}

// The latest time that sets the scale. A far longer allowance would squeeze the arrows together.
fn last_to_fit(allowances: [Duration], last_message: Duration) -> Duration {
  require last_message >= 0s

  claim result == last_message
    or (allowances.has(result) and is_near(result, allowances, last_message))
  claim every it in allowances {
    if is_near(it, allowances, last_message) { it <= result }
  }

  // No message is cut off, and some due mark always shows.
  claim last_message <= result and any allowance in allowances { allowance <= result }

  shortest = allowances.min() else panic("a fact has a need")
  base = max(shortest, last_message)
  max(base, allowances.filter(it => it <= base * 3).max() else base)
}

// Within three times the last message, or three times the shortest allowance.
spec fn is_near(due: Duration, allowances: [Duration], last_message: Duration) -> Bool {
  due <= last_message * 3 or every other in allowances { due <= other * 3 }
}

test last_to_fit {
  [1m, 2m, 2m, 3m, 5m, 30m], 230s => 5m
  [1m, 2m, 6m], 2m                => 6m
  [1m, 2m, 6m], 119s              => 2m
  [30m], 30s                      => 30m
  [3m, 30m, 1m], 0s               => 3m
  [1m, 3m, 9m], 0s                => 3m
  [1m, 30m], 4m                   => 4m
}

fn Frame.x(self, time: Duration) -> F64 { F64(min(time, @span) * 1_000 / @span) / 10.0 }

fn Frame.y(self, person: Str) -> Int {
  lane = @lanes.find(person) else panic("everyone who knew the fact has a lane")
  margin + lane * lane_height + lane_height / 2
}

fn Frame.bottom(self) -> Int { margin + @lanes.size * lane_height }

fn Frame.ticks(self) -> List<Duration> {
  step = tick_steps.first_where(it => @span / it < 5) else (@span / 4).round_up(1h)
  List.filled_by(@span / step + 1, i => step * i).filter(time => @x(time) < 95.0)
}

// The due mark crosses every lane, with its time above. An only need is never past the edge.
pub view OneNeedTimeline(finding: Finding, need: NeedFinding, players: [Participant]) {
  live frame = Frame(finding)
  live x = @frame.x(need.allowance)

  <figure class="timeline">
    <Lanes frame={@frame} finding={finding} players={players} has_due_times={false}/>
    <Drawing frame={@frame} finding={finding}>
      <line class="deadline" x1="{@x}%" x2="{@x}%" y1="{margin - 4}" y2="{@frame.bottom()}"/>
      <text class="due" x="{@x}%" y="{margin - 9}">"Due {stopwatch(need.allowance)}"</text>
    </Drawing>
  </figure>
}

// Several times along the top would run together on a phone. So each due mark keeps to its own
// lane, and its time is under that person's name.
pub view SeveralNeedsTimeline(finding: Finding, players: [Participant]) {
  live frame = Frame(finding)

  <figure class="timeline">
    <Lanes frame={@frame} finding={finding} players={players} has_due_times={true}/>
    <Drawing frame={@frame} finding={finding}>
      for need in finding.needs key need.delivery.need.person {
        (x, y) = (@frame.x(need.allowance), @frame.y(need.delivery.need.person))
        if need.allowance > @frame.span {
          <svg class="due-later" x="100%" y="{y}"><LaterArrow/></svg>
        } else {
          <line class="deadline own" x1="{x}%" x2="{x}%" y1="{y - 13}" y2="{y + 13}"/>
        }
      }
    </Drawing>
  </figure>
}

view Lanes(frame: Frame, finding: Finding, players: [Participant], has_due_times: Bool) {
  <ol class="lanes">
    for person in frame.lanes {
      if finding.need_of(person) is some(need) {
        <li class="needs outcome-{need.status.name}">
          <span>{name_in(players, person)}</span>
          if has_due_times {
            " "
            <small>"Due {stopwatch(need.allowance)}"</small>
          }
        </li>
      } else {
        <li><span>{name_in(players, person)}</span></li>
      }
    }
  </ol>
}

// `children` draws the due marks, which go over the bars and under the arrows.
view Drawing(frame: Frame, finding: Finding, children: view()) {
  live legs = finding.trace.deliveries.flat_map(delivery => delivery.route)

  <svg
    height="{frame.bottom() + margin}"
    role="img"
    aria-label="A timeline of the messages that are listed below"
  >
    for need in finding.needs key need.delivery.need.person {
      <rect
        class="goal outcome-{need.status.name}"
        x="0"
        y="{frame.y(need.delivery.need.person) - lane_height / 2 + 1}"
        width="100%"
        height="{lane_height - 2}"
      />
    }
    <Axis frame={frame} finding={finding}/>
    for stop in finding.trace.stops { <Bar frame={frame} finding={finding} stop={stop}/> }
    children()
    for i, handover in finding.trace.handovers key i {
      <Arrow frame={frame} handover={handover} is_on_route={@legs.has(handover)}/>
    }
  </svg>
}

view Axis(frame: Frame, finding: Finding) {
  for i, time in frame.ticks() key i {
    <line
      class="tick"
      x1="{frame.x(time)}%"
      x2="{frame.x(time)}%"
      y1="{margin}"
      y2="{frame.bottom()}"
    />
    <text class="time" x="{frame.x(time)}%" y="{frame.bottom() + 16}">{stopwatch(time)}</text>
  }
  if finding.length < frame.span {
    <rect
      class="over"
      x="{frame.x(finding.length)}%"
      y="{margin}"
      width="{100.0 - frame.x(finding.length)}%"
      height="{frame.bottom() - margin}"
    />
  }
}

// It ends just left of the origin.
view LaterArrow() { <path d="M-16 0h13m-5 -5l5 5l-5 5"/> }

// A bar lasts until its person passed the fact along. A dot is where it reached one who needed it.
view Bar(frame: Frame, finding: Finding, stop: Stop) {
  live start = frame.x(stop.received)
  live y = frame.y(stop.person)

  if finding.is_held_by(stop.person) or finding.is_passed_on_at(stop) {
    <line
      class="bar"
      class.held={finding.is_held_by(stop.person)}
      x1="{@start}%"
      x2="{frame.x(stop.received + finding.wait_at(stop))}%"
      y1="{@y}"
      y2="{@y}"
    />
  }
  if finding.need_of(stop.person) is some(need) {
    <circle class="arrival outcome-{need.status.name}" cx="{@start}%" cy="{@y}" r="7"/>
  }
}

view Arrow(frame: Frame, handover: Handover, is_on_route: Bool) {
  live from = frame.y(handover.sender)
  live to = frame.y(handover.recipient)
  live direction = if @to > @from { 1 } else { -1 }
  live tip = @to - 7 * @direction

  <svg class="arrow" class.on-route={is_on_route} x="{frame.x(handover.after)}%">
    <circle cx="0" cy="{@from}" r="2.5"/>
    <path d="M0 {@from}V{@tip}m-4 {-6 * @direction}l4 {6 * @direction}l4 {-6 * @direction}"/>
  </svg>
}

pub view TimelineKey() {
  <ul class="key" aria-label="Key to the timelines">
    <li><i class="waiting"></i>"Had it, before passing it on"</li>
    <li><i class="held"></i>"Never passed it on"</li>
    <li><i class="taken"></i>"On a route"</li>
    <li><i class="aside"></i>"Other messages"</li>
    <li><i class="deadline"></i>"Due"</li>
    <li>
      <svg class="due-later" viewBox="-18 -8 18 16" width="18" height="16" aria-hidden="true">
        <LaterArrow/>
      </svg>
      "Due later than the timeline shows"
    </li>
    <li><i class="over"></i>"After the drill"</li>
  </ul>
}
