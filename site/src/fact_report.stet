// One fact's part of the debrief: each need's delay and route, and who held it.
import locale
import ../../share/timing { clocked, stopwatch, time_between }
import ../../src/debrief { SentMessage }
import ../../src/playing_names { Participant }
import ../../src/tracing { Trace }
import ./findings { Finding, NeedFinding, verdict }
import ./player_parts { name_in }
import ./route { Route }
import ./timeline { Timeline }

pub view FactReport(
  finding: Finding,
  players: [Participant],
  messages: [SentMessage],
  started: Moment,
) {
  live trace = finding.trace

  <article class="card report outcome-{finding.status().name}" aria-label={@trace.plan.headline}>
    <header>
      <h2>{@trace.plan.headline}</h2>
      <span class="badge outcome">{verdict(finding.status())}</span>
    </header>
    if not @trace.plan.detail.is_blank() { <p class="muted typed">{@trace.plan.detail}</p> }
    <p class="intent">
      "Released to {name_in(players, @trace.plan.first_recipient)} at {stopwatch(time_between(started, @trace.released))}. "
      if finding.needs is [need] {
        <WhoNeededIt need={need} players={players}/>
      } else {
        "It was needed by {finding.needs.size} people."
      }
    </p>
    if finding.needs is [need] {
      <dl>
        <DelayAndRoute finding={finding} need={need} players={players}/>
        <Holders finding={finding} players={players}/>
      </dl>
    } else {
      for need in finding.needs key need.delivery.need.person {
        <div class="need outcome-{need.status.name}">
          <p>
            <span><WhoNeededIt need={need} players={players}/></span>
            " "
            <span class="badge outcome">{verdict(need.status)}</span>
          </p>
          <dl><DelayAndRoute finding={finding} need={need} players={players}/></dl>
        </div>
      }
      <dl class="shared"><Holders finding={finding} players={players}/></dl>
    }
    <Timeline finding={finding} players={players}/>
    <Carriers trace={@trace} players={players} messages={messages}/>
  </article>
}

view WhoNeededIt(need: NeedFinding, players: [Participant]) {
  live needer = players.first_where(player => player.id == need.delivery.need.person)
    else panic("a debrief is only asked for once its list of players is final")

  <b>"{@needer.name} ({@needer.post})"</b>
  " needed it within {stopwatch(need.allowance)}."
}

view DelayAndRoute(finding: Finding, need: NeedFinding, players: [Participant]) {
  <div class="delay"><dt>"Delay"</dt><dd><Delay need={need} length={finding.length}/></dd></div>
  <div class="way">
    <dt>"Route"</dt>
    <dd>
      if need.delivery.delay is none {
        <Spread finding={finding} players={players}/>
      } else {
        <Route legs={need.delivery.route} players={players}/>
      }
    </dd>
  </div>
}

view Delay(need: NeedFinding, length: Duration) {
  if need.delivery.delay is some(delay) {
    margin = stopwatch((need.allowance - delay).abs())
    <strong>{stopwatch(delay)}</strong>
    if need.status is :late { " {margin} over" } else { " {margin} to spare" }
  } else {
    "Hadn't arrived when the drill ended, {stopwatch(length)} after its release"
    if need.status is :open { ", with {stopwatch(need.allowance - length)} left" }
  }
}

// A need that wasn't met has no route, so this says how far the fact got.
view Spread(finding: Finding, players: [Participant]) {
  live names = finding.trace.stops.map(stop => name_in(players, stop.person))

  if @names.size == 1 {
    "It never left {@names[0]}."
  } else {
    "From {@names[0]} it reached {locale.list(@names[1..])}, and no further."
  }
}

view Holders(finding: Finding, players: [Participant]) {
  live missed = finding.trace.deliveries
    .filter(it => it.delay is none)
    .map(it => name_in(players, it.need.person))

  // The stops are in the order that people heard, which their times can't tell within a second.
  live last_arrival = finding.trace.stops.find_last_where(it => finding.is_needed_by(it.person))

  <div class="holders">
    <dt>"Held without passing it along"</dt>
    <dd>
      if finding.trace.holders.is_empty() {
        if @missed.is_empty() {
          "Nobody"
        } else {
          "Everyone who had it passed it on, but never to {locale.list(@missed, list_type: :disjunction)}."
        }
      }
      <ul>
        for position, stop in finding.trace.stops if finding.is_held_by(stop.person) {
          <li>
            <b>{name_in(players, stop.person)}</b>
            " for {stopwatch(finding.wait_at(stop))}"
            if finding.is_needed_by(stop.person) { <small class="muted">" (needed it too)"</small> }
            if @missed.is_empty() and @last_arrival is some(arrived) and position > arrived {
              <small class="muted">" (it had already arrived)"</small>
            } else if finding.was_time_left() {
              <small class="muted">" (time was left)"</small>
            }
          </li>
        }
      </ul>
    </dd>
  </div>
}

// The messages on which the fact was ticked, with their words.
view Carriers(trace: Trace, players: [Participant], messages: [SentMessage]) {
  live carriers = messages.filter(message => message.facts.has(trace.number))

  if not @carriers.is_empty() {
    <details>
      <summary>"Messages that carried it ({@carriers.size})"</summary>
      <ol class="carriers">
        for i, message in @carriers key i {
          already_knew = message.recipient == trace.plan.first_recipient
            or @carriers[..i].any(earlier => earlier.recipient == message.recipient)
          <li>
            <span class="muted">{stopwatch(clocked(trace.released, message.sent))}</span>
            <div>
              <b>"{name_in(players, message.sender)} to {name_in(players, message.recipient)}"</b>
              if already_knew { <span class="muted">", who already knew"</span> }
              <p class="typed">{message.text}</p>
            </div>
          </li>
        }
      </ol>
    </details>
  }
}
