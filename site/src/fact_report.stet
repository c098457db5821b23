// One fact's part of the debrief: its delay, its route, and who held it.
import locale
import ../../share/timing { clocked, stopwatch, time_between }
import ../../src/debrief { SentMessage }
import ../../src/players { Participant }
import ../../src/tracing { Trace }
import ./findings { Finding, verdict }
import ./player_parts { name_in }
import ./route { Route }
import ./timeline { Timeline }

pub view FactReport(
  finding: Finding,
  players: [Participant],
  messages: [SentMessage],
  started: Moment,
) {
  live trace = finding.trace
  live needer = players.first_where(player => player.id == @trace.deliveries[0].need.person)
    else panic("a debrief is only asked for once its list of players is final")

  <article class="card report outcome-{finding.status.name}" aria-label={@trace.plan.headline}>
    <header>
      <h2>{@trace.plan.headline}</h2>
      <span class="badge outcome">{verdict(finding.status)}</span>
    </header>
    if not @trace.plan.detail.is_blank() { <p class="muted typed">{@trace.plan.detail}</p> }
    <p class="intent">
      "Released to {name_in(players, @trace.plan.first_recipient)} at {stopwatch(time_between(started, @trace.released))}. "
      <b>"{@needer.name} ({@needer.post})"</b>
      " needed it within {stopwatch(finding.allowance)}."
    </p>
    <dl>
      <div class="delay"><dt>"Delay"</dt><dd><Delay finding={finding}/></dd></div>
      <div class="way">
        <dt>"Route"</dt>
        <dd>
          if @trace.deliveries[0].delay is none {
            <Spread finding={finding} players={players}/>
          } else {
            <Route legs={@trace.deliveries[0].route} players={players}/>
          }
        </dd>
      </div>
      <div class="holders">
        <dt>"Held without passing it along"</dt>
        <dd><Holders finding={finding} players={players}/></dd>
      </div>
    </dl>
    <Timeline finding={finding} players={players}/>
    <Carriers trace={@trace} players={players} messages={messages}/>
  </article>
}

view Delay(finding: Finding) {
  if finding.trace.deliveries[0].delay is some(delay) {
    margin = stopwatch((finding.allowance - delay).abs())
    <strong>{stopwatch(delay)}</strong>
    if finding.status is :late { " {margin} over" } else { " {margin} to spare" }
  } else {
    "Hadn't arrived when the drill ended, {stopwatch(finding.length)} after its release"
    if finding.status is :open {
      ", with {stopwatch(finding.allowance - finding.length)} left"
    }
  }
}

// A fact that didn't arrive has no one route, so this says how far it got.
view Spread(finding: Finding, players: [Participant]) {
  live names = finding.trace.stops.map(stop => name_in(players, stop.person))

  if @names.size == 1 {
    "It never left {@names[0]}."
  } else {
    "From {@names[0]} it reached {locale.list(@names[1..])}, and no further."
  }
}

view Holders(finding: Finding, players: [Participant]) {
  // The stops are in the order that people heard, which their times can't tell within a second.
  live arrival =
    finding.trace.stops.find_where(it => it.person == finding.trace.deliveries[0].need.person)

  if finding.trace.holders.is_empty() {
    if finding.trace.deliveries[0].delay is none {
      "Everyone who had it passed it on, but never to {name_in(players, finding.trace.deliveries[0].need.person)}."
    } else {
      "Nobody"
    }
  }
  <ul>
    for position, stop in finding.trace.stops if finding.is_held_by(stop.person) {
      <li>
        <b>{name_in(players, stop.person)}</b>
        " for {stopwatch(finding.wait_at(stop))}"
        if @arrival is some(arrived) and position > arrived {
          <small class="muted">" (it had already arrived)"</small>
        } else if finding.status is :open {
          <small class="muted">" (time was left)"</small>
        }
      </li>
    }
  </ul>
}

// The messages on which the fact was ticked, with their words.
view Carriers(trace: Trace, players: [Participant], messages: [SentMessage]) {
  live carriers = messages.filter(message => message.facts.has(trace.number))

  if not @carriers.is_empty() {
    <details>
      <summary>"Messages that carried it ({@carriers.size})"</summary>
      <ol class="carriers">
        for i, message in @carriers key i {
          already_knew = message.recipient == trace.plan.first_recipient
            or @carriers[..i].any(earlier => earlier.recipient == message.recipient)
          <li>
            <span class="muted">{stopwatch(clocked(trace.released, message.sent))}</span>
            <div>
              <b>"{name_in(players, message.sender)} to {name_in(players, message.recipient)}"</b>
              if already_knew { <span class="muted">", who already knew"</span> }
              <p class="typed">{message.text}</p>
            </div>
          </li>
        }
      </ol>
    </details>
  }
}
