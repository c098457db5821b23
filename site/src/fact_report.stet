// One fact's part of the debrief: each need's delay and route, and who held it.
import locale
import ../../share/timing { stopwatch, time_between }
import ../../src/debrief { SentMessage }
import ../../src/playing_names { Participant }
import ./findings { Carrier, Excuse, Finding, NeedFinding, verdict }
import ./player_parts { name_in }
import ./route { Route }
import ./timeline { OneNeedTimeline, SeveralNeedsTimeline }

pub view FactReport(
  finding: Finding,
  players: [Participant],
  messages: [SentMessage],
  started: Moment,
) {
  live plan = finding.trace.plan
  live released_at = stopwatch(time_between(started, finding.trace.released))
  live release = "Released to {name_in(players, @plan.first_recipient)} at {@released_at}."
  live carriers = finding.carriers(messages)

  <article class="card report outcome-{finding.status().name}" aria-label={@plan.headline}>
    <header>
      <h2>{@plan.headline}</h2>
      <span class="badge outcome">{verdict(finding.status())}</span>
    </header>
    if not @plan.detail.is_blank() { <p class="muted typed">{@plan.detail}</p> }
    if finding.needs is [need] {
      <OneNeed finding={finding} need={need} players={players} release={@release}/>
    } else {
      <SeveralNeeds finding={finding} players={players} release={@release}/>
    }
    <Carriers carriers={@carriers} players={players}/>
  </article>
}

// The report's badge is this need's, so the need has no heading of its own.
view OneNeed(finding: Finding, need: NeedFinding, players: [Participant], release: Str) {
  <p class="intent">"{release} " <WhoNeededIt need={need} players={players}/></p>
  <dl>
    <DelayAndRoute finding={finding} need={need} players={players}/>
    <Holders finding={finding} players={players}/>
  </dl>
  <OneNeedTimeline finding={finding} need={need} players={players}/>
}

view SeveralNeeds(finding: Finding, players: [Participant], release: Str) {
  <p class="intent">"{release} It was needed by {finding.needs.size} people."</p>
  for need in finding.needs key need.delivery.need.person {
    <div class="need outcome-{need.status.name}">
      <p>
        <span><WhoNeededIt need={need} players={players}/></span>
        " "
        <span class="badge outcome">{verdict(need.status)}</span>
      </p>
      <dl><DelayAndRoute finding={finding} need={need} players={players}/></dl>
    </div>
  }
  <dl class="shared"><Holders finding={finding} players={players}/></dl>
  <SeveralNeedsTimeline finding={finding} players={players}/>
}

view WhoNeededIt(need: NeedFinding, players: [Participant]) {
  live needer = players.first_where(player => player.id == need.delivery.need.person)
    else panic("a debrief is only asked for once its list of players is final")

  <b>"{@needer.name} ({@needer.post})"</b>
  " needed it within {stopwatch(need.allowance)}."
}

view DelayAndRoute(finding: Finding, need: NeedFinding, players: [Participant]) {
  <div class="delay"><dt>"Delay"</dt><dd><Delay need={need} length={finding.length}/></dd></div>
  <div class="way">
    <dt>"Route"</dt>
    <dd>
      if need.delivery.delay is none {
        <Spread finding={finding} players={players}/>
      } else {
        <Route legs={need.delivery.route} players={players}/>
      }
    </dd>
  </div>
}

view Delay(need: NeedFinding, length: Duration) {
  if need.delivery.delay is some(delay) {
    margin = stopwatch((need.allowance - delay).abs())
    <strong>{stopwatch(delay)}</strong>
    if need.status is :late { " {margin} over" } else { " {margin} to spare" }
  } else {
    "Hadn't arrived when the drill ended, {stopwatch(length)} after its release"
    if need.status is :open { ", with {stopwatch(need.allowance - length)} left" }
  }
}

// A need that wasn't met has no route, so this says how far the fact got.
view Spread(finding: Finding, players: [Participant]) {
  live names = finding.trace.stops.map(stop => name_in(players, stop.person))

  if @names.size == 1 {
    "It never left {@names[0]}."
  } else {
    "From {@names[0]} it reached {locale.list(@names[1..])}, and no further."
  }
}

view Holders(finding: Finding, players: [Participant]) {
  live holders = finding.holders()
  live missed = finding.missed().map(person => name_in(players, person))

  <div class="holders">
    <dt>"Held without passing it along"</dt>
    <dd>
      if @holders.is_empty() {
        if @missed.is_empty() {
          "Nobody"
        } else {
          "Everyone who had it passed it on, but never to {locale.list(@missed, list_type: :disjunction)}."
        }
      }
      <ul>
        for holder in @holders {
          <li>
            <b>{name_in(players, holder.person)}</b>
            " for {stopwatch(holder.held_for)}"
            if holder.needed_it { <small class="muted">" (needed it too)"</small> }
            if holder.excuse is some(excuse) {
              <small class="muted">" ({excuse_text(excuse)})"</small>
            }
          </li>
        }
      </ul>
    </dd>
  </div>
}

table excuse_text(excuse: Excuse) -> Str {
  :already_arrived => "it had already arrived"
  :time_was_left   => "time was left"
}

view Carriers(carriers: [Carrier], players: [Participant]) {
  if not carriers.is_empty() {
    <details>
      <summary>"Messages that carried it ({carriers.size})"</summary>
      <ol class="carriers">
        for i, carrier in carriers key i {
          message = carrier.message
          <li>
            <span class="muted">{stopwatch(carrier.after)}</span>
            <div>
              <b>"{name_in(players, message.sender)} to {name_in(players, message.recipient)}"</b>
              if carrier.already_knew { <span class="muted">", who already knew"</span> }
              <p class="typed">{message.text}</p>
            </div>
          </li>
        }
      </ol>
    </details>
  }
}
