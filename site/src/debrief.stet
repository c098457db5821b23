// What everyone in a drill sees once it has ended.
import drafts
import icons { Icon }
import locale
import router
import widgets/tabs
import widgets/toasts
import ../../share/timing { run_time, stopwatch }
import ../../src/account
import ../../src/debrief { Debrief }
import ../../src/drills { Overview }
import ../../src/rerun
import ./fact_report { FactReport }
import ./findings { Finding }
import ./lessons { Lessons }
import ./player_table { PlayerTable }
import ./timeline { TimelineKey }
import ./transcript { Transcript }

pub table Part | label: Str {
  facts        | "Facts"
  players      | "Players"
  messages     | "Messages"
  lessons      | "Lessons"
}

pub view DebriefRoom(drill: Overview, started: Moment, ended: Moment, edit part: Part) {
  live debrief = Server.debrief.get(drill.id)
  live is_controller = Server.account.is_controller()

  <main class="flow">
    <header>
      <hgroup>
        <h1>"Debrief: {drill.details.title}"</h1>
        <p>
          "{locale.date_time(started)} · Ran for {stopwatch(run_time(started, ended))} · Controlled by {drill.controller}"
        </p>
      </hgroup>
      if drill.me is none and @is_controller == true { <RepeatButton id={drill.id}/> }
    </header>
    if @debrief is some(results) {
      findings = results.traces.map(trace => Finding(trace, ended))
      <Totals findings={findings} message_count={results.messages.size}/>
      <tabs.Tabs
        id="debrief"
        aria-label="Debrief"
        items={Part.all}
        selected={@part}
        on.select={@part = value}
      >
        view label(it) { {it.label} }
      </tabs.Tabs>
      <tabs.Panel id="debrief">
        match @part {
          :facts => <FactReports
            drill={drill}
            results={results}
            findings={findings}
            started={started}
          />
          :players => <PlayerTable
            players={drill.players}
            findings={findings}
            messages={results.messages}
          />
          :messages => <Transcript results={results} players={drill.players} started={started}/>
          :lessons => <Lessons drill_id={drill.id}/>
        }
      </tabs.Panel>
      // Such as a message that the end of the drill cut off.
      <drafts.UnsavedDrafts/>
    }
  </main>
}

view RepeatButton(id: Str) {
  <button
    on.click={
      new_id = await Server.rerun.create(id)
      toasts.show(
        "Here's a copy. These players now know who needed each fact, so change a few.",
        duration: 10s,
      )
      router.push("/drills/{new_id}")
    }
  >
    <Icon name={icons.copy_plus}/>
    "Run it again"
  </button>
}

view Totals(findings: [Finding], message_count: Int) {
  live needs = findings.flat_map(finding => finding.needs)
  live cut_short = @needs.count(it => it.status is :open)
  live slowest = @needs.filter_map(it => it.delivery.delay).max()

  <div class="card stack totals">
    <dl class="stats">
      <div class="outcome-on_time">
        <dt>"On time"</dt>
        <dd>"{@needs.count(it => it.status is :on_time)} of {@needs.size - @cut_short}"</dd>
        if @cut_short > 0 { <dd>"Not counting {@cut_short} cut short"</dd> }
      </div>
      <div class="outcome-late">
        <dt>"Late"</dt>
        <dd>"{@needs.count(it => it.status is :late)}"</dd>
      </div>
      <div class="outcome-overdue">
        <dt>"Never arrived"</dt>
        <dd>"{@needs.count(it => it.status is :overdue)}"</dd>
      </div>
      <div><dt>"Longest delay"</dt><dd>{@slowest.map(delay => stopwatch(delay)) else "–"}</dd></div>
      <div><dt>"Messages"</dt><dd>"{message_count}"</dd></div>
    </dl>
    <small class="muted">"The totals count needs: one for each person who needed a fact."</small>
  </div>
}

view FactReports(drill: Overview, results: Debrief, findings: [Finding], started: Moment) {
  <div class="stack">
    if findings.is_empty() {
      <p class="empty">"The drill ended before any fact was released."</p>
    } else {
      <TimelineKey/>
    }
    for finding in findings key finding.trace.number {
      <FactReport
        finding={finding}
        players={drill.players}
        messages={results.messages}
        started={started}
      />
    }
    if not results.unreleased.is_empty() {
      <section class="card stack unreleased">
        <h2>"Prepared, but never released"</h2>
        <ul>
          for fact in results.unreleased { <li>{fact.headline}</li> }
        </ul>
      </section>
    }
  </div>
}
