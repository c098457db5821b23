// What each player did with the facts that came their way.
import fields
import extra/data_table
import ../../share/timing { stopwatch }
import ../../src/debrief { SentMessage }
import ../../src/playing_names { Participant }
import ../../src/tracing { Stop }
import ./findings { Finding }

// A fact counts at most once in each column, and never as both passed and held.
data PlayerRecord {
  id: Text,
  name: Text,
  post: Text,
  needed: Int = 0,
  passed: Int = 0,
  held: Int = 0,
  longest_wait: Duration? = none,
  sent: Int,
}

PlayerRecord is fields.Fields

spec fn stop_of(finding: Finding, person: Str) -> Stop? {
  finding.trace.stops.first_where(it => it.person == person)
}

spec fn needed_it(finding: Finding, person: Str) -> Bool {
  any need in finding.needs { need.delivery.need.person == person }
}

fn PlayerRecord.new(
  player: Participant,
  findings: [Finding],
  messages: [SentMessage],
) -> PlayerRecord {
  claim result.needed
    == findings.count(it => stop_of(it, player.id) is not none and needed_it(it, player.id))

  // Nobody is marked down for a fact that still had time, nor given credit for one that they held.
  claim result.held == findings.count(it => {
    had_time = it.needs.any(need => need.status is :open)
      and it.needs.all(need => need.status is not :overdue)
    stop_of(it, player.id) is not none and it.trace.holders.has(player.id) and not had_time
  })

  claim result.passed == findings.count(it => {
    stop_of(it, player.id)?.passed is not none
      and not it.trace.holders.has(player.id)
      and (it.needs.size > 1 or not needed_it(it, player.id))
  })

  sent = messages.count(message => message.sender == player.id)
  var record = PlayerRecord { id: player.id, name: player.name, post: player.post, sent }
  for finding in findings {
    stop = finding.trace.stops.first_where(it => it.person == player.id) else continue
    if finding.is_needed_by(player.id) { record.needed += 1 }
    if finding.is_held_by(player.id) {
      if not finding.was_time_left() { record.held += 1 }
    } else if finding.is_passed_on_at(stop) {
      record.passed += 1
      record.longest_wait = max(record.longest_wait else 0s, finding.wait_at(stop))
    }
  }

  record
}

pub view PlayerTable(players: [Participant], findings: [Finding], messages: [SentMessage]) {
  live columns = [
    data_table.column("name", "Player"),
    data_table.column("post", "Post"),
    data_table.column("needed", "Needed and got"),
    data_table.column("passed", "Passed on"),
    data_table.column("held", "Held"),
    data_table.column("longest_wait", "Slowest to pass on", numeric: true),
    data_table.column("sent", "Messages sent"),
  ]

  live records = players.map(player => PlayerRecord(player, findings, messages))
  live table = data_table.table(@records, record => record.id, @columns)

  <div class="card stack">
    <p class="muted">
      "Nobody was told where a fact had to go, so take a held fact as a question to ask: did they know who needed it?"
    </p>
    <data_table.Table table={@table} label="Players">
      view cell(record, field) {
        match field {
          "longest_wait" => "{record.longest_wait.map(wait => stopwatch(wait)) else "–"}"
          else => "{@table.cell_text(record, field)}"
        }
      }
    </data_table.Table>
    if @table.page_count > 1 { <data_table.Footer table={@table}/> }
  </div>
}
