// What each player did with the facts that came their way.
import fields
import extra/data_table
import ../../share/timing { stopwatch }
import ../../src/debrief { SentMessage }
import ../../src/players { Participant }
import ./findings { Finding }

// Each fact that a player knew is counted once, as needed, passed or held, unless it was cut short
// in their hands.
data PlayerRecord {
  id: Text,
  name: Text,
  post: Text,
  needed: Int = 0,
  passed: Int = 0,
  held: Int = 0,
  longest_wait: Duration? = none,
  sent: Int,
}

PlayerRecord is fields.Fields

spec fn had_to_pass(finding: Finding, person: Str) -> Bool {
  finding.trace.stops.any(it => it.person == person)
    and finding.trace.deliveries[0].need.person != person
}

fn PlayerRecord.new(
  player: Participant,
  findings: [Finding],
  messages: [SentMessage],
) -> PlayerRecord {
  // Nobody is marked down for a fact that still had time, nor given credit for one that they held.
  claim result.held == findings.count(
    it => had_to_pass(it, player.id) and it.is_held_by(player.id) and not it.was_time_left()
  )
  claim result.passed
    == findings.count(it => had_to_pass(it, player.id) and not it.is_held_by(player.id))

  sent = messages.count(message => message.sender == player.id)
  var record = PlayerRecord { id: player.id, name: player.name, post: player.post, sent }
  for finding in findings {
    stop = finding.trace.stops.first_where(it => it.person == player.id) else continue
    if finding.trace.deliveries[0].need.person == player.id {
      record.needed += 1
    } else if finding.is_held_by(player.id) {
      if not finding.was_time_left() { record.held += 1 }
    } else {
      record.passed += 1
      record.longest_wait = max(record.longest_wait else 0s, finding.wait_at(stop))
    }
  }

  record
}

pub view PlayerTable(players: [Participant], findings: [Finding], messages: [SentMessage]) {
  live columns = [
    data_table.column("name", "Player"),
    data_table.column("post", "Post"),
    data_table.column("needed", "Needed and got"),
    data_table.column("passed", "Passed on"),
    data_table.column("held", "Held"),
    data_table.column("longest_wait", "Slowest to pass on", numeric: true),
    data_table.column("sent", "Messages sent"),
  ]

  live records = players.map(player => PlayerRecord(player, findings, messages))
  live table = data_table.table(@records, record => record.id, @columns)

  <div class="card stack">
    <p class="muted">
      "Nobody was told where a fact had to go, so take a held fact as a question to ask: did they know who needed it?"
    </p>
    <data_table.Table table={@table} label="Players">
      view cell(record, field) {
        match field {
          "longest_wait" => "{record.longest_wait.map(wait => stopwatch(wait)) else "–"}"
          else => "{@table.cell_text(record, field)}"
        }
      }
    </data_table.Table>
    if @table.page_count > 1 { <data_table.Footer table={@table}/> }
  </div>
}
