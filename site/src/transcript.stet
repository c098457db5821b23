// Every message of a drill, to search and filter.
import fields
import extra/data_table { DataTable }
import ../../share/timing { stopwatch, time_between }
import ../../src/debrief { Debrief }
import ../../src/playing_names { Participant }
import ./player_parts { name_in }

data Entry { position: Int, time: Duration, from: Text, to: Text, text: Text, facts: Text }

Entry is fields.Fields

fn entries_of(results: Debrief, players: [Participant], started: Moment) -> List<Entry> {
  List.filled_by(results.messages.size, position => {
    message = results.messages[position]
    carried = results.traces.filter(trace => message.facts.has(trace.number))
    Entry {
      position,
      time: time_between(started, message.sent),
      from: name_in(players, message.sender),
      to: name_in(players, message.recipient),
      text: message.text,
      facts: carried.map(trace => trace.plan.headline).join("\n"),
    }
  })
}

pub view Transcript(results: Debrief, players: [Participant], started: Moment) {
  live columns = [
    data_table.column("time", "Time"),
    data_table.column("from", "From", filter: true),
    data_table.column("to", "To", filter: true),
    data_table.column("text", "Message", sortable: false, cell_class: "wrap"),
    data_table.column("facts", "Facts ticked", sortable: false, cell_class: "wrap"),
  ]

  live entries = entries_of(results, players, started)
  live table = data_table.table(@entries, entry => "{entry.position}", @columns)

  <div class="card">
    <DataTable table={@table} label="Messages" empty="Nobody sent a message.">
      view cell(entry, field) {
        match field {
          "time" => "{stopwatch(entry.time)}"
          "text" => <span class="typed">{entry.text}</span>
          "facts" => <b class="typed">{entry.facts}</b>
          else => "{@table.cell_text(entry, field)}"
        }
      }
    </DataTable>
  </div>
}
