import calls { Edit }
import test_tabs { BrowserTab, becomes_true, css }
import server/scenarios
import ./account { UserName }
import ./drills
import ./main { play }
import ./players
import ./state { Player }
import ./team { gather, plan, under_way }

with scenarios

test "a new name shows in the drills that haven't started, and a new post in any" {
  play(() => {
    team = under_way()
    cora = team.cora.client
    again = team.run_again()
    team.ana.rename("Anna")
    _ = cora.send(
      Server.players.set_post(team.drill, team.ana.id, Edit.of("Field technician", "Lead"))
    )
    expect cora.send(Server.drills.overview(team.drill)).players[0]
      == Participant { id: team.ana.id, name: "Ana", post: "Lead" }
    expect cora.send(Server.drills.overview(again.drill)).players[0].name == "Anna"
  })
}

test "a name that differs from another only in its white space is numbered, on every screen"
    with test_tabs {
  set_time_limit(2m)
  play(() => {
    team = gather()
    spaced = each("Ana  Lee", "Ana\u{a0}Lee", "Ana\tLee")
    team.ana.rename("Ana Lee")
    team.bo.rename(spaced)
    team.cy.rename("AnaLee")
    desk = team.cora.open(team)
    names: List<Text> = ["Ana Lee", "Ana Lee (2)", "AnaLee"]
    expect as_read(desk, ".roster b") == names

    for holder in [copy team.ana, copy team.bo] { _ = team.prepare(plan("Down", holder, team.cy)) }
    team.start()
    for number in [1, 2] { team.release(number) }
    expect as_read(team.cy.open(team), ".colleagues b") == names[..2]
    team.end()
    expect becomes_true(2s, () => as_read(desk, ".holders b").sorted() == names[..2])
  })
}

fn as_read(tab: BrowserTab, selector: Str) -> List<Text> {
  tab.texts(css(selector)).map(text => text.replace("\u{a0}", " "))
}

// These clash by their case, by their spaces, or with a name that has been numbered.
const awkward_names: List<Text> = [
  "Ana", "ana", " Ana ", "Ana (2)", "Ana (3)", "Bo", "Ana Lee", "AnaLee", "Ana Lee (2)",
]

// Unicode's White_Space.
const blanks = " \t\n\u{b}\u{c}\r\u{85}\u{a0}\u{1680}\u{2000}\u{2001}\u{2002}\u{2003}\u{2004}\u{2005}\u{2006}\u{2007}\u{2008}\u{2009}\u{200a}\u{2028}\u{2029}\u{202f}\u{205f}\u{3000}"

// What a reader makes of a name. This mustn't share the code's way of comparing them.
fn as_seen(name: Str) -> Text {
  var plain = ""
  for c in name.chars {
    plain.push_char(if blanks.contains("{c}") { ' ' } else { c })
  }

  plain.lower_ascii().words().list().join(" ")
}

// Has a run of these blanks in place of each space.
fn spelled(choice: u8, gap: [u8]) -> UserName {
  all = blanks.chars.list()
  run = if gap.is_empty() {
    " "
  } else {
    gap[..min(gap.size, 3)].map(it => "{all[Int(it) % all.size]}").join("")
  }

  awkward_names[Int(choice) % awkward_names.size].replace(" ", run)
}

// Each step adds a player, and says whether the drill has started by then.
test "no two players in a drill have the same name, and only a clash changes one" (
  steps: List<(u8, u8, List<u8>, Bool)>,
) {
  var db = State {}, saved = List<Participant>()
  for (person, choice, gap, is_running) in steps {
    id = "{person}"
    if db.names.has(id) { continue }
    db.names.put(id, spelled(choice, gap))
    db.players.put(("d", id), Player { post: "Analyst" })
    if is_running { save_names(edit db, "d") }

    shown = roster(db, "d")
    keys = Set.of(shown.map(it => as_seen(it.name)))
    expect shown.size == db.players.size() and keys.size == shown.size
    expect saved.all(it => shown.has(it))
    for player in shown {
      own = account.name_of(db, player.id)
      expect unicode.trim(player.name).starts_with(unicode.trim(own)) and keys.has(as_seen(own))
    }

    if is_running { saved = shown }
  }
}

test "clashing names that were fixed by an earlier version stay, and a latecomer's is numbered" {
  var db = State {}
  db.players.put(("d", "1"), Player { post: "Analyst", name: "Ana  Lee" })
  db.players.put(("d", "2"), Player { post: "Analyst", name: "Ana\tLee" })
  db.players.put(("d", "3"), Player { post: "Analyst" })
  db.names.put("3", "Ana Lee")
  save_names(edit db, "d")
  expect roster(db, "d").map(it => it.name) == ["Ana  Lee", "Ana\tLee", "Ana Lee (2)"]
}
