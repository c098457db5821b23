import calls { Seen }
import test_tabs { BrowserTab, becomes_true, css }
import server/scenarios
import ./account { UserName }
import ./facts { PreparedFact }
import ./main { play }
import ./team { admin, gather, hire, plan, under_way }
import ./drills

with scenarios

test "a controller adds a player, changes their post and removes them" with test_tabs {
  play(() => {
    (team, dee) = (gather(), hire("Dee"))
    (desk, home) = (team.cora.open(team), dee.client.open_tab("/"))
    desk.type("Person", "Dee (dee@example.com)")
    desk.type("Post", "Network engineer")
    desk.click("Add player")
    expect desk.texts(css(".roster .who")) == [
      "Ana Field technician",
      "Bo Duty seismologist",
      "Cy Press officer",
      "Dee Network engineer",
    ]

    desk.click("Change Dee's post")
    desk.type("New post", "Shift lead")
    desk.click("Save")
    expect becomes_true(2s, () => home.is_visible("Your post: Shift lead · Controller: Cora"))

    desk.click("Remove Dee")
    desk.click("Remove")
    expect becomes_true(2s, () => home.is_visible("You aren't in a drill yet"))
    expect dee.client.send(Server.drills.overview(team.drill)) fails e and e.kind is :not_found
  })
}

test "a controller can't add themselves, someone twice, or someone who can't sign in" {
  play(() => {
    (team, leaver) = (gather(), hire("Dee"))
    admin().disable(leaver)
    expect team.seat(team.cora, "Lead") fails e and e.message.contains("you can't play")
    expect team.seat(team.ana, "Lead") fails e and e.message == "They're already playing."
    expect team.seat(leaver, "Lead") fails e and e.message.contains("can't sign in")
    expect team.cora.client.send(Server.players.add(team.drill, "nobody", "Lead")) fails e
      and e.kind is :invalid
    expect team.cora.client.send(Server.players.candidates(team.drill)).map(it => it.name)
      == ["Admin"]
  })
}

test "a player can't change the roster, even if they control other drills" {
  play(() => {
    (team, dev) = (gather(), hire("Dev", :controller))
    team.seat(dev, "Shift lead")
    adding = Server.players.add(team.drill, hire("Dee").id, "Lead")
    renaming = Server.players.set_post(team.drill, dev.id, Edit.of("Shift lead", "Director"))
    expect dev.client.send(adding) fails e and e.kind is :forbidden
    expect dev.client.send(renaming) fails e and e.kind is :forbidden
    expect dev.client.send(Server.players.remove(team.drill, team.ana.id)) fails e
      and e.kind is :forbidden
  })
}

test "a new name shows in the drills that haven't started, and a new post in any" {
  play(() => {
    team = under_way()
    cora = team.cora.client
    again = team.run_again()
    team.ana.rename("Anna")
    _ = cora.send(
      Server.players.set_post(team.drill, team.ana.id, Edit.of("Field technician", "Lead"))
    )
    expect cora.send(Server.drills.overview(team.drill)).players[0]
      == Participant { id: team.ana.id, name: "Ana", post: "Lead" }
    expect cora.send(Server.drills.overview(again.drill)).players[0].name == "Anna"
  })
}

test "a name that differs from another only in its white space is numbered, on every screen"
    with test_tabs {
  set_time_limit(2m)
  play(() => {
    team = gather()
    spaced = each("Ana  Lee", "Ana\u{a0}Lee", "Ana\tLee")
    team.ana.rename("Ana Lee")
    team.bo.rename(spaced)
    team.cy.rename("AnaLee")
    desk = team.cora.open(team)
    names: List<Text> = ["Ana Lee", "Ana Lee (2)", "AnaLee"]
    expect as_read(desk, ".roster b") == names

    for holder in [copy team.ana, copy team.bo] { _ = team.prepare(plan("Down", holder, team.cy)) }
    team.start()
    for number in [1, 2] { team.release(number) }
    expect as_read(team.cy.open(team), ".colleagues b") == names[..2]
    team.end()
    expect becomes_true(2s, () => as_read(desk, ".holders b").sorted() == names[..2])
  })
}

fn as_read(tab: BrowserTab, selector: Str) -> List<Text> {
  tab.texts(css(selector)).map(text => text.replace("\u{a0}", " "))
}

// These clash by their case, by their spaces, or with a name that has been numbered.
const awkward_names: List<Text> = [
  "Ana", "ana", " Ana ", "Ana (2)", "Ana (3)", "Bo", "Ana Lee", "AnaLee", "Ana Lee (2)",
]

// Unicode's White_Space.
const blanks = " \t\n\u{b}\u{c}\r\u{85}\u{a0}\u{1680}\u{2000}\u{2001}\u{2002}\u{2003}\u{2004}\u{2005}\u{2006}\u{2007}\u{2008}\u{2009}\u{200a}\u{2028}\u{2029}\u{202f}\u{205f}\u{3000}"

// What a reader makes of a name. This mustn't share the code's way of comparing them.
fn as_seen(name: Str) -> Text {
  var plain = ""
  for c in name.chars {
    plain.push_char(if blanks.contains("{c}") { ' ' } else { c })
  }

  plain.lower_ascii().words().list().join(" ")
}

// Has a run of these blanks in place of each space.
fn spelled(choice: u8, gap: [u8]) -> UserName {
  all = blanks.chars.list()
  run = if gap.is_empty() {
    " "
  } else {
    gap[..min(gap.size, 3)].map(it => "{all[Int(it) % all.size]}").join("")
  }

  awkward_names[Int(choice) % awkward_names.size].replace(" ", run)
}

// Each step adds a player, and says whether the drill has started by then.
test "no two players in a drill have the same name, and only a clash changes one" (
  steps: List<(u8, u8, List<u8>, Bool)>,
) {
  var db = State {}, saved = List<Participant>()
  for (person, choice, gap, is_running) in steps {
    id = "{person}"
    if db.names.has(id) { continue }
    db.names.put(id, spelled(choice, gap))
    db.players.put(("d", id), Player { post: "Analyst" })
    if is_running { save_names(edit db, "d") }

    shown = roster(db, "d")
    keys = Set.of(shown.map(it => as_seen(it.name)))
    expect shown.size == db.players.size() and keys.size == shown.size
    expect saved.all(it => shown.has(it))
    for player in shown {
      own = account.name_of(db, player.id)
      expect unicode.trim(player.name).starts_with(unicode.trim(own)) and keys.has(as_seen(own))
    }

    if is_running { saved = shown }
  }
}

test "clashing names that were fixed by an earlier version stay, and a latecomer's is numbered" {
  var db = State {}
  db.players.put(("d", "1"), Player { post: "Analyst", name: "Ana  Lee" })
  db.players.put(("d", "2"), Player { post: "Analyst", name: "Ana\tLee" })
  db.players.put(("d", "3"), Player { post: "Analyst" })
  db.names.put("3", "Ana Lee")
  save_names(edit db, "d")
  expect roster(db, "d").map(it => it.name) == ["Ana  Lee", "Ana\tLee", "Ana Lee (2)"]
}

test "a desk in the background follows a fact to a latecomer" with test_tabs {
  play(() => {
    (team, dee) = (under_way(), hire("Dee"))
    desk = team.cora.open(team)
    desk.hide()
    team.seat(dee, "Latecomer")
    team.tell(team.ana, dee, [1])
    scenarios.wait(7s)
    desk.show()
    expect desk.texts(css(".whereabouts")) == ["Known to Ana and Dee. Cy needs it."]
  })
}

type Away = hidden_briefly | hidden_for_long | offline

// A screen's queries are answered one by one, so this has it catch up in many orders.
fn while_away(tab: BrowserTab, absence: Away, changes: fn()) {
  if absence is :offline { tab.set_network(:offline) } else { tab.hide() }
  changes()
  simulate(only: [], () => {
    if absence is not :hidden_briefly { scenarios.wait(7s) }
    if absence is :offline { tab.set_network(:ok) } else { tab.show() }
    scenarios.wait(15s)
  })
}

test "a screen that catches up names a latecomer wherever they appear" with test_tabs {
  set_time_limit(2m)
  play(() => {
    (team, dee) = (under_way(), hire("Dee"))
    is_desk = each(true, false)
    tab = if is_desk { team.cora.open(team) } else { team.bo.open(team) }
    while_away(tab, each(Away.all), () => {
      team.seat(dee, "Latecomer")
      _ = team.prepare(plan("Clock drift", dee, team.ana))
      team.release(team.prepare(plan("Sirens failed", team.bo, dee)))
      team.tell(team.bo, dee, [3])
      team.tell(team.ana, dee, [1])
      team.tell(dee, team.bo, [1])
    })

    if is_desk {
      expect tab.texts(css(".prepared .plan")) == ["Dee gets it first · Ana needs it within 5:00"]
      expect tab.texts(css(".route .stop")) == ["Bo", "Dee"]
      expect tab.texts(css(".whereabouts")) == ["Known to Ana, Dee, and Bo. Cy needs it."]
    } else {
      expect tab.texts(css(".known small"))[0].starts_with("From Dee")
      expect tab.texts(css(".known .status")) == ["You haven't passed this on", "You told Dee"]
    }
  })
}

test "a desk that catches up drops a player who has gone, along with their fact" with test_tabs {
  set_time_limit(2m)
  play(() => {
    team = gather()
    planned = plan("Station down", team.ana, team.cy)
    seen = Seen.of(PreparedFact { number: team.prepare(planned), plan: planned })
    desk = team.cora.open(team)
    while_away(desk, each(Away.all), () => {
      team.cora.client.send(Server.facts.remove(team.drill, seen))
      team.cora.client.send(Server.players.remove(team.drill, team.cy.id))
    })

    expect desk.count(css(".prepared")) == 0 and desk.count(css(".roster li")) == 2
  })
}
