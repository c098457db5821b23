// A player who is disabled, or whose invitation is withdrawn, while their drill runs.
import calls { Seen }
import tasks
import test_tabs { BrowserTab, becomes_true, css }
import server/scenarios { anonymous }
import ./debrief
import ./facts { PreparedFact }
import ./main { play }
import ./people
import ./players { Absence }
import ./room
import ./team { Actor, Team, accept_invitation, plan, under_way, under_way_with_dee }

with scenarios

// The names that are marked "Has left" in a room's list of colleagues, or a desk's list of players.
fn marked(tab: BrowserTab) -> List<Text> {
  tab.texts(css(".colleagues .who, .roster .who")).filter_map(line => {
    (name, rest) = line.cut_text(" Has left")
    if rest is none { none } else { some(Text(name)) }
  })
}

// Ana ticks fact 1 to Bo, who is then disabled. Fact 2 is to go to Bo first, and he needs fact 3.
fn bo_leaves() -> (Team, Actor) {
  (team, dee) = under_way_with_dee()
  _ = team.prepare(plan("Sirens failed", team.bo, team.cy))
  _ = team.prepare(plan("False rumor", team.ana, team.bo))
  team.tell(team.ana, team.bo, [1])
  team.cora.disable(team.bo)
  (team, dee)
}

test "nothing more reaches a disabled player, and what they held stands" with test_tabs {
  play(() => {
    (team, dee) = bo_leaves()
    before = team.ana.room(team)
    for ticks in [List<Int>(), [1]] {
      expect team.tell(team.ana, team.bo, ticks) fails e
        and e.message == "Bo has left, so your message wasn't sent."
    }

    for number in [2, 3] {
      expect team.release(number) fails e
        and e.message == "Bo has left. Change this fact before you release it."
    }

    expect team.ana.room(team) == before
    for player in [copy team.ana, copy team.cy, copy dee] {
      expect marked(player.open(team)) == ["Bo"]
    }

    desk = team.cora.open(team)
    expect marked(desk) == ["Bo"]
    desk.click("Release Sirens failed")
    desk.click("Release now")
    expect desk.has_text(css("body"), "Bo has left. Change this fact before you release it.")
    desk.click("Edit Sirens failed")
    expect desk.value("First recipient") == team.bo.id
    desk.type("First recipient", "Dee, Shift lead")
    desk.click("Save fact")
    team.release(2)
    expect dee.room(team).facts.map(it => it.headline) == ["Sirens failed"]

    team.end()
    expect becomes_true(2s, () => desk.texts(css(".holders b")) == ["Bo", "Dee"])
    expect not desk.screen().contains("Has left")
    expect dee.client.send(Server.debrief.get(team.drill)).messages.size == 1
  })
}

test "a refused message stays in its form, and goes once its reader is enabled again"
    with test_tabs {
  play(() => {
    (team, _) = bo_leaves()
    (ana, desk) = (team.ana.open(team), team.cora.open(team))
    ana.click("Write to Bo, who has left")
    expect ana.texts(css(".conversation .who")) == ["Bo Has left Duty seismologist"]
    ana.type("Message to Bo", "Are you there?")
    ana.click("Station down")
    ana.click("Send with 1 fact")
    expect ana.has_text(css(".conversation"), "Bo has left, so your message wasn't sent.")
    expect ana.value("Message to Bo") == "Are you there?" and ana.is_checked("Station down")

    team.cora.enable(team.bo)
    expect becomes_true(3s, () => [ana, desk].all(tab => not tab.screen().contains("Has left")))
    ana.click("Send with 1 fact")
    expect ana.texts(css(".bubble .typed")) == ["Heads up.", "Are you there?"]
    team.release(3)
    expect team.ana.room(team).facts.size == 2
  })
}

// Invites Eli at this address, and adds him to the drill.
fn seat_eli(team: Team, email: Text) -> Actor {
  cora = team.cora.client
  cora.send(Server.people.invite("Eli", email, :member))
  person = cora.send(Server.people.list()).first_where(it => it.email == email) else never
  eli = Actor { id: person.id, client: anonymous() }
  team.seat(eli, "Analyst")
  eli
}

test "a player whose invitation is withdrawn is told apart from the one who replaces them"
    with test_tabs {
  play(() => {
    team = under_way()
    mistyped = seat_eli(team, "eli@exmaple.com")
    (ana, desk) = (team.ana.open(team), team.cora.open(team))
    expect marked(ana).is_empty() and marked(desk).is_empty()

    team.cora.withdraw(mistyped)
    (eli, code) = team.seat_invitee("Eli")
    accept_invitation(code)
    expect team.tell(team.ana, mistyped, [1]) fails e
      and e.message == "Eli has left, so your message wasn't sent."
    for planned in [plan("To Eli", mistyped, team.cy), plan("For Eli", team.cy, mistyped)] {
      expect team.release(team.prepare(planned)) fails e
        and e.message == "Eli has left. Change this fact before you release it."
    }

    team.tell(team.ana, eli, [1])
    expect becomes_true(3s, () => marked(ana) == ["Eli"] and marked(desk) == ["Eli"])
    desk.click("Edit To Eli")
    expect desk.texts(css("dialog option")).filter(it => it.starts_with("Eli"))[..2]
      == ["Eli, Analyst (has left)", "Eli (2), Analyst"]
  })
}

test "a refused release names both of its people if both have left" {
  play(() => {
    (team, _) = bo_leaves()
    team.cora.disable(team.cy)
    expect team.release(2) fails e
      and e.message == "Bo and Cy have left. Change this fact before you release it."
  })
}

test "a disabled member isn't marked before the drill starts, or once it has ended" {
  play(() => {
    (team, _) = bo_leaves()
    absences = Server.players.absences(team.drill)
    expect team.ana.client.send(absences) == Map.of([copy team.bo.id], id => (id, Absence.left))
    team.end()
    expect team.ana.client.send(absences).is_empty()
    again = team.run_again()
    for person in [copy team.ana, copy team.cora] {
      expect person.client.send(Server.players.absences(again.drill)).is_empty()
    }
  })
}

test "when a player is disabled just as facts are sent to them, they get just the accepted ones" {
  play(() => {
    team = under_way()
    planned = plan("Sirens failed", team.bo, team.cy)
    seen = Seen.of(PreparedFact { number: team.prepare(planned), plan: planned })
    (ana, cora) = (team.ana.client, team.cora.client)
    simulate(only: [], () => {
      statuses = tasks.map_index(3, i => match i {
        0 => ana.post_call(Server.room.send(team.drill, team.bo.id, "", [1])).status()
        1 => cora.post_call(Server.facts.release(team.drill, seen)).status()
        else => cora.post_call(Server.people.set_disabled(team.bo.id, true)).status()
      })

      expect statuses[2] == 200 and statuses.all(status => status is 200 | 400)
      traces = cora.send(Server.facts.progress(team.drill))
      expect traces.filter(it => it.holders == [team.bo.id]).map(it => it.number)
        == [1, 2].filter(number => statuses[number - 1] == 200)
    })
  })
}
