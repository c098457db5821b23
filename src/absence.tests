// Players who are absent, because they've left or haven't joined.
import calls { Seen }
import tasks
import test_tabs { BrowserTab, becomes_true, css }
import server/scenarios { Reply, anonymous, wait }
import ./account { signed_in }
import ./debrief
import ./drills
import ./facts { PreparedFact }
import ./main { play }
import ./people
import ./players
import ./reset
import ./room
import ./team {
  Actor, Team, accept_invitation, gather, hire, plan, plan_for, under_way, under_way_with_dee,
}

with scenarios

// The players who have a mark, in a room's list of colleagues or a desk's list of players.
fn marked(tab: BrowserTab) -> List<Text> {
  tab.texts(css(":is(.colleagues, .roster) .who:has(.badge)"))
}

// How the fact's form offers this player as its first recipient.
fn option_for(desk: BrowserTab, name: Str) -> Text? {
  desk.texts(css("dialog option")).first_where(it => it.starts_with(name))
}

// ## Someone who has left

// Ana ticks fact 1 to Bo, who is then disabled. Fact 2 is to go to Bo first, and he needs fact 3.
fn bo_leaves() -> (Team, Actor) {
  (team, dee) = under_way_with_dee()
  _ = team.prepare(plan("Sirens failed", team.bo, team.cy))
  _ = team.prepare(plan("False rumor", team.ana, team.bo))
  team.tell(team.ana, team.bo, [1])
  team.cora.disable(team.bo)
  (team, dee)
}

test "nothing more reaches a disabled player, and what they held stands" with test_tabs {
  play(() => {
    (team, dee) = bo_leaves()
    before = team.ana.room(team)
    for ticks in [List<Int>(), [1]] {
      expect team.tell(team.ana, team.bo, ticks) fails e
        and e.message == "Bo has left, so your message wasn't sent."
    }

    for number in [2, 3] {
      expect team.release(number) fails e
        and e.message == "Bo has left. Change this fact before you release it."
    }

    expect team.ana.room(team) == before
    for player in [copy team.ana, copy team.cy, copy dee] {
      expect marked(player.open(team)) == ["Bo Has left Duty seismologist"]
    }

    desk = team.cora.open(team)
    expect marked(desk) == ["Bo Has left Duty seismologist"]
    desk.click("Release Sirens failed")
    desk.click("Release now")
    expect desk.has_text(css("body"), "Bo has left. Change this fact before you release it.")
    desk.click("Edit Sirens failed")
    expect desk.value("First recipient") == team.bo.id
    desk.type("First recipient", "Dee, Shift lead")
    desk.click("Save fact")
    team.release(2)
    expect dee.room(team).facts.map(it => it.headline) == ["Sirens failed"]

    team.end()
    expect becomes_true(2s, () => desk.texts(css(".holders b")) == ["Bo", "Dee"])
    expect not desk.screen().contains("Has left")
    expect dee.client.send(Server.debrief.get(team.drill)).messages.size == 1
  })
}

test "a refused message stays in its form, and goes once its reader is enabled again"
    with test_tabs {
  play(() => {
    (team, _) = bo_leaves()
    (ana, desk) = (team.ana.open(team), team.cora.open(team))
    ana.click("Write to Bo, who has left")
    expect ana.texts(css(".conversation .who")) == ["Bo Has left Duty seismologist"]
    ana.type("Message to Bo", "Are you there?")
    ana.click("Station down")
    ana.click("Send with 1 fact")
    expect ana.has_text(css(".conversation"), "Bo has left, so your message wasn't sent.")
    expect ana.value("Message to Bo") == "Are you there?" and ana.is_checked("Station down")

    team.cora.enable(team.bo)
    expect becomes_true(3s, () => [ana, desk].all(tab => not tab.screen().contains("Has left")))
    ana.click("Send with 1 fact")
    expect ana.texts(css(".bubble .typed")) == ["Heads up.", "Are you there?"]
    team.release(3)
    expect team.ana.room(team).facts.size == 2
  })
}

// Invites Eli at this address, and adds him to the drill.
fn seat_eli(team: Team, email: Text) -> Actor {
  cora = team.cora.client
  cora.send(Server.people.invite("Eli", email, :member))
  person = cora.send(Server.people.list()).first_where(it => it.email == email) else never
  eli = Actor { id: person.id, client: anonymous() }
  team.seat(eli, "Analyst")
  eli
}

test "a player whose invitation is withdrawn is told apart from the one who replaces them"
    with test_tabs {
  play(() => {
    team = under_way()
    mistyped = seat_eli(team, "eli@exmaple.com")
    (ana, desk) = (team.ana.open(team), team.cora.open(team))
    expect [ana, desk].all(tab => marked(tab) == ["Eli Hasn't joined Analyst"])

    team.cora.withdraw(mistyped)
    (eli, code) = team.seat_invitee("Eli")
    accept_invitation(code)
    expect team.tell(team.ana, mistyped, [1]) fails e
      and e.message == "Eli has left, so your message wasn't sent."
    for planned in [plan("To Eli", mistyped, team.cy), plan("For Eli", team.cy, mistyped)] {
      expect team.release(team.prepare(planned)) fails e
        and e.message == "Eli has left. Change this fact before you release it."
    }

    team.tell(team.ana, eli, [1])
    expect becomes_true(3s, () => [ana, desk].all(tab => marked(tab) == ["Eli Has left Analyst"]))
    desk.click("Edit To Eli")
    expect desk.texts(css("dialog option")).filter(it => it.starts_with("Eli"))[..2]
      == ["Eli, Analyst (has left)", "Eli (2), Analyst"]
  })
}

test "a refused release names both of its people if both have left" {
  play(() => {
    (team, _) = bo_leaves()
    team.cora.disable(team.cy)
    expect team.release(2) fails e
      and e.message == "Bo and Cy have left. Change this fact before you release it."
  })
}

test "a disabled member isn't marked before the drill starts, or once it has ended" {
  play(() => {
    (team, _) = bo_leaves()
    absences = Server.players.absences(team.drill)
    expect team.ana.client.send(absences) == Map.of([copy team.bo.id], id => (id, Absence.left))
    team.end()
    expect team.ana.client.send(absences).is_empty()
    again = team.run_again()
    for person in [copy team.ana, copy team.cora] {
      expect person.client.send(Server.players.absences(again.drill)).is_empty()
    }
  })
}

test "an invitee can be given a post, but has to be taken out if they're withdrawn" {
  play(() => {
    team = gather()
    cora = team.cora.client
    (dee, _) = team.seat_invitee("Dee")
    team.cora.withdraw(dee)
    expect cora.send(Server.drills.overview(team.drill)).players.map(it => it.name)
      == ["Ana", "Bo", "Cy", "Dee"]

    _ = team.prepare(plan("Station down", team.ana, team.cy))
    expect team.start() fails e and e.message.starts_with("Dee can't sign in")
    cora.send(Server.players.remove(team.drill, dee.id))
    _ = team.seat_invitee("Eli")
    team.start()
  })
}

// ## Someone who hasn't joined

test "nothing reaches a player, and nothing is released for her, until she accepts" with test_tabs {
  set_time_limit(2m)
  play(() => {
    team = gather()
    (ivy, code) = team.seat_invitee("Ivy")
    _ = team.prepare(plan("To Ivy", ivy, team.cy))
    _ = team.prepare(plan("For Ivy", team.ana, ivy))
    _ = team.prepare(plan("Station down", team.ana, team.cy))
    team.start()
    for number in [1, 2] {
      expect team.release(number) fails e
        and e.message == "Ivy hasn't joined. Change this fact before you release it."
    }

    team.release(3)
    (ana, desk) = (team.ana.open(team), team.cora.open(team))
    expect [ana, desk].all(tab => marked(tab) == ["Ivy Hasn't joined Analyst"])
    desk.click("Add a fact")
    expect option_for(desk, "Ivy") == "Ivy, Analyst (Hasn't joined)"

    ana.click("Write to Ivy, who hasn't joined")
    expect ana.texts(css(".conversation .who")) == ["Ivy Hasn't joined Analyst"]
    ana.type("Message to Ivy", "Are you there?")
    ana.click("Station down")
    ana.click("Send with 1 fact")
    expect ana.has_text(css(".conversation"), "Ivy hasn't joined, so your message wasn't sent.")
    expect ana.value("Message to Ivy") == "Are you there?" and ana.is_checked("Station down")

    accept_invitation(code)
    expect becomes_true(
      2.5s,
      () => [ana, desk].all(tab => not tab.screen().contains("Hasn't joined")),
    )
    expect option_for(desk, "Ivy") == "Ivy, Analyst"
    ana.click("Send with 1 fact")
    expect ana.texts(css(".bubble p")) == ["Are you there?", "Station down"]
    for number in [1, 2] { team.release(number) }
  })
}

test "before the start she's marked on the desk and in the fact's form, and not in the lobby"
    with test_tabs {
  play(() => {
    team = gather()
    (_, code) = team.seat_invitee("Ivy")
    (lobby, desk) = (team.ana.open(team), team.cora.open(team))
    expect marked(desk) == ["Ivy Hasn't joined Analyst"]
    expect lobby.is_visible("Ivy") and marked(lobby).is_empty()
    desk.click("Add a fact")
    expect option_for(desk, "Ivy") == "Ivy, Analyst (Hasn't joined)"

    accept_invitation(code)
    expect becomes_true(2.5s, () => not desk.screen().contains("Hasn't joined"))
  })
}

// ## Both at once

test "a refusal says who hasn't joined and who has left, and leaving outranks not joining"
    with test_tabs {
  play(() => {
    team = gather()
    ((ivy, _), (jo, _)) = (team.seat_invitee("Ivy"), team.seat_invitee("Jo"))
    _ = team.prepare(plan_for("Rumor", team.ana.id, [(team.bo.id, 1.0), (ivy.id, 2.0)]))
    _ = team.prepare(plan_for("Sirens", jo.id, [(team.bo.id, 1.0), (ivy.id, 2.0)]))
    team.start()
    team.cora.disable(team.bo)
    expect team.release(1) fails e
      and e.message == "Ivy hasn't joined, and Bo has left. Change this fact before you release it."
    expect team.release(2) fails e
      and e.message.starts_with("Jo and Ivy haven't joined, and Bo has left. ")

    tabs = [team.ana.open(team), team.cora.open(team)]
    team.cora.withdraw(ivy)
    team.cora.disable(jo)
    all_left: List<Text> = [
      "Bo Has left Duty seismologist",
      "Ivy Has left Analyst",
      "Jo Has left Analyst",
    ]
    expect becomes_true(2.5s, () => tabs.all(tab => marked(tab) == all_left))
    expect team.release(2) fails e and e.message.starts_with("Jo, Bo and Ivy have left. ")

    team.cora.enable(jo)
    expect becomes_true(2.5s, () => tabs.all(tab => marked(tab)[2] == "Jo Hasn't joined Analyst"))
    team.end()
    wait(3s)
    for tab in tabs {
      tab.click(css("[role=tab]", text: "Players"))
      shown = tab.screen()
      expect shown.contains("Ivy")
        and not shown.contains("Has left")
        and not shown.contains("Hasn't joined")
    }
  })
}

test "before the start, an invitee who has left is marked for that alone, and only the controller is told"
    with test_tabs {
  play(() => {
    team = gather()
    ((ivy, _), (jo, _)) = (team.seat_invitee("Ivy"), team.seat_invitee("Jo"))
    asking = Server.players.absences(team.drill)
    expect team.cora.client.send(asking).size == 2 and team.ana.client.send(asking).is_empty()
    expect hire("Dev", :controller).client.send(asking) fails e and e.kind is :not_found

    team.cora.withdraw(ivy)
    team.cora.disable(jo)
    expect marked(team.cora.open(team)) == ["Ivy Has left Analyst", "Jo Has left Analyst"]
    expect team.ana.client.send(asking).is_empty()
  })
}

test "before the start a disabled member isn't marked, but the refused start names him"
    with test_tabs {
  play(() => {
    team = gather()
    _ = team.seat_invitee("Ivy")
    _ = team.prepare(plan("Station down", team.ana, team.cy))
    team.cora.disable(team.bo)
    expect marked(team.cora.open(team)) == ["Ivy Hasn't joined Analyst"]
    expect team.start() fails e
      and e.message == "Bo can't sign in any more. Take them out of the drill first."

    team.cora.enable(team.bo)
    team.start()
    team.end()
    expect marked(team.cora.open(team.run_again())) == ["Ivy Hasn't joined Analyst"]
  })
}

test "a refused release lists each kind of absence with the shortest allowance first" {
  play(() => {
    team = gather()
    ((ivy, _), (jo, _)) = (team.seat_invitee("Ivy"), team.seat_invitee("Jo"))
    _ = team.prepare(plan_for("Rumor", team.ana.id, [
      (ivy.id, 4.0),
      (team.cy.id, 3.0),
      (jo.id, 2.0),
      (team.bo.id, 5.0),
    ]))

    team.start()
    for leaver in [copy team.bo, copy team.cy] { team.cora.disable(leaver) }
    expect team.release(1) fails e
      and e.message
        == "Jo and Ivy haven't joined, and Cy and Bo have left. Change this fact before you release it."
  })
}

// ## Races

// Ana ticks fact 1 to this player, and fact 2 is released to them, just as their account changes.
// `check` is given the numbers of the facts whose calls were accepted.
fn race(team: Team, player: Actor, change_account: fn() -> Reply, check: fn([Int])) {
  planned = plan("Sirens failed", player, team.cy)
  seen = Seen.of(PreparedFact { number: team.prepare(planned), plan: planned })
  simulate(only: [], () => {
    statuses = tasks.map_index(3, i => match i {
      0 => team.ana.client.post_call(Server.room.send(team.drill, player.id, "", [1])).status()
      1 => team.cora.client.post_call(Server.facts.release(team.drill, seen)).status()
      else => change_account().status()
    })

    expect statuses[2] == 200 and statuses.all(status => status is 200 | 400)
    check([1, 2].filter(number => statuses[number - 1] == 200))
  })
}

test "when a player is disabled just as facts are sent to them, they get just the accepted ones" {
  play(() => {
    team = under_way()
    (cora, disabling) = (team.cora.client, Server.people.set_disabled(team.bo.id, true))
    race(
      team,
      team.bo,
      () => cora.post_call(disabling),
      accepted => {
        traces = cora.send(Server.facts.progress(team.drill))
        expect traces.filter(it => it.holders == [team.bo.id]).map(it => it.number) == accepted
      },
    )
  })
}

test "when she accepts just as facts are sent to her, she gets just the accepted ones" {
  play(() => {
    team = under_way()
    (ivy, code) = team.seat_invitee("Ivy")
    accepting = Server.reset.set_password(code, "a-password")
    race(
      team,
      ivy,
      () => ivy.client.post_call(accepting),
      accepted => {
        room = signed_in("Ivy").send(Server.room.get(team.drill))
        expect room.facts.map(it => it.number).sorted() == accepted
      },
    )
  })
}
