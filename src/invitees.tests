// A player who has been invited, and hasn't accepted.
import calls { Seen }
import tasks
import test_tabs { BrowserTab, becomes_true, css }
import server/scenarios { wait }
import ./account { signed_in }
import ./facts { PreparedFact }
import ./main { play }
import ./players
import ./reset
import ./room
import ./team { accept_invitation, gather, hire, plan, plan_for, under_way }

with scenarios

// The players who have a mark, in a room's list of colleagues or a desk's list of players.
fn marked(tab: BrowserTab) -> List<Text> {
  tab.texts(css(":is(.colleagues, .roster) .who:has(.badge)"))
}

// How the fact's form offers this player as its first recipient.
fn option_for(desk: BrowserTab, name: Str) -> Text? {
  desk.texts(css("dialog option")).first_where(it => it.starts_with(name))
}

test "nothing reaches a player, and nothing is released for her, until she accepts" with test_tabs {
  set_time_limit(2m)
  play(() => {
    team = gather()
    (ivy, code) = team.seat_invitee("Ivy")
    _ = team.prepare(plan("To Ivy", ivy, team.cy))
    _ = team.prepare(plan("For Ivy", team.ana, ivy))
    _ = team.prepare(plan("Station down", team.ana, team.cy))
    team.start()
    for number in [1, 2] {
      expect team.release(number) fails e
        and e.message == "Ivy hasn't joined. Change this fact before you release it."
    }

    team.release(3)
    (ana, desk) = (team.ana.open(team), team.cora.open(team))
    expect [ana, desk].all(tab => marked(tab) == ["Ivy Hasn't joined Analyst"])
    desk.click("Add a fact")
    expect option_for(desk, "Ivy") == "Ivy, Analyst (Hasn't joined)"

    ana.click("Write to Ivy, who hasn't joined")
    expect ana.texts(css(".conversation .who")) == ["Ivy Hasn't joined Analyst"]
    ana.type("Message to Ivy", "Are you there?")
    ana.click("Station down")
    ana.click("Send with 1 fact")
    expect ana.has_text(css(".conversation"), "Ivy hasn't joined, so your message wasn't sent.")
    expect ana.value("Message to Ivy") == "Are you there?" and ana.is_checked("Station down")

    accept_invitation(code)
    expect becomes_true(
      2.5s,
      () => [ana, desk].all(tab => not tab.screen().contains("Hasn't joined")),
    )
    expect option_for(desk, "Ivy") == "Ivy, Analyst"
    ana.click("Send with 1 fact")
    expect ana.texts(css(".bubble p")) == ["Are you there?", "Station down"]
    for number in [1, 2] { team.release(number) }
  })
}

test "before the start she's marked on the desk and in the fact's form, and not in the lobby"
    with test_tabs {
  play(() => {
    team = gather()
    (_, code) = team.seat_invitee("Ivy")
    (lobby, desk) = (team.ana.open(team), team.cora.open(team))
    expect marked(desk) == ["Ivy Hasn't joined Analyst"]
    expect lobby.is_visible("Ivy") and marked(lobby).is_empty()
    desk.click("Add a fact")
    expect option_for(desk, "Ivy") == "Ivy, Analyst (Hasn't joined)"

    accept_invitation(code)
    expect becomes_true(2.5s, () => not desk.screen().contains("Hasn't joined"))
  })
}

test "a refusal says who hasn't joined and who has left, and leaving outranks not joining"
    with test_tabs {
  play(() => {
    team = gather()
    ((ivy, _), (jo, _)) = (team.seat_invitee("Ivy"), team.seat_invitee("Jo"))
    _ = team.prepare(plan_for("Rumor", team.ana.id, [(team.bo.id, 1.0), (ivy.id, 2.0)]))
    _ = team.prepare(plan_for("Sirens", jo.id, [(team.bo.id, 1.0), (ivy.id, 2.0)]))
    team.start()
    team.cora.disable(team.bo)
    expect team.release(1) fails e
      and e.message == "Ivy hasn't joined, and Bo has left. Change this fact before you release it."
    expect team.release(2) fails e
      and e.message.starts_with("Jo and Ivy haven't joined, and Bo has left. ")

    tabs = [team.ana.open(team), team.cora.open(team)]
    team.cora.withdraw(ivy)
    team.cora.disable(jo)
    all_left: List<Text> = [
      "Bo Has left Duty seismologist",
      "Ivy Has left Analyst",
      "Jo Has left Analyst",
    ]
    expect becomes_true(2.5s, () => tabs.all(tab => marked(tab) == all_left))
    expect team.release(2) fails e and e.message.starts_with("Jo, Bo and Ivy have left. ")

    team.cora.enable(jo)
    expect becomes_true(2.5s, () => tabs.all(tab => marked(tab)[2] == "Jo Hasn't joined Analyst"))
    team.end()
    wait(3s)
    for tab in tabs {
      tab.click(css("[role=tab]", text: "Players"))
      shown = tab.screen()
      expect shown.contains("Ivy")
        and not shown.contains("Has left")
        and not shown.contains("Hasn't joined")
    }
  })
}

test "before the start, an invitee who has left is marked for that alone, and only the controller is told"
    with test_tabs {
  play(() => {
    team = gather()
    ((ivy, _), (jo, _)) = (team.seat_invitee("Ivy"), team.seat_invitee("Jo"))
    asking = Server.players.absences(team.drill)
    expect team.cora.client.send(asking).size == 2 and team.ana.client.send(asking).is_empty()
    expect hire("Dev", :controller).client.send(asking) fails e and e.kind is :not_found

    team.cora.withdraw(ivy)
    team.cora.disable(jo)
    expect marked(team.cora.open(team)) == ["Ivy Has left Analyst", "Jo Has left Analyst"]
    expect team.ana.client.send(asking).is_empty()
  })
}

test "when she accepts just as facts are sent to her, she gets just the accepted ones" {
  play(() => {
    team = under_way()
    (ivy, code) = team.seat_invitee("Ivy")
    planned = plan("Sirens failed", ivy, team.cy)
    seen = Seen.of(PreparedFact { number: team.prepare(planned), plan: planned })
    simulate(only: [], () => {
      statuses = tasks.map_index(3, i => match i {
        0 => team.ana.client.post_call(Server.room.send(team.drill, ivy.id, "", [1])).status()
        1 => team.cora.client.post_call(Server.facts.release(team.drill, seen)).status()
        else => ivy.client.post_call(Server.reset.set_password(code, "a-password")).status()
      })

      expect statuses[2] == 200 and statuses.all(status => status is 200 | 400)
      room = signed_in("Ivy").send(Server.room.get(team.drill))
      expect room.facts.map(it => it.number).sorted()
        == [1, 2].filter(number => statuses[number - 1] == 200)
    })
  })
}
