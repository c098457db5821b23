// The debrief's verdicts, delays, routes, totals and messages, and who can read it.
import calls
import tasks
import test_tabs { becomes_true, css, role }
import server/scenarios { kill, move_clock, start, wait }
import ./account { signed_in }
import ./ended_drills { Name, Tick, debrief_of, never_to_dee, played, players_tab }
import ./main { play }
import ./team { gather, plan, plan_for, under_way }
import ./room

with scenarios

test "the debrief gives each fact's verdict, delay, route and holders" with test_tabs {
  play(() => {
    team = played()
    tab = team.bo.open(team)
    expect tab.texts(css(".stats > div")) == [
      "On time 1 of 3 Not counting 1 cut short",
      "Late 1",
      "Never arrived 1",
      "Longest delay 1:40",
      "Messages 7",
    ]

    expect tab.texts(css(".report header")) == [
      "Station down On time",
      "New magnitude Late",
      "Sirens failed Never arrived",
      "False rumor Cut short",
    ]

    expect tab.texts(css(".intent"))[0]
      == "Released to Ana at 0:20. Cy (Press officer) needed it within 5:00."
    expect tab.texts(css(".delay dd")) == [
      "1:15 3:45 to spare",
      "1:40 0:40 over",
      "Hadn't arrived when the drill ended, 5:00 after its release",
      "Hadn't arrived when the drill ended, 1:00 after its release, with 9:00 left",
    ]

    expect tab.texts(css(".way dd")) == [
      "Ana 0:30 Bo 0:45 Cy",
      "Bo 1:15 Cy 0:25 Ana",
      "From Cy it reached Bo, and no further.",
      "It never left Cy.",
    ]

    expect tab.texts(css(".holders dd")) == [
      "Dee for 3:20 (it had already arrived)",
      "Nobody",
      "Bo for 4:30",
      "Cy for 1:00 (time was left)",
    ]
    expect tab.texts(css(".unreleased li")) == ["Clock drift"]
    expect tab.has_text(css("hgroup"), "Ran for 5:20 · Controlled by Cora")
  })
}

test "a drill isn't said to have run for less time than its fact was out" with test_tabs {
  play(() => {
    team = gather()
    _ = team.prepare(plan("Station down", team.ana, team.cy, minutes: 1.0))
    team.start()
    wait(0.1s)
    team.release(1)
    wait(70.3s)
    team.end()

    tab = team.bo.open(team)
    expect tab.texts(css(".intent"))[0].starts_with("Released to Ana at 0:00.")
    expect tab.texts(css(".delay dd"))
      == ["Hadn't arrived when the drill ended, 1:11 after its release"]
    expect tab.has_text(css("hgroup"), "Ran for 1:11 ·")
  })
}

test "a report lists the messages that carried its fact" with test_tabs {
  play(() => {
    team = played()
    tab = team.cora.open(team)
    tab.click("Messages that carried it (4)")
    expect tab.texts(css(".carriers li")) == [
      "0:30 Ana to Bo Is this yours?",
      "1:15 Bo to Cy Two things.",
      "1:40 Ana to Dee For the log.",
      "1:40 Ana to Cy, who already knew Just in case.",
    ]
  })
}

test "the debrief adds up what each player did" with test_tabs {
  play(() => {
    team = played()
    tab = team.ana.open(team)
    tab.click(role(:tab, "Players"))
    expect tab.texts(css("tbody tr")) == [
      "Ana Field technician 1 1 0 0:30 3",
      "Bo Duty seismologist 0 2 1 1:15 2",
      "Cy Press officer 1 2 0 0:30 2",
      "Dee Shift lead 0 0 1 – 0",
    ]
  })
}

test "the totals tell late from lost, and a player's slowest needn't be their last" with test_tabs {
  play(() => {
    team = under_way()
    team.release(team.prepare(plan("Sirens failed", team.ana, team.bo)))
    wait(359.5s)
    team.tell(team.ana, team.cy, [1, 2])
    team.release(team.prepare(plan("False rumor", team.ana, team.bo, minutes: 0.5)))
    wait(39.5s)
    team.tell(team.ana, team.bo, [3])
    team.end()

    tab = team.cy.open(team)
    expect tab.texts(css(".stats dd")) == ["0 of 3", "2", "1", "6:00", "2"]
    tab.click(role(:tab, "Players"))
    expect tab.texts(css("tbody tr"))[0] == "Ana Field technician 0 3 0 6:00 2"
  })
}

test "after the end, a player can read and search everyone's messages" with test_tabs {
  play(() => {
    team = played()
    tab = team.ana.open(team)
    tab.click(role(:tab, "Messages"))
    expect tab.texts(css("tbody tr")) == [
      "0:49 Ana Bo Is this yours? Station down",
      "0:49 Cy Bo Sirens failed",
      "1:34 Bo Cy Two things. Station down New magnitude",
      "1:34 Bo Ana The magnitude is wrong.",
      "1:59 Cy Ana Did Bo tell you? New magnitude",
      "1:59 Ana Dee For the log. Station down",
      "1:59 Ana Cy Just in case. Station down",
    ]

    tab.type("Search", "sirens")
    expect becomes_true(2s, () => tab.texts(css("tbody tr")) == ["0:49 Cy Bo Sirens failed"])
  })
}

test "everyone in the drill gets the same debrief, only after the end, and nobody else does" {
  play(() => {
    team = under_way()
    team.tell(team.ana, team.cy, [1])
    asking = Server.debrief.get(team.drill)
    everyone = [copy team.cora, copy team.ana, copy team.bo, copy team.cy]
    for person in everyone {
      expect person.client.send(asking) fails e and e.kind is :forbidden
    }

    team.end()
    first = team.cora.client.send(asking)
    expect first.traces.size == 1 and first.messages.size == 1
    kill()
    start([])
    wait(48h)
    for person in everyone { expect person.client.send(asking) == first }
    expect signed_in("admin").send(asking) fails e and e.kind is :not_found
  })
}

test "a player's room turns into the debrief when the controller ends the drill" with test_tabs {
  play(() => {
    team = gather()
    _ = team.prepare(plan("Station down", team.ana, team.cy))
    team.start()
    (desk, bo) = (team.cora.open(team), team.bo.open(team))
    desk.click("End the drill")
    desk.click("End")
    expect becomes_true(2s, () => bo.is_visible("The drill ended before any fact was released."))
    expect desk.is_visible("Debrief: Night shift")
  })
}

test "no time is negative, and a route's legs add up, if the server's clock is set back"
    with test_tabs {
  play(() => {
    team = under_way()
    dee = team.recruit("Dee", "Shift lead")
    wait(599.5s)
    team.tell(team.ana, team.bo, [1])
    team.tell(team.ana, dee, [1])
    move_clock(-8m)
    wait(5s)
    team.tell(team.bo, team.cy, [1])
    team.end()

    tab = team.ana.open(team)
    expect tab.texts(css(".delay strong")) == ["2:05"]
    expect tab.texts(css(".way dd")) == ["Ana 2:05 Bo 0:00 Cy"]
    expect tab.texts(css(".holders dd")) == ["Dee for 0:00"]
  })
}

test "when a fact is passed on just as it's received, its route is whole or it hasn't arrived" {
  play(() => {
    team = under_way()
    simulate(only: [], () => {
      relay = [(copy team.ana, team.bo.id), (copy team.bo, team.cy.id)]
      statuses = tasks.map(relay, ((from, to)) => {
        from.client.post_call(Server.room.send(team.drill, to, "", [1])).status()
      })

      team.end()
      traced = team.cy.client.send(Server.debrief.get(team.drill)).traces[0]
      route = traced.deliveries[0].route.map(leg => leg.recipient)
      if statuses == [200, 200] {
        expect route == [team.bo.id, team.cy.id] and traced.holders.is_empty()
      } else {
        expect statuses == [200, 403] and route.is_empty() and traced.holders == [team.bo.id]
      }
    })
  })
}

// ## Several needs

test "each need has its own verdict, and someone who needed a fact can hold it" with test_tabs {
  play(() => {
    tab = debrief_of(never_to_dee)
    expect tab.texts(css(".report header")) == ["New magnitude Never arrived"]
    expect tab.texts(css(".need > p")) == [
      "Bo (Duty seismologist) needed it within 1:00. On time",
      "Cy (Press officer) needed it within 2:00. Late",
      "Dee (Shift lead) needed it within 5:00. Never arrived",
    ]

    expect tab.texts(css(".delay dd")) == [
      "0:30 0:30 to spare",
      "2:30 0:30 over",
      "Hadn't arrived when the drill ended, 6:00 after its release",
    ]

    expect tab.texts(css(".way dd")) == [
      "Ana 0:30 Bo",
      "Ana 0:30 Bo 2:00 Cy",
      "From Ana it reached Bo, Eli, and Cy, and no further.",
    ]

    expect tab.texts(css(".holders li")) == ["Eli for 5:20", "Cy for 3:30 (needed it too)"]
    expect tab.texts(css(".stats dd")) == ["1 of 3", "1", "1", "2:30", "3"]
    expect tab.has_text(css(".totals"), "The totals count needs")
    expect players_tab(tab)
      == ["Ana 0 1 0 0:30", "Bo 1 1 0 2:00", "Cy 1 0 1 –", "Dee 0 0 0 –", "Eli 0 0 1 –"]
  })
}

test "a badge says Cut short before On time, and On time only if every need was" with test_tabs {
  play(() => {
    (last, badge) = each((Name.eli, "Cut short"), (Name.dee, "On time"))
    tab = debrief_of([(10s, :ana, :bo), (20s, :ana, :cy), (30s, :ana, last)], end: 3m)
    expect tab.texts(css(".report header .badge")) == [badge]
  })
}

test "a route may go through others who need the fact, which has arrived once they all have it"
    with test_tabs {
  play(() => {
    (to_eli, holder) = each((50s, "Eli for 5:10"), (2m, "Eli for 4:00 (it had already arrived)"))
    ticks: List<Tick> = [
      (20s, :ana, :dee),
      (40s, :dee, :cy),
      (to_eli, :ana, :eli),
      (61s, :cy, :bo),
      (90s, :ana, :cy),
    ]
    tab = debrief_of(ticks.sorted_by(tick => tick.0))
    expect tab.texts(css(".delay dd"))
      == ["1:01 0:01 over", "0:40 1:20 to spare", "0:20 4:40 to spare"]
    expect tab.texts(css(".way dd"))
      == ["Ana 0:20 Dee 0:20 Cy 0:21 Bo", "Ana 0:20 Dee 0:20 Cy", "Ana 0:20 Dee"]
    expect tab.texts(css(".holders li")) == [holder]
    expect players_tab(tab)
      == ["Ana 0 1 0 0:20", "Bo 1 0 0 –", "Cy 1 1 0 0:21", "Dee 1 1 0 0:20", "Eli 0 0 1 –"]
  })
}

test "a report with two needs and one with a single need each have their own form" with test_tabs {
  play(() => {
    team = gather()
    _ = team.prepare(plan_for("Sirens failed", team.ana.id, [(team.cy.id, 2.0), (team.bo.id, 1.0)]))
    _ = team.prepare(plan("Station down", team.ana, team.cy, minutes: 2.0))
    team.start()
    team.release(1)
    team.wait_until(10.2s)
    team.release(2)
    team.wait_until(40s)
    team.tell(team.ana, team.cy, [1, 2])
    expect team.cora.open(team).texts(css(".released h3")) == ["Station down", "Sirens failed"]
    team.wait_until(3m)
    team.end()

    tab = team.bo.open(team)
    expect tab.texts(css(".report h2")) == ["Sirens failed", "Station down"]
    intents = tab.texts(css(".intent"))
    expect intents[0].ends_with(". It was needed by 2 people.")
    expect intents[1].ends_with(". Cy (Press officer) needed it within 2:00.")
    expect tab.texts(css("[aria-label='Sirens failed'] .badge"))
      == ["Never arrived", "Never arrived", "On time"]
    expect tab.texts(css(".need b")) == ["Bo (Duty seismologist)", "Cy (Press officer)"]
    expect tab.texts(css("[aria-label='Station down'] .badge")) == ["On time"]
    expect tab.texts(css("[aria-label='Station down'] .delay strong")) == ["0:30"]
    expect tab.texts(css(".holders dd")) == ["Cy for 2:20 (needed it too)", "Nobody"]
    expect tab.texts(css(".stats > div"))[0] == "On time 2 of 3"
  })
}
