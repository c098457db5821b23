import calls { Edit }
import tasks
import test_tabs { BrowserTab, becomes_true, css, role }
import server/scenarios { kill, move_clock, start, wait }
import ./account { signed_in }
import ./main { play }
import ./team { Team, gather, hire, plan, under_way, under_way_with_dee }
import ./room

with scenarios

// Plays a drill that has a fact with each outcome. Times are rounded up, so the first wait is half
// a second short, which leaves room for the calls themselves.
fn played() -> Team {
  team = gather()
  (ana, bo, cy, dee) = (team.ana, team.bo, team.cy, team.recruit("Dee", "Shift lead"))
  rumor = team.prepare(plan("False rumor", cy, ana, minutes: 10.0))
  station = team.prepare(plan("Station down", ana, cy))
  magnitude = team.prepare(plan("New magnitude", bo, ana, minutes: 1.0))
  sirens = team.prepare(plan("Sirens failed", cy, dee, minutes: 4.0))
  _ = team.prepare(plan("Clock drift", ana, bo))
  team.start()

  wait(20s)
  for number in [station, magnitude, sirens] { team.release(number) }
  wait(29.5s)
  team.tell(ana, bo, [station], text: "Is this yours?")  // 0:30 after the releases
  team.tell(cy, bo, [sirens], text: "")
  wait(45s)
  team.tell(bo, cy, [station, magnitude], text: "Two things.")  // 1:15
  team.tell(bo, ana, [], text: "The magnitude is wrong.")
  wait(25s)
  team.tell(cy, ana, [magnitude], text: "Did Bo tell you?")  // 1:40
  team.tell(ana, dee, [station], text: "For the log.")
  team.tell(ana, cy, [station], text: "Just in case.")
  wait(140s)
  team.release(rumor)  // 4:00
  wait(59.9s)
  team.end()  // 5:00
  team
}

test "the debrief gives each fact's verdict, delay, route and holders" with test_tabs {
  play(() => {
    team = played()
    tab = team.bo.open(team)
    expect tab.texts(css(".stats > div")) == [
      "On time 1 of 3 Not counting 1 cut short",
      "Late 1",
      "Never arrived 1",
      "Longest delay 1:40",
      "Messages 7",
    ]

    expect tab.texts(css(".report header")) == [
      "Station down On time",
      "New magnitude Late",
      "Sirens failed Never arrived",
      "False rumor Cut short",
    ]

    expect tab.texts(css(".intent"))[0]
      == "Released to Ana at 0:20. Cy (Press officer) needed it within 5:00."
    expect tab.texts(css(".delay dd")) == [
      "1:15 3:45 to spare",
      "1:40 0:40 over",
      "Hadn't arrived when the drill ended, 5:00 after its release",
      "Hadn't arrived when the drill ended, 1:00 after its release, with 9:00 left",
    ]

    expect tab.texts(css(".way dd")) == [
      "Ana 0:30 Bo 0:45 Cy",
      "Bo 1:15 Cy 0:25 Ana",
      "From Cy it reached Bo, and no further.",
      "It never left Cy.",
    ]

    expect tab.texts(css(".holders dd")) == [
      "Dee for 3:20 (it had already arrived)",
      "Nobody",
      "Bo for 4:30",
      "Cy for 1:00 (time was left)",
    ]
    expect tab.texts(css(".unreleased li")) == ["Clock drift"]
    expect tab.has_text(css("hgroup"), "Ran for 5:20 · Controlled by Cora")
  })
}

test "a drill isn't said to have run for less time than its fact was out" with test_tabs {
  play(() => {
    team = gather()
    _ = team.prepare(plan("Station down", team.ana, team.cy, minutes: 1.0))
    team.start()
    wait(0.1s)
    team.release(1)
    wait(70.3s)
    team.end()

    tab = team.bo.open(team)
    expect tab.texts(css(".intent"))[0].starts_with("Released to Ana at 0:00.")
    expect tab.texts(css(".delay dd"))
      == ["Hadn't arrived when the drill ended, 1:11 after its release"]
    expect tab.has_text(css("hgroup"), "Ran for 1:11 ·")
  })
}

// Reads one attribute of each part of a fact's timeline that the selector finds.
fn drawn(tab: BrowserTab, fact: Str, parts: [Str], name: Str) -> List<Text> {
  parts.map(part => tab.attribute(css("[aria-label='{fact}'] .timeline {part}"), name) else "none")
}

test "a timeline puts each wait and message at its time, in its person's lane" with test_tabs {
  play(() => {
    team = played()
    tab = team.cora.open(team)
    expect tab.texts(css(".lanes")) == ["Ana Bo Cy Dee", "Bo Cy Ana", "Cy Bo Dee", "Cy Ana"]
    expect tab.texts(css(".lanes .needs")) == ["Cy", "Ana", "Dee", "Ana"]

    // This one covers 6:15, which is a quarter more than its allowance. Lanes are 32 pixels apart.
    fact = "Station down"
    expect drawn(tab, fact, [".deadline", ".bar.held"], "x1") == ["80%", "26.6%"]
    expect drawn(tab, fact, [".bar[y1='38']", ".bar[y1='70']", ".bar.held[y1='134']"], "x2")
      == ["8%", "20%", "80%"]
    expect drawn(tab, fact, [".arrival[cy='102']"], "cx") == ["20%"]
    expect drawn(tab, fact, [".on-route[x='8%'] path", ".on-route[x='20%'] path"], "d")
      == ["M0 38V63m-4 -6l4 6l4 -6", "M0 70V95m-4 -6l4 6l4 -6"]
    expect tab.count(css("[aria-label='{fact}'] .arrow:not(.on-route)")) == 2

    expect tab.texts(css("[aria-label='{fact}'] .time")) == ["0:00", "2:00", "4:00"]

    // This one was late, and covers a quarter more than its delay of 1:40.
    expect drawn(tab, "New magnitude", [".deadline"], "x1") == ["48%"]
    expect drawn(tab, "False rumor", [".over"], "x") == ["8%"]

    tab.click("Messages that carried it (4)")
    expect tab.texts(css(".carriers li")) == [
      "0:30 Ana to Bo Is this yours?",
      "1:15 Bo to Cy Two things.",
      "1:40 Ana to Dee For the log.",
      "1:40 Ana to Cy, who already knew Just in case.",
    ]
  })
}

test "a message to someone who already knew, or after the fact arrived, is marked so"
    with test_tabs {
  play(() => {
    team = gather()
    (ana, bo, cy, dee) = (team.ana, team.bo, team.cy, team.recruit("Dee", "Shift lead"))
    _ = team.prepare(plan("Station down", ana, cy))
    team.start()
    team.release(1)

    // These four are in the same second, so only their order says who heard before it arrived.
    wait(9.2s)
    for (from, to) in [
      (copy ana, copy bo),
      (copy ana, copy cy),
      (copy cy, copy ana),
      (copy cy, copy dee),
    ] {
      team.tell(from, to, [1], text: "")
    }

    wait(20s)
    team.end()
    tab = ana.open(team)
    expect tab.texts(css(".holders li")) == ["Bo for 0:20", "Dee for 0:20 (it had already arrived)"]
    tab.click("Messages that carried it (4)")
    expect tab.texts(css(".carriers li"))
      == ["0:10 Ana to Bo", "0:10 Ana to Cy", "0:10 Cy to Ana, who already knew", "0:10 Cy to Dee"]
  })
}

test "the debrief adds up what each player did" with test_tabs {
  play(() => {
    team = played()
    tab = team.ana.open(team)
    tab.click(role(:tab, "Players"))
    expect tab.texts(css("tbody tr")) == [
      "Ana Field technician 1 1 0 0:30 3",
      "Bo Duty seismologist 0 2 1 1:15 2",
      "Cy Press officer 1 2 0 0:30 2",
      "Dee Shift lead 0 0 1 – 0",
    ]
  })
}

test "the totals tell late from lost, and a player's slowest needn't be their last" with test_tabs {
  play(() => {
    team = under_way()
    team.release(team.prepare(plan("Sirens failed", team.ana, team.bo)))
    wait(359.5s)
    team.tell(team.ana, team.cy, [1, 2])
    team.release(team.prepare(plan("False rumor", team.ana, team.bo, minutes: 0.5)))
    wait(39.5s)
    team.tell(team.ana, team.bo, [3])
    team.end()

    tab = team.cy.open(team)
    expect tab.texts(css(".stats dd")) == ["0 of 3", "2", "1", "6:00", "2"]
    tab.click(role(:tab, "Players"))
    expect tab.texts(css("tbody tr"))[0] == "Ana Field technician 0 3 0 6:00 2"
  })
}

test "after the end, a player can read and search everyone's messages" with test_tabs {
  play(() => {
    team = played()
    tab = team.ana.open(team)
    tab.click(role(:tab, "Messages"))
    expect tab.texts(css("tbody tr")) == [
      "0:49 Ana Bo Is this yours? Station down",
      "0:49 Cy Bo Sirens failed",
      "1:34 Bo Cy Two things. Station down New magnitude",
      "1:34 Bo Ana The magnitude is wrong.",
      "1:59 Cy Ana Did Bo tell you? New magnitude",
      "1:59 Ana Dee For the log. Station down",
      "1:59 Ana Cy Just in case. Station down",
    ]

    tab.type("Search", "sirens")
    expect becomes_true(2s, () => tab.texts(css("tbody tr")) == ["0:49 Cy Bo Sirens failed"])
  })
}

test "everyone in the drill gets the same debrief, only after the end, and nobody else does" {
  play(() => {
    team = under_way()
    team.tell(team.ana, team.cy, [1])
    asking = Server.debrief.get(team.drill)
    everyone = [copy team.cora, copy team.ana, copy team.bo, copy team.cy]
    for person in everyone {
      expect person.client.send(asking) fails e and e.kind is :forbidden
    }

    team.end()
    first = team.cora.client.send(asking)
    expect first.traces.size == 1 and first.messages.size == 1
    kill()
    start([])
    wait(48h)
    for person in everyone { expect person.client.send(asking) == first }
    expect signed_in("admin").send(asking) fails e and e.kind is :not_found
  })
}

test "a player's room turns into the debrief when the controller ends the drill" with test_tabs {
  play(() => {
    team = gather()
    _ = team.prepare(plan("Station down", team.ana, team.cy))
    team.start()
    (desk, bo) = (team.cora.open(team), team.bo.open(team))
    desk.click("End the drill")
    desk.click("End")
    expect becomes_true(2s, () => bo.is_visible("The drill ended before any fact was released."))
    expect desk.is_visible("Debrief: Night shift")
  })
}

test "no time is negative, and a route's legs add up, if the server's clock is set back"
    with test_tabs {
  play(() => {
    team = under_way()
    dee = team.recruit("Dee", "Shift lead")
    wait(599.5s)
    team.tell(team.ana, team.bo, [1])
    team.tell(team.ana, dee, [1])
    move_clock(-8m)
    wait(5s)
    team.tell(team.bo, team.cy, [1])
    team.end()

    tab = team.ana.open(team)
    expect tab.texts(css(".delay strong")) == ["2:05"]
    expect tab.texts(css(".way dd")) == ["Ana 2:05 Bo 0:00 Cy"]
    expect tab.texts(css(".holders dd")) == ["Dee for 0:00"]
  })
}

test "when a fact is passed on just as it's received, its route is whole or it hasn't arrived" {
  play(() => {
    team = under_way()
    simulate(only: [], () => {
      relay = [(copy team.ana, team.bo.id), (copy team.bo, team.cy.id)]
      statuses = tasks.map(relay, ((from, to)) => {
        from.client.post_call(Server.room.send(team.drill, to, "", [1])).status()
      })

      team.end()
      traced = team.cy.client.send(Server.debrief.get(team.drill)).traces[0]
      route = traced.deliveries[0].route.map(leg => leg.recipient)
      if statuses == [200, 200] {
        expect route == [team.bo.id, team.cy.id] and traced.holders.is_empty()
      } else {
        expect statuses == [200, 403] and route.is_empty() and traced.holders == [team.bo.id]
      }
    })
  })
}

test "someone who held a fact can't put it on a colleague by taking their name" with test_tabs {
  play(() => {
    team = under_way()
    team.end()
    team.ana.rename("Bo")
    expect team.cy.open(team).texts(css(".holders b")) == ["Ana"]
  })
}

test "the debrief says which of two people with one name held a fact" with test_tabs {
  play(() => {
    team = gather()
    team.bo.rename("Ana")
    _ = team.prepare(plan("Station down", team.ana, team.cy))
    team.start()
    team.release(1)
    team.tell(team.ana, team.bo, [1])
    team.end()

    tab = team.cy.open(team)
    expect tab.texts(css(".way dd")) == ["From Ana it reached Ana (2), and no further."]
    expect tab.texts(css(".holders b")) == ["Ana (2)"]
  })
}

// ## Sending a fact back

// Ana ticks the fact to Bo at 0:20, and Bo ticks it in his reply at 0:50.
fn sent_back() -> Team {
  (team, _) = under_way_with_dee()
  team.wait_until(20s)
  team.tell(team.ana, team.bo, [1], text: "Heads up.")
  team.wait_until(50s)
  team.tell(team.bo, team.ana, [1], text: "Got it")
  team
}

fn debrief_at_two_minutes(team: Team) -> BrowserTab {
  team.wait_until(2m)
  team.end()
  team.cy.open(team)
}

test "a player who only sends a fact back is its holder" with test_tabs {
  play(() => {
    team = sent_back()
    expect team.bo.open(team).texts(css(".known .status")) == ["You haven't passed this on"]
    expect team.ana.open(team).texts(css(".known .status")) == ["You told Bo"]

    tab = debrief_at_two_minutes(team)
    expect tab.texts(css(".report header")) == ["Station down Never arrived"]
    expect tab.texts(css(".holders dd")) == ["Bo for 1:40"]

    // The timeline covers 1:15, so Bo's bar runs from 0:20 to its edge.
    expect drawn(tab, "Station down", [".bar.held[y1='70']"], "x1") == ["26.6%"]
    expect drawn(tab, "Station down", [".bar.held[y1='70']"], "x2") == ["100%"]
    expect tab.count(css(".arrow")) == 2
    tab.click("Messages that carried it (2)")
    expect tab.texts(css(".carriers li"))
      == ["0:20 Ana to Bo Heads up.", "0:50 Bo to Ana, who already knew Got it"]

    tab.click(role(:tab, "Players"))
    expect tab.texts(css("tbody tr"))[..2]
      == ["Ana Field technician 0 1 0 0:20 1", "Bo Duty seismologist 0 0 1 – 1"]
  })
}

test "a player who sends a fact back and then passes it on is timed by the later tick"
    with test_tabs {
  play(() => {
    team = sent_back()
    team.wait_until(70s)
    team.tell(team.bo, team.cy, [1])
    expect team.bo.open(team).texts(css(".known .status")) == ["You told Cy"]

    tab = debrief_at_two_minutes(team)
    expect tab.texts(css(".report header")) == ["Station down Late"]
    expect tab.texts(css(".report dd")) == ["1:10 0:10 over", "Ana 0:20 Bo 0:50 Cy", "Nobody"]
    expect drawn(tab, "Station down", [".bar:not(.held)[y1='70']"], "x2") == ["80%"]
    tab.click(role(:tab, "Players"))
    expect tab.texts(css("tbody tr"))[1] == "Bo Duty seismologist 0 1 0 0:50 2"
  })
}

test "a tick goes back only to someone who had ticked the fact to its sender" with test_tabs {
  play(() => {
    (team, dee) = under_way_with_dee()
    team.tell(team.ana, team.bo, [1])
    team.tell(team.ana, dee, [1])
    team.tell(team.bo, dee, [1])
    team.tell(dee, team.bo, [1])
    expect team.bo.room(team).facts[0].told == [dee.id] and dee.room(team).facts[0].told.is_empty()
    expect debrief_at_two_minutes(team).texts(css(".holders b")) == ["Dee"]
  })
}

test "a fact that only goes round in a circle has no holder, and the debrief says why"
    with test_tabs {
  play(() => {
    (team, dee) = under_way_with_dee()
    team.tell(team.ana, team.bo, [1])
    team.tell(team.bo, dee, [1])
    team.tell(dee, team.ana, [1])

    tab = debrief_at_two_minutes(team)
    expect tab.texts(css(".report header")) == ["Station down Never arrived"]
    expect tab.texts(css(".holders dd")) == ["Everyone who had it passed it on, but never to Cy."]
  })
}

// ## A fact that was cut short

test "a fact that was cut short is in its holder's report, but isn't counted as held"
    with test_tabs {
  play(() => {
    (team, dee) = under_way_with_dee()
    second = team.prepare(plan("Sirens failed", dee, team.bo))
    team.wait_until(110s)
    team.release(second)
    wait(9.5s)
    team.end()

    tab = team.cy.open(team)
    expect tab.texts(css(".report header"))
      == ["Station down Never arrived", "Sirens failed Cut short"]
    tab.click(role(:tab, "Players"))
    expect tab.texts(css("tbody tr")) == [
      "Ana Field technician 0 0 1 – 0",
      "Bo Duty seismologist 0 0 0 – 0",
      "Cy Press officer 0 0 0 – 0",
      "Dee Shift lead 0 0 0 – 0",
    ]

    tab.click(role(:tab, "Facts"))
    expect tab.texts(css(".holders dd")) == ["Ana for 2:00", "Dee for 0:10 (time was left)"]
    expect tab.texts(css(".delay dd"))[1]
      == "Hadn't arrived when the drill ended, 0:10 after its release, with 4:50 left"
  })
}

test "passing on a fact that's then cut short still counts" with test_tabs {
  play(() => {
    team = under_way()
    team.wait_until(20s)
    team.tell(team.ana, team.bo, [1])
    tab = debrief_at_two_minutes(team)
    tab.click(role(:tab, "Players"))
    expect tab.texts(css("tbody tr"))[..2]
      == ["Ana Field technician 0 1 0 0:20 1", "Bo Duty seismologist 0 0 0 – 0"]
  })
}
