// Whom the debrief names for holding a fact, and whom it counts for passing one on.
import test_tabs { css, role }
import server/scenarios { wait }
import ./ended_drills { debrief_at_two_minutes, debrief_of, never_to_dee, players_tab, sent_back }
import ./main { play }
import ./team { gather, plan, under_way, under_way_with_dee }

with scenarios

test "a message to someone who already knew, or after the fact arrived, is marked so"
    with test_tabs {
  play(() => {
    team = gather()
    (ana, bo, cy, dee) = (team.ana, team.bo, team.cy, team.recruit("Dee", "Shift lead"))
    _ = team.prepare(plan("Station down", ana, cy))
    team.start()
    team.release(1)

    // These four are in the same second, so only their order says who heard before it arrived.
    wait(9.2s)
    for (from, to) in [
      (copy ana, copy bo),
      (copy ana, copy cy),
      (copy cy, copy ana),
      (copy cy, copy dee),
    ] {
      team.tell(from, to, [1], text: "")
    }

    wait(20s)
    team.end()
    tab = ana.open(team)
    expect tab.texts(css(".holders li")) == ["Bo for 0:20", "Dee for 0:20 (it had already arrived)"]
    tab.click("Messages that carried it (4)")
    expect tab.texts(css(".carriers li"))
      == ["0:10 Ana to Bo", "0:10 Ana to Cy", "0:10 Cy to Ana, who already knew", "0:10 Cy to Dee"]
  })
}

test "once everyone who needed a fact has it, none of them is a holder" with test_tabs {
  play(() => {
    tab = debrief_of(never_to_dee + [(5m, :eli, :dee)])
    expect tab.texts(css(".report .badge")) == ["Late", "On time", "Late", "On time"]
    expect tab.texts(css(".need dd"))[4..] == ["5:00 0:00 to spare", "Ana 0:40 Eli 4:20 Dee"]
    expect tab.texts(css(".holders dd")) == ["Nobody"]
    expect tab.texts(css(".stats dd")) == ["2 of 3", "1", "0", "5:00", "4"]
    expect players_tab(tab)
      == ["Ana 0 1 0 0:30", "Bo 1 1 0 2:00", "Cy 1 0 0 –", "Dee 1 0 0 –", "Eli 0 1 0 4:20"]
  })
}

test "the only person who needed a fact isn't counted for passing it on" with test_tabs {
  play(() => {
    team = under_way()
    team.tick_at(10s, team.ana, team.cy)
    team.tick_at(30s, team.cy, team.bo)
    team.end()
    expect players_tab(team.cy.open(team)) == ["Ana 0 1 0 0:10", "Bo 0 0 1 –", "Cy 1 0 0 –"]
  })
}

test "someone who held a fact can't put it on a colleague by taking their name" with test_tabs {
  play(() => {
    team = under_way()
    team.end()
    team.ana.rename("Bo")
    expect team.cy.open(team).texts(css(".holders b")) == ["Ana"]
  })
}

test "the debrief says which of two people with one name held a fact" with test_tabs {
  play(() => {
    team = gather()
    team.bo.rename("Ana")
    _ = team.prepare(plan("Station down", team.ana, team.cy))
    team.start()
    team.release(1)
    team.tell(team.ana, team.bo, [1])
    team.end()

    tab = team.cy.open(team)
    expect tab.texts(css(".way dd")) == ["From Ana it reached Ana (2), and no further."]
    expect tab.texts(css(".holders b")) == ["Ana (2)"]
  })
}

// ## Sending a fact back

test "a player who only sends a fact back is its holder" with test_tabs {
  play(() => {
    team = sent_back()
    expect team.bo.open(team).texts(css(".known .status")) == ["You haven't passed this on"]
    expect team.ana.open(team).texts(css(".known .status")) == ["You told Bo"]

    tab = debrief_at_two_minutes(team)
    expect tab.texts(css(".report header")) == ["Station down Never arrived"]
    expect tab.texts(css(".holders dd")) == ["Bo for 1:40"]
    tab.click("Messages that carried it (2)")
    expect tab.texts(css(".carriers li"))
      == ["0:20 Ana to Bo Heads up.", "0:50 Bo to Ana, who already knew Got it"]

    tab.click(role(:tab, "Players"))
    expect tab.texts(css("tbody tr"))[..2]
      == ["Ana Field technician 0 1 0 0:20 1", "Bo Duty seismologist 0 0 1 – 1"]
  })
}

test "a player who sends a fact back and then passes it on is timed by the later tick"
    with test_tabs {
  play(() => {
    team = sent_back()
    team.wait_until(70s)
    team.tell(team.bo, team.cy, [1])
    expect team.bo.open(team).texts(css(".known .status")) == ["You told Cy"]

    tab = debrief_at_two_minutes(team)
    expect tab.texts(css(".report header")) == ["Station down Late"]
    expect tab.texts(css(".report dd")) == ["1:10 0:10 over", "Ana 0:20 Bo 0:50 Cy", "Nobody"]
    tab.click(role(:tab, "Players"))
    expect tab.texts(css("tbody tr"))[1] == "Bo Duty seismologist 0 1 0 0:50 2"
  })
}

test "a tick goes back only to someone who had ticked the fact to its sender" with test_tabs {
  play(() => {
    (team, dee) = under_way_with_dee()
    team.tell(team.ana, team.bo, [1])
    team.tell(team.ana, dee, [1])
    team.tell(team.bo, dee, [1])
    team.tell(dee, team.bo, [1])
    expect team.bo.room(team).facts[0].told == [dee.id] and dee.room(team).facts[0].told.is_empty()
    expect debrief_at_two_minutes(team).texts(css(".holders b")) == ["Dee"]
  })
}

test "a fact that only goes round in a circle has no holder, and the debrief says why"
    with test_tabs {
  play(() => {
    (team, dee) = under_way_with_dee()
    team.tell(team.ana, team.bo, [1])
    team.tell(team.bo, dee, [1])
    team.tell(dee, team.ana, [1])

    tab = debrief_at_two_minutes(team)
    expect tab.texts(css(".report header")) == ["Station down Never arrived"]
    expect tab.texts(css(".holders dd")) == ["Everyone who had it passed it on, but never to Cy."]
  })
}

test "someone who needed a fact and only sent it back is its holder" with test_tabs {
  play(() => {
    tab = debrief_of([(30s, :ana, :bo), (45s, :bo, :ana)])
    expect tab.texts(css(".holders li")) == ["Bo for 5:30 (needed it too)"]
    expect players_tab(tab)[1] == "Bo 1 0 1 –"
  })
}

test "a fact that goes round in a circle names all who never got it" with test_tabs {
  play(() => {
    tab = debrief_of([(10s, :ana, :bo), (20s, :bo, :eli), (30s, :eli, :ana)])
    expect tab.texts(css(".holders dd"))
      == ["Everyone who had it passed it on, but never to Cy or Dee."]
  })
}

// ## A fact that was cut short

test "a fact that was cut short is in its holder's report, but isn't counted as held"
    with test_tabs {
  play(() => {
    (team, dee) = under_way_with_dee()
    second = team.prepare(plan("Sirens failed", dee, team.bo))
    team.wait_until(110s)
    team.release(second)
    wait(9.5s)
    team.end()

    tab = team.cy.open(team)
    expect tab.texts(css(".report header"))
      == ["Station down Never arrived", "Sirens failed Cut short"]
    tab.click(role(:tab, "Players"))
    expect tab.texts(css("tbody tr")) == [
      "Ana Field technician 0 0 1 – 0",
      "Bo Duty seismologist 0 0 0 – 0",
      "Cy Press officer 0 0 0 – 0",
      "Dee Shift lead 0 0 0 – 0",
    ]

    tab.click(role(:tab, "Facts"))
    expect tab.texts(css(".holders dd")) == ["Ana for 2:00", "Dee for 0:10 (time was left)"]
    expect tab.texts(css(".delay dd"))[1]
      == "Hadn't arrived when the drill ended, 0:10 after its release, with 4:50 left"
  })
}

test "passing on a fact that's then cut short still counts" with test_tabs {
  play(() => {
    team = under_way()
    team.wait_until(20s)
    team.tell(team.ana, team.bo, [1])
    tab = debrief_at_two_minutes(team)
    tab.click(role(:tab, "Players"))
    expect tab.texts(css("tbody tr"))[..2]
      == ["Ana Field technician 0 1 0 0:20 1", "Bo Duty seismologist 0 0 0 – 0"]
  })
}

test "time was left if a need was cut short, even though another was late" with test_tabs {
  play(() => {
    tab = debrief_of(never_to_dee, end: 3m)
    expect tab.texts(css(".report .badge")) == ["Late", "On time", "Late", "Cut short"]
    expect tab.texts(css(".delay dd"))[2]
      == "Hadn't arrived when the drill ended, 3:00 after its release, with 2:00 left"
    expect tab.texts(css(".stats dd"))
      == ["1 of 2", "Not counting 1 cut short", "1", "0", "2:30", "3"]
    expect tab.texts(css(".holders li"))
      == ["Eli for 2:20 (time was left)", "Cy for 0:30 (needed it too) (time was left)"]
    expect players_tab(tab)[2..] == ["Cy 1 0 0 –", "Dee 0 0 0 –", "Eli 0 0 0 –"]
  })
}

test "time wasn't left if any need never arrived" with test_tabs {
  play(() => {
    tab = debrief_of(never_to_dee[..2], end: 3m)
    expect tab.texts(css(".report .badge"))
      == ["Never arrived", "On time", "Never arrived", "Cut short"]
    expect tab.texts(css(".holders li")) == ["Bo for 2:30 (needed it too)", "Eli for 2:20"]
    expect players_tab(tab)[1..] == ["Bo 1 0 1 –", "Cy 0 0 0 –", "Dee 0 0 0 –", "Eli 0 0 1 –"]
  })
}
