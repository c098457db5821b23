// The debrief of a fact that several people need. Unless a test says otherwise, it's released to
// Ana, and Bo needs it within one minute, Cy within two and Dee within five.
import test_tabs { BrowserTab, css, role }
import server/scenarios
import ../share/needs { Allowance }
import ./main { play }
import ./team { gather, hire, plan_for, three_needs, under_way }

with scenarios

type Name = ana | bo | cy | dee | eli

// Plays the ticks, each at its time since the release, and opens the debrief.
fn debrief_of(ticks: [(Duration, Name, Name)], end: Duration = 6m) -> BrowserTab {
  (team, dee, eli) = three_needs()
  players = [copy team.ana, copy team.bo, copy team.cy, dee, eli]
  team.start()
  team.release(1)
  for (time, from, to) in ticks { team.tick_at(time, players[Int(from)], players[Int(to)]) }
  team.wait_until(end)
  team.end()
  team.cy.open(team)
}

// Each player's name, then "Needed and got", "Passed on", "Held" and "Slowest to pass on".
fn players_tab(tab: BrowserTab) -> List<Text> {
  tab.click(role(:tab, "Players"))
  tab.texts(css("tbody tr")).map(row => {
    cells = row.split(' ').list()
    "{cells[0]} {cells[cells.size - 5..cells.size - 1].join(" ")}"
  })
}

const never_to_dee: List<(Duration, Name, Name)> = [
  (30s, :ana, :bo),
  (40s, :ana, :eli),
  (150s, :bo, :cy),
]

test "each need has its own verdict, and someone who needed a fact can hold it" with test_tabs {
  play(() => {
    tab = debrief_of(never_to_dee)
    expect tab.texts(css(".report header")) == ["New magnitude Never arrived"]
    expect tab.texts(css(".need > p")) == [
      "Bo (Duty seismologist) needed it within 1:00. On time",
      "Cy (Press officer) needed it within 2:00. Late",
      "Dee (Shift lead) needed it within 5:00. Never arrived",
    ]

    expect tab.texts(css(".delay dd")) == [
      "0:30 0:30 to spare",
      "2:30 0:30 over",
      "Hadn't arrived when the drill ended, 6:00 after its release",
    ]

    expect tab.texts(css(".way dd")) == [
      "Ana 0:30 Bo",
      "Ana 0:30 Bo 2:00 Cy",
      "From Ana it reached Bo, Eli, and Cy, and no further.",
    ]

    expect tab.texts(css(".holders li")) == ["Eli for 5:20", "Cy for 3:30 (needed it too)"]
    expect tab.texts(css(".stats dd")) == ["1 of 3", "1", "1", "2:30", "3"]
    expect tab.has_text(css(".totals"), "The totals count needs")
    expect players_tab(tab)
      == ["Ana 0 1 0 0:30", "Bo 1 1 0 2:00", "Cy 1 0 1 –", "Dee 0 0 0 –", "Eli 0 0 1 –"]
  })
}

test "once everyone who needed a fact has it, none of them is a holder" with test_tabs {
  play(() => {
    tab = debrief_of(never_to_dee + [(5m, :eli, :dee)])
    expect tab.texts(css(".report .badge")) == ["Late", "On time", "Late", "On time"]
    expect tab.texts(css(".need dd"))[4..] == ["5:00 0:00 to spare", "Ana 0:40 Eli 4:20 Dee"]
    expect tab.texts(css(".holders dd")) == ["Nobody"]
    expect tab.texts(css(".stats dd")) == ["2 of 3", "1", "0", "5:00", "4"]
    expect players_tab(tab)
      == ["Ana 0 1 0 0:30", "Bo 1 1 0 2:00", "Cy 1 0 0 –", "Dee 1 0 0 –", "Eli 0 1 0 4:20"]
  })
}

test "time was left if a need was cut short, even though another was late" with test_tabs {
  play(() => {
    tab = debrief_of(never_to_dee, end: 3m)
    expect tab.texts(css(".report .badge")) == ["Late", "On time", "Late", "Cut short"]
    expect tab.texts(css(".delay dd"))[2]
      == "Hadn't arrived when the drill ended, 3:00 after its release, with 2:00 left"
    expect tab.texts(css(".stats dd"))
      == ["1 of 2", "Not counting 1 cut short", "1", "0", "2:30", "3"]
    expect tab.texts(css(".holders li"))
      == ["Eli for 2:20 (time was left)", "Cy for 0:30 (needed it too) (time was left)"]
    expect players_tab(tab)[2..] == ["Cy 1 0 0 –", "Dee 0 0 0 –", "Eli 0 0 0 –"]
  })
}

test "time wasn't left if any need never arrived" with test_tabs {
  play(() => {
    tab = debrief_of(never_to_dee[..2], end: 3m)
    expect tab.texts(css(".report .badge"))
      == ["Never arrived", "On time", "Never arrived", "Cut short"]
    expect tab.texts(css(".holders li")) == ["Bo for 2:30 (needed it too)", "Eli for 2:20"]
    expect players_tab(tab)[1..] == ["Bo 1 0 1 –", "Cy 0 0 0 –", "Dee 0 0 0 –", "Eli 0 0 1 –"]
  })
}

test "a badge says Cut short before On time, and On time only if every need was" with test_tabs {
  play(() => {
    (last, badge) = each((Name.eli, "Cut short"), (Name.dee, "On time"))
    tab = debrief_of([(10s, :ana, :bo), (20s, :ana, :cy), (30s, :ana, last)], end: 3m)
    expect tab.texts(css(".report header .badge")) == [badge]
  })
}

test "someone who needed a fact and only sent it back is its holder" with test_tabs {
  play(() => {
    tab = debrief_of([(30s, :ana, :bo), (45s, :bo, :ana)])
    expect tab.texts(css(".holders li")) == ["Bo for 5:30 (needed it too)"]
    expect players_tab(tab)[1] == "Bo 1 0 1 –"
  })
}

test "a fact that goes round in a circle names all who never got it" with test_tabs {
  play(() => {
    tab = debrief_of([(10s, :ana, :bo), (20s, :bo, :eli), (30s, :eli, :ana)])
    expect tab.texts(css(".holders dd"))
      == ["Everyone who had it passed it on, but never to Cy or Dee."]
  })
}

test "a route may go through others who need the fact, which has arrived once they all have it"
    with test_tabs {
  play(() => {
    (to_eli, holder) = each((50s, "Eli for 5:10"), (2m, "Eli for 4:00 (it had already arrived)"))
    ticks: List<(Duration, Name, Name)> = [
      (20s, :ana, :dee),
      (40s, :dee, :cy),
      (to_eli, :ana, :eli),
      (61s, :cy, :bo),
      (90s, :ana, :cy),
    ]
    tab = debrief_of(ticks.sorted_by(tick => tick.0))
    expect tab.texts(css(".delay dd"))
      == ["1:01 0:01 over", "0:40 1:20 to spare", "0:20 4:40 to spare"]
    expect tab.texts(css(".way dd"))
      == ["Ana 0:20 Dee 0:20 Cy 0:21 Bo", "Ana 0:20 Dee 0:20 Cy", "Ana 0:20 Dee"]
    expect tab.texts(css(".holders li")) == [holder]
    expect players_tab(tab)
      == ["Ana 0 1 0 0:20", "Bo 1 0 0 –", "Cy 1 1 0 0:21", "Dee 1 1 0 0:20", "Eli 0 0 1 –"]
  })
}

test "the only person who needed a fact isn't counted for passing it on" with test_tabs {
  play(() => {
    team = under_way()
    team.tick_at(10s, team.ana, team.cy)
    team.tick_at(30s, team.cy, team.bo)
    team.end()
    expect players_tab(team.cy.open(team)) == ["Ana 0 1 0 0:10", "Bo 0 0 1 –", "Cy 1 0 0 –"]
  })
}

// ## The timeline

// Reads one attribute of each part of the timeline that the selector finds.
fn drawn(tab: BrowserTab, parts: [Str], name: Str) -> List<Text> {
  parts.map(part => tab.attribute(css(".timeline {part}"), name) else "none")
}

test "the timeline has a row and a due mark for each need, and picks out every route"
    with test_tabs {
  play(() => {
    tab = debrief_of(never_to_dee)
    expect tab.count(css(".timeline")) == 1
    expect tab.texts(css(".lanes li"))
      == ["Ana", "Bo Due 1:00", "Eli", "Cy Due 2:00", "Dee Due 5:00"]

    // It covers 6:15. The lanes' middles are at 38, 70, 102, 134 and 166.
    expect drawn(tab, [".deadline[y1='57']", ".deadline[y1='121']", ".deadline[y1='153']"], "x1")
      == ["16%", "32%", "80%"]
    expect drawn(tab, [".arrival.outcome-on_time", ".arrival.outcome-late"], "cx") == ["8%", "40%"]
    expect drawn(tab, [".bar:not(.held)[y1='70']", ".bar.held[y1='134']"], "x2") == ["40%", "96%"]
    expect drawn(tab, [".on-route[x='8%']", ".on-route[x='40%']", ".arrow:not(.on-route)"], "x")
      == ["8%", "40%", "10.6%"]
  })
}

test "routes that branch are all picked out, and a need that ends one has no bar" with test_tabs {
  play(() => {
    tab = debrief_of(never_to_dee + [(4m, :ana, :cy), (5m, :eli, :dee)])
    expect tab.count(css(".on-route")) == 4
      and drawn(tab, [".arrow:not(.on-route)"], "x") == ["64%"]
    expect tab.count(css(".arrival")) == 3 and tab.count(css(".bar")) == 3
  })
}

// Six people with long names need a fact, some of them at nearly the same time.
fn six_needs() -> BrowserTab {
  team = gather()
  others = ["Dee", "Eli", "Maximiliana-Konstantina", "Gwendolyn"].map(name => hire(name))
  for other in others { team.seat(other, "Regional liaison") }
  needers = [copy team.bo, copy team.cy] + others
  allowances: List<Allowance> = [1.0, 1.0, 1.1, 2.0, 5.0, 5.0]
  needs = List.filled_by(6, i => (needers[i].id, allowances[i]))
  _ = team.prepare(plan_for("New magnitude", team.ana.id, needs))
  team.start()
  team.release(1)
  team.tick_at(30s, team.ana, team.bo)
  team.tick_at(55s, team.bo, others[0])
  team.tick_at(80s, team.bo, team.cy)
  team.tick_at(200s, team.ana, others[2])
  team.wait_until(4m)
  team.end()
  team.cy.open(team)
}

test "with six needs, each due time is on its own row" with test_tabs {
  play(() => {
    tab = six_needs()
    expect tab.texts(css(".lanes li")) == [
      "Ana",
      "Bo Due 1:00",
      "Dee Due 1:06",
      "Cy Due 1:00",
      "Maximiliana-Konstantina Due 5:00",
      "Eli Due 2:00",
      "Gwendolyn Due 5:00",
    ]

    expect tab.count(css(".timeline .deadline")) == 6 and tab.count(css(".due")) == 0
  })
}

// Bo, Cy and then others need a fact within these allowances. Ana ticks it to one of them after
// another at these times, and the drill ends at 4:00.
fn timeline_of(allowances: [Allowance], times: [Duration]) -> BrowserTab {
  team = gather()
  others = ["Dee", "Eli", "Fay", "Gus"][..max(allowances.size - 2, 0)].map(name => hire(name))
  for other in others { team.seat(other, "Regional liaison") }
  needers = [copy team.bo, copy team.cy] + others
  needs = List.filled_by(allowances.size, i => (needers[i].id, allowances[i]))
  _ = team.prepare(plan_for("New magnitude", team.ana.id, needs))
  team.start()
  team.release(1)
  for i, time in times { team.tick_at(time, team.ana, needers[i]) }
  team.wait_until(4m)
  team.end()
  team.cy.open(team)
}

// How far across the due marks are, in the first rows under Ana's.
fn due_marks(tab: BrowserTab, rows: Size) -> List<Text> {
  List.filled_by(rows, row => drawn(tab, [".deadline[y1='{57 + 32 * row}']"], "x1")[0])
}

test "a far longer allowance doesn't stretch the timeline, and gets an arrow" with test_tabs {
  set_time_limit(2m)
  play(() => {
    allowances: List<Allowance> = [1.0, 2.0, 2.0, 3.0, 5.0, 30.0]
    has_long_need = each(true, false)
    tab = timeline_of(allowances[..if has_long_need { 6 } else { 5 }], [30s, 75s, 230s])

    // It covers 6:15 either way.
    expect tab.texts(css(".time")) == ["0:00", "2:00", "4:00"]
    expect due_marks(tab, 5) == ["16%", "32%", "32%", "48%", "80%"]
    expect drawn(tab, [".arrival[cy='134']"], "cx") == ["61.3%"]
    expect tab.count(css(".timeline .deadline")) == 5
    if has_long_need {
      expect tab.texts(css(".lanes li"))[6] == "Gus Due 30:00"
      expect drawn(tab, [".due-later"], "x") + drawn(tab, [".due-later"], "y") == ["100%", "230"]
      expect tab.texts(css(".key li:has(.due-later)")) == ["Due later than the timeline shows"]
    } else {
      expect tab.count(css(".timeline .due-later")) == 0
    }
  })
}

test "an allowance of exactly three times the last message still sets the scale" with test_tabs {
  play(() => {
    tab = timeline_of([1.0, 2.0, 6.0], [30s, 2m])
    expect due_marks(tab, 3) == ["13.3%", "26.6%", "80%"]
    expect tab.count(css(".timeline .due-later")) == 0
  })
}

test "a fact's only allowance sets the scale, however soon it was met" with test_tabs {
  play(() => {
    tab = timeline_of([30.0], [30s])
    expect drawn(tab, [".deadline"], "x1") + drawn(tab, [".arrival"], "cx") == ["80%", "1.3%"]
    expect tab.texts(css(".due")) == ["Due 30:00"] and tab.count(css(".timeline .due-later")) == 0
  })
}

test "an allowance that doesn't set the scale keeps its mark, up to the very edge" with test_tabs {
  play(() => {
    // With no message, it goes by the shortest allowance, and covers 7:30.
    tab = timeline_of([2.0, 6.0, 7.0, 7.5, 7.6], [])
    expect due_marks(tab, 4) == ["26.6%", "80%", "93.3%", "100%"]
    expect tab.count(css(".timeline .deadline")) == 4 and drawn(tab, [".due-later"], "y") == ["198"]
  })
}
