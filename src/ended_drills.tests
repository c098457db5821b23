// Drills that are played to their end, for the tests of the debrief, its holders and its timelines.
import test_tabs { BrowserTab, css, role }
import server/scenarios { wait }
import ./team { Actor, Team, gather, plan, three_needs, under_way_with_dee }

// Plays a drill that has a fact with each outcome. Times are rounded up, so the first wait is half
// a second short, which leaves room for the calls themselves.
pub fn played() -> Team {
  team = gather()
  (ana, bo, cy, dee) = (team.ana, team.bo, team.cy, team.recruit("Dee", "Shift lead"))
  rumor = team.prepare(plan("False rumor", cy, ana, minutes: 10.0))
  station = team.prepare(plan("Station down", ana, cy))
  magnitude = team.prepare(plan("New magnitude", bo, ana, minutes: 1.0))
  sirens = team.prepare(plan("Sirens failed", cy, dee, minutes: 4.0))
  _ = team.prepare(plan("Clock drift", ana, bo))
  team.start()

  wait(20s)
  for number in [station, magnitude, sirens] { team.release(number) }
  wait(29.5s)
  team.tell(ana, bo, [station], text: "Is this yours?")  // 0:30 after the releases
  team.tell(cy, bo, [sirens], text: "")
  wait(45s)
  team.tell(bo, cy, [station, magnitude], text: "Two things.")  // 1:15
  team.tell(bo, ana, [], text: "The magnitude is wrong.")
  wait(25s)
  team.tell(cy, ana, [magnitude], text: "Did Bo tell you?")  // 1:40
  team.tell(ana, dee, [station], text: "For the log.")
  team.tell(ana, cy, [station], text: "Just in case.")
  wait(140s)
  team.release(rumor)  // 4:00
  wait(59.9s)
  team.end()  // 5:00
  team
}

// Ana ticks the fact to Bo at 0:20, and Bo ticks it in his reply at 0:50.
pub fn sent_back() -> Team {
  (team, _) = under_way_with_dee()
  team.wait_until(20s)
  team.tell(team.ana, team.bo, [1], text: "Heads up.")
  team.wait_until(50s)
  team.tell(team.bo, team.ana, [1], text: "Got it")
  team
}

pub fn debrief_at_two_minutes(team: Team) -> BrowserTab {
  team.wait_until(2m)
  team.end()
  team.cy.open(team)
}

pub type Name = ana | bo | cy | dee | eli | maximiliana

// Fact 1 is ticked this long after its release, by one player to another.
pub type Tick = (Duration, Name, Name)

// Plays a drill that has been prepared, and opens its debrief. `others` are Dee and those after.
pub fn debrief_after(team: Team, others: [Actor], ticks: [Tick], end: Duration) -> BrowserTab {
  players = [copy team.ana, copy team.bo, copy team.cy] + others
  team.start()
  team.release(1)
  for (time, from, to) in ticks { team.tick_at(time, players[Int(from)], players[Int(to)]) }
  team.wait_until(end)
  team.end()
  team.cy.open(team)
}

// The fact is released to Ana. Bo needs it within one minute, Cy within two and Dee within five.
pub fn debrief_of(ticks: [Tick], end: Duration = 6m) -> BrowserTab {
  (team, dee, eli) = three_needs()
  debrief_after(team, [dee, eli], ticks, end)
}

pub const never_to_dee: List<Tick> = [(30s, :ana, :bo), (40s, :ana, :eli), (150s, :bo, :cy)]

// Each player's name, then "Needed and got", "Passed on", "Held" and "Slowest to pass on".
pub fn players_tab(tab: BrowserTab) -> List<Text> {
  tab.click(role(:tab, "Players"))
  tab.texts(css("tbody tr")).map(row => {
    cells = row.split(' ').list()
    "{cells[0]} {cells[cells.size - 5..cells.size - 1].join(" ")}"
  })
}
