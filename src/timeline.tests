// The drawing of a fact's journey, in its report.
import test_tabs { BrowserTab, css }
import server/scenarios
import ../share/needs { Allowance }
import ./ended_drills {
  Tick, debrief_after, debrief_at_two_minutes, debrief_of, never_to_dee, played, sent_back,
}
import ./main { play }
import ./team { gather, plan_for }

with scenarios

// Reads one attribute of each of these parts of a timeline. Name its fact if there are several.
fn drawn(tab: BrowserTab, parts: [Str], name: Str, fact: Str? = none) -> List<Text> {
  report = fact.map(headline => "[aria-label='{headline}']") else ".report"
  parts.map(part => tab.attribute(css("{report} .timeline {part}"), name) else "none")
}

// How far across the due marks are, in the first rows under Ana's.
fn due_marks(tab: BrowserTab, rows: Size) -> List<Text> {
  List.filled_by(rows, row => drawn(tab, [".deadline[y1='{57 + 32 * row}']"], "x1")[0])
}

// Bo, Cy and then others need a fact within these allowances, and the drill ends at 4:00.
fn timeline_of(allowances: [Allowance], ticks: [Tick]) -> BrowserTab {
  team = gather()
  names = ["Dee", "Eli", "Maximiliana-Konstantina", "Gwendolyn"][..max(allowances.size - 2, 0)]
  others = names.map(name => team.recruit(name, "Regional liaison"))
  needers = [copy team.bo, copy team.cy] + others
  needs = List.filled_by(allowances.size, i => (needers[i].id, allowances[i]))
  _ = team.prepare(plan_for("New magnitude", team.ana.id, needs))
  debrief_after(team, others, ticks, 4m)
}

// ## One need

test "a timeline puts each wait and message at its time, in its person's lane" with test_tabs {
  play(() => {
    team = played()
    tab = team.cora.open(team)
    expect tab.texts(css(".lanes")) == ["Ana Bo Cy Dee", "Bo Cy Ana", "Cy Bo Dee", "Cy Ana"]
    expect tab.texts(css(".lanes .needs")) == ["Cy", "Ana", "Dee", "Ana"]

    // This one covers 6:15, which is a quarter more than its allowance. Lanes are 32 pixels apart.
    fact = "Station down"
    expect drawn(tab, [".deadline", ".bar.held"], "x1", fact: fact) == ["80%", "26.6%"]
    expect drawn(tab, [".bar[y1='38']", ".bar[y1='70']", ".bar.held[y1='134']"], "x2", fact: fact)
      == ["8%", "20%", "80%"]
    expect drawn(tab, [".arrival[cy='102']"], "cx", fact: fact) == ["20%"]
    expect drawn(tab, [".on-route[x='8%'] path", ".on-route[x='20%'] path"], "d", fact: fact)
      == ["M0 38V63m-4 -6l4 6l4 -6", "M0 70V95m-4 -6l4 6l4 -6"]
    expect tab.count(css("[aria-label='{fact}'] .arrow:not(.on-route)")) == 2

    expect tab.texts(css("[aria-label='{fact}'] .time")) == ["0:00", "2:00", "4:00"]

    // This one was late, and covers a quarter more than its delay of 1:40.
    expect drawn(tab, [".deadline"], "x1", fact: "New magnitude") == ["48%"]
    expect drawn(tab, [".over"], "x", fact: "False rumor") == ["8%"]
  })
}

test "sending a fact back doesn't end a bar, and passing it on does" with test_tabs {
  play(() => {
    (team, is_passed_on) = (sent_back(), each(false, true))
    if is_passed_on { team.tick_at(70s, team.bo, team.cy) }
    tab = debrief_at_two_minutes(team)
    if is_passed_on {
      expect drawn(tab, [".bar:not(.held)[y1='70']"], "x2") == ["80%"]
    } else {
      // The timeline covers 1:15, so Bo's bar runs from 0:20 to its edge.
      expect drawn(tab, [".bar.held[y1='70']"], "x1") == ["26.6%"]
      expect drawn(tab, [".bar.held[y1='70']"], "x2") == ["100%"]
      expect tab.count(css(".arrow")) == 2
    }
  })
}

// ## Several needs

test "the timeline has a row and a due mark for each need, and picks out every route"
    with test_tabs {
  play(() => {
    tab = debrief_of(never_to_dee)
    expect tab.count(css(".timeline")) == 1
    expect tab.texts(css(".lanes li"))
      == ["Ana", "Bo Due 1:00", "Eli", "Cy Due 2:00", "Dee Due 5:00"]

    // It covers 6:15. The lanes' middles are at 38, 70, 102, 134 and 166.
    expect drawn(tab, [".deadline[y1='57']", ".deadline[y1='121']", ".deadline[y1='153']"], "x1")
      == ["16%", "32%", "80%"]
    expect drawn(tab, [".arrival.outcome-on_time", ".arrival.outcome-late"], "cx") == ["8%", "40%"]
    expect drawn(tab, [".bar:not(.held)[y1='70']", ".bar.held[y1='134']"], "x2") == ["40%", "96%"]
    expect drawn(tab, [".on-route[x='8%']", ".on-route[x='40%']", ".arrow:not(.on-route)"], "x")
      == ["8%", "40%", "10.6%"]
  })
}

test "routes that branch are all picked out, and a need that ends one has no bar" with test_tabs {
  play(() => {
    tab = debrief_of(never_to_dee + [(4m, :ana, :cy), (5m, :eli, :dee)])
    expect tab.count(css(".on-route")) == 4
      and drawn(tab, [".arrow:not(.on-route)"], "x") == ["64%"]
    expect tab.count(css(".arrival")) == 3 and tab.count(css(".bar")) == 3
  })
}

test "with six needs, each due time is on its own row" with test_tabs {
  play(() => {
    tab = timeline_of(
      [1.0, 1.0, 1.1, 2.0, 5.0, 5.0],
      [(30s, :ana, :bo), (55s, :bo, :dee), (80s, :bo, :cy), (200s, :ana, :maximiliana)],
    )

    expect tab.texts(css(".lanes li")) == [
      "Ana",
      "Bo Due 1:00",
      "Dee Due 1:06",
      "Cy Due 1:00",
      "Maximiliana-Konstantina Due 5:00",
      "Eli Due 2:00",
      "Gwendolyn Due 5:00",
    ]

    expect tab.count(css(".timeline .deadline")) == 6 and tab.count(css(".due")) == 0
  })
}

// ## The scale

test "a far longer allowance doesn't stretch the timeline, and gets an arrow" with test_tabs {
  set_time_limit(2m)
  play(() => {
    allowances: List<Allowance> = [1.0, 2.0, 2.0, 3.0, 5.0, 30.0]
    ticks: List<Tick> = [(30s, :ana, :bo), (75s, :ana, :cy), (230s, :ana, :dee)]
    has_long_need = each(true, false)
    tab = timeline_of(allowances[..if has_long_need { 6 } else { 5 }], ticks)

    // It covers 6:15 either way.
    expect tab.texts(css(".time")) == ["0:00", "2:00", "4:00"]
    expect due_marks(tab, 5) == ["16%", "32%", "32%", "48%", "80%"]
    expect drawn(tab, [".arrival[cy='134']"], "cx") == ["61.3%"]
    expect tab.count(css(".timeline .deadline")) == 5
    if has_long_need {
      expect tab.texts(css(".lanes li"))[6] == "Gwendolyn Due 30:00"
      expect drawn(tab, [".due-later"], "x") + drawn(tab, [".due-later"], "y") == ["100%", "230"]
      expect tab.texts(css(".key li:has(.due-later)")) == ["Due later than the timeline shows"]
    } else {
      expect tab.count(css(".timeline .due-later")) == 0
    }
  })
}

test "an allowance of exactly three times the last message still sets the scale" with test_tabs {
  play(() => {
    tab = timeline_of([1.0, 2.0, 6.0], [(30s, :ana, :bo), (2m, :ana, :cy)])
    expect due_marks(tab, 3) == ["13.3%", "26.6%", "80%"]
    expect tab.count(css(".timeline .due-later")) == 0
  })
}

test "a fact's only allowance sets the scale, however soon it was met" with test_tabs {
  play(() => {
    tab = timeline_of([30.0], [(30s, :ana, :bo)])
    expect drawn(tab, [".deadline"], "x1") + drawn(tab, [".arrival"], "cx") == ["80%", "1.3%"]
    expect tab.texts(css(".due")) == ["Due 30:00"] and tab.count(css(".timeline .due-later")) == 0
  })
}

test "an allowance that doesn't set the scale keeps its mark, up to the very edge" with test_tabs {
  play(() => {
    // With no message, it goes by the shortest allowance, and covers 7:30.
    tab = timeline_of([2.0, 6.0, 7.0, 7.5, 7.6], [])
    expect due_marks(tab, 4) == ["26.6%", "80%", "93.3%", "100%"]
    expect tab.count(css(".timeline .deadline")) == 4 and drawn(tab, [".due-later"], "y") == ["198"]
  })
}
