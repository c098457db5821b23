// The room's list of colleagues, as Chromium draws it.
import test_tabs { BoundingBox, BrowserTab, css }
import server/scenarios
import ./main { play }
import ./team { Team, hire, under_way }

with scenarios

const long_post = "Duty seismologist, offshore network, night shift"

// Ana, Bo and Cy are among the players.
fn crowded(players: Int) -> Team {
  team = under_way()
  for i in 3..players {
    team.seat(hire("Player {i.zero_pad(2)}"), if i % 3 == 0 { long_post } else { "Shift lead" })
  }

  team
}

fn bottom(box: BoundingBox) -> F64 { box.y + box.height }

test "in a large drill, no colleague is drawn over another, and a click opens the right one"
    with test_tabs {
  set_time_limit(3m)
  play(() => {
    (players, width, height) = each((20, 1366, 650), (30, 1920, 950))
    team = crowded(players)
    ana = team.ana.open(team)
    ana.resize(width, height)
    lines = css(".colleagues b, .colleagues small")
    drawn = ana.bounding_boxes(lines)
    expect drawn.size == 2 * (players - 1)
    for i in 1..drawn.size { expect bottom(drawn[i - 1]) <= drawn[i].y + 0.5 }

    list = ana.bounding_box(css(".colleagues"))
    expect list.y <= drawn[0].y and bottom(list) <= F64(height)
    ana.scroll_by(css(".colleagues"), 0.0, 10_000.0)
    expect bottom(ana.bounding_boxes(lines)[drawn.size - 1]) <= bottom(list)

    // Each click is on another colleague than the last, so one that did nothing would be noticed.
    for part in ["b", "small"] {
      for i, name in ana.texts(css(".colleagues b")) {
        ana.click(css(".colleagues button:nth-child({i + 1}) {part}"))
        expect ana.texts(css(".conversation .who b")) == [name]
      }
    }
  })
}
