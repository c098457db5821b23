// The room's list of colleagues, as Chromium draws it.
import test_tabs { BoundingBox, BrowserTab, css }
import server/scenarios
import ./account { UserName }
import ./main { play }
import ./players { Post }
import ./team { Team, hire, plan, under_way }

with scenarios

const long_post = "Duty seismologist, offshore network, night shift"

// Ana, Bo and Cy are among the players.
fn crowded(players: Int) -> Team {
  team = under_way()
  for i in 3..players {
    _ = team.recruit("Player {i.zero_pad(2)}", if i % 3 == 0 { long_post } else { "Shift lead" })
  }

  team
}

fn bottom(box: BoundingBox) -> F64 { box.y + box.height }

test "in a large drill, no colleague is drawn over another, and a click opens the right one"
    with test_tabs {
  set_time_limit(3m)
  play(() => {
    (players, width, height) = each((20, 1366, 650), (30, 1920, 950))
    team = crowded(players)
    ana = team.ana.open(team)
    ana.resize(width, height)
    lines = css(".colleagues b, .colleagues small")
    drawn = ana.bounding_boxes(lines)
    expect drawn.size == 2 * (players - 1)
    for i in 1..drawn.size { expect bottom(drawn[i - 1]) <= drawn[i].y + 0.5 }

    list = ana.bounding_box(css(".colleagues"))
    expect list.y <= drawn[0].y and bottom(list) <= F64(height)
    ana.scroll_by(css(".colleagues"), 0.0, 10_000.0)
    expect bottom(ana.bounding_boxes(lines)[drawn.size - 1]) <= bottom(list)

    // Each click is on another colleague than the last, so one that did nothing would be noticed.
    for part in ["b", "small"] {
      for i, name in ana.texts(css(".colleagues b")) {
        ana.click(css(".colleagues button:nth-child({i + 1}) {part}"))
        expect ana.texts(css(".conversation .who b")) == [name]
      }
    }
  })
}

// Each row holds its own words, and no two rows or words share a spot. So whatever a player can
// read belongs to the row that a click there would press.
fn check_rows(tab: BrowserTab, row: Str, words: Str) {
  rows = tab.bounding_boxes(css(row))
  for i, whole in rows {
    expect not rows[..i].any(other => other.overlaps(whole))
    parts = tab.bounding_boxes(css("{row}:nth-of-type({i + 1}) :is({words})"))
    for j, part in parts {
      expect whole.y <= part.y and bottom(part) <= bottom(whole)
      expect whole.x <= part.x and part.x + part.width <= whole.x + whole.width
      expect not parts[..j].any(other => other.overlaps(part))
    }
  }
}

test "however full a room is, and in any window, each row of each list holds its own words"
    with test_tabs {
  set_time_limit(5m)
  play(() => {
    team = under_way()
    names: List<UserName> = ["Dee", "Maximiliana Konstantina Featherstonhaugh", "W".repeat(100)]
    posts: List<Post> = ["Analyst", long_post, "W".repeat(60), "Civil protection liaison"]
    for i in 0..each(1, 12, 36) {
      player = hire("P{i}")
      player.rename(names[i % 3])
      team.seat(player, posts[i % 4])
      for _ in 0..i % 2 * 11 { team.tell(player, team.ana, []) }
      if i % 5 == 0 { team.cora.disable(player) }
      if i % 3 == 0 {
        number =
          team.prepare(plan("The north station is silent. ".repeat(i % 4 + 1), team.bo, team.cy))
        team.release(number)
        team.tell(team.bo, team.ana, [number])
      }
    }

    ana = team.ana.open(team)
    ana.click(css(".colleagues button[aria-label^='Write to Bo']"))
    for (width, height) in [(1366, 650), (1920, 950), (1000, 400), (800, 1100), (390, 800)] {
      ana.resize(width, height)
      check_rows(ana, ".bubble", "p, small")
      check_rows(ana, ".composer label", "input, .has-this")
      check_rows(ana, ".known", "h3, small, .status")
      check_rows(ana, ".colleagues button", ".avatar, .badge, small, .unread")
      check_rows(ana, ".colleagues button", "b, small")
      expect not ana.overflows_horizontally(css(".colleagues"))
    }
  })
}
