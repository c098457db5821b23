// When a message in the open conversation counts as read.
import test_tabs { BoundingBox, BrowserTab, becomes_true, css }
import server/scenarios { wait }
import ./main { play }
import ./team { Team, under_way }

with scenarios

fn bo_writes(team: Team, count: Int) {
  for i in 1..=count { team.tell(team.bo, team.ana, [], text: "Message {i}") }
}

fn place_of(tab: BrowserTab, text: Str) -> BoundingBox {
  tab.bounding_box(css(".bubble .typed", text: text))
}

// Expects this count both beside Bo's name and in the tab's title, once the page has settled.
fn check_count(tab: BrowserTab, count: Int) {
  wait(2s)
  if count == 0 {
    expect tab.texts(css(".unread")).is_empty() and tab.title() == "Night shift"
  } else {
    expect tab.texts(css(".unread")) == ["{count}"] and tab.title() == "({count}) Night shift"
  }
}

test "a message that comes while its reader has scrolled up is unread until she scrolls down"
    with test_tabs {
  set_time_limit(2m)
  play(() => {
    team = under_way()
    bo_writes(team, 20)
    ana = team.ana.open(team)
    ana.resize(1366, 650)
    ana.click("Write to Bo, 20 unread")
    check_count(ana, 0)

    thread = ana.bounding_box(css(".thread"))
    ana.scroll_by(css(".thread"), 0.0, place_of(ana, "Message 6").y - thread.y - 20.0)
    sixth = place_of(ana, "Message 6")
    expect sixth.overlaps(thread)
    team.tell(team.bo, team.ana, [], text: "Is the station back?")
    check_count(ana, 1)
    expect place_of(ana, "Message 6") == sixth

    bos_room = team.bo.room(team)
    ana.scroll_by(css(".thread"), 0.0, 10_000.0)
    check_count(ana, 0)
    expect team.bo.room(team) == bos_room and team.ana.room(team).read_counts.get(team.bo.id) == 21
    ana.reload()
    check_count(ana, 0)

    team.tell(team.bo, team.ana, [], text: "Never mind.")
    check_count(ana, 0)
    expect place_of(ana, "Never mind.").overlaps(thread)
  })
}
