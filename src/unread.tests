// Which messages count as unread, beside a colleague's name and in the tab's title.
import random
import test_tabs { BoundingBox, BrowserTab, css }
import server/scenarios { becomes_true, wait }
import ./main { play }
import ./room
import ./team { Team, plan, under_way }

with scenarios

fn bo_writes(team: Team, count: Int) {
  for i in 1..=count { team.tell(team.bo, team.ana, [], text: "Message {i}") }
}

fn place_of(tab: BrowserTab, text: Str) -> BoundingBox {
  tab.bounding_box(css(".bubble .typed", text: text))
}

// Expects this count both beside a name and in the tab's title, once the page has settled.
fn check_count(tab: BrowserTab, count: Int) {
  wait(2s)
  if count == 0 {
    expect tab.texts(css(".unread")).is_empty() and tab.title() == "Night shift"
  } else {
    expect tab.texts(css(".unread")) == ["{count}"] and tab.title() == "({count}) Night shift"
  }
}

test "each colleague has their own count, on any device, and a hidden tab reads nothing"
    with test_tabs {
  play(() => {
    team = under_way()
    team.tell(team.bo, team.ana, [])
    for sender in [copy team.ana, copy team.cy, copy team.ana] { team.tell(sender, team.bo, []) }
    bo = team.bo.open(team)
    expect bo.texts(css(".colleagues button"))
      == ["A Ana Field technician 2", "C Cy Press officer 1"]
    bo.click("Write to Ana, 2 unread")
    expect becomes_true(2s, () => bo.texts(css(".unread")) == ["1"])

    // The conversation is still open, but nobody is looking at it.
    bo.hide()
    team.tell(team.ana, team.bo, [])
    wait(1m)
    team.bo.client.send(Server.room.mark_read(team.drill, team.ana.id, 1))
    phone = team.bo.client.open_tab("/drills/{team.drill}", browser: "phone")
    expect phone.texts(css(".unread")) == ["1", "1"]
  })
}

test "a tab in the background has the news in its title, and announces it on return"
    with test_tabs {
  play(() => {
    team = under_way()
    bo = team.bo.open(team)
    bo.hide()
    team.tell(team.cy, team.bo, [])
    expect becomes_true(10s, () => bo.title() == "(1) Night shift")
    team.release(team.prepare(plan("Sirens failed", team.bo, team.cy)))
    expect becomes_true(10s, () => bo.title() == "New fact: Sirens failed")

    wait(1m)
    bo.show()
    expect bo.is_visible("New fact: Sirens failed") and bo.title() == "(1) Night shift"
  })
}

test "a message that comes while its reader has scrolled up is unread until she scrolls down"
    with test_tabs {
  set_time_limit(2m)
  play(() => {
    team = under_way()
    bo_writes(team, 20)
    ana = team.ana.open(team)
    ana.resize(1366, 650)
    ana.click("Write to Bo, 20 unread")
    check_count(ana, 0)

    thread = ana.bounding_box(css(".thread"))
    ana.scroll_by(css(".thread"), 0.0, place_of(ana, "Message 6").y - thread.y - 20.0)
    sixth = place_of(ana, "Message 6")
    expect sixth.overlaps(thread)
    team.tell(team.bo, team.ana, [], text: "Is the station back?")
    check_count(ana, 1)
    expect place_of(ana, "Message 6") == sixth

    bos_room = team.bo.room(team)
    ana.scroll_by(css(".thread"), 0.0, 10_000.0)
    check_count(ana, 0)
    expect team.bo.room(team) == bos_room and team.ana.room(team).read_counts.get(team.bo.id) == 21
    ana.reload()
    check_count(ana, 0)

    team.tell(team.bo, team.ana, [], text: "Never mind.")
    check_count(ana, 0)
    expect place_of(ana, "Never mind.").overlaps(thread)
  })
}

test "sending a message goes to the end of its conversation, and reads that one alone"
    with test_tabs {
  set_time_limit(2m)
  play(() => {
    team = under_way()
    for _ in 0..10 {
      bo_writes(team, 1)
      team.tell(team.ana, team.bo, [])
    }

    team.tell(team.cy, team.ana, [])
    ana = team.ana.open(team)
    ana.resize(1366, 650)
    ana.click("Write to Bo, 10 unread")
    check_count(ana, 1)

    ana.scroll_by(css(".thread"), 0.0, -10_000.0)
    bo_writes(team, 2)
    wait(2s)
    expect ana.is_visible("Write to Bo, 2 unread") and ana.is_visible("Write to Cy, 1 unread")
    expect ana.texts(css(".unread")) == ["2", "1"] and ana.title() == "(3) Night shift"

    ana.type("Message to Bo", "On it")
    ana.click("Send")
    check_count(ana, 1)
    expect ana.is_visible("Write to Cy, 1 unread")
    expect place_of(ana, "On it").overlaps(ana.bounding_box(css(".thread")))
  })
}

test "on a phone, a message that comes behind the top bar is unread" with test_tabs {
  set_time_limit(2m)
  play(() => {
    team = under_way()
    bo_writes(team, 8)
    ana = team.ana.open(team)
    ana.resize(390, 450)
    ana.click("Write to Bo, 8 unread")
    ana.hover(css(".thread"))
    check_count(ana, 0)

    ana.scroll_by(css(".thread"), 0.0, place_of(ana, "Message 8").y - 10.0)
    team.tell(team.bo, team.ana, [], text: "Is the station back?")
    check_count(ana, 1)
    expect place_of(ana, "Is the station back?").overlaps(ana.bounding_box(css(".shell > header")))
  })
}

// How many of the conversation's messages there are, up to the last that has at least this many
// pixels of its height in sight.
fn reached(tab: BrowserTab, window_height: Int, pixels: F64) -> Int {
  thread = tab.bounding_box(css(".thread"))
  bar = tab.bounding_box(css(".shell > header"))
  (top, bottom) =
    (max(thread.y, bar.y + bar.height), min(thread.y + thread.height, F64(window_height)))
  last = tab.bounding_boxes(css(".bubble"))
    .find_last_where(it => { min(it.y + it.height, bottom) - max(it.y, top) >= pixels })

  (last else -1) + 1
}

type Step = short_message | long_message | scroll_thread | scroll_page_to_top | reload

test "however she scrolls, a message is unread just until it or a later one has been in sight"
    with test_tabs {
  set_time_limit(5m)
  play(() => {
    // On the phone, the colleagues push the conversation out of the window.
    (width, height, others) = each((1366, 650, 0), (390, 600, 16))
    var rng = random.new(each(1, 2))
    team = under_way()
    for i in 0..others { _ = team.recruit("P{i}", "Analyst") }
    bo_writes(team, 8)
    ana = team.ana.open(team)
    ana.resize(width, height)
    ana.click("Write to Bo, 8 unread")

    // A message with only its edge in sight may count either way.
    var sent = 8, glimpsed = 0, shown = 0
    for _ in 0..30 {
      wait(2s)
      glimpsed = max(glimpsed, reached(ana, height, 10.0))
      shown = max(shown, reached(ana, height, 50.0))
      count = ana.texts(css(".unread")).first()?.to_int() else 0
      expect sent - glimpsed <= count <= sent - shown
      expect ana.title() == if count == 0 { "Night shift" } else { "({count}) Night shift" }

      step = Step.all[rng.below(Step.all.size)]
      distance = F64(rng.below(700) - 400)
      match step {
        :short_message | :long_message => {
          team.tell(
            team.bo,
            team.ana,
            [],
            text: "Look. ".repeat(if step is :long_message { 200 } else { 1 }),
          )
          sent += 1
        }
        :scroll_thread => {
          ana.hover(css(".thread"))  // This brings it into the window.
          wait(2s)
          glimpsed = max(glimpsed, reached(ana, height, 10.0))
          ana.scroll_by(css(".thread"), 0.0, distance)
        }
        :scroll_page_to_top => { ana.hover(css(".exercise")) }
        :reload => ana.reload()
      }
    }
  })
}
