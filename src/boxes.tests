// Where the boxes in the list of facts to tick are drawn, as more facts arrive.
import test_tabs { BoundingBox, BrowserTab, becomes_true, css }
import server/scenarios { move_clock, wait }
import ./main { play }
import ./state { Headline }
import ./team { Actor, Team, gather, plan, under_way }

with scenarios

const station: Headline = "Station KR-07 has stopped sending data"
const magnitude: Headline = "The magnitude has been revised from 6.1 to 7.0"

// Releases a new fact to this player, and returns its number.
fn give(team: Team, player: Actor, headline: Headline) -> Int {
  number =
    team.prepare(plan(headline, player, if player.id == team.cy.id { team.bo } else { team.cy }))
  team.release(number)
  number
}

// Ana has the station, which is fact 1.
fn started() -> Team {
  team = gather()
  _ = team.prepare(plan(station, team.ana, team.cy))
  team.start()
  team.release(1)
  team
}

// Each fact's headline, and where its box is in the window.
fn places(tab: BrowserTab) -> List<(Text, BoundingBox)> {
  boxes = tab.bounding_boxes(css(".composer input"))
  List.filled_by(boxes.size, i => {
    (tab.name_of(css(".composer:not([hidden]) label:nth-of-type({i + 1}) input")), boxes[i])
  })
}

// Lets one more fact reach the tab, and expects the earlier boxes to be just where they were.
fn check_arrival(tab: BrowserTab, arrive: fn()) {
  before = places(tab)
  arrive()
  expect becomes_true(2s, () => tab.texts(css(".composer label")).size == before.size + 1)
  expect places(tab)[..before.size] == before
}

// Clicks the middle of this spot in the window.
fn click_at(tab: BrowserTab, spot: BoundingBox) {
  room = tab.bounding_box(css(".room"))
  tab.point_at(
    css(".room"),
    spot.x + spot.width / 2.0 - room.x,
    spot.y + spot.height / 2.0 - room.y,
  )
  tab.pointer_down()
  tab.pointer_up()
}

test "as a writer's facts grow to 12, no box moves, and each can be ticked" with test_tabs {
  set_time_limit(3m)
  play(() => {
    team = started()
    ana = team.ana.open(team)
    (width, height) = each((1366, 650), (390, 800))
    ana.resize(width, height)
    ana.click("Write to Bo")
    ana.type("Message to Bo", "Half a mess")

    first = ana.bounding_box(station)
    check_arrival(ana, () => { _ = give(team, team.ana, magnitude) })
    check_arrival(ana, () => team.tell(team.bo, team.ana, [give(team, team.bo, "Sirens failed")]))
    click_at(ana, first)
    expect ana.is_checked(station) and not ana.is_checked(magnitude)
    for headline in [copy magnitude, "Sirens failed"] { ana.click(headline) }

    for count in 4..=12 {
      headline: Headline = "The clock at station MT-{count} is 1.8 seconds fast"
      check_arrival(ana, () => if count % 2 == 0 {
        _ = give(team, team.ana, headline)
      } else {
        team.tell(team.bo, team.ana, [give(team, team.bo, headline)])
      })

      list = ana.bounding_box(css(".boxes"))
      notices = ana.bounding_boxes(css(".toast"))
      expect not notices.any(notice => notice.overlaps(list))
      ana.click(headline)
    }

    ana.click("Send with 12 facts")
    expect team.bo.room(team).messages.last().map(it => (it.text, it.facts.size))
      == ("Half a mess", 12)
  })
}

test "if the clock was set back, a new fact's box goes last for every colleague, until a reload"
    with test_tabs {
  play(() => {
    team = under_way()
    ana = team.ana.open(team)
    move_clock(-2m)
    _ = give(team, team.ana, "Sirens failed")
    _ = team.recruit("Dee", "Latecomer")
    wait(2s)
    for name in ["Bo", "Cy", "Dee"] {
      ana.click("Write to {name}")
      expect ana.texts(css(".composer label")) == ["Station down", "Sirens failed"]
    }

    ana.reload()
    expect ana.texts(css(".composer label")) == ["Sirens failed", "Station down"]
  })
}

// The ways that a fact can arrive. Each changes something else in the room too.
type Arrival =
  | release
  | with_words
  | from_another_colleague
  | with_badges_for_the_rest
  | after_the_clock_went_back

// Ana is writing to Bo, and `other` is a colleague whom she isn't writing to.
fn arrive(team: Team, arrival: Arrival, other: Actor, headline: Headline) {
  match arrival {
    :release => _ = give(team, team.ana, headline)
    :with_words =>
      team.tell(team.bo, team.ana, [give(team, team.bo, headline)], text: "Look. ".repeat(40))
    :from_another_colleague => team.tell(other, team.ana, [give(team, other, headline)])
    :with_badges_for_the_rest => {
      known = team.ana.room(team).facts.map(fact => fact.number)
      team.tell(team.ana, other, known)
      team.tell(other, team.bo, known)
      team.tell(team.bo, team.ana, known + [give(team, team.bo, headline)])
    }
    :after_the_clock_went_back => {
      move_clock(-2m)
      _ = give(team, team.ana, headline)
    }
  }
}

test "however a fact arrives, in any window, the other boxes stay put and can be clicked"
    with test_tabs {
  set_time_limit(5m)
  play(() => {
    team = started()
    dee = team.recruit("Dee Featherstonhaugh", "Duty seismologist, offshore network, night shift")
    ana = team.ana.open(team)
    (width, height) = each((1366, 650), (1000, 400), (800, 1100), (390, 800))
    ana.resize(width, height)
    ana.click("Write to Bo")
    ana.type("Message to Bo", "Half a mess")

    // The headlines grow, so that a badge pushes some of them onto another line.
    for i, arrival in Arrival.all + Arrival.all.reversed() {
      last = css(".composer:not([hidden]) label:last-of-type input")
      ana.hover(last)  // This scrolls to it.
      (aimed_at, spot) = (ana.name_of(last), ana.bounding_box(last))
      check_arrival(ana, () => arrive(team, arrival, dee, "Fact {i} {"is so ".repeat(2 * i + 4)}"))
      click_at(ana, spot)
      expect ana.is_checked(aimed_at)
    }

    // A browser scrolls by itself to keep some things still, so try it down among the cards too.
    for i, arrival in Arrival.all {
      ana.hover(css(".known:nth-of-type({i + 1})"))
      check_arrival(ana, () => arrive(team, arrival, dee, "Late fact {i}"))
    }
  })
}
