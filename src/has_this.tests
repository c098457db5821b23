// The badge that says "Bo has this" on a fact to tick. Unless a test says otherwise, "Station down"
// and "Sirens failed" have been released to Ana, and Cy needs both.
import calls
import test_tabs { BrowserTab, becomes_true, css }
import server/scenarios { wait }
import ./debrief
import ./main { play }
import ./team { Team, gather, hire, plan, under_way }

with scenarios

const no_badges: List<Text> = ["Station down", "Sirens failed"]
const badge_for_bo: List<Text> = ["Station down Bo has this", "Sirens failed"]

fn two_facts() -> Team {
  team = under_way()
  team.release(team.prepare(plan("Sirens failed", team.ana, team.cy)))
  team
}

fn told_to_bo() -> Team {
  team = two_facts()
  team.tell(team.ana, team.bo, [1])
  team
}

fn boxes(tab: BrowserTab) -> List<Text> { tab.texts(css(".composer label")) }

// Opens the conversation with this colleague, and reads its list of facts to tick.
fn boxes_for(tab: BrowserTab, name: Str) -> List<Text> {
  tab.click(css(".colleagues button[aria-label^='Write to {name}']"))
  boxes(tab)
}

test "a ticked fact has a badge for its reader alone, also after a reload" with test_tabs {
  play(() => {
    team = two_facts()
    ana = team.ana.open(team)
    expect boxes_for(ana, "Cy") == no_badges and boxes_for(ana, "Bo") == no_badges
    ana.click("Station down")
    ana.click("Send with 1 fact")
    expect boxes(ana) == badge_for_bo and boxes_for(ana, "Cy") == no_badges

    ana.reload()
    expect boxes_for(ana, "Bo") == badge_for_bo and boxes_for(ana, "Cy") == no_badges
  })
}

test "a fact has a badge for the colleague who sent it" with test_tabs {
  play(() => {
    team = told_to_bo()
    bo = team.bo.open(team)
    expect boxes_for(bo, "Cy") == ["Station down"]
    expect boxes_for(bo, "Ana") == ["Station down Ana has this"]

    badge_id = bo.attribute("Station down", "aria-describedby") else panic("it has no description")
    expect bo.texts(css("[id='{badge_id}']")) == ["Ana has this"]
  })
}

test "words without a tick earn no badge, and nor does a refused message" with test_tabs {
  play(() => {
    team = told_to_bo()
    ana = team.ana.open(team)
    ana.click("Write to Bo")
    ana.type("Message to Bo", "The sirens failed")
    ana.click("Send")
    expect ana.count(css(".bubble")) == 2 and boxes(ana) == badge_for_bo

    team.cora.disable(team.bo)
    ana.click("Sirens failed")
    ana.click("Send with 1 fact")
    expect ana.has_text(css(".conversation"), "Bo has left, so your message wasn't sent.")
    expect boxes(ana) == badge_for_bo

    team.cora.enable(team.bo)
    wait(3s)
    expect not ana.screen().contains("Has left") and boxes(ana) == badge_for_bo
  })
}

test "a fact with a badge can be sent back, which isn't passing it on, and a rerun has no badges"
    with test_tabs {
  play(() => {
    team = told_to_bo()
    bo = team.bo.open(team)
    expect boxes_for(bo, "Ana") == ["Station down Ana has this"]
    bo.click("Station down")
    bo.click("Send with 1 fact")
    expect bo.texts(css(".bubble.mine .carried")) == ["Station down"]
    expect bo.texts(css(".known .status")) == ["You haven't passed this on"]

    team.end()
    expect team.bo.client.send(Server.debrief.get(team.drill)).traces[0].holders == [team.bo.id]
    again = team.run_again()
    again.start()
    for number in [1, 2] { again.release(number) }
    ana = team.ana.open(again)
    expect boxes_for(ana, "Bo") == no_badges and boxes_for(ana, "Cy") == no_badges
  })
}

test "a badge comes by itself, and leaves a half-written message as it was" with test_tabs {
  play(() => {
    team = two_facts()
    ana = team.ana.open(team)
    ana.click("Write to Bo")
    ana.click("Sirens failed")
    ana.type("Message to Bo", "Half a mess")

    phone = team.ana.client.open_tab("/drills/{team.drill}", browser: "phone")
    phone.click("Write to Bo")
    phone.click("Station down")
    phone.click("Send with 1 fact")
    expect becomes_true(2s, () => boxes(ana) == badge_for_bo)
    expect ana.value("Message to Bo") == "Half a mess" and ana.is_focused("Message to Bo")
    expect ana.is_checked("Sirens failed") and not ana.is_checked("Station down")
  })
}

test "a badge has the name that the colleague plays under" with test_tabs {
  play(() => {
    team = told_to_bo()
    team.bo.rename("Robert")
    expect boxes_for(team.ana.open(team), "Bo") == badge_for_bo
  })
}

test "a fact that reached a colleague by way of another has no badge, until the two exchange it"
    with test_tabs {
  play(() => {
    team = told_to_bo()
    team.tell(team.bo, team.cy, [1])
    (ana, cy) = (team.ana.open(team), team.cy.open(team))
    expect boxes_for(ana, "Cy") == no_badges and boxes_for(cy, "Ana") == ["Station down"]

    team.tell(team.cy, team.ana, [1])
    expect becomes_true(2s, () => boxes(ana) == ["Station down Cy has this", "Sirens failed"])
    expect becomes_true(2s, () => boxes(cy) == ["Station down Ana has this"])
  })
}

fn is_inside(tab: BrowserTab, inner: Str, outer: Str) -> Bool {
  (part, whole) = (tab.bounding_box(css(inner)), tab.bounding_box(css(outer)))
  whole.x <= part.x
    and part.x + part.width <= whole.x + whole.width
    and whole.y <= part.y
    and part.y + part.height <= whole.y + whole.height
}

test "on a phone, a long name's badge stays with its long headline" with test_tabs {
  set_time_limit(2m)
  play(() => {
    (headline, name) = each(
      (
        "The north station is silent. ".repeat(5).first_bytes(140),
        "Maximiliana Konstantina Featherstonhaugh",
      ),
      ("W".repeat(140), "W".repeat(40)),
      ("W".repeat(140), "W".repeat(100)),
    )

    (team, dee) = (gather(), hire("Dee"))
    dee.rename(name)
    team.seat(dee, "Shift lead")
    _ = team.prepare(plan(headline, team.ana, team.cy))
    _ = team.prepare(plan("Sirens failed", team.ana, team.cy))
    team.start()
    for number in [1, 2] { team.release(number) }
    team.tell(team.ana, dee, [1])

    ana = team.ana.open(team)
    ana.resize(390, 800)
    expect boxes_for(ana, name) == ["{headline} {name} has this", "Sirens failed"]
    expect is_inside(ana, ".has-this", ".composer label:has(.has-this)")
    for part in [
      "html", ".colleagues", ".thread", "fieldset", ".boxes", "label", ".has-this", "aside",
    ] {
      expect not ana.overflows_horizontally(css(part))
    }
  })
}
