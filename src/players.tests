import calls { Seen }
import test_tabs { BrowserTab, becomes_true, css }
import server/scenarios
import ./facts { PreparedFact }
import ./main { play }
import ./team { admin, gather, hire, plan, under_way }
import ./drills

with scenarios

test "a controller adds a player, changes their post and removes them" with test_tabs {
  play(() => {
    (team, dee) = (gather(), hire("Dee"))
    (desk, home) = (team.cora.open(team), dee.client.open_tab("/"))
    desk.type("Person", "Dee (dee@example.com)")
    desk.type("Post", "Network engineer")
    desk.click("Add player")
    expect desk.texts(css(".roster .who")) == [
      "Ana Field technician",
      "Bo Duty seismologist",
      "Cy Press officer",
      "Dee Network engineer",
    ]

    desk.click("Change Dee's post")
    desk.type("New post", "Shift lead")
    desk.click("Save")
    expect becomes_true(2s, () => home.is_visible("Your post: Shift lead · Controller: Cora"))

    desk.click("Remove Dee")
    desk.click("Remove")
    expect becomes_true(2s, () => home.is_visible("You aren't in a drill yet"))
    expect dee.client.send(Server.drills.overview(team.drill)) fails e and e.kind is :not_found
  })
}

test "a controller can't add themselves, someone twice, or someone who can't sign in" {
  play(() => {
    (team, leaver) = (gather(), hire("Dee"))
    admin().disable(leaver)
    expect team.seat(team.cora, "Lead") fails e and e.message.contains("you can't play")
    expect team.seat(team.ana, "Lead") fails e and e.message == "They're already playing."
    expect team.seat(leaver, "Lead") fails e and e.message.contains("can't sign in")
    expect team.cora.client.send(Server.players.add(team.drill, "nobody", "Lead")) fails e
      and e.kind is :invalid
    expect team.cora.client.send(Server.players.candidates(team.drill)).map(it => it.name)
      == ["Admin"]
  })
}

test "a player can't change the roster, even if they control other drills" {
  play(() => {
    (team, dev) = (gather(), hire("Dev", :controller))
    team.seat(dev, "Shift lead")
    adding = Server.players.add(team.drill, hire("Dee").id, "Lead")
    renaming = Server.players.set_post(team.drill, dev.id, Edit.of("Shift lead", "Director"))
    expect dev.client.send(adding) fails e and e.kind is :forbidden
    expect dev.client.send(renaming) fails e and e.kind is :forbidden
    expect dev.client.send(Server.players.remove(team.drill, team.ana.id)) fails e
      and e.kind is :forbidden
  })
}

test "a desk in the background follows a fact to a latecomer" with test_tabs {
  play(() => {
    (team, dee) = (under_way(), hire("Dee"))
    desk = team.cora.open(team)
    desk.hide()
    team.seat(dee, "Latecomer")
    team.tell(team.ana, dee, [1])
    scenarios.wait(7s)
    desk.show()
    expect desk.texts(css(".whereabouts")) == ["Known to Ana and Dee. Cy needs it."]
  })
}

type Away = hidden_briefly | hidden_for_long | offline

// A screen's queries are answered one by one, so this has it catch up in many orders.
fn while_away(tab: BrowserTab, away: Away, changes: fn()) {
  if away is :offline { tab.set_network(:offline) } else { tab.hide() }
  changes()
  simulate(only: [], () => {
    if away is not :hidden_briefly { scenarios.wait(7s) }
    if away is :offline { tab.set_network(:ok) } else { tab.show() }
    scenarios.wait(15s)
  })
}

test "a screen that catches up names a latecomer wherever they appear" with test_tabs {
  set_time_limit(2m)
  play(() => {
    (team, dee) = (under_way(), hire("Dee"))
    is_desk = each(true, false)
    tab = if is_desk { team.cora.open(team) } else { team.bo.open(team) }
    while_away(tab, each(Away.all), () => {
      team.seat(dee, "Latecomer")
      _ = team.prepare(plan("Clock drift", dee, team.ana))
      team.release(team.prepare(plan("Sirens failed", team.bo, dee)))
      team.tell(team.bo, dee, [3])
      team.tell(team.ana, dee, [1])
      team.tell(dee, team.bo, [1])
    })

    if is_desk {
      expect tab.texts(css(".prepared .plan")) == ["Dee gets it first · Ana needs it within 5:00"]
      expect tab.texts(css(".route .stop")) == ["Bo", "Dee"]
      expect tab.texts(css(".whereabouts")) == ["Known to Ana, Dee, and Bo. Cy needs it."]
    } else {
      expect tab.texts(css(".known small"))[0].starts_with("From Dee")
      expect tab.texts(css(".known .status")) == ["You haven't passed this on", "You told Dee"]
    }
  })
}

test "a desk that catches up drops a player who has gone, along with their fact" with test_tabs {
  set_time_limit(2m)
  play(() => {
    team = gather()
    planned = plan("Station down", team.ana, team.cy)
    seen = Seen.of(PreparedFact { number: team.prepare(planned), plan: planned })
    desk = team.cora.open(team)
    while_away(desk, each(Away.all), () => {
      team.cora.client.send(Server.facts.remove(team.drill, seen))
      team.cora.client.send(Server.players.remove(team.drill, team.cy.id))
    })

    expect desk.count(css(".prepared")) == 0 and desk.count(css(".roster li")) == 2
  })
}
