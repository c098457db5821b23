import test_tabs { becomes_true, css, role }
import server/scenarios
import ./account { joined, signed_in }
import ./main { play }
import ./people { invited }
import ./team { admin, gather, hire, plan, under_way }
import ./debrief
import ./players

with scenarios

test "a controller creates drills, which only they see, newest first" with test_tabs {
  play(() => {
    tab = invited("Cora", :controller).0.open_tab("/")
    for title in ["Night shift", "Offshore quake"] {
      tab.visit("/")
      tab.click("New drill")
      tab.type("Title", title)
      tab.click("Create drill")
    }

    tab.visit("/")
    expect tab.texts(css(".drill h3")) == ["Offshore quake", "Night shift"]
    expect invited("Dev", :controller).0.send(Server.drills.list()).is_empty()
  })
}

test "a member can't create a drill" with test_tabs {
  play(() => {
    ana = joined("Ana")
    tab = ana.open_tab("/")
    expect tab.is_visible("You aren't in a drill yet") and not tab.is_visible("New drill")
    creating = Server.drills.create(Details { title: "Mine", briefing: "" })
    expect ana.send(creating) fails e and e.kind is :forbidden
  })
}

test "a controller rewrites the briefing, and a waiting player sees it" with test_tabs {
  play(() => {
    team = gather()
    (desk, lobby) = (team.cora.open(team), team.ana.open(team))
    desk.click("Edit briefing")
    desk.type("Briefing for the players", "It is 03:10.")
    desk.click("Save")
    expect becomes_true(2s, () => lobby.is_visible("It is 03:10."))
    expect not lobby.is_visible("Edit briefing") and not lobby.is_visible("Delete drill")
  })
}

test "deleting a drill takes it off its players' lists, and leaves nothing behind" with test_tabs {
  play(() => {
    team = gather()
    _ = team.prepare(plan("Station down", team.ana, team.bo))
    expect team.ana.client.send(Server.drills.delete(team.drill)) fails e and e.kind is :forbidden
    desk = team.cora.open(team)
    desk.click("Delete drill")
    desk.click("Delete")
    expect desk.address() == "/" and team.ana.client.send(Server.drills.list()).is_empty()
    expect not scenarios.stored_rows().any(row => row.key.contains(team.drill))
  })
}

test "someone outside a drill can't tell that it exists, even if they're an admin" {
  play(() => {
    team = gather()
    _ = team.prepare(plan("Station down", team.ana, team.bo))
    for outsider in [joined("Mal"), invited("Dev", :controller).0, signed_in("admin")] {
      expect outsider.send(Server.drills.start(team.drill)) fails e and e.kind is :not_found
      expect outsider.send(Server.drills.list()).is_empty()
      expect outsider.send(Server.drills.overview(team.drill)) fails e and e.kind is :not_found
      expect outsider.send(Server.drills.delete(team.drill)) fails e and e.kind is :not_found
    }
  })
}

test "only its controller starts and ends a drill, once each, and in that order" {
  play(() => {
    team = gather()
    expect team.start() fails e and e.message == "Prepare at least one fact first."
    _ = team.prepare(plan("Station down", team.ana, team.bo))
    expect team.end() fails e and e.message == "This drill hasn't started."
    expect team.ana.client.send(Server.drills.start(team.drill)) fails e and e.kind is :forbidden

    team.start()
    expect team.start() fails e and e.message == "This drill has already started."
    expect team.cora.client.send(Server.drills.delete(team.drill)) fails e and e.kind is :invalid
    expect team.cora.client.send(Server.players.remove(team.drill, team.cy.id)) fails e
      and e.message.contains("have to stay")
    expect team.ana.client.send(Server.drills.end(team.drill)) fails e and e.kind is :forbidden

    team.end()
    expect team.end() fails e and e.message == "This drill has already ended."
    expect team.start() fails e and e.message.contains("has ended")
  })
}

test "the drill's clock goes by the server's, and not the device's" with test_tabs {
  play(() => {
    team = under_way()
    scenarios.move_clock(10m)
    tab = team.bo.open(team)
    scenarios.wait(65.6s)
    expect tab.texts(role(:timer)) == ["11:05"]
  })
}

test "disabling a controller ends the drill that they were running, and no other" {
  play(() => {
    team = under_way()
    admin().disable(team.cy)
    expect team.ana.client.send(Server.drills.overview(team.drill)).phase is :running(_)
    admin().disable(team.cora)
    expect team.ana.client.send(Server.debrief.get(team.drill)).traces.size == 1
  })
}

test "a controller who loses the role can finish their drill, but not add to its players"
    with test_tabs {
  play(() => {
    (team, dee) = (under_way(), hire("Dee"))
    signed_in("admin").send(Server.people.set_role(team.cora.id, :member))
    expect team.seat(dee, "Latecomer") fails e and e.kind is :forbidden
    desk = team.cora.open(team)
    expect not desk.is_visible("Add player")
    desk.click("End the drill")
    desk.click("End")
    expect desk.is_visible("Debrief: Night shift") and not desk.is_visible("Run it again")
  })
}
