import test_tabs { becomes_true, css }
import server/scenarios
import ./account { signed_in }
import ./main { play }
import ./people { id_of }
import ./team { gather, hire, under_way }
import ./drills

with scenarios

test "a controller adds a player, changes their post and removes them" with test_tabs {
  play(() => {
    (team, di) = (gather(), hire("Di"))
    (desk, home) = (team.cora.open(team), di.client.open_tab("/"))
    desk.type("Person", "Di (di@example.com)")
    desk.type("Post", "Network engineer")
    desk.click("Add player")
    expect desk.texts(css(".roster .who"))
      == ["Ana Field technician", "Bo Duty seismologist", "Cy Press officer", "Di Network engineer"]

    desk.click("Change Di's post")
    desk.type("New post", "Shift lead")
    desk.click("Save")
    expect becomes_true(2s, () => home.is_visible("Your post: Shift lead · Controller: Cora"))

    desk.click("Remove Di")
    desk.click("Remove")
    expect becomes_true(2s, () => home.is_visible("You aren't in a drill yet"))
    expect di.client.send(Server.drills.overview(team.drill)) fails e and e.kind is :not_found
  })
}

test "a controller can't add themselves, someone twice, or someone who can't sign in" {
  play(() => {
    (team, leaver) = (gather(), hire("Di"))
    signed_in("admin").send(Server.people.set_disabled(leaver.id, true))
    expect team.seat(team.cora, "Lead") fails e and e.message.contains("you can't play")
    expect team.seat(team.ana, "Lead") fails e and e.message == "They're already playing."
    expect team.seat(leaver, "Lead") fails e and e.message.contains("can't sign in")
    expect team.cora.client.send(Server.players.add(team.drill, "nobody", "Lead")) fails e
      and e.kind is :invalid
    expect team.cora.client.send(Server.players.candidates(team.drill)).map(it => it.name)
      == ["Admin"]
  })
}

test "a player can't change the roster, even if they control other drills" {
  play(() => {
    (team, dev) = (gather(), hire("Dev", :controller))
    team.seat(dev, "Shift lead")
    adding = Server.players.add(team.drill, hire("Di").id, "Lead")
    renaming = Server.players.set_post(team.drill, dev.id, Edit.of("Shift lead", "Director"))
    expect dev.client.send(adding) fails e and e.kind is :forbidden
    expect dev.client.send(renaming) fails e and e.kind is :forbidden
    expect dev.client.send(Server.players.remove(team.drill, team.ana.id)) fails e
      and e.kind is :forbidden
  })
}

test "an invitee can be given a post, and keeps their name there if they're withdrawn" {
  play(() => {
    team = gather()
    cora = team.cora.client
    cora.send(Server.people.invite("Di", "di@example.com", :member))
    id = id_of(cora, "Di")
    cora.send(Server.players.add(team.drill, id, "Shift lead"))
    cora.send(Server.people.withdraw(id))
    expect cora.send(Server.drills.overview(team.drill)).players.map(it => it.name)
      == ["Ana", "Bo", "Cy", "Di"]
  })
}

test "a desk in the background follows a fact to a latecomer" with test_tabs {
  play(() => {
    (team, di) = (under_way(), hire("Di"))
    desk = team.cora.open(team)
    desk.hide()
    team.seat(di, "Latecomer")
    team.tell(team.ana, di, [1])
    scenarios.wait(7s)
    desk.show()
    expect desk.texts(css(".whereabouts")) == ["Known to Ana and Di. Cy needs it."]
  })
}
