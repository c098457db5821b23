import test_tabs { BrowserTab, becomes_true, css }
import server/scenarios { wait }
import ./main { play }
import ./players
import ./state { Headline }
import ./team { gather, hire, plan, under_way }

with scenarios

fn choose_route(desk: BrowserTab, first: Str, needed_by: Str) {
  desk.type("First recipient", first)
  desk.type("Who needs it", needed_by)
}

test "a controller prepares a fact, edits it and removes it" with test_tabs {
  play(() => {
    team = gather()
    desk = team.cora.open(team)
    desk.click("Add a fact")
    desk.type("The fact", "Station down")
    choose_route(desk, "Ana, Field technician", "Bo, Duty seismologist")
    desk.type("Allowance in minutes", "2.5")
    desk.click("Save fact")
    expect desk.texts(css(".prepared .plan")) == ["Ana gets it first · Bo needs it within 2:30"]

    desk.click("Edit Station down")
    desk.type("Who needs it", "Cy, Press officer")
    desk.click("Save fact")
    expect desk.texts(css(".prepared .plan")) == ["Ana gets it first · Cy needs it within 2:30"]

    desk.click("Remove Station down")
    desk.click("Remove")
    expect desk.count(css(".prepared")) == 0
  })
}

test "an example fills in the form, and each mistake in it is explained" with test_tabs {
  play(() => {
    team = gather()
    desk = team.cora.open(team)
    desk.click("Add a fact")
    desk.click("Failed station")
    expect desk.value("The fact") == "Station KR-07 has stopped sending data"

    choose_route(desk, "Ana, Field technician", "Ana, Field technician")
    desk.click("Save fact")
    expect desk.has_text(css("dialog"), "Give it first to someone who doesn't need it.")

    desk.type("Who needs it", "Bo, Duty seismologist")
    desk.type("Allowance in minutes", "0")
    desk.click("Save fact")
    expect desk.is_visible("Allow from 0.1 to 1,440 minutes.")
    expect team.cora.client.send(Server.facts.list(team.drill)).is_empty()
  })
}

test "a fact names only players, and they can't be removed while it does" {
  play(() => {
    (team, dee) = (gather(), hire("Dee"))
    expect team.prepare(plan("Leak", dee, team.ana)) fails e and e.kind is :invalid
    expect team.prepare(plan("Leak", team.ana, team.cora)) fails e and e.kind is :invalid

    _ = team.prepare(plan("Station down", team.ana, team.bo))
    for named in [copy team.ana, copy team.bo] {
      expect team.cora.client.send(Server.players.remove(team.drill, named.id)) fails e
        and e.message.contains("“Station down” involves them")
    }

    team.cora.client.send(Server.players.remove(team.drill, team.cy.id))
  })
}

test "a player can't read or change the prepared facts" {
  play(() => {
    team = gather()
    (ana, planned) = (team.ana.client, plan("Station down", team.ana, team.bo))
    seen = Seen.of(PreparedFact { number: team.prepare(planned), plan: planned })
    expect ana.send(Server.facts.list(team.drill)) fails e and e.kind is :forbidden
    expect ana.send(Server.facts.progress(team.drill)) fails e and e.kind is :forbidden
    expect ana.send(Server.facts.add(team.drill, planned)) fails e and e.kind is :forbidden
    expect ana.send(Server.facts.remove(team.drill, seen)) fails e and e.kind is :forbidden
    expect ana.send(Server.facts.update(team.drill, 1, Edit.of(planned, planned))) fails e
      and e.kind is :forbidden
  })
}

test "a released fact appears for its first recipient, and for nobody else" with test_tabs {
  play(() => {
    team = gather()
    _ = team.prepare(Plan { ..plan("Station down", team.ana, team.bo), detail: "Since 03:10." })
    (desk, ana, bo) = (team.cora.open(team), team.ana.open(team), team.bo.open(team))
    expect not desk.is_visible("Release Station down")
    desk.click("Start the drill")
    desk.click("Start")
    expect becomes_true(2s, () => ana.has_text(css("main"), "You don't know any facts yet"))

    desk.click("Release Station down")
    desk.click("Release now")
    expect becomes_true(2s, () => ana.texts(css(".known h3")) == ["Station down"])
    expect ana.is_visible("Since 03:10.") and ana.is_visible("New fact: Station down")
    expect bo.count(css(".known")) == 0 and desk.count(css(".prepared")) == 0
  })
}

test "a fact is released once, while the drill runs, and is then fixed" {
  play(() => {
    team = gather()
    (cora, planned) = (team.cora.client, plan("Station down", team.ana, team.bo))
    seen = Seen.of(PreparedFact { number: team.prepare(planned), plan: planned })
    releasing = Server.facts.release(team.drill, seen)
    expect cora.send(releasing) fails e and e.message == "Start the drill first."

    team.start()
    expect team.ana.client.send(releasing) fails e and e.kind is :forbidden
    cora.send(releasing)
    refusal = "That fact has already been released."
    expect cora.send(releasing) fails e and e.message == refusal
    expect cora.send(Server.facts.remove(team.drill, seen)) fails e and e.message == refusal
    expect cora.send(Server.facts.update(team.drill, 1, Edit.of(planned, planned))) fails e
      and e.message == refusal

    late = team.prepare(planned)
    team.end()
    expect team.release(late) fails e and e.message.contains("has ended")
  })
}

test "a fact that was changed on another screen isn't released unseen" {
  play(() => {
    team = gather()
    (cora, planned) = (team.cora.client, plan("Station down", team.ana, team.bo))
    seen = Seen.of(PreparedFact { number: team.prepare(planned), plan: planned })
    team.start()
    changed = plan("Station down", team.cy, team.bo)
    _ = cora.send(Server.facts.update(team.drill, 1, Edit.of(planned, changed)))
    expect cora.send(Server.facts.release(team.drill, seen)) fails e
      and e.code == "changed_elsewhere"
    expect team.ana.room(team).facts.is_empty() and team.cy.room(team).facts.is_empty()
  })
}

test "the desk follows a fact as it moves, and counts its allowance down" with test_tabs {
  play(() => {
    team = under_way()
    desk = team.cora.open(team)
    wait(59.6s)
    team.tell(team.ana, team.bo, [1], text: "A private word")
    wait(1s)
    expect desk.texts(css(".released .badge")) == ["4:00 left"]
    expect desk.texts(css(".released .whereabouts")) == ["Known to Ana and Bo. Cy needs it."]
    expect desk.attribute(css(".allowance div"), "style") is some(style) and style.contains(" 20%")
    expect not desk.screen().contains("A private word")

    wait(270s)
    expect desk.texts(css(".released .badge")) == ["0:30 overdue"]
    team.tell(team.bo, team.cy, [1])
    wait(1m)
    expect desk.texts(css(".released .badge")) == ["Late: 5:31"]
    expect desk.texts(css(".released .route li")) == ["Ana", "1:00 Bo", "4:31 Cy"]
  })
}

test "a double click releases one fact, and not the one that moves under the pointer"
    with test_tabs {
  play(() => {
    team = gather()
    for headline in ["One", "Two"] {
      _ = team.prepare(plan(Headline(headline), team.ana, team.bo))
    }

    team.start()
    desk = team.cora.open(team)
    desk.hover("Release One")
    for _ in 0..2 {
      desk.pointer_down()
      desk.pointer_up()
      wait(200ms)
    }

    desk.click("Release now")
    wait(5s)
    expect team.ana.room(team).facts.map(it => it.headline) == ["One"]
  })
}
