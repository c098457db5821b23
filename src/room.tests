import calls { Edit }
import tasks
import test_tabs { becomes_true, css }
import server/scenarios { kill, move_clock, start, wait }
import ./account { sign_in_by_form }
import ./main { play }
import ./team { Team, gather, hire, plan, under_way }
import ./drills

with scenarios

test "a ticked fact reaches the message's recipient, who can then pass it on" {
  play(() => {
    team = under_way()
    team.tell(team.ana, team.bo, [1, 1])
    team.tell(team.bo, team.cy, [1])
    team.tell(team.cy, team.bo, [1])
    team.tell(team.bo, team.cy, [1])

    (ana, bo) = (team.ana.room(team), team.bo.room(team))
    expect ana.facts.map(it => (it.source, it.told)) == [(none, [team.bo.id])]
    expect bo.facts.map(it => (it.source, it.told)) == [(some(team.ana.id), [team.cy.id])]
    expect ana.messages.map(it => it.facts) == [[1]]
    expect bo.messages.map(it => it.is_mine) == [false, true, false, true]
  })
}

test "a player can't pass on a fact that they haven't received, or have only read about" {
  play(() => {
    team = under_way()
    unreleased = team.prepare(plan("Sirens failed", team.bo, team.cy))
    team.tell(team.ana, team.bo, [], text: "Station down")
    for number in [1, unreleased, 99] {
      expect team.tell(team.bo, team.cy, [number]) fails e
        and e.message == "You can only pass on facts that you've received."
    }

    expect team.tell(team.ana, team.cy, [1, unreleased]) fails e and e.kind is :forbidden
    expect team.cy.room(team) == Room { facts: [], messages: [], read_counts: Map() }
  })
}

test "knowing a fact in one drill is no use in another" {
  play(() => {
    first = under_way()
    details = drills.Details { title: "Second", briefing: "" }
    second = Team { ..first, drill: first.cora.client.send(Server.drills.create(details)) }
    for player in [copy first.ana, copy first.bo] { second.seat(player, "Analyst") }
    expect second.prepare(plan("Sirens failed", first.bo, first.ana)) == 1
    second.start()
    expect second.tell(first.ana, first.bo, [1]) fails e and e.kind is :forbidden
    expect second.tell(first.ana, first.cy, []) fails e and e.kind is :invalid
  })
}

test "messages go only between two players, and only while the drill runs" {
  play(() => {
    (team, dee) = (gather(), hire("Dee"))
    _ = team.prepare(plan("Station down", team.ana, team.cy))
    expect team.tell(team.ana, team.bo, []) fails e and e.message.contains("hasn't started")

    team.start()
    for recipient in [copy team.ana, copy team.cora, copy dee] {
      expect team.tell(team.ana, recipient, []) fails e and e.message.contains("other players")
    }

    expect team.tell(team.ana, team.bo, [], text: " ") fails e
      and e.message.contains("Write something")
    expect team.tell(team.cora, team.bo, []) fails e and e.kind is :forbidden
    expect team.tell(dee, team.bo, []) fails e and e.kind is :not_found
    team.seat(dee, "Latecomer")
    team.tell(dee, team.bo, [])

    team.end()
    expect team.tell(team.ana, team.bo, []) fails e and e.message.contains("wasn't sent")
    expect team.bo.room(team).messages.size == 1
  })
}

test "when everyone writes as the drill ends, just the accepted messages are saved" {
  play(() => {
    team = under_way()
    simulate(only: [], () => {
      senders = [copy team.ana, copy team.bo, copy team.ana, copy team.bo]
      statuses = tasks.map_index(5, i => {
        sender = senders.get(i)
          else return team.cora.client.post_call(Server.drills.end(team.drill)).status()
        sender.client.post_call(Server.room.send(team.drill, team.cy.id, "{i}", [])).status()
      })

      accepted = [0, 1, 2, 3].filter(i => statuses[i] == 200).map(i => "{i}")
      expect statuses[4] == 200 and statuses.all(status => status is 200 | 400)
      expect team.cy.room(team).messages.map(it => it.text).sorted() == accepted
    })
  })
}

test "a message is saved once, with its fact, even if the server crashes or its disk fails" {
  play(() => {
    team = under_way()
    same_call = team.ana.client.with_header("idempotency-key", "first-message")
    sending = Server.room.send(team.drill, team.bo.id, "Look at this.", [1])
    _ = simulate(() => same_call.post_call(sending))
    same_call.send(sending)
    kill()
    start([])
    bo = team.bo.room(team)
    expect bo.messages.size == 1 and bo.facts.size == 1
  })
}

// ## Through the page

test "a player writes a message and ticks one of two facts, and only that one goes" with test_tabs {
  set_time_limit(2m)
  play(() => {
    team = under_way()
    team.release(team.prepare(plan("Sirens failed", team.ana, team.bo)))
    (ana, bo, cy) = (team.ana.open(team), team.bo.open(team), team.cy.open(team))
    ana.click("Write to Bo")
    ana.type("Message to Bo", "Can you take this?")
    ana.click("Station down")
    ana.click("Send with 1 fact")
    expect ana.value("Message to Bo") == "" and not ana.is_checked("Station down")
    expect ana.texts(css(".known h3")) == ["Sirens failed", "Station down"]
    expect ana.texts(css(".known .status")) == ["You haven't passed this on", "You told Bo"]

    wait(30.6s)
    bo.click("Write to Ana, 1 unread")
    expect bo.texts(css(".bubble p")) == ["Can you take this?", "Station down"]
    expect ana.count(css(".bubble.mine")) == 1 and bo.count(css(".bubble.mine")) == 0
    expect bo.texts(css(".known")) == ["Station down From Ana, 0:30 ago You haven't passed this on"]
    bo.click("Write to Cy")
    expect bo.count(css(".bubble")) == 0 and bo.texts(css(".composer label")) == ["Station down"]

    cy.click("Write to Ana")
    expect cy.count(css(".bubble")) == 0 and cy.count(css(".known")) == 0
  })
}

test "a half-written message and its ticks stay with their conversation" with test_tabs {
  play(() => {
    team = under_way()
    ana = team.ana.open(team)
    ana.click("Write to Bo")
    ana.type("Message to Bo", "For Bo")
    ana.click("Station down")
    ana.click("Write to Cy")
    ana.type("Message to Cy", "For Cy")
    ana.press("enter")
    expect team.cy.room(team).messages.map(it => (it.text, it.facts.size)) == [("For Cy", 0)]

    ana.click("Write to Bo")
    expect ana.value("Message to Bo") == "For Bo" and ana.is_checked("Station down")
  })
}

test "a half-written message in a conversation that isn't open outlasts a reload" with test_tabs {
  play(() => {
    team = under_way()
    ana = team.ana.open(team)
    ana.click("Write to Bo")
    ana.type("Message to Bo", "For Bo")
    ana.click("Write to Cy")
    ana.reload()
    ana.click("Write to Bo")
    expect becomes_true(2s, () => ana.value("Message to Bo") == "For Bo")
  })
}

test "a half-written message and its ticks wait while the briefing is read" with test_tabs {
  play(() => {
    team = under_way()
    was = drills.Details { title: "Night shift", briefing: "" }
    briefed = drills.Details { ..was, briefing: "It is 03:10." }
    _ = team.cora.client.send(Server.drills.update(team.drill, Edit.of(was, briefed)))
    ana = team.ana.open(team)
    ana.click("Write to Bo")
    ana.type("Message to Bo", "Half a mess")
    ana.click("Station down")
    ana.click("Briefing")
    expect ana.is_visible("It is 03:10.") and ana.is_visible("How it works")

    ana.click("Back to the drill")
    expect not ana.is_visible("How it works")
    expect ana.value("Message to Bo") == "Half a mess" and ana.is_checked("Station down")
  })
}

type Detour = reload | back | link

test "every half-written message comes back with its ticks, until it's sent" with test_tabs {
  set_time_limit(2m)
  play(() => {
    team = under_way()
    ana = team.ana.open(team)
    ana.click("Write to Bo")
    ana.type("Message to Bo", "For Bo")
    ana.click("Station down")
    ana.click("Write to Cy")
    ana.type("Message to Cy", "For Cy")

    detour = each(Detour.all)
    if detour is :reload { ana.reload() } else { ana.click("Drills") }
    if detour is :back { ana.back() } else if detour is :link { ana.click("Night shift") }
    wait(2s)
    ana.click("Write to Cy")
    expect ana.value("Message to Cy") == "For Cy" and not ana.is_checked("Station down")
    ana.click("Write to Bo")
    expect ana.value("Message to Bo") == "For Bo" and ana.is_checked("Station down")

    ana.click("Send with 1 fact")
    expect team.bo.room(team).messages.map(it => (it.text, it.facts)) == [("For Bo", [1])]
    ana.reload()
    wait(2s)
    expect ana.value("Message to Bo") == "" and not ana.is_checked("Station down")
  })
}

test "a message that the end cut off can be read by its writer, until they sign out"
    with test_tabs {
  play(() => {
    team = under_way()
    ana = team.ana.open(team)
    ana.click("Write to Bo")
    ana.type("Message to Bo", "Never sent")
    team.end()
    expect becomes_true(2s, () => ana.is_visible("Debrief: Night shift"))
    expect becomes_true(2s, () => ana.has_text(css("main"), "Never sent"))

    ana.click("Sign out")
    sign_in_by_form(ana, "Ana", "a-password")
    ana.click("Night shift")
    wait(2s)
    expect ana.is_visible("Debrief: Night shift") and not ana.screen().contains("Never sent")
  })
}

test "a message is sent once, whatever the network does" with test_tabs {
  set_time_limit(2m)
  play(() => {
    team = under_way()
    ana = team.ana.open(team)
    ana.click("Write to Bo")
    ana.type("Message to Bo", "Hello")
    ana.set_network(each(:lost_request(1), :lost_reply(1), :repeat(5s)))
    ana.click("Send")
    wait(45s)
    expect team.bo.room(team).messages.size == 1 and ana.value("Message to Bo") == ""
  })
}

test "a message that arrives after the end isn't saved, and its writer is told" with test_tabs {
  play(() => {
    team = under_way()
    ana = team.ana.open(team)
    ana.click("Write to Cy")
    ana.click("Station down")
    ana.set_network(:late_request(2s))
    ana.click("Send with 1 fact")
    team.end()
    expect becomes_true(10s, () => ana.has_text(css("body"), "your message wasn't sent"))
    expect team.cy.room(team).facts.is_empty()
  })
}

test "the fact that's announced is the new one, even if the server's clock was set back"
    with test_tabs {
  play(() => {
    team = under_way()
    ana = team.ana.open(team)
    move_clock(-2m)
    team.release(team.prepare(plan("Sirens failed", team.ana, team.bo)))
    expect becomes_true(2s, () => ana.is_visible("New fact: Sirens failed"))
    expect not ana.is_visible("New fact: Station down")
  })
}

test "just the facts that are new are announced, whatever the clock did between them"
    with test_tabs {
  play(() => {
    team = under_way()
    team.release(team.prepare(plan("False rumor", team.bo, team.cy)))
    ana = team.ana.open(team)
    ana.hide()
    move_clock(each(-2m, 2m))
    team.release(team.prepare(plan("Sirens failed", team.ana, team.bo)))
    move_clock(each(-5m, -1m, 1m))
    team.tell(team.bo, team.ana, [2])

    news: List<Text> = ["New fact: False rumor", "New fact: Sirens failed"]
    expect becomes_true(10s, () => news.has(ana.title()))
    wait(6s)
    ana.show()
    expect news.all(it => ana.is_visible(it)) and not ana.is_visible("New fact: Station down")
    wait(10s)
    expect not ana.screen().contains("New fact") and ana.title() == "(1) Night shift"
  })
}
