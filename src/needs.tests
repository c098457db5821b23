// Preparing and releasing a fact that several people need.
import calls { Edit }
import test_tabs { BrowserTab, css }
import server/scenarios { wait }
import ./facts { Plan }
import ./main { play }
import ./players
import ./room { Room }
import ./team { Actor, Team, gather, hire, plan_for, three_needs }
import ./drills

with scenarios

fn only_plan(team: Team) -> Plan {
  [fact] = team.cora.client.send(Server.facts.list(team.drill)) else panic("one is waiting")
  fact.plan
}

fn change_plan(team: Team, was: Plan, now: Plan) {
  _ = team.cora.client.send(Server.facts.update(team.drill, 1, Edit.of(was, now)))
}

test "a fact's needs are listed with the shortest first, and are copied to run it again"
    with test_tabs {
  play(() => {
    (team, _, _) = three_needs()
    planned = only_plan(team)
    listed: List<Text> = [
      "Ana gets it first · Bo needs it within 1:00 · Cy needs it within 2:00 · Dee needs it within 5:00",
    ]

    expect team.cora.open(team).texts(css(".prepared .plan")) == listed
    team.start()
    team.release(1)
    team.tell(team.ana, team.bo, [1])
    team.end()

    desk = team.cora.open(team)
    desk.click("Run it again")
    expect desk.texts(css(".prepared .plan")) == listed
    again = Team { ..team, drill: team.bo.client.send(Server.drills.list())[0].id }
    expect only_plan(again) == planned
  })
}

// No Plan can hold most of these, so they're sent as a script would send them.
test "a fact is refused, with the reason, if any of its needs is wrong" {
  play(() => {
    (team, outsider) = (gather(), hire("Oz"))
    (ana, bo, cy) = (team.ana.id, team.bo.id, team.cy.id)
    mistakes: List<(List<(Text, Int)>, Text)> = [
      ([], "Add at least one person who needs it."),
      ([(bo, 1), (cy, 2), (bo, 5)], "A player can't need it twice."),
      ([(bo, 1), (ana, 2)], "Give it first to someone who doesn't need it."),
      ([(bo, 1), (outsider.id, 2)], "Choose one of the players."),
      ([(bo, 1), (cy, 2), (outsider.id, 0)], "Allow from 0.1 to 1,440 minutes."),
      ([(bo, 1), (cy, 1_441)], "Allow from 0.1 to 1,440 minutes."),
    ]

    for (needs, reason) in mistakes {
      rows = List.filled_by(needs.size, id => {
        "\{\"id\":{id},\"person\":\"{needs[id].0}\",\"minutes\":{needs[id].1}}"
      })

      reply = team.cora.client.post(
        "/_calls/facts/add",
        """
          \{"drill_id":"{team.drill}","plan":\{
            "headline":"Down","detail":"","first_recipient":"{ana}","needs":[{rows.join(",")}]
          }}
          """,
      )

      expect reply.status() == 400 and reply.contains(reason)
    }

    expect team.cora.client.send(Server.facts.list(team.drill)).is_empty()
  })
}

test "a player whom any need names can't be removed until it's dropped" {
  play(() => {
    (team, dee, _) = three_needs()
    cora = team.cora.client
    for named in [copy team.bo, copy team.cy, copy dee] {
      expect cora.send(Server.players.remove(team.drill, named.id)) fails e
        and e.message.contains("“New magnitude” involves them")
    }

    planned = only_plan(team)
    change_plan(team, planned, Plan { ..planned, needs: planned.needs[1..] })
    cora.send(Server.players.remove(team.drill, dee.id))
  })
}

test "a release names all who have left, and once it's made the needs are fixed" {
  play(() => {
    (team, dee, eli) = three_needs()
    (cora, planned) = (team.cora.client, only_plan(team))
    team.start()
    for leaver in [copy team.cy, copy dee] { team.cora.disable(leaver) }
    expect team.release(1) fails e
      and e.message == "Cy and Dee have left. Change this fact before you release it."

    team.cora.disable(team.ana)
    expect team.release(1) fails e
      and e.message == "Ana, Cy and Dee have left. Change this fact before you release it."
    team.cora.enable(team.ana)

    (ana, bo) = (team.ana.id, team.bo.id)
    kept = plan_for("New magnitude", ana, [(bo, 1.0), (eli.id, 3.0)])
    change_plan(team, planned, kept)
    team.release(1)
    for changed in [
      plan_for("New magnitude", ana, [(bo, 1.0), (eli.id, 3.0), (dee.id, 5.0)]),
      plan_for("New magnitude", ana, [(bo, 1.0), (eli.id, 4.0)]),
      plan_for("New magnitude", ana, [(bo, 1.0)]),
    ] {
      expect change_plan(team, kept, changed) fails e
        and e.message == "That fact has already been released."
    }

    expect cora.send(Server.facts.progress(team.drill)).map(it => it.plan) == [kept]
  })
}

// ## The form

fn fill_in_need(desk: BrowserTab, row: Int, player: Str, minutes: Str) {
  desk.type(css("[aria-label='Need {row}'] select"), player)
  desk.type(css("[aria-label='Need {row}'] input"), minutes)
}

test "a controller adds, changes and drops needs, and ties stay in the order entered"
    with test_tabs {
  play(() => {
    team = gather()
    _ = team.recruit("Dee", "Shift lead")
    desk = team.cora.open(team)
    desk.click("Add a fact")
    desk.type("The fact", "New magnitude")
    desk.type("First recipient", "Ana, Field technician")
    fill_in_need(desk, 1, "Dee, Shift lead", "5")
    desk.click("Add someone who needs it")
    fill_in_need(desk, 2, "Bo, Duty seismologist", "1")
    desk.click("Save fact")
    expect desk.texts(css(".prepared .plan b")) == ["Ana", "Bo", "Dee"]

    desk.click("Edit New magnitude")
    expect desk.value(css("[aria-label='Need 1'] select")) == team.bo.id
    desk.type(css("[aria-label='Need 1'] input"), "5")
    desk.click("Add someone who needs it")
    fill_in_need(desk, 3, "Cy, Press officer", "5")
    desk.click("Save fact")
    expect desk.texts(css(".prepared .plan b")) == ["Ana", "Dee", "Bo", "Cy"]

    desk.click("Edit New magnitude")
    desk.type(css("[aria-label='Need 3'] input"), "0.5")
    desk.click("Drop need 2")
    desk.click("Save fact")
    expect desk.texts(css(".prepared .plan"))
      == ["Ana gets it first · Cy needs it within 0:30 · Dee needs it within 5:00"]

    desk.click("Edit New magnitude")
    desk.click("Drop need 1")
    desk.click("Save fact")
    expect desk.texts(css(".prepared .plan")) == ["Ana gets it first · Dee needs it within 5:00"]
  })
}

test "an example fills in the allowance of the first need only" with test_tabs {
  play(() => {
    team = gather()
    desk = team.cora.open(team)
    desk.click("Add a fact")
    desk.type("First recipient", "Ana, Field technician")
    fill_in_need(desk, 1, "Bo, Duty seismologist", "7")
    desk.click("Add someone who needs it")
    fill_in_need(desk, 2, "Cy, Press officer", "9")
    desk.click("New magnitude")
    desk.click("Save fact")
    expect desk.texts(css(".prepared h3")) == ["The magnitude has been revised from 6.1 to 7.0"]
    expect desk.texts(css(".prepared .plan"))
      == ["Ana gets it first · Bo needs it within 2:00 · Cy needs it within 9:00"]
  })
}

test "the form says which need is wrong, and saves nothing" with test_tabs {
  play(() => {
    (team, _, _) = three_needs()
    (planned, desk) = (only_plan(team), team.cora.open(team))
    desk.click("Edit New magnitude")
    for (player, note, reason) in [
      ("Bo, Duty seismologist", "Bo is already listed.", "A player can't need it twice."),
      (
        "Ana, Field technician",
        "Ana already gets it first.",
        "Give it first to someone who doesn't need it.",
      ),
    ] {
      fill_in_need(desk, 3, player, "5")
      desk.click("Save fact")
      expect desk.has_text(css("dialog"), reason)
      expect desk.texts(css("[aria-label='Need 3'] small.danger")) == [note]
    }

    fill_in_need(desk, 3, "Dee, Shift lead", "0")
    desk.click("Save fact")
    expect desk.texts(css("[aria-label='Need 3'] small")) == ["Allow from 0.1 to 1,440 minutes."]

    for _ in 0..3 { desk.click("Drop need 1") }
    desk.click("Save fact")
    expect desk.texts(css(".field-error")) == ["Add at least one person who needs it."]
    expect only_plan(team) == planned
  })
}

test "needs that are added and dropped on two screens at once are merged" with test_tabs {
  play(() => {
    (team, _, _) = three_needs()
    (one, other) = (team.cora.open(team), team.cora.open(team))
    for desk in [copy one, copy other] { desk.click("Edit New magnitude") }
    one.click("Add someone who needs it")
    fill_in_need(one, 4, "Eli, Analyst", "3")
    other.click("Drop need 1")
    other.click("Save fact")
    wait(3s)

    // The first press only shows what the other screen changed.
    one.click("Save fact")
    expect only_plan(team).needs.size == 2
    one.click("Save fact")
    expect one.texts(css(".prepared .plan b")) == ["Ana", "Cy", "Eli", "Dee"]
  })
}

test "a double click drops one need, and not the one that moves under the pointer" with test_tabs {
  play(() => {
    (team, _, _) = three_needs()
    desk = team.cora.open(team)
    desk.click("Edit New magnitude")
    desk.double_click("Drop need 1")
    expect desk.count(css(".need")) == 2
  })
}

// ## While the drill runs

test "the desk shows a fact once, with each need's countdown, or its delay and route"
    with test_tabs {
  play(() => {
    (team, _, eli) = three_needs()
    team.start()
    team.release(1)
    desk = team.cora.open(team)
    team.tick_at(30s, team.ana, team.bo)
    team.tick_at(40s, team.ana, eli)
    team.wait_until(91s)
    expect desk.texts(css(".released h3")) == ["New magnitude"]
    expect desk.texts(css(".whereabouts")) == ["Known to Ana, Bo, and Eli. Cy and Dee need it."]
    expect desk.texts(css(".released .need")) == [
      "Bo within 1:00 On time: 0:30 Ana 0:30 Bo",
      "Cy within 2:00 0:30 left",
      "Dee within 5:00 3:30 left",
    ]

    expect team.ana.open(team).texts(css(".known h3")) == ["New magnitude"]

    team.tick_at(150s, team.bo, team.cy)
    team.wait_until(311s)
    expect desk.texts(css(".released .need"))[1..]
      == ["Cy within 2:00 Late: 2:30 Ana 0:30 Bo 2:00 Cy", "Dee within 5:00 0:10 overdue"]
  })
}

// The times differ from one drill to the next, so they're left out.
fn untimed_room(team: Team, player: Actor) -> Room {
  var shown = player.room(team)
  for edit fact in shown.facts { fact.received = Moment.epoch() }
  for edit message in shown.messages { message.sent = Moment.epoch() }
  shown
}

test "every room is the same whether three people need a fact, or only a fourth" {
  play(() => {
    (team, dee, eli) = three_needs()
    other = team.run_again()
    change_plan(other, only_plan(other), plan_for("New magnitude", team.ana.id, [(eli.id, 9.0)]))
    for drill in [copy team, copy other] {
      drill.start()
      drill.release(1)
      drill.tick_at(30s, team.ana, team.bo)
      drill.tick_at(40s, team.ana, eli)
    }

    expect team.ana.room(team).facts.size == 1
    for player in [copy team.ana, copy team.bo, copy team.cy, dee, eli] {
      expect untimed_room(team, player) == untimed_room(other, player)
    }
  })
}
