// Each test plays a scene twice, changing only a secret. The outsiders then try every query and
// mutation, and it fails if anything that they're sent differs.
import calls { Edit, Seen }
import server/scenarios { anonymous }
import server/two_worlds
import ./facts { Plan, PreparedFact }
import ./main { play }
import ./team { Actor, Team, gather, hire, plan, plan_for, under_way }
import ./players
import ./debrief
import ./drills
import ./account { UserName }
import ./lessons
import ./people

with scenarios

// Sends the calls whose arguments have to agree, which two_worlds can't make up.
fn probe(team: Team, spy: Actor) {
  probe_facts(team, spy)
  colleague = if spy.id == team.ana.id { team.cy.id } else { team.ana.id }
  for number in 1..=2 {
    _ = spy.client.post_call(Server.room.send(team.drill, colleague, "Any news?", [number]))
  }

  _ = spy.client.post_call(Server.room.send(team.drill, colleague, "Any news?", []))
  _ = spy.client.post_call(
    Server.players.set_post(team.drill, team.cy.id, Edit.of("Press officer", "Lead"))
  )
}

fn probe_facts(team: Team, spy: Actor) {
  guess = plan("Station down", team.ana, team.cy)
  seen = Seen.of(PreparedFact { number: 1, plan: guess })
  _ = spy.client.post_call(Server.facts.release(team.drill, seen))
  _ = spy.client.post_call(Server.facts.update(team.drill, 1, Edit.of(guess, guess)))
}

test "a player can't tell that two others have written to each other" {
  set_time_limit(5m)
  two_worlds.run(play, worlds => {
    team = under_way()
    _ = worlds.secretly(owner: team.ana.client, outsiders: [copy team.bo.client], () => {
      team.ana.client.post_call(Server.room.send(team.drill, team.cy.id, "For you only.", [1]))
    })

    probe(team, team.bo)
  })
}

test "a player can't tell that a fact which they know has reached a colleague by way of another" {
  set_time_limit(5m)
  two_worlds.run(play, worlds => {
    team = under_way()
    team.tell(team.ana, team.bo, [1])
    _ = worlds.secretly(owner: team.bo.client, outsiders: [copy team.ana.client], () => {
      team.bo.client.post_call(Server.room.send(team.drill, team.cy.id, "For you only.", [1]))
    })

    probe_facts(team, team.ana)
  })
}

test "no player can tell who needs a fact, or how soon, even once it has arrived" {
  set_time_limit(5m)
  two_worlds.run(play, worlds => {
    team = gather()
    prepare = Server.facts.add(team.drill, plan("Station down", team.ana, team.bo, minutes: 2.0))
    or_else = Server.facts.add(team.drill, plan("Station down", team.ana, team.cy, minutes: 9.0))
    _ = worlds.secretly_either(
      owner: team.cora.client,
      outsiders: [copy team.ana.client, copy team.bo.client],
      () => team.cora.client.post_call(prepare),
      () => team.cora.client.post_call(or_else),
    )

    team.start()
    team.release(1)
    team.tell(team.ana, team.bo, [1])
    probe(team, team.bo)
    probe(team, team.ana)
  })
}

test "no player can tell how many need a fact" {
  set_time_limit(5m)
  two_worlds.run(play, worlds => {
    team = gather()
    one = plan("Station down", team.ana, team.cy)
    two = plan_for("Station down", team.ana.id, [(team.cy.id, 5.0), (team.bo.id, 1.0)])
    _ = worlds.secretly_either(
      owner: team.cora.client,
      outsiders: [copy team.ana.client, copy team.bo.client],
      () => team.cora.client.post_call(Server.facts.add(team.drill, one)),
      () => team.cora.client.post_call(Server.facts.add(team.drill, two)),
    )

    team.start()
    team.release(1)
    team.tell(team.ana, team.bo, [1])
    probe(team, team.bo)
    probe(team, team.ana)
  })
}

test "even after the end, no player can tell more of an unreleased fact than its headline" {
  set_time_limit(5m)
  two_worlds.run(play, worlds => {
    team = under_way()
    one = plan("Sirens failed", team.ana, team.bo, minutes: 2.0)
    other = Plan {
      ..plan_for("Sirens failed", team.bo.id, [(team.cy.id, 9.0), (team.ana.id, 1.0)]),
      detail: "At the harbor",
    }

    _ = worlds.secretly_either(
      owner: team.cora.client,
      outsiders: [copy team.ana.client, copy team.bo.client],
      () => team.cora.client.post_call(Server.facts.add(team.drill, one)),
      () => team.cora.client.post_call(Server.facts.add(team.drill, other)),
    )

    team.end()
    again = team.run_again()
    again.start()
    guess = Seen.of(PreparedFact { number: 2, plan: one })
    for spy in [copy team.ana, copy team.bo] {
      probe(again, spy)
      _ = spy.client.post_call(Server.facts.update(again.drill, 2, Edit.of(one, one)))
      _ = spy.client.post_call(Server.facts.remove(again.drill, guess))
    }
  })
}

test "a player can't tell that a fact has been released to someone else" {
  set_time_limit(5m)
  two_worlds.run(play, worlds => {
    team = under_way()
    planned = plan("Sirens failed", team.ana, team.bo)
    seen = Seen.of(PreparedFact { number: team.prepare(planned), plan: planned })
    _ = worlds.secretly(owner: team.ana.client, outsiders: [copy team.bo.client], () => {
      team.cora.client.post_call(Server.facts.release(team.drill, seen))
    })

    probe(team, team.bo)
  })
}

test "the controller can't tell what a message says while the drill runs" {
  set_time_limit(5m)
  two_worlds.run(
    play,
    worlds => {
      team = under_way()
      _ = worlds.secretly_either(
        owner: team.ana.client,
        outsiders: [copy team.cora.client],
        () => team.ana.client.post_call(Server.room.send(team.drill, team.bo.id, "Yes", [1])),
        () => team.ana.client.post_call(Server.room.send(team.drill, team.bo.id, "No", [1])),
      )

      _ = team.cora.client.post_call(Server.people.withdraw(team.ana.id))
      planned = plan("Sirens failed", team.ana, team.bo)
      _ = team.cora.client.post_call(
        Server.facts.update(team.drill, team.prepare(planned), Edit.of(planned, planned))
      )
    },
    except: ["POST /_calls/drills/end"],  // Ending the drill is meant to tell.
  )
}

test "a sender can't tell whether their message has been read" {
  set_time_limit(5m)
  two_worlds.run(play, worlds => {
    team = under_way()
    team.tell(team.ana, team.bo, [1])
    _ = worlds.secretly(owner: team.bo.client, outsiders: [copy team.ana.client], () => {
      team.bo.client.post_call(Server.room.mark_read(team.drill, team.ana.id, 1))
    })

    probe_facts(team, team.ana)
  })
}

// If a new name got through, it could be a colleague's.
test "once a drill has started, nothing in it follows a player's new name" {
  set_time_limit(5m)
  (is_latecomer, has_ended) = each((false, false), (true, true))
  two_worlds.run(play, worlds => {
    team = under_way()
    dee = team.recruit("Dee", "Latecomer")
    (player, name) = if is_latecomer {
      (copy dee, UserName("Dee"))
    } else {
      (copy team.ana, UserName("Ana"))
    }

    team.tell(player, team.bo, [])
    if has_ended {
      team.end()
      player.client.send(Server.lessons.add(team.drill, "Speak up."))
    }

    _ = worlds.secretly(owner: player.client, outsiders: [copy team.bo.client], () => {
      player.client.post_call(Server.account.rename(Edit.of(name, "Cy")))
    })

    probe_facts(team, team.bo)
  })
}

test "an outsider is told that a running drill doesn't exist, whatever they ask of it" {
  play(() => {
    team = under_way()
    outsider = hire("Dev", :controller).client
    expect outsider.send(Server.room.get(team.drill)) fails e and e.kind is :not_found
    expect outsider.send(Server.facts.list(team.drill)) fails e and e.kind is :not_found
    expect outsider.send(Server.facts.progress(team.drill)) fails e and e.kind is :not_found
    expect outsider.send(Server.players.candidates(team.drill)) fails e and e.kind is :not_found
    expect outsider.send(Server.players.absences(team.drill)) fails e and e.kind is :not_found
    expect outsider.send(Server.debrief.get(team.drill)) fails e and e.kind is :not_found
    expect outsider.send(Server.drills.end(team.drill)) fails e and e.kind is :not_found
    expect anonymous().send(Server.room.get(team.drill)) fails e and e.kind is :signed_out
  })
}
