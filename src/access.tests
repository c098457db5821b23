import calls { Edit, Seen }
import server/access_test { Customer }
import server/scenarios { TestClient, anonymous }
import server/two_worlds
import ./account { joined, signed_in }
import ./drills { Details }
import ./main { play }
import ./people { invited }
import ./team { Actor, Team, hire, plan }
import ./facts { PreparedFact }
import ./lessons
import ./players
import ./room

// This fails if a team can see or change another's drill, or a role can use what isn't for it. It
// finds each export by itself.
test "each route keeps teams apart" with scenarios {
  set_time_limit(5m)
  access_test.run(play, set_up_team, [
    :shared("/_calls/account/join"),
    :shared("/_calls/reset/*"),
    // Controllers share one list of accounts, and may put anyone on it in a drill.
    :shared("/_calls/people/*"),
    :shared_reply("/_calls/players/candidates"),
    :shared_input("/_calls/players/add", "person_id"),
  ])
}

// The test above lets a `:shared` route send anything. This one plays a scene twice, changing only
// a secret, and fails if any route then sends an outsider something different.
test "only controllers can tell what a member's email address is" with scenarios {
  set_time_limit(5m)
  two_worlds.run(play, worlds => {
    (admin, (bo, bo_id)) = (signed_in("admin"), invited("bo"))
    _ = worlds.secretly_either(
      owner: admin,
      outsiders: [bo, anonymous()],
      () => admin.post_call(Server.people.invite("Ann", "ann@example.com", :member)),
      () => admin.post_call(Server.people.invite("Ann", "amy@example.com", :member)),
    )

    ann_id = admin.send(Server.people.list()).last()?.id else panic("she was invited")
    probe_a_drill(admin, Actor { id: bo_id, client: bo }, ann_id)
  })
}

// Sends the calls that two_worlds can't make up, about a drill that both people are in.
fn probe_a_drill(admin: TestClient, spy: Actor, other_id: Text) {
  drill = admin.send(Server.drills.create(Details { title: "Night shift", briefing: "" }))
  cy = hire("Cy")  // A message to the other is refused, since she hasn't joined.
  for id in [copy spy.id, copy other_id, copy cy.id] {
    admin.send(Server.players.add(drill, id, "Analyst"))
  }

  planned = plan("Station down", spy, Actor { ..spy, id: other_id })
  number = admin.send(Server.facts.add(drill, planned))
  seen = Seen.of(PreparedFact { number, plan: planned })
  admin.send(Server.drills.start(drill))
  for outsider in [copy spy.client, anonymous()] {
    _ = outsider.post_call(Server.drills.start(drill))
    _ = outsider.post_call(Server.drills.end(drill))
    _ = outsider.post_call(Server.facts.add(drill, planned))
    _ = outsider.post_call(Server.facts.update(drill, number, Edit.of(planned, planned)))
    _ = outsider.post_call(Server.facts.remove(drill, seen))
    _ = outsider.post_call(Server.facts.release(drill, seen))
    _ = outsider.post_call(Server.room.send(drill, other_id, "Hello", []))
    _ = outsider.post_call(Server.room.send(drill, cy.id, "Hello", []))
    _ = outsider.post_call(Server.people.withdraw(other_id))
  }
}

// List what a lower role may use after `except`, so that a route that's added later is refused too.
const only_for_admins = """
  /_calls/people/* except /_calls/people/list /_calls/people/invite /_calls/people/withdraw
  /_calls/people/set_disabled
  """

const not_for_players = """
  /_calls/people/* /_calls/players/* /_calls/facts/* /_calls/rerun/*
  /_calls/drills/* except /_calls/drills/list
  /_calls/drills/overview /_calls/drills/server_time /_calls/players/absences
  """

// This is called for each of two teams, on one server. A team is a controller and their players.
fn set_up_team(name: Str) -> Customer {
  (signed_out, admin) = (joined("old-{name}"), signed_in("admin"))
  expect signed_out.post("/_calls/sign_out", "").status() == 204
  (controller, leaver) = (hire("chief-{name}", :controller), hire("left-{name}"))
  (player, colleague) = (hire(name), hire("colleague-{name}"))

  // No fact names the leaver, since it then couldn't be released.
  team = Team { drill: "", cora: controller, ana: player, bo: colleague, cy: leaver }

  // The test reads the first drill, so that one has to have messages, released facts and a player
  // who has left.
  controller.disable(running_drill(team, name).recruit("gone-{name}", name))
  ended = running_drill(team, name)
  ended.end()
  controller.client.send(Server.lessons.add(ended.drill, "{name} lesson"))
  _ = prepared_drill(team, name)

  Customer {
    people: [copy controller.client, copy player.client],
    staff: [copy admin],
    refused: [
      (signed_out, "/_calls/account/my_name"),
      (copy controller.client, only_for_admins),
      (copy player.client, not_for_players),
    ],
    leavers: [(copy leaver.client, admin.new_call(Server.people.set_disabled(leaver.id, true)))],
  }
}

fn prepared_drill(people: Team, name: Str) -> Team {
  controller = people.cora.client
  drill = controller.send(Server.drills.create(Details { title: name, briefing: name }))
  team = Team { ..people, drill }
  for player in [copy team.ana, copy team.bo, copy team.cy] { team.seat(player, name) }

  planned = plan("{name} fact", team.ana, team.bo)
  _ = team.prepare(planned)
  _ = controller.send(Server.facts.update(drill, team.prepare(planned), Edit.of(planned, planned)))
  team
}

fn running_drill(people: Team, name: Str) -> Team {
  team = prepared_drill(people, name)
  team.start()
  team.release(1)
  team.tell(team.ana, team.bo, [1], text: "{name} message")
  team
}
