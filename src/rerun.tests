import test_tabs { css }
import server/scenarios
import ./account { signed_in }
import ./debrief
import ./drills
import ./main { play }
import ./state { Plan }
import ./team { Team, admin, plan, under_way, under_way_with_dee }

with scenarios

test "running a drill again copies its players and facts, and nothing that happened"
    with test_tabs {
  play(() => {
    team = under_way()
    team.tell(team.ana, team.bo, [1])
    team.end()
    expect not team.ana.open(team).is_visible("Run it again")
    copying = Server.rerun.create(team.drill)
    expect team.ana.client.send(copying) fails e and e.kind is :forbidden
    expect signed_in("admin").send(copying) fails e and e.kind is :not_found

    desk = team.cora.open(team)
    desk.click("Run it again")
    expect desk.texts(css(".prepared .plan")) == ["Ana gets it first · Cy needs it within 5:00"]
    expect desk.count(css(".roster li")) == 3

    again = Team { ..team, drill: team.bo.client.send(Server.drills.list())[0].id }
    again.start()
    expect team.bo.room(again).facts.is_empty() and team.bo.room(again).messages.is_empty()
    home = team.bo.client.open_tab("/")
    expect home.texts(css("main h2")) == ["Running now", "Debriefs"]
    expect team.bo.client.send(Server.debrief.get(team.drill)).messages.size == 1
  })
}

test "a copy doesn't start with a player who has since left" {
  play(() => {
    team = under_way()
    team.end()
    admin().disable(team.ana)
    again = team.run_again()
    expect again.start() fails e
      and e.message == "Ana can't sign in any more. Take them out of the drill first."
  })
}

test "the debrief has only the headline of an unreleased fact, and the copy has it whole"
    with test_tabs {
  play(() => {
    (team, dee) = under_way_with_dee()
    unused = Plan { ..plan("Sirens failed", team.bo, dee, minutes: 987.6), detail: "At the harbor" }
    _ = team.prepare(unused)
    team.end()

    // Neither Bo nor Dee had anything to do with the fact that was released.
    reply = team.ana.client.post_call(Server.debrief.get(team.drill))
    expect reply.contains("Sirens failed")
    for secret in ["At the harbor", team.bo.id, dee.id, "987.6"] {
      expect not reply.contains(secret)
    }

    expect team.ana.open(team).texts(css(".unreleased li")) == ["Sirens failed"]

    desk = team.cora.open(team)
    desk.click("Run it again")
    expect desk.texts(css(".prepared > div")) == [
      "Station down Ana gets it first · Cy needs it within 1:00",
      "Sirens failed At the harbor Bo gets it first · Dee needs it within 16:27:36",
    ]
  })
}
