// The people that most scenes begin with, and the steps that they take.
import test_tabs { BrowserTab }
import server/scenarios { TestClient }
import ./drills { Details }
import ./facts
import ./people { invited }
import ./players
import ./roles { Role }
import ./state { Allowance, Headline, Plan }

pub data Actor { id: Text, client: TestClient }

// Cora controls the drill, and the others play in it.
pub data Team { drill: Text, cora: Actor, ana: Actor, bo: Actor, cy: Actor }

pub fn hire(name: Str, role: Role = :member) -> Actor {
  (client, id) = invited(name, role)
  Actor { id, client }
}

// Sets up a drill that has no facts yet.
pub fn gather() -> Team {
  cora = hire("Cora", :controller)
  drill = cora.client.send(Server.drills.create(Details { title: "Night shift", briefing: "" }))
  team = Team { drill, cora, ana: hire("Ana"), bo: hire("Bo"), cy: hire("Cy") }
  team.seat(team.cy, "Press officer")
  team.seat(team.ana, "Field technician")
  team.seat(team.bo, "Duty seismologist")
  team
}

pub fn Team.seat(self, player: Actor, post: players.Post) {
  @cora.client.send(Server.players.add(@drill, player.id, post))
}

pub fn Actor.open(self, team: Team) -> BrowserTab { @client.open_tab("/drills/{team.drill}") }

pub fn plan(headline: Headline, from: Actor, to: Actor, minutes: Allowance = 5.0) -> Plan {
  Plan { headline, detail: "", first_recipient: from.id, needed_by: to.id, minutes }
}

// Returns the fact's number.
pub fn Team.prepare(self, planned: Plan) -> Int {
  @cora.client.send(Server.facts.add(@drill, planned))
}
