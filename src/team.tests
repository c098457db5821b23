// The people that most scenes begin with, and the steps that they take.
import calls { Edit, Seen }
import sim
import system
import test_tabs { BrowserTab }
import server/members
import server/saved_state
import server/scenarios { TestClient, anonymous, checkpoint, wait }
import ../share/needs { Allowance, Need }
import ./account { email_of, mailed_code, signed_in }
import ./drills { Details }
import ./facts
import ./people { id_of, invited }
import ./players
import ./rerun
import ./reset
import ./roles { Role }
import ./room { Room }
import ./state { database, Headline, Plan, Prose, UserName }

pub data Actor { id: Text, client: TestClient }

// Cora controls the drill, and the others play in it.
pub data Team { drill: Text, cora: Actor, ana: Actor, bo: Actor, cy: Actor }

pub fn hire(name: Str, role: Role = :member) -> Actor {
  (client, id) = invited(name, role)
  Actor { id, client }
}

pub fn admin() -> Actor {
  client = signed_in("admin")
  Actor { id: id_of(client, "admin"), client }
}

pub fn Actor.disable(self, other: Actor) {
  @client.send(Server.people.set_disabled(other.id, true))
}

pub fn Actor.enable(self, other: Actor) {
  @client.send(Server.people.set_disabled(other.id, false))
}

pub fn Actor.withdraw(self, invitee: Actor) { @client.send(Server.people.withdraw(invitee.id)) }

pub fn Actor.rename(self, name: UserName) {
  was = @client.send(Server.account.my_name())
  _ = @client.send(Server.account.rename(Edit.of(was, name)))
}

// For an account that's made outside a scene. One without a password is only an invitee.
pub fn some_password() -> members.PasswordHash {
  sim.fast_hashes()
  with Fs, Disk, FileInfo, FileControl = system.FakeDisk.new(), Env = system.FakeEnv {} {
    // Hashing asks a store how long a password may be.
    with saved_state.Store = database.open() { members.hash_password("a-password", database) }
  }
}

// Sets up a drill that has no facts yet.
pub fn gather() -> Team {
  cora = hire("Cora", :controller)
  drill = cora.client.send(Server.drills.create(Details { title: "Night shift", briefing: "" }))
  team = Team { drill, cora, ana: hire("Ana"), bo: hire("Bo"), cy: hire("Cy") }
  team.seat(team.cy, "Press officer")
  team.seat(team.ana, "Field technician")
  team.seat(team.bo, "Duty seismologist")
  team
}

pub fn Team.seat(self, player: Actor, post: players.Post) {
  @cora.client.send(Server.players.add(@drill, player.id, post))
}

// Makes an account for someone, and adds them as a player.
pub fn Team.recruit(self, name: Str, post: players.Post) -> Actor {
  player = hire(name)
  @seat(player, post)
  player
}

// Invites someone and adds them as a player. Returns them, and the code in their mail.
pub fn Team.seat_invitee(self, name: UserName) -> (Actor, Text) {
  since = checkpoint()
  @cora.client.send(Server.people.invite(name, email_of(name), :member))
  invitee = Actor { id: id_of(@cora.client, name), client: anonymous() }
  @seat(invitee, "Analyst")
  (invitee, mailed_code(name, since))
}

pub fn accept_invitation(code: Text) {
  anonymous().send(Server.reset.set_password(code, "a-password"))
}

pub fn Actor.open(self, team: Team) -> BrowserTab { @client.open_tab("/drills/{team.drill}") }

pub fn plan(headline: Headline, from: Actor, to: Actor, minutes: Allowance = 5.0) -> Plan {
  plan_for(headline, from.id, [(to.id, minutes)])
}

// `needs` has each person's id and allowance, in the order that they're entered.
pub fn plan_for(headline: Headline, first_recipient: Str, needs: [(Text, Allowance)]) -> Plan {
  rows = List.filled_by(needs.size, id => Need { id, person: needs[id].0, minutes: needs[id].1 })
  Plan { headline, detail: "", first_recipient, needs: rows }
}

// Returns the fact's number.
pub fn Team.prepare(self, planned: Plan) -> Int {
  @cora.client.send(Server.facts.add(@drill, planned))
}

pub fn Team.start(self) { @cora.client.send(Server.drills.start(@drill)) }
pub fn Team.end(self) { @cora.client.send(Server.drills.end(@drill)) }

// The same people, in the copy that "Run it again" makes.
pub fn Team.run_again(self) -> Team {
  Team { ..self, drill: @cora.client.send(Server.rerun.create(@drill)) }
}

pub fn Team.release(self, number: Int) {
  waiting = @cora.client.send(Server.facts.list(@drill))
  fact = waiting.first_where(it => it.number == number) else panic("it isn't waiting")
  @cora.client.send(Server.facts.release(@drill, Seen.of(fact)))
}

pub fn Actor.room(self, team: Team) -> Room { @client.send(Server.room.get(team.drill)) }

pub fn Team.tell(self, from: Actor, to: Actor, facts: List<Int>, text: Prose = "Heads up.") {
  from.client.send(Server.room.send(@drill, to.id, text, facts))
}

// Starts a drill, and releases fact 1 to Ana. Cy needs it within five minutes.
pub fn under_way() -> Team {
  team = gather()
  _ = team.prepare(plan("Station down", team.ana, team.cy))
  team.start()
  team.release(1)
  team
}

// The same with Dee as a fourth player, and only one minute for the fact.
pub fn under_way_with_dee() -> (Team, Actor) {
  team = gather()
  dee = team.recruit("Dee", "Shift lead")
  _ = team.prepare(plan("Station down", team.ana, team.cy, minutes: 1.0))
  team.start()
  team.release(1)
  (team, dee)
}

// Waits until this long after the first release. Times are rounded up, so it stops half a second
// short, which leaves room for the next calls.
pub fn Team.wait_until(self, time: Duration) {
  released = @cora.client.send(Server.facts.progress(@drill))[0].released
  wait(released + time - 500ms - @cora.client.send(Server.drills.server_time()))
}

// Sets up a drill with Dee and Eli too, whose fact 1 goes first to Ana. Bo needs it within one
// minute, Cy within two and Dee within five, though Dee's need was entered first.
pub fn three_needs() -> (Team, Actor, Actor) {
  team = gather()
  (dee, eli) = (team.recruit("Dee", "Shift lead"), team.recruit("Eli", "Analyst"))
  _ = team.prepare(plan_for("New magnitude", team.ana.id, [
    (dee.id, 5.0),
    (team.bo.id, 1.0),
    (team.cy.id, 2.0),
  ]))

  (team, dee, eli)
}

// Ticks fact 1 on a message that's sent this long after its release.
pub fn Team.tick_at(self, time: Duration, from: Actor, to: Actor) {
  @wait_until(time)
  @tell(from, to, [1])
}
