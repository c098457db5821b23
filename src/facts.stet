// The facts that a controller prepares and releases. Until a fact is released they can change it,
// even while the drill runs.
import calls { Edit, Seen }
import server/backend { Tx, User }
import server/private_rows { Private }
import ../share/needs { shortest_first }
import ./absence
import ./access
import ./debrief_spec
import ./invariants { is_valid }
import ./state { Fact, Receipt, State }
import ./tracing { Trace }

pub type Plan = state.Plan

pub data PreparedFact { key number: Int, plan: Plan }

// The facts that haven't been released.
export query list(user: User, db: State, drill_id: Text) -> List<PreparedFact> {
  claim succeeds == (db.drills.get(drill_id)?.controller_id == user.id)

  _ = access.controlled_drill(db, user, drill_id)
  unreleased(access.facts(db, user, drill_id))
}

fn unreleased(facts: [(Int, Fact)]) -> List<PreparedFact> {
  claim every prepared: PreparedFact {
    result.has(prepared) == facts.has((prepared.number, Fact { plan: prepared.plan }))
  }

  facts
    .filter(((_, fact)) => fact.released is none)
    .map(((number, fact)) => PreparedFact { number, plan: fact.plan })
}

// Where each released fact has got to, for the controller to pace the drill by.
export query progress(user: User, db: State, drill_id: Text) -> List<Trace> {
  claim succeeds == (db.drills.get(drill_id)?.controller_id == user.id)
  claim if succeeds and is_valid(db) { debrief_spec.traces_all_releases(result, db, drill_id) }

  _ = access.controlled_drill(db, user, drill_id)
  all_facts = access.facts(db, user, drill_id)
  traces = tracing.trace_all(all_facts, access.envelopes(db, user, drill_id))
  prove if is_valid(db) { debrief_spec.traces_all_releases(traces, db, drill_id) } by {
    debrief_spec.traces_cover_the_drill(traces, all_facts, db, drill_id)
  }

  traces
}

// Returns the new fact's number. Players see these, and an id from `tx.new_id()` would tell them
// how much everyone else had been doing.
export mutation add(user: User, edit db: State, drill_id: Text, plan: Plan) -> Int {
  _ = access.drill_to_change(db, user, drill_id)
  check_people(db, drill_id, plan)
  last_key = db.facts.all().under(drill_id).reversed().limit(1).keys().first()
  number = (last_key.map(key => key.1) else 0) + 1
  db.facts.insert((drill_id, number), Private(drill_id, Fact { plan }))
  number
}

export mutation update(
  user: User,
  edit db: State,
  drill_id: Text,
  number: Int,
  change: Edit<Plan>,
) -> Plan {
  plan = change.over(unreleased_plan(db, user, drill_id, number))
  check_people(db, drill_id, plan)
  db.facts.put((drill_id, number), Private(drill_id, Fact { plan }))
  plan
}

export mutation remove(user: User, edit db: State, drill_id: Text, seen: Seen<PreparedFact>) {
  number = seen.value.number
  seen.check_unchanged(PreparedFact { number, plan: unreleased_plan(db, user, drill_id, number) })
  db.facts.remove((drill_id, number))
}

// `seen` keeps a controller from releasing a fact that they've since changed on another screen.
export mutation release(
  user: User,
  edit db: State,
  edit tx: Tx,
  drill_id: Text,
  seen: Seen<PreparedFact>,
) {
  if access.drill_to_change(db, user, drill_id).phase is :preparing {
    fail calls.invalid("Start the drill first.")
  }

  number = seen.value.number
  plan = unreleased_plan(db, user, drill_id, number)
  seen.check_unchanged(PreparedFact { number, plan })
  check_people(db, drill_id, plan)
  check_nobody_is_absent(db, tx, drill_id, plan)
  db.learn(drill_id, plan.first_recipient, [number], Receipt { at: tx.now })
  db.facts.put((drill_id, number), Private(drill_id, Fact { plan, released: tx.now }))
}

fn unreleased_plan(db: State, user: User, drill_id: Str, number: Int) -> Plan {
  _ = access.drill_to_change(db, user, drill_id)
  fact =
    access.fact(db, user, drill_id, number) else fail calls.not_found("That fact has been removed.")
  if fact.released is not none { fail calls.invalid("That fact has already been released.") }
  fact.plan
}

fn check_people(db: State, drill_id: Str, plan: Plan) {
  if not db.players.has((drill_id, plan.first_recipient)) {
    fail calls.invalid("Choose one of the players.", field: "first_recipient")
  }

  if plan.needs.find_where(need => not db.players.has((drill_id, need.person))) is some(at) {
    fail calls.invalid("Choose one of the players.", field: "needs[{at}].person")
  }
}

fn check_nobody_is_absent(db: State, tx: Tx, drill_id: Str, plan: Plan) {
  claim if succeeds {
    absence.absence_of(tx.members, plan.first_recipient) is none
      and plan.needs.all(need => absence.absence_of(tx.members, need.person) is none)
  }

  people = [plan.first_recipient] + shortest_first(plan.needs).map(need => need.person)
  why = absence.explain(db, tx.members, drill_id, people) else return
  fail calls.invalid("{why}. Change this fact before you release it.")
}
