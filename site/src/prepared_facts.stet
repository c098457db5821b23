// The facts that a controller has prepared and not yet released.
import calls
import icons { Icon }
import widgets/dialog
import ../../share/needs { shortest_first }
import ../../share/timing { duration_of, stopwatch }
import ../../src/drills { Overview }
import ../../src/facts { PreparedFact }
import ./fact_form { EditFactDialog, NewFactDialog }
import ./player_parts { name_in }

pub view FactsCard(drill: Overview, facts: [PreparedFact]) {
  var is_adding = false
  live has_players = drill.players.size >= 2

  <section class="card stack">
    <header>
      <h2>"Prepared facts"</h2>
      <button disabled={not @has_players} on.click={@is_adding = true}>
        <Icon name={icons.plus}/>
        "Add a fact"
      </button>
    </header>
    if not @has_players {
      <p class="empty">"A fact goes from one player to another, so add two players first."</p>
    } else if facts.is_empty() {
      <p class="empty">
        "No facts are waiting. Add one, and say who gets it first and who needs it."
      </p>
    }
    <ul class="list">
      for fact in facts { <FactRow drill={drill} fact={fact}/> }
    </ul>
    if @is_adding {
      <NewFactDialog drill={drill} on.close={@is_adding = false}/>
    }
  </section>
}

view FactRow(drill: Overview, fact: PreparedFact) {
  live plan = fact.plan
  live decision = calls.deciding_on(fact)
  var is_editing = false

  <li class="prepared">
    <div>
      <h3>{@plan.headline}</h3>
      if not @plan.detail.is_blank() { <p class="muted typed">{@plan.detail}</p> }
      <p class="plan">
        <b>{name_in(drill.players, @plan.first_recipient)}</b>
        " gets it first"
        for need in shortest_first(@plan.needs) {
          " · "
          <b>{name_in(drill.players, need.person)}</b>
          " needs it within {stopwatch(duration_of(need.minutes))}"
        }
      </p>
    </div>
    <button
      class="ghost icon small"
      aria-label="Edit {@plan.headline}"
      on.click={@is_editing = true}
    >
      <Icon name={icons.pencil}/>
    </button>
    <button
      class="ghost icon small"
      aria-label="Remove {@plan.headline}"
      on.click={
        if await dialog.confirm(
          "Remove “{@plan.headline}”?",
          accept: "Remove",
          is_destructive: true,
        ) {
          await Server.facts.remove(drill.id, @decision.seen)
        }
      }
    >
      <Icon name={icons.x}/>
    </button>
    if drill.phase is :running(_) {
      <button
        class="primary"
        aria-label="Release {@plan.headline}"
        on.click={
          // This can't be undone, and the next fact's button is about to move under the pointer.
          question = "Release to {name_in(drill.players, @plan.first_recipient)}?"
          if await dialog.confirm(question, detail: @plan.headline, accept: "Release now") {
            await Server.facts.release(drill.id, @decision.seen)
          }
        }
      >
        "Release"
      </button>
    }
    if @is_editing {
      <EditFactDialog drill={drill} fact={fact} on.close={@is_editing = false}/>
    }
  </li>
}
