// The controller's desk, where they prepare a drill and run it.
import router
import widgets/dialog
import ../../src/drills { Overview }
import ../../src/facts
import ./drill_forms { EditDrillDialog }
import ./prepared_facts { FactsCard }
import ./roster { RosterCard }

pub view ControlDesk(drill: Overview) {
  live facts = Server.facts.list(drill.id)

  <main class="flow">
    <header>
      <hgroup>
        <h1>{drill.details.title}</h1>
        <p>"You're the controller. The players can see the briefing and each other's posts."</p>
      </hgroup>
      <DeleteButton id={drill.id}/>
    </header>
    <div class="columns">
      <div class="wide stack">
        if @facts is some(listed) { <FactsCard drill={drill} facts={listed}/> }
      </div>
      <div class="stack">
        <RosterCard drill={drill}/>
        <BriefingCard drill={drill}/>
      </div>
    </div>
  </main>
}

view DeleteButton(id: Str) {
  <button
    class="ghost"
    on.click={
      is_sure = await dialog.confirm(
        "Delete this drill?",
        detail: "Its facts and its list of players go with it.",
        accept: "Delete",
        is_destructive: true,
      )

      if is_sure {
        await Server.drills.delete(id)
        router.push("/")
      }
    }
  >
    "Delete drill"
  </button>
}

view BriefingCard(drill: Overview) {
  var is_editing = false

  <section class="card stack">
    <header>
      <h2>"Briefing"</h2>
      <button class="ghost small" aria-label="Edit briefing" on.click={@is_editing = true}>
        "Edit"
      </button>
    </header>
    if drill.details.briefing.is_blank() {
      <p class="muted">
        "There's no briefing yet. A few lines will set the scene for the players."
      </p>
    } else {
      <p class="typed">{drill.details.briefing}</p>
    }
    if @is_editing {
      <EditDrillDialog drill={drill} on.close={@is_editing = false}/>
    }
  </section>
}
