// The controller's desk, where they prepare a drill and run it.
import icons { Icon }
import router
import widgets/dialog
import ../../src/drills { Overview }
import ../../src/facts
import ./clock { ExerciseBanner }
import ./drill_forms { EditDrillDialog }
import ./prepared_facts { FactsCard }
import ./released_facts { ReleasedFacts }
import ./roster { RosterCard }

pub view ControlDesk(drill: Overview) {
  live facts = Server.facts.list(drill.id)

  <main class="flow">
    if drill.phase is :running(started) { <ExerciseBanner started={started}/> }
    <header>
      <hgroup>
        <h1>{drill.details.title}</h1>
        <p>"You're the controller. The players can see the briefing and each other's posts."</p>
      </hgroup>
      if drill.phase is :preparing {
        <DeleteButton id={drill.id}/>
        <StartButton id={drill.id} is_ready={@facts?.is_empty() == false}/>
      } else {
        <EndButton id={drill.id}/>
      }
    </header>
    <div class="columns">
      <div class="wide stack">
        if @facts is some(listed) { <FactsCard drill={drill} facts={listed}/> }
        if drill.phase is :running(_) { <ReleasedFacts drill={drill}/> }
      </div>
      <div class="stack">
        <RosterCard drill={drill}/>
        <BriefingCard drill={drill}/>
      </div>
    </div>
  </main>
}

view StartButton(id: Str, is_ready: Bool) {
  <button
    class="primary"
    disabled={not is_ready}
    on.click={
      detail = "The players can then write to each other. No fact goes out until you release it."
      if await dialog.confirm("Start the drill?", detail: detail, accept: "Start") {
        await Server.drills.start(id)
      }
    }
  >
    <Icon name={icons.play}/>
    "Start the drill"
  </button>
}

view EndButton(id: Str) {
  <button
    on.click={
      detail = "Messages stop, and everyone sees the debrief. It can't be started again."
      if await dialog.confirm(
        "End the drill?",
        detail: detail,
        accept: "End",
        is_destructive: true,
      ) {
        await Server.drills.end(id)
      }
    }
  >
    <Icon name={icons.square}/>
    "End the drill"
  </button>
}

view DeleteButton(id: Str) {
  <button
    class="ghost"
    on.click={
      is_sure = await dialog.confirm(
        "Delete this drill?",
        detail: "Its facts and its list of players go with it.",
        accept: "Delete",
        is_destructive: true,
      )

      if is_sure {
        await Server.drills.delete(id)
        router.push("/")
      }
    }
  >
    "Delete drill"
  </button>
}

view BriefingCard(drill: Overview) {
  var is_editing = false

  <section class="card stack">
    <header>
      <h2>"Briefing"</h2>
      <button class="ghost small" aria-label="Edit briefing" on.click={@is_editing = true}>
        "Edit"
      </button>
    </header>
    if drill.details.briefing.is_blank() {
      <p class="muted">
        "There's no briefing yet. A few lines will set the scene for the players."
      </p>
    } else {
      <p class="typed">{drill.details.briefing}</p>
    }
    if @is_editing {
      <EditDrillDialog drill={drill} on.close={@is_editing = false}/>
    }
  </section>
}
