// The first screen lists the drills that the user is in.
import icons { Icon }
import locale
import ../../src/account
import ../../src/drills { Summary }
import ./drill_forms { NewDrillDialog }
import ./layout { Shell }

view DrillsScreen() at "/" in Shell {
  live summaries = await Server.drills.list()
  live is_controller = await Server.account.is_controller()
  var is_creating = false

  <title>"Drills"</title>
  <main class="flow">
    <header>
      <h1>"Drills"</h1>
      if @is_controller {
        <button class="primary" on.click={@is_creating = true}>
          <Icon name={icons.plus}/>
          "New drill"
        </button>
      }
    </header>
    if @summaries.is_empty() { <NoDrills is_controller={@is_controller}/> }
    <DrillGroup heading="Running now" summaries={@summaries.filter(it => it.phase is :running(_))}/>
    <DrillGroup heading="Coming up" summaries={@summaries.filter(it => it.phase is :preparing)}/>
    <DrillGroup heading="Debriefs" summaries={@summaries.filter(it => it.phase is :ended(_, _))}/>
    if @is_creating { <NewDrillDialog on.close={@is_creating = false}/> }
  </main>
}

view NoDrills(is_controller: Bool) {
  <div class="empty">
    <Icon name={icons.radio_tower}/>
    <h2>"You aren't in a drill yet"</h2>
    if is_controller {
      <p>"Create one, choose its players, and prepare the facts that they'll have to pass on."</p>
    } else {
      <p>"When a controller adds you to one, it will appear here."</p>
    }
  </div>
}

view DrillGroup(heading: Str, summaries: [Summary]) {
  if not summaries.is_empty() {
    <section aria-label={heading}>
      <h2>{heading}</h2>
      <div class="tiles">
        for summary in summaries { <DrillTile summary={summary}/> }
      </div>
    </section>
  }
}

view DrillTile(summary: Summary) {
  <a
    class="card drill"
    class.is-running={summary.phase is :running(_)}
    href="/drills/{summary.id}"
    aria-label={summary.title}
  >
    <h3>{summary.title}</h3>
    <p class="muted">
      if summary.my_post is some(post) {
        "Your post: {post} · Controller: {summary.controller}"
      } else {
        "You're the controller"
      }
    </p>
    match summary.phase {
      :preparing => <span class="status">"Being prepared"</span>
      :running(started) => <span class="status warning">
        "Started at {locale.moment_time(started)}"
      </span>
      :ended(_, ended) => <span class="status success">"Ended {locale.date_time(ended)}"</span>
    }
  </a>
}
