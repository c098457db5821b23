// What a player sees until the drill starts.
import ../../src/drills { Overview }
import ../../src/playing_names { Participant }
import ./player_parts { NameAndPost }

pub view Lobby(drill: Overview, me: Participant) {
  <main class="flow">
    <header>
      <hgroup>
        <h1>{drill.details.title}</h1>
        <p>"Your post: {me.post}"</p>
      </hgroup>
      <span class="status warning" role="status">"Waiting for {drill.controller} to start"</span>
    </header>
    <div class="columns">
      <div class="wide stack">
        <Briefing text={drill.details.briefing}/>
        <HowToPlay/>
      </div>
      <section class="card stack">
        <h2>"On this shift"</h2>
        <ul class="list roster">
          for player in drill.players { <li><NameAndPost player={player}/></li> }
        </ul>
      </section>
    </div>
  </main>
}

pub view Briefing(text: Str) {
  if not text.is_blank() {
    <section class="card stack">
      <h2>"Briefing"</h2>
      <p class="typed">{text}</p>
    </section>
  }
}

pub view HowToPlay() {
  <section class="card stack">
    <h2>"How it works"</h2>
    <ol class="stack">
      <li>"The controller will hand invented facts to some of you."</li>
      <li>
        "Each fact is needed by one or more people, each within a time limit. You won't be told who, how many or how soon, so go by people's posts."
      </li>
      <li>
        "Message your colleagues, and "
        <b>"tick each fact that you're passing on."</b>
        " Writing about a fact doesn't count."
      </li>
      <li>"When the drill ends, everyone sees each fact's route, and can read every message."</li>
    </ol>
  </section>
}
