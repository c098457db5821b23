// What a player sees while the drill runs: their colleagues, one conversation, and their facts.
import icons { Icon }
import widgets/dialog
import ../../src/absence { Absence }
import ../../src/drills { Overview }
import ../../src/players
import ../../src/playing_names { Participant }
import ../../src/room
import ./clock { ExerciseBanner }
import ./conversation { Conversation }
import ./known_facts { KnownFacts }
import ./lobby { Briefing, HowToPlay }
import ./player_parts { NameAndPost, words_for }
import ./unread { Reading }

// `to` is the id of the colleague whose conversation is open.
pub view MessageRoom(drill: Overview, me: Participant, started: Moment, edit to: Text) {
  live room = Server.room.get(drill.id)
  live colleagues = drill.players.filter(player => player.id != me.id)
  live absences = Server.players.absences(drill.id)

  <main class="room">
    <ExerciseBanner started={started}/>
    <header>
      <h1>{drill.details.title}</h1>
      <p class="muted">"Your post: " <b>{me.post}</b></p>
      <BriefingButton text={drill.details.briefing}/>
    </header>
    if @room is some(mine) {
      unread_counts = @colleagues.map(it => Reading(mine, it.id).unread())
      news = unread_counts.sum()
      if news > 0 { <title>"({news}) {drill.details.title}"</title> }
      <nav class="colleagues" aria-label="Colleagues">
        for i, colleague in @colleagues {
          <ColleagueButton
            colleague={colleague}
            absence={@absences?.get(colleague.id)}
            unread={unread_counts[i]}
            aria-current={if colleague.id == @to { "true" }}
            on.click={@to = colleague.id}
          />
        }
      </nav>
      <Conversation
        drill_id={drill.id}
        room={mine}
        colleagues={@colleagues}
        to={@to}
        absence={@absences?.get(@to)}
      />
      <aside><KnownFacts facts={mine.facts} players={drill.players}/></aside>
    }
  </main>
}

view ColleagueButton(colleague: Participant, absence: Absence?, unread: Int, ...button) {
  live mark = absence.map(why => words_for(why).spoken) else ""
  live note = if unread > 0 { ", {unread} unread" } else { "" }

  <button class="plain" aria-label="Write to {colleague.name}{@mark}{@note}" ...>
    <NameAndPost player={colleague} absence={absence}/>
    if unread > 0 { <span class="unread">"{unread}"</span> }
  </button>
}

view BriefingButton(text: Str) {
  var is_open = false

  <button class="ghost small" on.click={@is_open = true}>
    <Icon name={icons.book_open}/>
    "Briefing"
  </button>
  if @is_open {
    <dialog.Dialog class="form-dialog" aria-label="Briefing" on.close={@is_open = false}>
      <div class="stack">
        <Briefing text={text}/>
        <HowToPlay/>
        <button on.click={@is_open = false}>"Back to the drill"</button>
      </div>
    </dialog.Dialog>
  }
}
