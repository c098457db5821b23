// What a player sees while the drill runs.
import ../../src/drills { Overview }
import ../../src/players { Participant }
import ../../src/room
import ./clock { ExerciseBanner }
import ./known_facts { KnownFacts }

pub view MessageRoom(drill: Overview, me: Participant, started: Moment) {
  live room = Server.room.get(drill.id)

  <main class="flow">
    <ExerciseBanner started={started}/>
    <hgroup>
      <h1>{drill.details.title}</h1>
      <p>"Your post: {me.post}"</p>
    </hgroup>
    if @room is some(mine) { <KnownFacts facts={mine.facts}/> }
  </main>
}
