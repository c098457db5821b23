// A drill has one address. What it shows depends on who is looking and how far the drill has got,
// so everyone's screen moves on by itself when the controller starts or ends it.
import ../../src/drills
import ./desk { ControlDesk }
import ./layout { Shell }
import ./lobby { Lobby }
import ./room { MessageRoom }

view DrillScreen(id: Text, edit to: Text = "") at "/drills/{id}" in Shell {
  live drill = await Server.drills.overview(id)

  <title>{@drill.details.title}</title>
  match (@drill.phase, @drill.me) {
    (:ended(_, _), _) => <main class="flow"><h1>"This drill has ended"</h1></main>
    (_, none) => <ControlDesk drill={@drill}/>
    (:preparing, some(me)) => <Lobby drill={@drill} me={me}/>
    (:running(started), some(me)) => <MessageRoom
      drill={@drill}
      me={me}
      started={started}
      to={edit @to}
    />
  }
}
