// A drill has one address. What it shows depends on who is looking and how far the drill has got,
// so everyone's screen moves on by itself when the controller starts or ends it.
import ../../src/drills
import ./desk { ControlDesk }
import ./layout { Shell }
import ./lobby { Lobby }

view DrillScreen(id: Text) at "/drills/{id}" in Shell {
  live drill = await Server.drills.overview(id)

  <title>{@drill.details.title}</title>
  if @drill.me is some(me) {
    <Lobby drill={@drill} me={me}/>
  } else {
    <ControlDesk drill={@drill}/>
  }
}
