// A drill has one address. What it shows depends on who is looking and how far the drill has got,
// so everyone's screen moves on by itself when the controller starts or ends it.
import tab
import ../../src/drills
import ./debrief { DebriefRoom, Part }
import ./desk { ControlDesk }
import ./layout { Shell }
import ./lobby { Lobby }
import ./room { MessageRoom }

view DrillScreen(
  id: Text,
  edit to: Text = "",
  edit part: Part = :facts,
) at "/drills/{id}" in Shell {
  live drill = await Server.drills.overview(id)

  // A drill is played against the clock, so a tab in the background keeps up too.
  task watch_while_hidden {
    run while not tab.visible and @drill.phase is not :ended(_, _)

    loop {
      await sleep(5s)
      Server.refresh()
    }
  }

  <title>{@drill.details.title}</title>
  match (@drill.phase, @drill.me) {
    (:ended(started, ended), _) => <DebriefRoom
      drill={@drill}
      started={started}
      ended={ended}
      part={edit @part}
    />
    (_, none) => <ControlDesk drill={@drill}/>
    (:preparing, some(me)) => <Lobby drill={@drill} me={me}/>
    (:running(started), some(me)) => <MessageRoom
      drill={@drill}
      me={me}
      started={started}
      to={edit @to}
    />
  }
}
