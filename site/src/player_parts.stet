// How a player is shown, wherever they appear.
import avatar { Avatar }
import ../../src/absence { Absence }
import ../../src/playing_names { Participant }

pub view NameAndPost(player: Participant, absence: Absence? = none) {
  <Avatar name={player.name}/>
  <div class="who">
    <b>{player.name}</b>
    if absence is some(why) {
      " "
      match why {
        :not_joined => <span class="badge warning">"Hasn't joined"</span>
        :left => <span class="badge danger">"Has left"</span>
      }
    }
    <small>{player.post}</small>
  </div>
}

// The list of players is a query of its own, so for a moment it may lack someone whom another
// names.
pub fn name_in(players: [Participant], id: Str) -> Text {
  claim never panics

  players.first_where(player => player.id == id)?.name else "…"
}
