// How a player is shown, wherever they appear.
import avatar { Avatar }
import ../../src/players { Participant }

pub view NameAndPost(player: Participant, has_left: Bool = false) {
  <Avatar name={player.name}/>
  <div class="who">
    <b>{player.name}</b>
    if has_left {
      " "
      <span class="badge danger">"Has left"</span>
    }
    <small>{player.post}</small>
  </div>
}

// The list of players is a query of its own, so for a moment it may lack someone whom another
// names.
pub fn name_in(players: [Participant], id: Str) -> Text {
  claim never panics

  players.first_where(player => player.id == id)?.name else "…"
}
