// How a player is shown, wherever they appear.
import avatar { Avatar }
import ../../src/players { Participant }

pub view NameAndPost(player: Participant) {
  <Avatar name={player.name}/>
  <div class="who"><b>{player.name}</b><small>{player.post}</small></div>
}

pub fn player_in(players: [Participant], id: Str) -> read Participant {
  from players

  players.first_where(player => player.id == id) else panic("a drill only names its players")
}

// The list of players is a query of its own, so it may be behind the one that gave this id.
pub fn name_in(players: [Participant], id: Str) -> Text {
  claim never panics

  player_in(players, id).name
}
