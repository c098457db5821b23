// How a player is shown, wherever they appear.
import avatar { Avatar }
import ../../src/players { Participant }

pub view NameAndPost(player: Participant) {
  <Avatar name={player.name}/>
  <div class="who"><b>{player.name}</b><small>{player.post}</small></div>
}
