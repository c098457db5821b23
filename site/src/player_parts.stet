// How a player is shown, wherever they appear.
import avatar { Avatar }
import ../../src/absence { Absence }
import ../../src/playing_names { Participant }

// How an absence is put on a badge, in a list of options, and to a screen reader.
pub data AbsenceWords { badge: Text, tone: Literal, in_option: Text, spoken: Text }

pub fn words_for(absence: Absence) -> AbsenceWords {
  match absence {
    :not_joined => AbsenceWords {
      badge: "Hasn't joined",
      tone: "warning",
      in_option: " (Hasn't joined)",
      spoken: ", who hasn't joined",
    }
    :left => AbsenceWords {
      badge: "Has left",
      tone: "danger",
      in_option: " (has left)",
      spoken: ", who has left",
    }
  }
}

pub view NameAndPost(player: Participant, absence: Absence? = none) {
  <Avatar name={player.name}/>
  <div class="who">
    <b>{player.name}</b>
    if absence is some(why) {
      " "
      <span class="badge {words_for(why).tone}">{words_for(why).badge}</span>
    }
    <small>{player.post}</small>
  </div>
}

// The list of players is a query of its own, so for a moment it may lack someone whom another
// names.
pub fn name_in(players: [Participant], id: Str) -> Text {
  claim never panics

  players.first_where(player => player.id == id)?.name else "…"
}
