// The names that players go by in a drill, and its list of players under those names.
import unicode
import ./account
import ./state { Post, State }

pub data Participant { key id: Text, name: Text, post: Post }

// A drill's players, in the order of their names. Call this once `access` has let the user in.
pub fn roster(db: State, drill_id: Str) -> List<Participant> {
  rows = db.players.all().under(drill_id).to_list()
  var taken = Set.of(rows.filter_map(((_, player)) => name_key(try player.name)))
  var everyone = List<Participant>()
  for ((_, id), player) in rows {
    name = player.name else take_name(edit taken, account.name_of(db, id))
    everyone.push(Participant { id, name, post: player.post })
  }

  everyone.sort_by(player => unicode.lower(single_spaced(player.name)))
  everyone
}

// A page draws any run of white space as one space.
fn single_spaced(name: Str) -> Text { unicode.words(name).join(" ") }

fn name_key(name: Str) -> Text { unicode.name_key(single_spaced(name)) }

// The debrief shows people by name alone, so a second Ana is "Ana (2)".
fn take_name(edit taken: Set<Text>, own: Str) -> Text {
  var name = Text(own), number = 1
  while not taken.add(name_key(name)) {
    number += 1
    name = "{unicode.trim(own)} ({number})"
  }

  name
}

pub fn name_in(db: State, drill_id: Str, person_id: Str) -> Text {
  db.players.get((drill_id, person_id))?.name else account.name_of(db, person_id)
}

// Otherwise a player could take a colleague's name, to write as them or to change the debrief.
pub fn save_names(edit db: State, drill_id: Text) {
  for shown in roster(db, drill_id) {
    _ = db.players.update((drill_id, shown.id), player => {
      if player.name is none { player.name = shown.name }
    })
  }
}
