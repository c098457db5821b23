// The controller's list of players, with the forms that change it.
import editing { Draft }
import icons { Icon }
import text_search
import widgets/combobox
import widgets/dialog
import ../../src/absence { Absence }
import ../../src/account
import ../../src/drills { Overview }
import ../../src/players
import ../../src/playing_names { Participant }
import ./layout { Field, FormButtons, FormDialog }
import ./player_parts { NameAndPost }

const usual_posts: List<Text> = [
  "Shift lead", "Duty seismologist", "Network engineer", "Field technician", "Tsunami analyst",
  "Press officer", "Civil protection liaison",
]

pub view RosterCard(drill: Overview) {
  live is_controller = Server.account.is_controller()
  live absences = Server.players.absences(drill.id)

  <section class="card stack">
    <h2>"Players"</h2>
    if drill.players.is_empty() {
      <p class="muted">"Add at least two. Their posts are their only clue to who needs a fact."</p>
    }
    <ul class="list roster">
      for player in drill.players {
        <PlayerRow drill={drill} player={player} absence={@absences?.get(player.id)}/>
      }
    </ul>
    <datalist id="posts">
      for post in usual_posts { <option value={post}></option> }
    </datalist>
    if @is_controller == true { <AddPlayerForm drill={drill}/> }
  </section>
}

view PlayerRow(drill: Overview, player: Participant, absence: Absence?) {
  var is_editing = false

  <li>
    <NameAndPost player={player} absence={absence}/>
    <button
      class="ghost icon small"
      aria-label="Change {player.name}'s post"
      on.click={@is_editing = true}
    >
      <Icon name={icons.pencil}/>
    </button>
    if drill.phase is :preparing {
      <button
        class="ghost icon small"
        aria-label="Remove {player.name}"
        on.click={
          if await dialog.confirm("Take {player.name} out of this drill?", accept: "Remove") {
            await Server.players.remove(drill.id, player.id)
          }
        }
      >
        <Icon name={icons.x}/>
      </button>
    }
    if @is_editing {
      <PostDialog drill_id={drill.id} player={player} on.close={@is_editing = false}/>
    }
  </li>
}

view PostDialog(drill_id: Str, player: Participant, on.close) {
  var draft = Draft.of(player.post)

  <FormDialog title="{player.name}'s post" on.close={on.close()}>
    <form
      edits={edit @draft}
      key={player.id}
      on.submit={
        await Server.players.set_post(drill_id, player.id, form)
        on.close()
      }
    >
      <Field label="New post" value={edit @draft} list="posts" required/>
      <FormButtons submit="Save" on.cancel={on.close()}/>
    </form>
  </FormDialog>
}

view AddPlayerForm(drill: Overview) {
  var search = ""
  live candidates = Server.players.candidates(drill.id)
  live options = @candidates.map(
    everyone => everyone
      .map(it => combobox.Option { value: it.id, label: "{it.name} ({it.email})" })
      .filter(option => text_search.contains(option.label, @search))
  )

  // allow(unchecked-edit): the form only adds, and the query only supplies its choices.
  <form
    on.submit={
      await Server.players.add(drill.id, form)
      form.reset()
      @search = ""
    }
  >
    <div class="picker">
      <label for="new-player">"Person"</label>
      <combobox.SearchableSelect
        id="new-player"
        name="person_id"
        options={@options}
        mode={:auto_highlight}
        placeholder="Search by name"
        required
        on.search={@search = value}
      />
    </div>
    <Field label="Post" name="post" list="posts" autocomplete="off" required/>
    <div class="row">
      <button>"Add player"</button>
      <a class="end" href="/people">"Invite someone new"</a>
    </div>
  </form>
}
