// The form for a fact, whether it's new or being edited.
import editing { Draft }
import icons { Icon }
import ../../share/needs { Allowance, Need, shortest_first }
import ../../src/drills { Overview }
import ../../src/facts { Plan, PreparedFact }
import ../../src/players
import ../../src/state { Headline, Prose }
import ./layout { Field, FormButtons, FormDialog, TextField }
import ./player_parts { name_in, words_for }

// A fact to start from. The controller still has to say who gets it and who needs it.
data Example { key label: Text, headline: Headline, detail: Prose, minutes: Allowance }

const examples: List<Example> = [
  Example {
    label: "Failed station",
    headline: "Station KR-07 has stopped sending data",
    detail: "Its last packet came four minutes ago. It's the nearest station to the offshore fault.",
    minutes: 5.0,
  },
  Example {
    label: "Clock drift",
    headline: "The clock at station MT-02 is 1.8 seconds fast",
    detail: "Any location that uses its picks will be off by about 10 km.",
    minutes: 8.0,
  },
  Example {
    label: "New magnitude",
    headline: "The magnitude has been revised from 6.1 to 7.0",
    detail: "The first bulletin has already gone out with the lower figure.",
    minutes: 2.0,
  },
  Example {
    label: "Silent sirens",
    headline: "The harbor sirens failed this morning's test",
    detail: "About 4,000 people live within their range.",
    minutes: 6.0,
  },
  Example {
    label: "False rumor",
    headline: "A radio station is reporting a tsunami warning",
    detail: "We haven't issued one. People are already driving inland.",
    minutes: 3.0,
  },
]

pub view NewFactDialog(drill: Overview, on.close) {
  var draft = Draft<Plan>.blank().preset((edit new) => new.needs.add().id.set(0))

  fn fill_in(example: Example) {
    @draft.headline.set(example.headline)
    @draft.detail.set(example.detail)
    if not @draft.needs.is_empty() { @draft.needs[0].minutes.set(example.minutes) }
  }

  <FormDialog title="New fact" on.close={on.close()}>
    <form
      edits={edit @draft}
      key={drill.id}
      on.submit={
        _ = await Server.facts.add(drill.id, form)
        on.close()
      }
    >
      <div class="row examples" role="group" aria-labelledby="examples">
        <small id="examples" class="muted">"Start from an example, or write your own"</small>
        for example in examples {
          <button type="button" class="small" on.click={fill_in(example)}>{example.label}</button>
        }
      </div>
      <PlanFields drill={drill} saved={[]} plan={edit @draft}/>
      <FormButtons submit="Save fact" on.cancel={on.close()}/>
    </form>
  </FormDialog>
}

pub view EditFactDialog(drill: Overview, fact: PreparedFact, on.close) {
  var draft = Draft.of(fact.plan)

  <FormDialog title="Edit fact" on.close={on.close()}>
    <form
      edits={edit @draft}
      key={fact.number}
      on.submit={
        await Server.facts.update(drill.id, fact.number, form)
        on.close()
      }
    >
      <PlanFields drill={drill} saved={fact.plan.needs} plan={edit @draft}/>
      <FormButtons submit="Save fact" on.cancel={on.close()}/>
    </form>
  </FormDialog>
}

// `saved` has the needs that the fact had when the form was opened.
view PlanFields(drill: Overview, saved: [Need], edit plan: Draft<Plan>) {
  // The draft keeps the order that they were entered in, and no row moves while it's being typed
  // in.
  var listed = shortest_first(saved).map(need => need.id)
  live ids = @plan.needs.map(need => need.id.value() else panic("every row is given an id"))
  live ranks = @ids.map(id => @listed.find(id) else @listed.size)
  live rows = @ranks.sorted_indexes((a, b) => a < b)
  live people = @rows.map(at => Text(@plan.needs[at].person.text()))

  // A Plan's own rules stop the form, but their messages can't name anyone.
  fn problem_with(row: Int) -> Text? {
    person = @people[row]
    if person.is_empty() { return none }
    name = name_in(drill.players, person)
    if person == @plan.first_recipient.text() { return "{name} already gets it first." }
    if @people[..row].has(person) { return "{name} is already listed." }
    none
  }

  <Field label="The fact" value={edit @plan.headline} required autofocus/>
  <TextField label="Details (optional)" value={edit @plan.detail}/>
  <PlayerSelect label="First recipient" drill={drill} chosen={edit @plan.first_recipient}/>
  for row, at in @rows key @ids[at] {
    <div class="need" role="group" aria-label="Need {row + 1}">
      <PlayerSelect
        label="Who needs it"
        drill={drill}
        chosen={edit @plan.needs[at].person}
        problem={problem_with(row)}
      />
      <Field
        label="Allowance in minutes"
        inputmode="decimal"
        value={edit @plan.needs[at].minutes}
        required
      />
      <button
        type="button"
        class="ghost icon"
        aria-label="Drop need {row + 1}"
        on.click={_ = @plan.needs.remove(at)}
      >
        <Icon name={icons.x}/>
      </button>
    </div>
  }
  <div>
    <button
      type="button"
      class="small"
      form-part={edit @plan.needs}
      on.click={@plan.needs.add().id.set(Random.below(1 << 50))}
    >
      <Icon name={icons.plus}/>
      "Add someone who needs it"
    </button>
  </div>
  <p class="muted">
    "Players won't see who needs it, how many do, or the allowances, until the drill ends."
  </p>
}

view PlayerSelect(label: Str, drill: Overview, edit chosen: Draft<Text>, problem: Text? = none) {
  live absences = Server.players.absences(drill.id)

  <div>
    <label>
      {label}
      <select value={edit @chosen} required>
        <option value="">"Choose a player"</option>
        for player in drill.players {
          mark = (@absences?.get(player.id)).map(why => words_for(why).in_option) else ""
          <option value={player.id}>"{player.name}, {player.post}{mark}"</option>
        }
      </select>
    </label>
    if problem is some(text) { <small class="danger" role="alert">{text}</small> }
  </div>
}
