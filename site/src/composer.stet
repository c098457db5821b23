// The forms that send a message, with a box to tick for each fact. A click mustn't land on the
// wrong fact, so no box moves when another arrives. Their order is kept here, and their place in
// composer.css.
import drafts
import editing { Draft }
import ../../src/playing_names { Participant }
import ../../src/room { KnownFact }
import ../../src/state { Prose }

// Each colleague has their own form, so a half-written message waits while the player answers
// another. Only the one for `to` shows. `facts` has the latest first.
pub view Composers(drill_id: Str, colleagues: [Participant], to: Str, facts: [KnownFact]) {
  // The numbers of the facts that already have a box. A new one goes after these, even if the
  // server's clock was set back.
  var box_order = List<Int>()
  live to_tick = facts.reversed().sorted_by(it => @box_order.find(it.number) else @box_order.size)

  task keep_order {
    restart on facts.size

    @box_order = @to_tick.map(fact => fact.number)
  }

  for colleague in colleagues {
    <Composer
      drill_id={drill_id}
      colleague={colleague}
      facts={@to_tick}
      hidden={colleague.id != to}
    />
  }
}

data Outgoing { text: Prose = "", facts: List<Int> = [] }

// `facts` is in the order of their boxes.
view Composer(drill_id: Str, colleague: Participant, facts: [KnownFact], hidden: Bool) {
  var draft = Draft<Outgoing>.blank()
  live ticks = @draft.facts.size

  fn send(message: Outgoing) {
    await Server.room.send(drill_id, colleague.id, message.text, message.facts)
  }

  <form
    class="composer"
    hidden={hidden}
    edits={edit @draft}
    key={colleague.id}
    on.submit={
      await send(form)
      form.reset()
    }
  >
    if not facts.is_empty() {
      <fieldset>
        <legend>"Tick the facts that this message passes on"</legend>
        <div class="boxes">
          for fact in facts {
            <TickBox fact={fact} colleague={colleague} ticked={edit @draft.facts}/>
          }
        </div>
      </fieldset>
    }
    <div class="write">
      <textarea
        aria-label="Message to {colleague.name}"
        placeholder="Write a message"
        rows="1"
        maxlength="2000"
        value={edit @draft.text}
        on.keydown.enter.prevent={form.submit()}
      ></textarea>
      <button class="primary">
        if @ticks == 0 { "Send" } else { "Send with {@ticks.with_noun("fact", "facts")}" }
      </button>
    </div>
    <drafts.Autosave name="message to {colleague.id}"/>
  </form>
}

view TickBox(fact: KnownFact, colleague: Participant, edit ticked: Draft<List<Int>>) {
  live is_shared = fact.shared_with.has(colleague.id)
  live has_this = "{colleague.name} has this"
  badge_id: HtmlName = "has-{colleague.id}-{fact.number}"

  <label>
    // To a screen reader the badge is a description, so a box's name never changes.
    <input
      type="checkbox"
      aria-label={fact.headline}
      aria-describedby={if @is_shared { badge_id }}
      value={fact.number}
      checked={edit @ticked}
    />
    <span>
      "{fact.headline} "
      if @is_shared {
        <span class="badge primary has-this" id={badge_id}>{@has_this}</span>
      } else {
        <span class="badge has-this-placeholder" data-words={@has_this}></span>
      }
    </span>
  </label>
}
