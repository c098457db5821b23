// One private conversation: what has been said, and the form that adds to it.
import browser
import drafts
import editing { Draft }
import icons { Icon }
import locale
import tab
import ../../src/playing_names { Participant }
import ../../src/room { KnownFact, OwnMessage, Room }
import ../../src/state { Prose }

pub view Thread(drill_id: Str, room: Room, colleague: Participant) {
  live messages = room.messages.filter(message => message.colleague == colleague.id)
  live read_count = room.read_counts.get(colleague.id) else 0
  live received_at =
    List.filled_by(@messages.size, at => at).filter(at => not @messages[at].is_mine)
  live first_unread = @received_at.get(@read_count) else @messages.size

  // How many of the colleague's messages have been in sight, or come before one that has.
  var seen: Size = 0

  fn note_seen(position: Int) { @seen = max(@seen, @received_at.count(at => at <= position)) }

  task mark_read {
    run while tab.visible and @seen > @read_count
    restart on @seen

    await Server.room.mark_read(drill_id, colleague.id, @seen)
  }

  <div
    class="thread"
    role="log"
    aria-label="Messages with {colleague.name}"
    tabindex="0"
    follow={@messages.count(message => message.is_mine)}
  >
    if @messages.is_empty() {
      <p class="muted quiet">
        "Nothing yet. Only you and {colleague.name} can read this until the drill ends."
      </p>
    }
    for i, message in @messages key i {
      <Bubble
        message={message}
        facts={room.facts}
        is_new={i >= @first_unread}
        on.seen={note_seen(i)}
      />
    }
  </div>
}

// `on.seen` is called when one that `is_new` comes into sight.
view Bubble(message: OwnMessage, facts: [KnownFact], is_new: Bool, on.seen) {
  fn watch(element: HTMLElement) {
    observer = IntersectionObserver(
      entries => if entries.any(it => it.is_intersecting) { on.seen() },
      root_margin: "-52px 0px 0px",  // The page scrolls under the bar at its top.
    )

    observer.observe(element)
  }

  <div class="bubble" class.mine={message.is_mine}>
    if not message.text.is_blank() { <p class="typed">{message.text}</p> }
    for fact in facts if message.facts.has(fact.number) {
      <p class="carried"><Icon name={icons.check}/>{fact.headline}</p>
    }
    <small>{locale.moment_time(message.sent)}</small>
    if is_new { <span class="middle" on.mount={watch(element)}></span> }
  </div>
}

data Outgoing { text: Prose = "", facts: List<Int> = [] }

// `facts` is in the order of their boxes.
pub view Composer(drill_id: Str, colleague: Participant, facts: [KnownFact], hidden: Bool) {
  var draft = Draft<Outgoing>.blank()
  live ticks = @draft.facts.size

  fn send(message: Outgoing) {
    await Server.room.send(drill_id, colleague.id, message.text, message.facts)
  }

  <form
    class="composer"
    hidden={hidden}
    edits={edit @draft}
    key={colleague.id}
    on.submit={
      await send(form)
      form.reset()
    }
  >
    if not facts.is_empty() {
      <fieldset>
        <legend>"Tick the facts that this message passes on"</legend>
        <div class="boxes">
          for fact in facts {
            <TickBox fact={fact} colleague={colleague} ticked={edit @draft.facts}/>
          }
        </div>
      </fieldset>
    }
    <div class="write">
      <textarea
        aria-label="Message to {colleague.name}"
        placeholder="Write a message"
        rows="1"
        maxlength="2000"
        value={edit @draft.text}
        on.keydown.enter.prevent={form.submit()}
      ></textarea>
      <button class="primary">
        if @ticks == 0 { "Send" } else { "Send with {@ticks.with_noun("fact", "facts")}" }
      </button>
    </div>
    <drafts.Autosave name="message to {colleague.id}"/>
  </form>
}

view TickBox(fact: KnownFact, colleague: Participant, edit ticked: Draft<List<Int>>) {
  live is_marked = fact.shared_with.has(colleague.id)
  live mark = "{colleague.name} has this"
  mark_id: HtmlName = "has-{colleague.id}-{fact.number}"

  <label>
    // To a screen reader the mark is a description, so a box's name never changes.
    <input
      type="checkbox"
      aria-label={fact.headline}
      aria-describedby={if @is_marked { mark_id }}
      value={fact.number}
      checked={edit @ticked}
    />
    <span>
      "{fact.headline} "
      if @is_marked {
        <span class="badge primary has" id={mark_id}>{@mark}</span>
      } else {
        // This keeps the mark's place, or the boxes below could move when it came.
        <span class="badge spare" data-mark={@mark}></span>
      }
    </span>
  </label>
}
