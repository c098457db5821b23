// One private conversation: what has been said, and the form that adds to it.
import icons { Icon }
import locale
import tab
import ../../src/absence { Absence }
import ../../src/playing_names { Participant }
import ../../src/room { KnownFact, OwnMessage, Room }
import ./composer { Composers }
import ./player_parts { NameAndPost }
import ./unread { Reading, SightSensor }

// `to` is the id of the colleague whose conversation is open, and `absence` is about them.
pub view Conversation(
  drill_id: Str,
  room: Room,
  colleagues: [Participant],
  to: Str,
  absence: Absence?,
) {
  <section class="conversation" aria-label="Conversation">
    if colleagues.first_where(it => it.id == to) is some(colleague) {
      <header><NameAndPost player={colleague} absence={absence}/></header>
      <Thread key={colleague.id} drill_id={drill_id} room={room} colleague={colleague}/>
    } else {
      <div class="unchosen">
        <Icon name={icons.messages_square}/>
        <p>"Choose a colleague to write to."</p>
      </div>
    }
    <Composers drill_id={drill_id} colleagues={colleagues} to={to} facts={room.facts}/>
  </section>
}

view Thread(drill_id: Str, room: Room, colleague: Participant) {
  live messages = room.messages.filter(message => message.colleague == colleague.id)
  live reading = Reading(room, colleague.id)

  // How many of the colleague's messages have been in sight, or come before one that has.
  var seen: Size = 0

  task mark_read {
    run while tab.visible and @seen > @reading.read_count
    restart on @seen

    await Server.room.mark_read(drill_id, colleague.id, @seen)
  }

  <div
    class="thread"
    role="log"
    aria-label="Messages with {colleague.name}"
    tabindex="0"
    follow={@messages.count(message => message.is_mine)}
  >
    if @messages.is_empty() {
      <p class="muted quiet">
        "Nothing yet. Only you and {colleague.name} can read this until the drill ends."
      </p>
    }
    for i, message in @messages key i {
      <Bubble message={message} facts={room.facts}>
        if @reading.is_ahead(i) {
          <SightSensor on.seen={@seen = max(@seen, @reading.received[i])}/>
        }
      </Bubble>
    }
  </div>
}

view Bubble(message: OwnMessage, facts: [KnownFact], children: view()) {
  <div class="bubble" class.mine={message.is_mine}>
    if not message.text.is_blank() { <p class="typed">{message.text}</p> }
    for fact in facts if message.facts.has(fact.number) {
      <p class="carried"><Icon name={icons.check}/>{fact.headline}</p>
    }
    <small>{locale.moment_time(message.sent)}</small>
    children()
  </div>
}
