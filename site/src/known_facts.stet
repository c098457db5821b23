// The facts that a player has received.
import locale
import tab
import widgets/toasts
import ../../share/timing { stopwatch, time_between }
import ../../src/playing_names { Participant }
import ../../src/room { KnownFact }
import ./clock
import ./player_parts { name_in }

pub view KnownFacts(facts: [KnownFact], players: [Participant]) {
  var announced = facts.map(fact => fact.number)
  live news = facts.filter(fact => not @announced.has(fact.number))

  task announce {
    run while tab.visible
    restart on facts.size

    for fact in @news { toasts.show("New fact: {fact.headline}") }
    @announced = facts.map(fact => fact.number)
  }

  if @news.first() is some(latest) { <title>"New fact: {latest.headline}"</title> }
  <section class="facts stack" aria-label="What you know">
    <h2>"What you know"</h2>
    if facts.is_empty() {
      <p class="muted">
        "You don't know any facts yet. They come from the controller, or in a colleague's message."
      </p>
    }
    for fact in facts { <FactCard fact={fact} players={players}/> }
  </section>
}

view FactCard(fact: KnownFact, players: [Participant]) {
  live source = fact.source.map(id => name_in(players, id)) else "the controller"

  <article class="known">
    <h3>{fact.headline}</h3>
    if not fact.detail.is_blank() { <p class="typed">{fact.detail}</p> }
    <small class="muted">
      "From {@source}, {stopwatch(time_between(fact.received, clock.now))} ago"
    </small>
    if fact.told.is_empty() {
      <span class="status warning">"You haven't passed this on"</span>
    } else {
      <span class="status success">
        "You told {locale.list(fact.told.map(id => name_in(players, id)))}"
      </span>
    }
  </article>
}
