// The facts that a player has received.
import widgets/toasts
import ../../share/timing { stopwatch, time_between }
import ../../src/room { KnownFact }
import ./clock

pub view KnownFacts(facts: [KnownFact]) {
  var announced = facts.size

  // The latest come first, and a player never loses one.
  task announce {
    restart on facts.size

    for fact in facts[..facts.size - @announced] { toasts.show("New fact: {fact.headline}") }
    @announced = facts.size
  }

  <section class="facts stack" aria-label="What you know">
    <h2>"What you know"</h2>
    if facts.is_empty() {
      <p class="muted">
        "You don't know any facts yet. They come from the controller, or in a colleague's message."
      </p>
    }
    for fact in facts { <FactCard fact={fact}/> }
  </section>
}

view FactCard(fact: KnownFact) {
  <article class="known">
    <h3>{fact.headline}</h3>
    if not fact.detail.is_blank() { <p class="typed">{fact.detail}</p> }
    <small class="muted">"{stopwatch(time_between(fact.received, clock.now))} ago"</small>
  </article>
}
