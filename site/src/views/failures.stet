// The smallest combinations that fail, each with its reasons.
import ../bench
import ../form
import ../rules/cards { Card, cards_for }
import ../words
import ./tags { CardProblems, CardTags }

pub view SmallestFailures() {
  live cards = cards_for(form.robot, form.results.smallest_failing)

  <section class="stack">
    <hgroup>
      <h2>"Smallest combinations that fail"</h2>
      <p>"A {words.permitted(form.results, "setup")} is legal unless it has one of these in it."</p>
    </hgroup>
    if form.results.total() == 0 {
      <p class="alert">"The pairing rules permit no combination, so there's nothing to check."</p>
    } else if form.results.smallest_failing.is_empty() {
      <p class="alert success">
        "Nothing fails. Every {words.permitted(form.results, "combination")} passes every check."
      </p>
    }
    <ul class="failures">
      for card in @cards key card.id() { <FailureCard card={card}/> }
    </ul>
  </section>
}

// Pressing a card puts its first failure on the bench.
view FailureCard(card: Card) {
  live setups = card.setups()
  live ruled_out = form.results.failing.count(other => @setups.any(it => it.is_within(other)))
  first = @setups.first() else return

  <li class="failure" class.shown={@setups.has(bench.setup)}>
    <header>
      <h3>
        <button class="plain" on.click={bench.show(first)}>
          {words.card_title(form.robot, card)}
        </button>
      </h3>
      <CardTags card={card}/>
      <small>"Rules out {@ruled_out.with_noun("setup", "setups")}"</small>
    </header>
    <CardProblems robot={form.robot} card={card}/>
  </li>
}
