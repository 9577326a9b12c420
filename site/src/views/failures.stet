// The smallest combinations that fail, each with its reasons.
import ../bench
import ../form
import ../rules/cards { cards_for }
import ../rules/inspection { problems }
import ../rules/setup { Setup }
import ../words
import ./tags { ProblemList, SetupTags, TooManyProblem }

pub view SmallestFailures() {
  live cards = cards_for(form.robot, form.results.smallest_failing)

  <section class="stack">
    <hgroup>
      <h2>"Smallest combinations that fail"</h2>
      <p>"A {words.permitted(form.results, "setup")} is legal unless it has one of these in it."</p>
    </hgroup>
    if form.results.total() == 0 {
      <p class="alert">"The pairing rules permit no combination, so there's nothing to check."</p>
    } else if form.results.smallest_failing.is_empty() {
      <p class="alert success">
        "Nothing fails. Every {words.permitted(form.results, "combination")} passes every check."
      </p>
    }
    <ul class="failures">
      for setup in @cards.single key setup.bits {
        <Card setups={[setup]} title={words.setup_name(form.robot, setup)}>
          <ProblemList problems={problems(form.robot, setup)}/>
        </Card>
      }
      if not @cards.too_many.is_empty() {
        <Card setups={@cards.too_many} title={words.too_many(@cards.too_many)}>
          <TooManyProblem robot={form.robot}/>
        </Card>
      }
    </ul>
  </section>
}

// A card for one failure or several. It puts the first on the bench.
view Card(setups: [Setup], title: Str, children: view()) {
  live ruled_out = form.results.failing.count(other => setups.any(it => it.is_within(other)))
  first = setups.first() else return

  <li class="failure" class.shown={setups.has(bench.setup)}>
    <header>
      <h3><button class="plain" on.click={bench.show(first)}>{title}</button></h3>
      if setups.size == 1 { <SetupTags setup={first}/> }
      <small>"Rules out {@ruled_out.with_noun("setup", "setups")}"</small>
    </header>
    children()
  </li>
}
