// The smallest combinations that fail, each with its reasons.
import ../bench
import ../form
import ../rules/inspection { problems }
import ../rules/setup { Setup }
import ../words
import ./tags { ProblemList, SetupTags }

pub view SmallestFailures() {
  <section class="stack">
    <hgroup>
      <h2>"Smallest combinations that fail"</h2>
      <p>"A {words.permitted(form.results, "setup")} is legal unless it has one of these in it."</p>
    </hgroup>
    if form.results.total() == 0 {
      <p class="alert">"The pairing rules permit no combination, so there's nothing to check."</p>
    } else if form.results.smallest_failing.is_empty() {
      <p class="alert success">
        "Nothing fails. Every {words.permitted(form.results, "combination")} passes every check."
      </p>
    }
    <ul class="failures">
      for setup in form.results.smallest_failing key setup.bits { <Failure setup={setup}/> }
    </ul>
  </section>
}

view Failure(setup: Setup) {
  live ruled_out = form.results.failing.count(other => setup.is_within(other))

  <li class="failure" class.shown={setup == bench.setup}>
    <header>
      <SetupTags setup={setup}/>
      <h3>
        <button class="plain" on.click={bench.show(setup)}>
          {words.setup_name(form.robot, setup)}
        </button>
      </h3>
      <small>"Rules out {@ruled_out.with_noun("setup", "setups")}"</small>
    </header>
    <ProblemList problems={problems(form.robot, setup)}/>
  </li>
}
