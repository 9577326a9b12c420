// The smallest combinations that fail, each with its reasons.
import ../form
import ../rules/inspection { problems }
import ../rules/setup { Setup }
import ../words
import ./tags { ProblemList, SetupTags }

pub view SmallestFailures() {
  <section class="stack">
    <hgroup>
      <h2>"Smallest combinations that fail"</h2>
      <p>"Every setup that fails has one of these in it, so fix these first."</p>
    </hgroup>
    if form.results.smallest_failing.is_empty() {
      <p class="alert success">"Nothing fails. Every combination passes every check."</p>
    }
    <ul class="failures">
      for setup in form.results.smallest_failing key setup.bits { <Failure setup={setup}/> }
    </ul>
  </section>
}

view Failure(setup: Setup) {
  live ruled_out = form.results.failing.count(other => setup.is_within(other))

  <li class="failure">
    <header>
      <SetupTags setup={setup}/>
      <h3>{words.setup_name(form.robot, setup)}</h3>
      <small>"Rules out {@ruled_out.with_noun("setup", "setups")}"</small>
    </header>
    <ProblemList problems={problems(form.robot, setup)}/>
  </li>
}
