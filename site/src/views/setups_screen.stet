// The first screen, which says how many setups are legal and why the others aren't.
import ../form
import ../words
import ./bench_panel { BenchPanel }
import ./failures { SmallestFailures }
import ./setup_map { SetupMap }

pub view SetupsScreen() {
  <header>
    <hgroup>
      <h1>{words.tally(form.results)}</h1>
      <p>{words.byline(form.robot.team)}</p>
    </hgroup>
  </header>
  <div class="workshop">
    <BenchPanel/>
    <div class="findings">
      <SmallestFailures/>
      <SetupMap/>
    </div>
  </div>
}
