// The first screen, which says how many setups are legal and why the others aren't.
import ../form
import ../words
import ./bench_panel { BenchPanel }
import ./failures { SmallestFailures }
import ./setup_map { SetupMap }

pub view SetupsScreen() {
  live legal = form.results.legal.size
  live total = form.results.total()

  <header>
    <hgroup>
      <h1>"{@legal.with_noun("legal setup", "legal setups")} out of {@total}"</h1>
      <p>{words.byline(form.robot.team)}</p>
    </hgroup>
  </header>
  <div class="workshop">
    <BenchPanel/>
    <div class="findings">
      <SmallestFailures/>
      <SetupMap/>
    </div>
  </div>
}
