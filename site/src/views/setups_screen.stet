// The first screen, which says how many setups are legal and why the others aren't.
import ../form
import ../rules/robot { Robot, base_id }
import ../team_file
import ../words
import ./bench_panel { BenchPanel }
import ./failures { SmallestFailures }
import ./setup_map { SetupMap }
import ./shut_out { ShutOutWarning }

pub view SetupsScreen() {
  <header>
    <hgroup>
      <h1>{words.tally(form.results)}</h1>
      <p>{words.byline(form.robot.team)}</p>
    </hgroup>
    if team_file.is_sample {
      <div class="row">
        <span class="muted">"This robot is a sample. Change anything, or"</span>
        <button class="primary" on.click={team_file.start_over(Robot())}>"Start your own"</button>
      </div>
    } else if form.robot.attachments().is_empty() {
      <a class="button primary" href="/?screen=sections&id={base_id}">"Describe the robot"</a>
    }
  </header>
  <ShutOutWarning attachments={form.shut_out}/>
  <div class="workshop">
    <BenchPanel/>
    <div class="findings">
      <SmallestFailures/>
      <SetupMap/>
    </div>
  </div>
}
