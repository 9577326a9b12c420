// The setup that's on the bench, to be looked at closely.
import ./form
import ./rules/assembly { assemble }
import ./rules/inspection
import ./rules/pairing
import ./rules/setup { Setup }

var chosen: Setup? = none

// Until someone chooses, the bench shows the first thing to fix, or else the fullest legal robot.
// An attachment that was chosen may have been removed since.
pub live setup = (@chosen
  else form.results.smallest_failing.first()
  else form.results.legal.last()
  else form.robot.everything()).limited_to(form.robot.everything())

pub live built = assemble(form.robot, @setup)
pub live problems = inspection.problems(form.robot, @setup)
pub live broken_rules = pairing.broken_rules(form.robot, @setup)

pub fn choose(next: Setup) { @chosen = next }

// On a narrow screen the bench may be out of sight, so this brings it into view too.
pub fn show(next: Setup) {
  choose(next)
  if Window.matches_media("(max-width: 60rem)") { Window.scroll_to("bench") }
}
