// A tile for every combination, in rows by how many attachments it has.
import ../bench
import ../form
import ../rules/setup { Setup }
import ../rules/survey { setups_within }
import ../words

table Standing  | label: Str {
  legal         | "Legal"
  smallest      | "Smallest failure"
  failing       | "Has a smaller failure in it"
  not_permitted | "Not permitted"
}

fn standing_of(setup: Setup) -> Standing {
  if form.results.legal.has(setup) { return :legal }
  if form.results.not_permitted.has(setup) { return :not_permitted }
  if form.results.smallest_failing.has(setup) { :smallest } else { :failing }
}

pub view SetupMap() {
  live setups = setups_within(form.robot.everything())

  <section class="stack">
    <hgroup>
      <h2>"Every combination"</h2>
      <p>"Each row has one more attachment. Pick a setup to put it on the bench."</p>
    </hgroup>
    <div class="levels">
      for count in 0..=form.robot.attachments().size {
        <div class="level" role="group" aria-label={count.with_noun("attachment", "attachments")}>
          <span class="count" aria-hidden="true">"{count}"</span>
          <div class="tiles">
            for setup in @setups if setup.letters().size == count key setup.bits {
              <Tile setup={setup}/>
            }
          </div>
        </div>
      }
    </div>
    <ul class="legend">
      for standing in Standing.all {
        <li>
          <span class="swatch" data-standing={standing.name} aria-hidden="true">"XY"</span>
          {standing.label}
        </li>
      }
    </ul>
  </section>
}

view Tile(setup: Setup) {
  live standing = standing_of(setup)

  <button
    class="tile plain"
    data-standing={@standing.name}
    data-tip={words.setup_name(form.robot, setup)}
    aria-label="{setup.code()}: {@standing.label}"
    aria-pressed={setup == bench.setup}
    on.click={bench.show(setup)}
  >
    {setup.code()}
  </button>
}
