// The rulebook's limits, each beside a plot of how the setups measure against it.
import ../form
import ../rules/readings { Reading, largest, readings }
import ../rules/rulebook { Limit, Measure, Rulebook }
import ../rules/section { Wire }
import ../words
import ./entries { WithUnit }
import ./number_input { NumberInput }
import ./signature { Signature }

pub view RulebookScreen() {
  // Only this header is above Sign, and sign_press.stet says why.
  <header>
    <hgroup>
      <h1>"Rulebook"</h1>
      <p>
        "These limits began as a made-up sample. Change them to match your competition's manual."
      </p>
    </hgroup>
    <button
      disabled={form.robot.rulebook == Rulebook {}}
      on.click={form.set_limits(it => it = Rulebook {})}
    >
      "Restore the sample limits"
    </button>
  </header>
  <Signature
    owner={form.robot.signoff.owner}
    progress={form.robot.signoff.progress()}
    subject="the rulebook"
    source="your competition's manual"
    on.assign={form.change((it, now) => it.assign_rulebook(value, now))}
    on.sign={form.change((it, now) => it.set_rulebook_signed(value, now))}
  />
  <section>
    <hgroup>
      <h2>"The most that a setup may have"</h2>
      <p role="status">
        "These rules leave {words.tally(form.results)}. Each dot is a {words.permitted(form.results, "setup")}: green if it's legal, red if it's over that limit, and gray if it fails something else."
      </p>
    </hgroup>
    <div>
      for measure in Measure.all { <LimitRow measure={measure}/> }
    </div>
  </section>
  <section>
    <h2>"The largest breaker for each wire"</h2>
    <div class="fields">
      for wire in Wire.all { <BreakerLimit wire={wire}/> }
    </div>
  </section>
  <section>
    <h2>"Rules that always hold"</h2>
    <ul>
      for i, rule in words.fixed_rules key i { <li>{rule}</li> }
    </ul>
  </section>
}

view LimitRow(measure: Measure) {
  live limit = form.robot.rulebook.limit(measure)
  live all = readings(form.robot, form.results.failing + form.results.legal, measure)
  live over = @all.count(reading => reading.amount > @limit)

  <div class="limit">
    <div>
      <h3>{measure.label}</h3>
      <small>{words.meaning(measure)}</small>
    </div>
    <span class="input">
      <NumberInput
        label="{measure.label} limit"
        kind={:limit}
        number={@limit}
        on.change={if value is some(limit) { set_limit(measure, limit) }}
      />
      <span aria-hidden="true">{measure.unit}</span>
    </span>
    <Plot readings={@all} limit={@limit}/>
    <p class="effect">
      <b class.danger={@over > 0}>"{@over.with_noun("setup", "setups")} over. "</b>
      if largest(form.robot, form.results.legal, measure) is some(top) {
        "Closest legal: {top.setup.code()}, at {words.quantity(measure, top.amount)}."
      }
    </p>
  </div>
}

fn set_limit(measure: Measure, limit: Limit) { form.set_limits(it => it.limit(measure) = limit) }

view Plot(readings: [Reading], limit: Int) {
  amounts = readings.map(reading => reading.amount) + [limit]
  (low, high) = (amounts.min() else 0, amounts.max() else 0)

  <svg class="plot" aria-hidden="true">
    <rect x="{percent(limit, low, high)}%" width="100%" height="100%"/>
    // The dots are spread over several heights, since many setups measure the same.
    for i, reading in readings key reading.setup.bits {
      <circle
        class.legal={form.results.legal.has(reading.setup)}
        class.over={reading.amount > limit}
        cx="{percent(reading.amount, low, high)}%"
        cy={7 + i * 7 % 27}
        r="3"
      />
    }
    <line x1="{percent(limit, low, high)}%" x2="{percent(limit, low, high)}%" y2="100%"/>
  </svg>
}

// Where an amount goes across a plot, leaving a margin at each end.
fn percent(amount: Int, low: Int, high: Int) -> F64 {
  3.0 + 94.0 * F64(amount - low) / F64(max(high - low, 1))
}

view BreakerLimit(wire: Wire) {
  <WithUnit label={wire.label} unit="A">
    <NumberInput
      label="Largest breaker for {wire.label}"
      kind={:limit}
      number={form.robot.rulebook.largest_breaker(wire)}
      on.change={if value is some(limit) { set_largest_breaker(wire, limit) }}
    />
  </WithUnit>
}

fn set_largest_breaker(wire: Wire, limit: Limit) {
  form.set_limits(it => it.largest_breaker(wire) = limit)
}

expect [10, 15, 20].map(amount => percent(amount, 10, 20)) == [3.0, 50.0, 97.0]
