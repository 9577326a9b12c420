// The bench, where attachments are put on and taken off to see how the robot measures up.
import icons { Icon }
import ../bench
import ../form
import ../rules/rulebook { Measure }
import ../rules/section { Section }
import ../rules/setup { base_only }
import ../rules/weighing { weight_change }
import ../words
import ./blueprint { Blueprint }
import ./power_panel { PowerPanel }
import ./tags { PieceTag, ProblemList, RuleList, color_of }

pub view BenchPanel() {
  <section id="bench" class="bench" aria-label="Bench">
    <div class="switches" role="group" aria-label="Attachments on the bench">
      for section in form.robot.attachments() { <AttachmentSwitch section={section}/> }
    </div>
    <Blueprint robot={form.robot} setup={bench.setup}/>
    <PowerPanel built={bench.built}/>
    <Verdict/>
    <dl class="gauges">
      for measure in Measure.all { <Gauge measure={measure}/> }
    </dl>
    <WeightLedger/>
  </section>
}

view AttachmentSwitch(section: Section) {
  letter = section.letter() else return
  change = weight_change(form.robot, bench.setup, letter)
  line_id: HtmlName = "weight-line-{letter.name}"

  <button
    class="switch plain"
    data-piece={color_of(section.role)}
    aria-label={section.title()}
    aria-describedby={line_id}
    aria-pressed={bench.setup.has(letter)}
    on.click={bench.choose(bench.setup.toggled(letter))}
  >
    <PieceTag role={section.role}/>
    <span class="title">{section.title()}</span>
    <span id={line_id} class="weight-line" class.too-heavy={change?.is_too_heavy else false}>
      {words.weight_line(change)}
    </span>
  </button>
}

view Verdict() {
  live is_permitted = bench.broken_rules.is_empty()
  live is_failure = @is_permitted and not bench.problems.is_empty()
  live name = if bench.setup == base_only { "The base alone" } else { "Setup {bench.setup.code()}" }

  <div
    class="verdict"
    class.fails={@is_failure}
    class.not-permitted={not @is_permitted}
    role="status"
  >
    if not @is_permitted {
      <Icon name={icons.ban}/>
      <div>
        <h2>"{@name} isn't permitted"</h2>
        <RuleList robot={form.robot} rules={bench.broken_rules}/>
      </div>
    } else if @is_failure {
      <Icon name={icons.circle_x}/>
      <div><h2>"{@name} fails"</h2><ProblemList problems={bench.problems}/></div>
    } else {
      <Icon name={icons.circle_check}/>
      <div><h2>"{@name} is legal"</h2><p>"It passes every check as a whole."</p></div>
    }
  </div>
}

view Gauge(measure: Measure) {
  live amount = bench.built.amount(measure)
  live limit = form.robot.rulebook.limit(measure)

  <div class="gauge" class.over={@amount > @limit}>
    <dt>{measure.label}</dt>
    <dd>
      <b>{@amount.with_commas()}</b>
      " of {words.quantity(measure, @limit)}"
      <span class="track">
        <span style.width="{min(100, @amount * 100 / max(@limit, 1))}%"></span>
      </span>
    </dd>
  </div>
}

view WeightLedger() {
  <div class="ledger">
    <h3>"Where the weight is"</h3>
    <div class="shares" aria-hidden="true">
      for piece in bench.built.pieces {
        <span data-piece={color_of(piece.role)} style.flex-grow="{piece.facts.grams else 0}"></span>
      }
    </div>
    <ul>
      for piece in bench.built.pieces {
        <li>
          <PieceTag role={piece.role}/>
          <span class="name">
            <a href="/?screen=sections&id={piece.id}" aria-label="Edit {piece.title()}">
              {piece.title()}
            </a>
            if piece.role == :shared { <small>" (shared, counted once)"</small> }
          </span>
          <span class="grams">{words.weight_of(piece)}</span>
        </li>
      }
    </ul>
  </div>
}
