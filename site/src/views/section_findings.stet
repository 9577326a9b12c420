// What the inspection makes of one section, shown beside its form.
import ../form
import ../rules/assembly { is_fitted }
import ../rules/cards { cards_for }
import ../rules/inspection { own_problems, problems }
import ../rules/section { Section }
import ../rules/setup { Setup, base_only }
import ../words
import ./blueprint { Blueprint }
import ./shut_out { ShutOutWarning }
import ./tags { CardProblems, CardTags, ProblemList }

pub view SectionFindings(section: Section) {
  live legal = form.results.legal.count(setup => is_fitted(form.robot, setup, section))
  live failures =
    form.results.smallest_failing.filter(setup => is_fitted(form.robot, setup, section))
  live own = own_problems(form.robot, section)

  // A piece's own problems would be on every card, so they're shown once in place of the cards.
  live cards = if @own.is_empty() { cards_for(form.robot, @failures) } else { [] }

  <aside aria-label="Findings">
    <Blueprint robot={form.robot} setup={first_setup_with(section)}/>
    <div class="stack">
      <h2>"In {@legal.with_noun("legal setup", "legal setups")}"</h2>
      <ShutOutWarning
        attachments={form.shut_out.filter(it => it.id == section.id)}
        has_link={false}
      />
      if not @own.is_empty() {
        <ProblemList problems={@own}/>
      } else if @cards.is_empty() and @legal == 0 {
        <WhyInNoSetup section={section}/>
      }
      for card in @cards key card.id() {
        <div class="conflict">
          <h3><CardTags card={card}/>{words.card_title(form.robot, card)}</h3>
          <CardProblems robot={form.robot} card={card}/>
        </div>
      }
    </div>
  </aside>
}

// For a piece that's in no legal setup, though it's sound and is in no smallest failure. An
// attachment that the pairing rules shut out already has its warning.
view WhyInNoSetup(section: Section) {
  live is_in_failure = form.results.failing.any(setup => is_fitted(form.robot, setup, section))

  if section.role == :shared and first_setup_with(section) == base_only {
    <p class="muted">"No attachment needs it yet. Tick it in the section of each one that does."</p>
  } else if @is_in_failure {
    <p class="muted">
      "Something else fails in every {words.permitted(form.results, "setup")} that has it. Setups says what."
    </p>
  } else if section.role is not :attachment(_) {
    <p class="muted">"The pairing rules permit no setup that has it."</p>
  }
}

// The smallest setup that shows this piece in the drawing.
fn first_setup_with(section: Section) -> Setup {
  singles = form.robot.everything().letters().map(letter => Setup.of([letter]))
  ([base_only] + singles).first_where(setup => is_fitted(form.robot, setup, section)) else base_only
}
