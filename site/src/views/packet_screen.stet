// The inspection packet, as it's printed.
import icons { Icon }
import locale
import ../form
import ../packet
import ../rules/cards { cards_for }
import ../rules/pairing { stated_rules }
import ../rules/progress { doubled_parts, is_draft, outstanding }
import ../rules/section { Wire }
import ../words
import ./namesakes { NamesakeWarning }
import ./packet_tables { CircuitTable, LimitTable, PieceTable, SetupTable }
import ./shut_out { ShutOutWarning }
import ./tags { CardProblems, CardTags, RuleList }

pub view PacketScreen() {
  live waiting = outstanding(form.robot)
  live awaits_rulebook = form.robot.signoff.progress() != :signed

  <div class="desk">
    <div class="toolbar">
      <p role="status">
        if @waiting.is_empty() and not @awaits_rulebook {
          "Every section is signed."
        } else {
          "This is a draft until these are signed: "
          for i, section in @waiting {
            if i > 0 { ", " }
            <a href="/?screen=sections&id={section.id}">{section.title()}</a>
          }
          if @awaits_rulebook {
            if not @waiting.is_empty() { ", " }
            <a href="/?screen=rulebook">"Rulebook"</a>
          }
        }
      </p>
      <button class="primary" on.click={Window.print()}>
        <Icon name={icons.printer}/>"Print or save as PDF"
      </button>
      for part in doubled_parts(form.robot) {
        <NamesakeWarning part={part}>
          <a class="button" href="/?screen=sections&id={part.id}">"Open its section"</a>
        </NamesakeWarning>
      }
      <ShutOutWarning attachments={form.shut_out}/>
    </div>
    <Packet/>
  </div>
}

view Packet() {
  live rules = stated_rules(form.robot)

  <article class="paper light">
    <Cover/>
    <Chapter
      title="The pieces"
      lead="A setup is the base, the attachments in its name, and one of each shared part that they need."
    >
      <PieceTable/>
    </Chapter>
    if not @rules.is_empty() {
      <Chapter title="Pairing rules" lead="A setup is permitted only if it keeps all of these.">
        <RuleList robot={form.robot} rules={@rules}/>
        if not form.shut_out.is_empty() {
          <p class="shut-out danger">{words.shut_out(form.shut_out)}</p>
        }
      </Chapter>
    }
    <Chapter
      title="Setups that the team may use"
      lead="Each of these passes every check as a whole. No other setup may be used."
    >
      <SetupTable/>
    </Chapter>
    if not form.results.smallest_failing.is_empty() {
      <Chapter
        title="Never on the robot"
        lead="A {words.permitted(form.results, "setup")} that has any of these in it fails."
      >
        <Forbidden/>
      </Chapter>
    }
    <Chapter
      title="Limits"
      lead="{packet.rulebook_signature(form.robot)} Beside each limit is the legal setup that comes closest to it."
    >
      <LimitTable/>
    </Chapter>
    <Chapter title="Wiring" lead="The largest breaker allowed is {breaker_limits()}.">
      <CircuitTable/>
    </Chapter>
    <footer>
      for signer in ["Team captain", "Mentor", "Inspector"] { <span>"{signer}, and date"</span> }
    </footer>
  </article>
}

fn breaker_limits() -> Text {
  locale.list(Wire.all.map(wire => "{form.robot.rulebook.largest_breaker(wire)} A on {wire.label}"))
}

view Cover() {
  var opened_at = Clock.now()

  <header>
    <hgroup>
      <p class="kicker">"Robot inspection packet"</p>
      <h1>{words.byline(form.robot.team)}</h1>
      <p>"{words.tally(form.results)} · {locale.moment_date(@opened_at, :long)}"</p>
    </hgroup>
    <span class="stamp" class.draft={is_draft(form.robot)}>
      if is_draft(form.robot) { "Draft" } else { "Team signed" }
    </span>
  </header>
}

view Chapter(title: Str, lead: Str, children: view()) {
  <div class="chapter">
    <hgroup><h2>{title}</h2><p>{lead}</p></hgroup>
    children()
  </div>
}

view Forbidden() {
  live cards = cards_for(form.robot, form.results.smallest_failing)

  <ul class="forbidden">
    for card in @cards key card.id() {
      <li>
        <h3><CardTags card={card}/>{words.card_title(form.robot, card)}</h3>
        <CardProblems robot={form.robot} card={card}/>
      </li>
    }
  </ul>
}
