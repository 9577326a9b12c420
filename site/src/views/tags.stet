// The small marks that every screen uses for a piece, a setup, a failure and a pairing rule.
import icons { Icon }
import ../rules/cards { Card }
import ../rules/inspection { Problem }
import ../rules/pairing { Rule }
import ../rules/robot { Robot }
import ../rules/section { Role }
import ../rules/setup { Setup, base_only }
import ../words

// The style sheet gives a piece its color by this name.
pub fn color_of(role: Role) -> Text {
  match role {
    :base => "base"
    :attachment(letter) => letter.name
    :shared => "shared"
  }
}

pub view PieceTag(role: Role) {
  <span class="tag" data-piece={color_of(role)}>
    match role {
      :base => <Icon name={icons.bot}/>
      :attachment(letter) => "{letter.label}"
      :shared => <Icon name={icons.link}/>
    }
  </span>
}

pub view SetupTags(setup: Setup) {
  <span class="tags">
    if setup == base_only { <PieceTag role={:base}/> }
    for letter in setup.letters() { <PieceTag role={:attachment(letter)}/> }
  </span>
}

pub view ProblemList(problems: [Problem]) {
  <ul class="problems">
    for i, problem in problems key i {
      <li><b>"{words.topic(problem)}: "</b>{words.explain(problem)}</li>
    }
  </ul>
}

// What's on a failures' card. Setups, a section and the packet each put their own frame around it.
pub view CardTags(card: Card) {
  if card is :single(setup) { <SetupTags setup={setup}/> }
}

pub view CardProblems(robot: Robot, card: Card) {
  match card {
    :single(setup) => <ProblemList problems={inspection.problems(robot, setup)}/>
    :too_many(_) => <ul class="problems">
      <li><b>"Attachments: "</b>"Each is over the limit of {robot.rulebook.attachments}."</li>
    </ul>
  }
}

pub view RuleList(robot: Robot, rules: [Rule]) {
  <ul class="rules">
    for i, rule in rules key i { <li>{words.pairing_rule(robot, rule)}</li> }
  </ul>
}
