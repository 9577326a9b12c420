// Which combinations the team's pairing rules permit.
import ./legality { can_be_built, is_attached, is_permitted, is_shut_out, keeps, states }
import ./robot { Robot }
import ./section { Listing, Section }
import ./setup { Setup }
import ./survey { is_listed_once_by_size, setups_within }

pub table Kind  | listing: Listing? {
  always_fitted | none
  only_with     | Listing.only_with
  never_with    | Listing.never_with
}

// One of an attachment's three rules.
pub data Rule { section: Section, kind: Kind }

// The ids of the attachments that a rule names.
pub fn Rule.others(self) -> List<Text> { @section.facts.ids(@kind.listing else return []) }

// The rules that are switched on, in the order of their attachments' letters.
pub fn stated_rules(robot: Robot) -> List<Rule> {
  claim every rule: Rule {
    result.has(rule) == (robot.sections.has(rule.section) and states(rule.section, rule.kind))
  }

  robot.attachments().flat_map(rules_of)
}

fn rules_of(section: Section) -> List<Rule> {
  claim if section.role is :attachment(_) {
    every rule: Rule {
      result.has(rule) == (rule.section == section and states(section, rule.kind))
    }
  }

  pairing = section.facts.pairing
  var rules = List<Rule>()
  if pairing.is_always_fitted { rules.push(Rule { section, kind: :always_fitted }) }
  if not pairing.only_with.is_empty() { rules.push(Rule { section, kind: :only_with }) }
  if not pairing.never_with.is_empty() { rules.push(Rule { section, kind: :never_with }) }
  rules
}

pub fn broken_rules(robot: Robot, setup: Setup) -> List<Rule> {
  claim result.is_empty() == is_permitted(robot, setup)
  claim every rule: Rule {
    result.has(rule)
      == (robot.sections.has(rule.section) and not keeps(robot, setup, rule.section, rule.kind))
  }

  fitted = fitted_ids(robot, setup)
  prove every rule: Rule {
    if robot.sections.has(rule.section) and states(rule.section, rule.kind) {
      rule.is_broken_by(fitted) == not keeps(robot, setup, rule.section, rule.kind)
    }
  }

  stated_rules(robot).filter(rule => rule.is_broken_by(fitted))
}

// The combinations that keep every rule, by size and then by code.
pub fn permitted_setups(robot: Robot) -> List<Setup> {
  claim every setup: Setup {
    result.has(setup) == (can_be_built(robot, setup) and is_permitted(robot, setup))
  }

  claim is_listed_once_by_size(result)

  setups_within(robot.everything()).filter(setup => broken_rules(robot, setup).is_empty())
}

// The attachments that are in no permitted setup.
pub fn shut_out(robot: Robot) -> List<Section> {
  claim every section: Section {
    result.has(section) == (robot.sections.has(section) and is_shut_out(robot, section))
  }

  claim result.is_empty() == robot.sections.all(it => not is_shut_out(robot, it))

  permitted = permitted_setups(robot)
  robot.attachments()
    .filter(it => it.letter() is some(letter) and not permitted.any(setup => setup.has(letter)))
}

fn fitted_ids(robot: Robot, setup: Setup) -> List<Text> {
  claim every id: Text { result.has(id) == is_attached(robot, setup, id) }

  robot.sections.filter_map(it => if setup.has(try it.letter()) { it.id } else { none })
}

fn Rule.is_broken_by(self, fitted: [Text]) -> Bool {
  (pairing, is_fitted) = (@section.facts.pairing, fitted.has(@section.id))
  match @kind {
    :always_fitted => not is_fitted
    :only_with => is_fitted and match pairing.quorum {
      :all_of => not pairing.only_with.all(id => fitted.has(id))
      :one_of => not pairing.only_with.any(id => fitted.has(id))
    }
    :never_with => is_fitted and pairing.never_with.any(id => fitted.has(id))
  }
}
