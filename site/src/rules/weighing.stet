// What putting one attachment on, or taking it off, does to a setup's weight.
import ./assembly { assemble, is_fitted }
import ./legality { is_at_most, pieces_of }
import ./robot { Robot }
import ./section { Section }
import ./setup { Letter, Setup }

// The grams are added if the attachment is off, and taken off if it's on.
pub data WeightChange { is_added: Bool, grams: Int, is_too_heavy: Bool }

// This is none if something that would come or go hasn't been weighed. A shared part that another
// of the setup's attachments needs is there either way, so it isn't in the figure.
pub fn weight_change(robot: Robot, setup: Setup, letter: Letter) -> WeightChange? {
  claim (result is none) == moves_unknown_weight(robot, setup, letter)
  claim if result is some(change) {
    change.is_added == not setup.has(letter)
      and change.grams == robot.sections
        .filter(it => moves(robot, setup, letter, it))
        .sum(it => it.facts.grams else 0)
      and change.is_too_heavy == not is_at_most(
        robot.frame,
        pieces_of(robot, setup.toggled(letter)),
        :weight,
        robot.rulebook.weight,
      )
  }

  pressed = setup.toggled(letter)
  prove every it in robot.sections {
    moves(robot, setup, letter, it)
      == (is_fitted(robot, setup, it) != is_fitted(robot, pressed, it))
  }

  prove every id: Text {
    is_needed_only_by(robot, setup, letter, id)
      == (is_needed(robot, setup, id) != is_needed(robot, pressed, id))
  }

  moved = robot.sections.filter(it => is_fitted(robot, setup, it) != is_fitted(robot, pressed, it))
  if moved.any(it => it.facts.grams is none) { return none }
  if not missing_parts(robot, setup).same_as(missing_parts(robot, pressed)) { return none }

  WeightChange {
    is_added: pressed.has(letter),
    grams: moved.sum(it => it.facts.grams else 0),
    is_too_heavy: assemble(robot, pressed).amount(:weight) > robot.rulebook.weight,
  }
}

// The ids of the shared parts that a setup's attachments need, and that the form lacks.
fn missing_parts(robot: Robot, setup: Setup) -> Set<Text> {
  claim every id: Text {
    result.has(id) == (is_needed(robot, setup, id) and not has_part(robot, id))
  }

  users = robot.sections.filter(it => it.letter() is some(letter) and setup.has(letter))
  needed = Set.of(users.flat_map(it => it.facts.needs))
  parts = Set.of(robot.shared_parts().map(it => it.id))
  prove every id: Text { needed.has(id) == is_needed(robot, setup, id) }
  needed.difference(parts)
}

// Whether a section comes and goes with the attachment that has this letter.
pub spec fn moves(robot: Robot, setup: Setup, letter: Letter, section: Section) -> Bool {
  section.role == :attachment(letter)
    or (section.role == :shared and is_needed_only_by(robot, setup, letter, section.id))
}

spec fn moves_unknown_weight(robot: Robot, setup: Setup, letter: Letter) -> Bool {
  robot.sections.any(it => moves(robot, setup, letter, it) and it.facts.grams is none)
    or any id: Text {
      is_needed_only_by(robot, setup, letter, id) and not has_part(robot, id)
    }
}

// Whether the attachment with this letter needs a part, and none of the setup's others does.
spec fn is_needed_only_by(robot: Robot, setup: Setup, letter: Letter, id: Str) -> Bool {
  robot.sections.any(it => it.role == :attachment(letter) and it.facts.needs.has(id))
    and every user in robot.sections {
      if user.role is :attachment(other) and other != letter and setup.has(other) {
        not user.facts.needs.has(id)
      }
    }
}

spec fn is_needed(robot: Robot, setup: Setup, id: Str) -> Bool {
  any user in robot.sections {
    user.role is :attachment(letter) and setup.has(letter) and user.facts.needs.has(id)
  }
}

spec fn has_part(robot: Robot, id: Str) -> Bool {
  robot.sections.any(it => it.role == :shared and it.id == id)
}
