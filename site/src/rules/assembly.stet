// Puts a setup together, and measures it.
import ./legality
import ./robot { Frame, Robot }
import ./rulebook { Measure }
import ./section { Facts, Millimeters, Section }
import ./setup { Setup }

// The robot as it stands with one setup on it.
pub data Assembly { frame: Frame, pieces: List<Section> }

// This keeps or drops each section of the form, so a shared part is there once, however many of the
// attachments need it.
pub fn assemble(robot: Robot, setup: Setup) -> Assembly {
  claim result.frame == robot.frame and result.pieces == legality.pieces_of(robot, setup)
  claim result.pieces.has(robot.sections[0])

  pieces = robot.sections.filter(section => is_fitted(robot, setup, section))
  Assembly { frame: robot.frame, pieces }
}

pub fn is_fitted(robot: Robot, setup: Setup, section: Section) -> Bool {
  claim result == legality.is_on_robot(robot, setup, section)

  match section.role {
    :base => true
    :attachment(letter) => setup.has(letter)
    :shared =>
      robot.sections.any(user => is_chosen(user, setup) and user.facts.needs.has(section.id))
  }
}

fn is_chosen(section: Section, setup: Setup) -> Bool {
  section.letter() is some(letter) and setup.has(letter)
}

// A blank counts as nothing here, so the amount may be too low. The inspection fails a blank
// anyway.
pub fn Assembly.amount(self, measure: Measure) -> Int {
  claim if @pieces.size > 0 {
    every limit: Int {
      (result <= limit) == legality.is_at_most(@frame, @pieces, measure, limit)
    }
  }

  match measure {
    :weight => @pieces.sum(piece => piece.facts.grams else 0)
    :length => (@frame.length else 0) + @most(it => it.reach.front) + @most(it => it.reach.rear)
    :width => (@frame.width else 0) + @most(it => it.reach.left) + @most(it => it.reach.right)
    :height => @most(it => it.height else 0)
    :reach => @most(it => it.reach.longest())
    :motors => @pieces.sum(piece => piece.facts.motors())
    :breakers => @pieces.sum(piece => piece.facts.circuits.sum(it => it.breaker else 0))
    :attachments => @pieces.count(piece => piece.role is :attachment(_))
  }
}

// The largest that a distance is among the pieces.
pub fn Assembly.most(self, distance: fn(Facts) -> Millimeters) -> Millimeters {
  @pieces.map(piece => distance(piece.facts)).max() else 0
}
