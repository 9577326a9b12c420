// How setups measure against one limit.
import ./assembly { assemble }
import ./legality { is_at_most, measures, pieces_of }
import ./robot { Robot }
import ./rulebook { Measure }
import ./setup { Setup }

pub data Reading { setup: Setup, amount: Int }

pub fn readings(robot: Robot, setups: [Setup], measure: Measure) -> List<Reading> {
  claim result.size == setups.size
  claim every i, reading in result {
    reading.setup == setups[i] and measures(robot, setups[i], measure, reading.amount)
  }

  setups.map(setup => Reading { setup, amount: assemble(robot, setup).amount(measure) })
}

// The setup that an inspector should measure, since if it's within a limit then they all are. Of
// several that tie, this is the first, which is the quickest to put together.
pub fn largest(robot: Robot, setups: [Setup], measure: Measure) -> Reading? {
  claim (result is none) == setups.is_empty()
  claim if result is some(top) {
    setups.has(top.setup)
      and measures(robot, top.setup, measure, top.amount)
      and every setup in setups {
        is_at_most(robot.frame, pieces_of(robot, setup), measure, top.amount)
      }
  }

  readings(robot, setups, measure).min_by(reading => -reading.amount)
}
