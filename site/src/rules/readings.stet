// How setups measure against one limit.
import ./assembly { assemble }
import ./robot { Robot }
import ./rulebook { Measure }
import ./setup { Setup }

pub data Reading { setup: Setup, amount: Int }

pub fn readings(robot: Robot, setups: [Setup], measure: Measure) -> List<Reading> {
  setups.map(setup => Reading { setup, amount: assemble(robot, setup).amount(measure) })
}

// The setup that an inspector should measure, since if it's within a limit then they all are. Of
// several that tie, this is the first, which is the quickest to put together.
pub fn largest(robot: Robot, setups: [Setup], measure: Measure) -> Reading? {
  readings(robot, setups, measure).min_by(reading => -reading.amount)
}
