// Inspects every permitted combination of the attachments.
import ./inspection { problems }
import ./legality { can_be_built, is_legal, is_permitted, passes_checks }
import ./pairing { permitted_setups }
import ./robot { Robot }
import ./setup { Setup }

// Each list has the setups with the fewest attachments first.
pub data Survey {
  legal: List<Setup>,
  failing: List<Setup>,
  smallest_failing: List<Setup>,  // These fail, and have no smaller failure within them.
  not_permitted: List<Setup>,     // These are neither legal nor failures.
}

pub fn survey(robot: Robot) -> Survey {
  claim every setup: Setup {
    result.legal.has(setup) == (can_be_built(robot, setup) and is_legal(robot, setup))
  }

  claim every setup: Setup {
    result.failing.has(setup)
      == (can_be_built(robot, setup)
        and is_permitted(robot, setup)
        and not passes_checks(robot, setup))
  }

  claim every setup: Setup {
    result.not_permitted.has(setup)
      == (can_be_built(robot, setup) and not is_permitted(robot, setup))
  }

  claim every setup: Setup {
    result.smallest_failing.has(setup)
      == (result.failing.has(setup) and every part: Setup {
        if part != setup and part.is_within(setup) and is_permitted(robot, part) {
          is_legal(robot, part)
        }
      })
  }

  claim is_listed_once_by_size(result.legal) and is_listed_once_by_size(result.failing)
  claim is_listed_once_by_size(result.smallest_failing)

  permitted = permitted_setups(robot)
  failing = permitted.filter(setup => not problems(robot, setup).is_empty())
  Survey {
    legal: permitted.filter(setup => not failing.has(setup)),
    failing,
    smallest_failing: failing.filter(
      setup => not failing.any(other => other != setup and other.is_within(setup))
    ),
    not_permitted: setups_within(robot.everything()).filter(setup => not permitted.has(setup)),
  }
}

// No setup is there twice, and none comes before one that has fewer attachments.
pub spec fn is_listed_once_by_size(setups: [Setup]) -> Bool {
  every later in 0..setups.size {
    every earlier in 0..later {
      setups[earlier] != setups[later]
        and setups[earlier].letters().size <= setups[later].letters().size
    }
  }
}

// How many setups are permitted.
pub fn Survey.total(self) -> Int { @legal.size + @failing.size }

pub fn Survey.permits_all(self) -> Bool { @not_permitted.is_empty() }

// Every setup that can be made from the attachments of `whole`, by size and then by code.
pub fn setups_within(whole: Setup) -> List<Setup> {
  claim every setup: Setup { result.has(setup) == setup.is_within(whole) }
  claim is_listed_once_by_size(result)

  var found = List<Setup>()
  for bits in 0..256 {
    invariant every it: Setup { found.has(it) == (it.bits < bits and it.is_within(whole)) }
    invariant every later in 0..found.size {
      every earlier in 0..later { found[earlier] != found[later] }
    }

    setup = Setup { bits: u8(bits) }
    if setup.is_within(whole) { found.push(setup) }
  }

  found.sorted_by(setup => (setup.letters().size, setup.code()))
}
