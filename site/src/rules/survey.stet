// Inspects every combination of the attachments.
import ./inspection { problems }
import ./legality { can_be_built, is_legal }
import ./robot { Robot }
import ./setup { Setup }

// Each list has the setups with the fewest attachments first.
pub data Survey {
  legal: List<Setup>,
  failing: List<Setup>,
  smallest_failing: List<Setup>,  // These fail, and have no smaller failure within them.
}

pub fn survey(robot: Robot) -> Survey {
  claim every setup: Setup {
    result.legal.has(setup) == (can_be_built(robot, setup) and is_legal(robot, setup))
  }

  claim every setup: Setup {
    result.failing.has(setup) == (can_be_built(robot, setup) and not is_legal(robot, setup))
  }

  claim every setup: Setup {
    result.smallest_failing.has(setup)
      == (result.failing.has(setup) and every part: Setup {
        if part != setup and part.is_within(setup) { is_legal(robot, part) }
      })
  }

  claim is_listed_once_by_size(result.legal) and is_listed_once_by_size(result.failing)
  claim is_listed_once_by_size(result.smallest_failing)

  all = setups_within(robot.everything())
  failing = all.filter(setup => not problems(robot, setup).is_empty())
  Survey {
    legal: all.filter(setup => not failing.has(setup)),
    failing,
    smallest_failing: failing.filter(
      setup => not failing.any(other => other != setup and other.is_within(setup))
    ),
  }
}

// No setup is there twice, and none comes before one that has fewer attachments.
pub spec fn is_listed_once_by_size(setups: [Setup]) -> Bool {
  every later in 0..setups.size {
    every earlier in 0..later {
      setups[earlier] != setups[later]
        and setups[earlier].letters().size <= setups[later].letters().size
    }
  }
}

pub fn Survey.total(self) -> Int { @legal.size + @failing.size }

// Every setup that can be made from the attachments of `whole`, by size and then by code.
pub fn setups_within(whole: Setup) -> List<Setup> {
  claim every setup: Setup { result.has(setup) == setup.is_within(whole) }
  claim is_listed_once_by_size(result)

  var found = List<Setup>()
  for bits in 0..256 {
    invariant every it: Setup { found.has(it) == (it.bits < bits and it.is_within(whole)) }
    invariant every later in 0..found.size {
      every earlier in 0..later { found[earlier] != found[later] }
    }

    setup = Setup { bits: u8(bits) }
    if setup.is_within(whole) { found.push(setup) }
  }

  found.sorted_by(setup => (setup.letters().size, setup.code()))
}
