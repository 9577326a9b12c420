// Which of the smallest failures get a card each, and which share one.
import ./inspection { fails_only_the_count }
import ./legality { has_only_too_many }
import ./robot { Robot }
import ./setup { Setup }

pub data Cards {
  single: List<Setup>,
  too_many: List<Setup>,  // These fail only the limit on attachments, and share the last card.
}

pub fn cards_for(robot: Robot, failures: [Setup]) -> Cards {
  spec alike = failures.filter(it => has_only_too_many(robot, it))
  claim if alike.size >= 2 {
    result.too_many == alike
      and result.single == failures.filter(it => not has_only_too_many(robot, it))
  } else {
    result.too_many.is_empty() and result.single == failures
  }

  too_many = failures.filter(setup => fails_only_the_count(robot, setup))
  if too_many.size < 2 { return Cards { single: failures, too_many: [] } }
  Cards { single: failures.filter(setup => not too_many.has(setup)), too_many }
}
