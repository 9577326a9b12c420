// Which of the smallest failures get a card each, and which share one.
import ./inspection { fails_only_the_count }
import ./legality { has_only_too_many }
import ./robot { Robot }
import ./setup { Setup }

pub type Card =
  | single(Setup)
  | too_many(List<Setup>)  // These fail only the limit on attachments.

// The cards, in the order that they're drawn. The shared one comes last.
pub fn cards_for(robot: Robot, failures: [Setup]) -> List<Card> {
  spec alike = failures.filter(it => has_only_too_many(robot, it))
  spec others = failures.filter(it => not has_only_too_many(robot, it))
  claim if alike.size >= 2 {
    result.last() is some(:too_many(shared))
      and shared == alike
      and result[..result.size - 1] == others.map(it => Card.single(it))
  } else {
    result == failures.map(it => Card.single(it))
  }

  too_many = failures.filter(setup => fails_only_the_count(robot, setup))
  if too_many.size < 2 { return failures.map(it => Card.single(it)) }
  failures.filter(it => not too_many.has(it)).map(it => Card.single(it)) + [Card.too_many(too_many)]
}

pub fn Card.setups(self) -> List<Setup> {
  match self {
    :single(setup) => [setup]
    :too_many(setups) => setups
  }
}

// A loop's key. The shared card's is none, so it keeps the focus as its failures come and go.
pub fn Card.id(self) -> u8? {
  if self is :single(setup) { setup.bits } else { none }
}
