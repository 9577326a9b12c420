// What "legal" means, written as an inspector would say it. None of this runs on the page. The
// inspection is proved to agree with it, and they share only the lookup of a letter in a setup.
import ./pairing { Kind }
import ./robot { Frame, Robot }
import ./rulebook { Measure, Rulebook }
import ./section { Circuit, Section }
import ./setup { Letter, Setup }

// Whether the team has all of a setup's attachments.
pub spec fn can_be_built(robot: Robot, setup: Setup) -> Bool {
  every letter: Letter {
    if setup.has(letter) {
      any section in robot.sections { section.role == :attachment(letter) }
    }
  }
}

pub spec fn is_on_robot(robot: Robot, setup: Setup, section: Section) -> Bool {
  match section.role {
    :base => true
    :attachment(letter) => setup.has(letter)
    :shared => any user in robot.sections {
      user.role is :attachment(letter) and setup.has(letter) and user.facts.needs.has(section.id)
    }
  }
}

pub spec fn pieces_of(robot: Robot, setup: Setup) -> [Section] {
  robot.sections.filter(section => is_on_robot(robot, setup, section))
}

pub spec fn is_legal(robot: Robot, setup: Setup) -> Bool {
  is_permitted(robot, setup) and passes_checks(robot, setup)
}

pub spec fn is_permitted(robot: Robot, setup: Setup) -> Bool {
  every section in robot.sections {
    every kind: Kind { keeps(robot, setup, section, kind) }
  }
}

// Whether a section is an attachment that's in no permitted setup.
pub spec fn is_shut_out(robot: Robot, section: Section) -> Bool {
  section.role is :attachment(letter) and every setup: Setup {
    not (can_be_built(robot, setup) and is_permitted(robot, setup) and setup.has(letter))
  }
}

// Whether a section has this pairing rule switched on. Only an attachment can.
pub spec fn states(section: Section, kind: Kind) -> Bool {
  section.role is :attachment(_) and match kind {
    :always_fitted => section.facts.pairing.is_always_fitted
    :only_with => section.facts.pairing.only_with.size > 0
    :never_with => section.facts.pairing.never_with.size > 0
  }
}

pub spec fn keeps(robot: Robot, setup: Setup, section: Section, kind: Kind) -> Bool {
  if not states(section, kind) { return true }
  if not is_on_robot(robot, setup, section) { return kind != :always_fitted }
  pairing = section.facts.pairing
  match (kind, pairing.quorum) {
    (:always_fitted, _) => true
    (:only_with, :all_of) => every id in pairing.only_with { is_attached(robot, setup, id) }
    (:only_with, :one_of) => any id in pairing.only_with { is_attached(robot, setup, id) }
    (:never_with, _) => every id in pairing.never_with { not is_attached(robot, setup, id) }
  }
}

// An attachment that the form lacks is never fitted.
pub spec fn is_attached(robot: Robot, setup: Setup, id: Str) -> Bool {
  any section in robot.sections {
    section.id == id and section.role is :attachment(letter) and setup.has(letter)
  }
}

pub spec fn passes_checks(robot: Robot, setup: Setup) -> Bool {
  pieces = pieces_of(robot, setup)
  pieces.all(piece => is_sound(robot, piece))
    and are_all_apart(pieces)
    and meets_limits(robot, pieces)
}

// Whether a setup fails the limit on attachments, and passes every other check.
pub spec fn has_only_too_many(robot: Robot, setup: Setup) -> Bool {
  pieces = pieces_of(robot, setup)
  pieces.all(piece => is_sound(robot, piece)) and are_all_apart(pieces) and every measure: Measure {
    is_at_most(robot.frame, pieces, measure, limit_on(robot.rulebook, measure))
      == (measure != :attachments)
  }
}

pub spec fn meets_limits(robot: Robot, pieces: [Section]) -> Bool {
  every measure: Measure {
    is_at_most(robot.frame, pieces, measure, limit_on(robot.rulebook, measure))
  }
}

pub spec fn limit_on(rules: Rulebook, measure: Measure) -> Int {
  match measure {
    :weight => rules.weight
    :length => rules.length
    :width => rules.width
    :height => rules.height
    :reach => rules.reach
    :motors => rules.motors
    :breakers => rules.breakers
    :attachments => rules.attachments
  }
}

pub spec fn is_sound(robot: Robot, piece: Section) -> Bool {
  is_filled_in(robot, piece)
    and piece.facts.mounts.all(mount => robot.frame.mounts.has(mount))
    and is_wired_safely(robot, piece.facts.circuits)
}

pub spec fn is_filled_in(robot: Robot, piece: Section) -> Bool {
  facts = piece.facts
  (piece.role != :base or (robot.frame.length is not none and robot.frame.width is not none))
    and facts.grams is not none
    and facts.height is not none
    and (piece.role is not :attachment(_) or facts.mounts.size > 0)
    and (piece.role is :attachment(_) or facts.needs.is_empty())
    and facts.circuits.all(is_complete)
    and facts.needs.all(id => robot.sections.any(part => part.role == :shared and part.id == id))
}

pub spec fn is_complete(circuit: Circuit) -> Bool {
  circuit.power_port is not none and circuit.wire is not none and circuit.breaker is not none
}

pub spec fn is_wired_safely(robot: Robot, circuits: [Circuit]) -> Bool {
  every i, circuit in circuits {
    (circuit.power_port is not some(number) or number <= robot.frame.ports)
      and is_protected(robot.rulebook, circuit)
      and every earlier in 0..i { are_on_different_ports(circuits[earlier], circuit) }
  }
}

pub spec fn is_protected(rules: Rulebook, circuit: Circuit) -> Bool {
  if circuit.wire is some(wire) and circuit.breaker is some(amps) {
    match wire {
      :awg_10 => amps <= rules.awg_10
      :awg_12 => amps <= rules.awg_12
      :awg_14 => amps <= rules.awg_14
      :awg_16 => amps <= rules.awg_16
      :awg_18 => amps <= rules.awg_18
      :awg_22 => amps <= rules.awg_22
    }
  } else {
    true
  }
}

pub spec fn are_on_different_ports(a: Circuit, b: Circuit) -> Bool {
  a.power_port is none or a.power_port != b.power_port
}

pub spec fn are_all_apart(pieces: [Section]) -> Bool {
  every later in 0..pieces.size {
    every earlier in 0..later { are_apart(pieces[earlier], pieces[later]) }
  }
}

// Two pieces are apart if they have no mount and no power port in common.
pub spec fn are_apart(a: Section, b: Section) -> Bool {
  a.facts.mounts.all(mount => not b.facts.mounts.has(mount)) and every one in a.facts.circuits {
    every other in b.facts.circuits { are_on_different_ports(one, other) }
  }
}

// Whether a setup measures just this much, and no less.
pub spec fn measures(robot: Robot, setup: Setup, measure: Measure, amount: Int) -> Bool {
  pieces = pieces_of(robot, setup)
  is_at_most(robot.frame, pieces, measure, amount)
    and not is_at_most(robot.frame, pieces, measure, amount - 1)
}

// Whether a robot that's made of these pieces measures no more than `limit`. A length or a width
// runs from the tip of any piece to the opposite tip of any other, or of the same one.
pub spec fn is_at_most(frame: Frame, pieces: [Section], measure: Measure, limit: Int) -> Bool {
  match measure {
    :weight => pieces.sum(piece => piece.facts.grams else 0) <= limit
    :length => every a in pieces {
      every b in pieces {
        a.facts.reach.front + (frame.length else 0) + b.facts.reach.rear <= limit
      }
    }
    :width => every a in pieces {
      every b in pieces {
        a.facts.reach.left + (frame.width else 0) + b.facts.reach.right <= limit
      }
    }
    :height => every piece in pieces { (piece.facts.height else 0) <= limit }
    :reach => every piece in pieces {
      reach = piece.facts.reach
      reach.front <= limit and reach.rear <= limit and reach.left <= limit and reach.right <= limit
    }
    :motors => pieces.sum(piece => piece.facts.circuits.count(it => it.is_motor)) <= limit
    :breakers => pieces.sum(piece => piece.facts.circuits.sum(it => it.breaker else 0)) <= limit
    :attachments => pieces.count(piece => piece.role is :attachment(_)) <= limit
  }
}
