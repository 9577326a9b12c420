// What makes a reason for failing true. None of this runs on the page.
import ./inspection { Gap, Problem }
import ./legality { is_at_most, is_complete, is_protected, limit_on, pieces_of }
import ./robot { Robot }
import ./section { Section }
import ./setup { Setup }

// A reason blames only pieces that are in the setup, and only for what they do.
pub spec fn is_true_of_setup(problem: Problem, robot: Robot, setup: Setup) -> Bool {
  pieces = pieces_of(robot, setup)
  is_true_of_whole(problem, robot, pieces)
    or is_true_of_two(problem, pieces)
    or any piece in pieces { is_true_of_piece(problem, robot, piece) }
}

// The amount is just what these pieces measure, and it's over the rulebook's limit.
pub spec fn is_true_of_whole(problem: Problem, robot: Robot, pieces: [Section]) -> Bool {
  problem is :over(measure, amount, limit)
    and is_at_most(robot.frame, pieces, measure, amount)
    and not is_at_most(robot.frame, pieces, measure, amount - 1)
    and limit == limit_on(robot.rulebook, measure)
    and amount > limit
}

pub spec fn is_true_of_two(problem: Problem, pieces: [Section]) -> Bool {
  any later in 0..pieces.size {
    any earlier in 0..later { is_true_of_pair(problem, pieces[earlier], pieces[later]) }
  }
}

pub spec fn is_true_of_pair(problem: Problem, a: Section, b: Section) -> Bool {
  match problem {
    :mount_clash(first, second, mount) =>
      first == a and second == b and a.facts.mounts.has(mount) and b.facts.mounts.has(mount)
    :port_clash(first, second, number) => first == a
      and second == b
      and a.facts.circuits.any(it => it.power_port == number)
      and b.facts.circuits.any(it => it.power_port == number)
    else => false
  }
}

pub spec fn is_true_of_piece(problem: Problem, robot: Robot, piece: Section) -> Bool {
  circuits = piece.facts.circuits
  match problem {
    :unfinished(blamed, gap) => blamed == piece and is_missing(gap, robot, piece)
    :absent_mount(blamed, mount) =>
      blamed == piece and piece.facts.mounts.has(mount) and not robot.frame.mounts.has(mount)
    :absent_port(blamed, number) =>
      blamed == piece and circuits.any(it => it.power_port == number) and number > robot.frame.ports
    :port_used_twice(blamed, number) => blamed == piece and any later in 0..circuits.size {
      circuits[later].power_port == number and circuits[..later].any(it => it.power_port == number)
    }
    :thin_wire(blamed, index, wire, breaker) => blamed == piece
      and circuits.get(index) is some(circuit)
      and circuit.wire == wire
      and circuit.breaker == breaker
      and not is_protected(robot.rulebook, circuit)
    else => false
  }
}

pub spec fn is_missing(gap: Gap, robot: Robot, piece: Section) -> Bool {
  facts = piece.facts
  match gap {
    :frame_size => piece.role == :base and (robot.frame.length is none or robot.frame.width is none)
    :weight => facts.grams is none
    :height => facts.height is none
    :mount => piece.role is :attachment(_) and facts.mounts.is_empty()
    :circuit(index) => facts.circuits.get(index) is some(circuit) and not is_complete(circuit)
    :shared_part => any id in facts.needs {
      every part in robot.sections { part.id != id or part.role != :shared }
    }
    :stray_need => piece.role is not :attachment(_) and not facts.needs.is_empty()
  }
}
