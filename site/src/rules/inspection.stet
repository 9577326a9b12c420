// Inspects one setup as a whole, and lists all that's wrong with it.
import ./assembly { Assembly, assemble }
import ./legality
import ./reasons
import ./robot { Frame, Robot }
import ./rulebook { Measure }
import ./section { Amps, Circuit, Mount, Port, Section, Wire }
import ./setup { Setup }

// Something that a section has to say before a setup that has it can pass.
pub type Gap =
  | frame_size
  | weight
  | height
  | mount
  | circuit(index: Size)
  | shared_part
  | stray_need

pub type Problem =
  | unfinished(Section, Gap)
  | over(Measure, amount: Int, limit: Int)
  | absent_mount(Section, Mount)
  | absent_port(Section, Port)
  | thin_wire(Section, index: Size, wire: Wire, breaker: Amps)
  | port_used_twice(Section, Port)
  | mount_clash(Section, Section, Mount)
  | port_clash(Section, Section, Port)

pub fn problems(robot: Robot, setup: Setup) -> List<Problem> {
  claim result.is_empty() == legality.passes_checks(robot, setup)
  claim every problem in result { reasons.is_true_of_setup(problem, robot, setup) }

  built = assemble(robot, setup)
  built.pieces.flat_map(piece => own_problems(robot, piece))
    + clashes(built.pieces)
    + excesses(robot, built)
}

// Whether the limit on attachments is the one check that a setup fails.
pub fn fails_only_the_count(robot: Robot, setup: Setup) -> Bool {
  claim result == legality.has_only_too_many(robot, setup)

  built = assemble(robot, setup)
  Measure.all.all(it => (built.amount(it) > robot.rulebook.limit(it)) == (it == :attachments))
    and built.pieces.all(piece => own_problems(robot, piece).is_empty())
    and clashes(built.pieces).is_empty()
}

// What's wrong with a piece, whatever else is on the robot.
pub fn own_problems(robot: Robot, piece: Section) -> List<Problem> {
  claim result.is_empty() == legality.is_sound(robot, piece)
  claim every problem in result { reasons.is_true_of_piece(problem, robot, piece) }

  gaps(robot, piece).map(gap => Problem.unfinished(piece, gap))
    + absent_mounts(robot.frame, piece)
    + wiring_faults(robot, piece)
}

pub fn gaps(robot: Robot, piece: Section) -> List<Gap> {
  claim result.is_empty() == legality.is_filled_in(robot, piece)
  claim every gap in result { reasons.is_missing(gap, robot, piece) }

  facts = piece.facts
  var found = List<Gap>()
  if piece.role == :base and (robot.frame.length is none or robot.frame.width is none) {
    found.push(:frame_size)
  }

  if facts.grams is none { found.push(:weight) }
  if facts.height is none { found.push(:height) }
  if piece.role is :attachment(_) and facts.mounts.is_empty() { found.push(:mount) }
  for index, circuit in facts.circuits {
    if circuit.power_port is none or circuit.wire is none or circuit.breaker is none {
      found.push(:circuit(index))
    }
  }

  // An attachment can come from a teammate's file without the part that it needs.
  if not facts.needs.all(id => robot.sections.any(it => it.id == id and it.role == :shared)) {
    found.push(:shared_part)
  }

  // Only an attachment brings a part onto the robot, but a file that was edited by hand can list
  // one for any piece.
  if piece.role is not :attachment(_) and not facts.needs.is_empty() { found.push(:stray_need) }

  found
}

fn absent_mounts(frame: Frame, piece: Section) -> List<Problem> {
  absent = piece.facts.mounts.filter(mount => not frame.mounts.has(mount))
  absent.map(mount => Problem.absent_mount(piece, mount))
}

fn wiring_faults(robot: Robot, piece: Section) -> List<Problem> {
  claim result.is_empty() == legality.is_wired_safely(robot, piece.facts.circuits)
  claim every problem in result { reasons.is_true_of_piece(problem, robot, piece) }

  circuits = piece.facts.circuits
  var found = List<Problem>()
  for index, circuit in circuits {
    if circuit.power_port is some(number) {
      if number > robot.frame.ports { found.push(:absent_port(piece, number)) }
      if circuits[..index].any(earlier => earlier.power_port == number) {
        found.push(:port_used_twice(piece, number))
      }
    }

    if circuit.wire is some(wire) and circuit.breaker is some(breaker) {
      if breaker > robot.rulebook.largest_breaker(wire) {
        found.push(:thin_wire(piece, index, wire, breaker))
      }
    }
  }

  found
}

fn clashes(pieces: [Section]) -> List<Problem> {
  claim result.is_empty() == legality.are_all_apart(pieces)
  claim every problem in result { reasons.is_true_of_two(problem, pieces) }

  var found = List<Problem>()
  for later, piece in pieces {
    found.append(pieces[..later].flat_map(earlier => clashes_between(earlier, piece)))
  }

  found
}

fn clashes_between(a: Section, b: Section) -> List<Problem> {
  claim result.is_empty() == legality.are_apart(a, b)
  claim every problem in result { reasons.is_true_of_pair(problem, a, b) }

  var found = List<Problem>()
  for mount in a.facts.mounts {
    if b.facts.mounts.has(mount) { found.push(:mount_clash(a, b, mount)) }
  }

  for circuit in a.facts.circuits {
    if circuit.power_port is some(number) and b.facts.uses_port(number) {
      found.push(:port_clash(a, b, number))
    }
  }

  found
}

fn excesses(robot: Robot, built: Assembly) -> List<Problem> {
  proved require built.frame == robot.frame and built.pieces.size > 0
  claim result.is_empty() == legality.meets_limits(robot, built.pieces)
  claim every problem in result { reasons.is_true_of_whole(problem, robot, built.pieces) }

  var found = List<Problem>()
  for measure in Measure.all {
    (amount, limit) = (built.amount(measure), robot.rulebook.limit(measure))
    if amount > limit { found.push(:over(measure, amount, limit)) }
  }

  found
}
