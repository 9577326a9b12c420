// The rows of the inspection packet's tables.
import fields { Fields }
import ./rules/assembly { assemble }
import ./rules/legality { is_at_most, limit_on, measures, pieces_of }
import ./rules/progress { is_rulebook_signed, is_signed_off, progress_of }
import ./rules/readings { largest }
import ./rules/robot { Robot }
import ./rules/rulebook { Measure }
import ./rules/section { Mount, Section }
import ./rules/setup { Setup }
import ./words

const blank = "—"

pub data SetupRow {
  code: Text,
  name: Text,
  weight: Text,
  length: Text,
  width: Text,
  height: Text,
  motors: Text,
  breakers: Text,
}

pub SetupRow is Fields

// Whether a row has a setup's code, and just what that setup measures in each column.
spec fn describes_setup(row: SetupRow, robot: Robot, setup: Setup) -> Bool {
  row.code == setup.code()
    and is_figure_for(row.weight, robot, setup, :weight)
    and is_figure_for(row.length, robot, setup, :length)
    and is_figure_for(row.width, robot, setup, :width)
    and is_figure_for(row.height, robot, setup, :height)
    and is_figure_for(row.motors, robot, setup, :motors)
    and is_figure_for(row.breakers, robot, setup, :breakers)
}

spec fn is_figure_for(text: Str, robot: Robot, setup: Setup, measure: Measure) -> Bool {
  any amount: Int {
    measures(robot, setup, measure, amount) and text == decimal_with_commas(amount)
  }
}

pub fn setup_rows(robot: Robot, legal: [Setup]) -> List<SetupRow> {
  claim result.size == legal.size
  claim every i, row in result { describes_setup(row, robot, legal[i]) }

  legal.map(setup => setup_row(robot, setup))
}

fn setup_row(robot: Robot, setup: Setup) -> SetupRow {
  claim describes_setup(result, robot, setup)

  built = assemble(robot, setup)
  SetupRow {
    code: setup.code(),
    name: words.setup_name(robot, setup),
    weight: built.amount(:weight).with_commas(),
    length: built.amount(:length).with_commas(),
    width: built.amount(:width).with_commas(),
    height: built.amount(:height).with_commas(),
    motors: built.amount(:motors).with_commas(),
    breakers: built.amount(:breakers).with_commas(),
  }
}

pub data LimitRow { check: Text, limit: Text, setup: Text, declared: Text, spare: Text }
pub LimitRow is Fields

// Whether a row names a listed setup that no other one exceeds, and says what it measures and how
// much it has to spare. So an inspector who measures that one has checked them all.
spec fn names_the_largest(row: LimitRow, robot: Robot, legal: [Setup], measure: Measure) -> Bool {
  any top in legal {
    any amount: Int {
      measures(robot, top, measure, amount)
        and (every setup in legal {
          is_at_most(robot.frame, pieces_of(robot, setup), measure, amount)
        })
        and row.setup == top.code()
        and row.declared == words.with_unit(measure, amount)
        and row.spare == words.with_unit(measure, limit_on(robot.rulebook, measure) - amount)
    }
  }
}

pub fn limit_rows(robot: Robot, legal: [Setup]) -> List<LimitRow> {
  claim result.size == Measure.all.size
  claim every i, measure in Measure.all {
    row = result[i]
    row.check == measure.label
      and row.limit == words.with_unit(measure, limit_on(robot.rulebook, measure))
      and if legal.is_empty() {
        row.setup == blank and row.declared == blank and row.spare == blank
      } else {
        names_the_largest(row, robot, legal, measure)
      }
  }

  Measure.all.map(measure => {
    (limit, top) = (robot.rulebook.limit(measure), largest(robot, legal, measure))
    LimitRow {
      check: measure.label,
      limit: words.quantity(measure, limit),
      setup: top.map(it => it.setup.code()) else blank,
      declared: top.map(it => words.quantity(measure, it.amount)) else blank,
      spare: top.map(it => words.quantity(measure, limit - it.amount)) else blank,
    }
  })
}

pub fn rulebook_signature(robot: Robot) -> Text {
  claim if is_rulebook_signed(robot) {
    result == "The rulebook is signed by {robot.signoff.owner}."
  } else {
    result == "The rulebook is not signed."
  }

  if robot.signoff.progress() != :signed { return "The rulebook is not signed." }
  "The rulebook is signed by {robot.signoff.owner}."
}

pub data PieceRow {
  id: Text,
  name: Text,
  weight: Text,
  size: Text,
  mounts: Text,
  sharing: Text,
  signed: Text,
}

pub PieceRow is Fields

// Whether a row has a piece's weight, and names a student only if they've signed it.
spec fn describes_piece(row: PieceRow, robot: Robot, piece: Section) -> Bool {
  row.id == piece.id
    and (if piece.facts.grams is some(grams) {
      row.weight == words.with_unit(:weight, grams)
    } else {
      row.weight == "Not weighed"
    })
    and (if is_signed_off(robot, piece) {
      row.signed == piece.owner()
    } else {
      row.signed == "Not signed"
    })
}

pub fn piece_rows(robot: Robot) -> List<PieceRow> {
  claim result.size == robot.sections.size
  claim every piece in robot.sections { result.any(row => describes_piece(row, robot, piece)) }

  robot.in_order().map(piece => piece_row(robot, piece))
}

fn piece_row(robot: Robot, piece: Section) -> PieceRow {
  claim describes_piece(result, robot, piece)

  PieceRow {
    id: piece.id,
    name: name_of(piece),
    weight: words.weight_of(piece),
    size: size_of(robot, piece),
    mounts: listed(
      Mount.all.filter(mount => piece.facts.mounts.has(mount)).map(it => Text(it.label))
    ),
    sharing: sharing_of(robot, piece),
    signed: if progress_of(robot, piece) == :signed { piece.owner() } else { "Not signed" },
  }
}

fn name_of(piece: Section) -> Text {
  if piece.letter() is some(letter) { "{letter.label} · {piece.title()}" } else { piece.title() }
}

fn size_of(robot: Robot, piece: Section) -> Text {
  reach = piece.facts.reach
  var parts = List<Text>()
  if piece.role == :base
      and robot.frame.length is some(length)
      and robot.frame.width is some(width) {
    parts.push("{length.with_commas()} × {width.with_commas()}")
  }

  if piece.facts.height is some(height) { parts.push("{height.with_commas()} high") }
  for (side, distance) in [
    ("front", reach.front),
    ("rear", reach.rear),
    ("left", reach.left),
    ("right", reach.right),
  ] {
    if distance > 0 { parts.push("{distance.with_commas()} {side}") }
  }

  listed(parts)
}

fn sharing_of(robot: Robot, piece: Section) -> Text {
  if piece.role != :shared {
    return listed(
      robot.shared_parts().filter(it => piece.facts.needs.has(it.id)).map(it => it.title())
    )
  }

  users = robot.attachments().filter(it => it.facts.needs.has(piece.id))
  if users.is_empty() { return "In no setup" }
  "For {listed(users.filter_map(it => it.letter()).map(letter => Text(letter.label)))}"
}

pub data CircuitRow {
  id: Text,
  power_port: Int?,
  device: Text,
  piece: Text,
  kind: Text,
  wire: Text,
  breaker: Text,
}

pub CircuitRow is Fields

// Whether a row has a circuit's port, wire and breaker, and says if it's a motor.
spec fn describes_circuit(row: CircuitRow, piece: Section, index: Int) -> Bool {
  opaque
  circuit = piece.facts.circuits.get(index) else return false
  row.id == "{piece.id}/{index}"
    and row.power_port == circuit.power_port
    and (row.kind == "Motor") == circuit.is_motor
    and (if circuit.wire is some(wire) { row.wire == wire.label } else { row.wire == blank })
    and (if circuit.breaker is some(amps) {
      row.breaker == "{amps} A"
    } else {
      row.breaker == blank
    })
}

spec fn has_circuits_of(rows: [CircuitRow], piece: Section) -> Bool {
  every index in 0..piece.facts.circuits.size {
    rows.any(row => describes_circuit(row, piece, index))
  }
}

// The circuits, in the order that an inspector meets them along the power panel.
pub fn circuit_rows(robot: Robot) -> List<CircuitRow> {
  claim result.size == robot.sections.sum(piece => piece.facts.circuits.size)
  claim every piece in robot.sections { has_circuits_of(result, piece) }

  pieces = robot.in_order()
  var rows = List<CircuitRow>()
  for at, piece in pieces {
    invariant rows.size == pieces[..at].sum(it => it.facts.circuits.size)
    invariant every done in pieces[..at] { has_circuits_of(rows, done) }

    rows.append(circuit_rows_of(piece))
  }

  rows.sorted_by(row => row.power_port else Int.max_value())
}

fn circuit_rows_of(piece: Section) -> List<CircuitRow> {
  claim result.size == piece.facts.circuits.size
  claim has_circuits_of(result, piece)

  var rows = List<CircuitRow>()
  for index, circuit in piece.facts.circuits {
    invariant rows.size == index
      and every done in 0..index { describes_circuit(rows[done], piece, done) }

    rows.push(CircuitRow {
      id: "{piece.id}/{index}",
      power_port: circuit.power_port,
      device: if circuit.device.is_blank() { "Circuit {index + 1}" } else { circuit.device },
      piece: name_of(piece),
      kind: if circuit.is_motor { "Motor" } else { "Other" },
      wire: circuit.wire?.label else blank,
      breaker: circuit.breaker.map(amps => "{amps} A") else blank,
    })
  }

  rows
}

fn listed(items: [Text]) -> Text {
  if items.is_empty() { blank } else { items.join(", ") }
}
