import ./rules/merge { offers }
import ./rules/robot { Frame, base_id }
import ./rules/sample { sample_robot }
import ./rules/section { Circuit, Facts, Listing, Mount, Quorum }

type Few = Int where 0 <= it <= 2

// Everything that a student can set in a section. Only the base has all of it.
type Field =
  | name
  | weight
  | height
  | front_reach
  | rear_reach
  | left_reach
  | right_reach
  | mounts
  | circuit_count
  | device
  | is_motor
  | power_port
  | wire
  | breaker
  | entries(Listing)
  | is_always_fitted
  | quorum
  | student
  | signature
  | frame_length
  | frame_width
  | frame_ports
  | frame_mounts

fn set(edit robot: Robot, field: Field, value: Few) {
  var facts = copy robot.sections[0].facts, frame = copy robot.frame
  text = ["", "Ada", "Bo"][value]
  number = [none, some(1), some(2)][value]
  match field {
    :name => facts.name = text
    :weight => facts.grams = number
    :height => facts.height = number
    :front_reach => facts.reach.front = value
    :rear_reach => facts.reach.rear = value
    :left_reach => facts.reach.left = value
    :right_reach => facts.reach.right = value
    :mounts => facts.mounts = Mount.all[value..2 * value]
    :circuit_count => facts.circuits = facts.circuits[..2] + List.filled(value, Circuit {})
    :device => facts.circuits[0].device = text
    :is_motor => facts.circuits[0].is_motor = value > 0
    :power_port => facts.circuits[0].power_port = number
    :wire => facts.circuits[0].wire = number.map(it => Wire.all[it])
    :breaker => facts.circuits[0].breaker = number
    :entries(listing) =>
      facts.ids(listing) = [Text("air"), "claw", "mast", "lost"][value..2 * value]
    :is_always_fitted => facts.pairing.is_always_fitted = value > 0
    :quorum => facts.pairing.quorum = Quorum.all[value % 2]
    :student => robot.assign(base_id, text, Clock.now())
    :signature => robot.set_signed(base_id, value > 0, Clock.now())
    :frame_length => frame.length = number
    :frame_width => frame.width = number
    :frame_ports => frame.ports = value + 1
    :frame_mounts => frame.mounts = Mount.all[value..2 * value]
  }

  robot.describe(base_id, facts, Clock.now())
  robot.set_frame(frame, Clock.now())
}

fn sample_with(entries: [(Field, Few)]) -> Robot {
  var robot = sample_robot()
  for (field, value) in entries { set(edit robot, field, value) }
  robot
}

fn shown(mine: Robot, theirs: Robot) -> List<Text> {
  consequences(mine, theirs, :section(base_id), [])
}

// If two copies that differ had the same offer, a student couldn't tell what they stood to lose.
test "an offer changes with whatever it would overwrite, and with whatever would take its place" (
  earlier: List<(Field, Few)>,
  others: List<(Field, Few)>,
  field: Field,
) {
  other = sample_with(others)
  copies = [0, 1, 2].map(value => sample_with(earlier + [(field, value)]))
  for a in copies {
    for b in copies {
      are_alike = offers(a, b).is_empty()
      expect shown(a, b).is_empty() == are_alike
      expect (shown(a, other) == shown(b, other)) == are_alike
      expect (shown(other, a) == shown(other, b)) == are_alike
    }
  }
}
