import ./rules/merging/offers { offers }
import ./rules/sample { sample_robot }
import ./rules/section { Facts, Listing, Pairing, Quorum, Reach }

type Few = Int where 0 <= it <= 2

// Everything that a student can set in a section. Only the base has all of it.
type Field =
  | name
  | weight
  | height
  | front_reach
  | rear_reach
  | left_reach
  | right_reach
  | mounts
  | circuit_count
  | device
  | is_motor
  | power_port
  | wire
  | breaker
  | entries(Listing)
  | is_always_fitted
  | quorum
  | student
  | signature
  | frame_length
  | frame_width
  | frame_ports
  | frame_mounts

fn set(edit robot: Robot, field: Field, value: Few) {
  var facts = copy robot.sections[0].facts, frame = copy robot.frame
  text = ["", "Ada", "Bo"][value]
  number = [none, some(1), some(2)][value]
  match field {
    :name => facts.name = text
    :weight => facts.grams = number
    :height => facts.height = number
    :front_reach => facts.reach.front = value
    :rear_reach => facts.reach.rear = value
    :left_reach => facts.reach.left = value
    :right_reach => facts.reach.right = value
    :mounts => facts.mounts = Mount.all[value..2 * value]
    :circuit_count => facts.circuits = facts.circuits[..2] + List.filled(value, Circuit {})
    :device => facts.circuits[0].device = text
    :is_motor => facts.circuits[0].is_motor = value > 0
    :power_port => facts.circuits[0].power_port = number
    :wire => facts.circuits[0].wire = number.map(it => Wire.all[it])
    :breaker => facts.circuits[0].breaker = number
    :entries(listing) =>
      facts.ids(listing) = [Text("air"), "claw", "mast", "lost"][value..2 * value]
    :is_always_fitted => facts.pairing.is_always_fitted = value > 0
    :quorum => facts.pairing.quorum = Quorum.all[value % 2]
    :student => robot.assign(base_id, text, Clock.now())
    :signature => robot.set_signed(base_id, value > 0, Clock.now())
    :frame_length => frame.length = number
    :frame_width => frame.width = number
    :frame_ports => frame.ports = value + 1
    :frame_mounts => frame.mounts = Mount.all[value..2 * value]
  }

  robot.describe(base_id, facts, Clock.now())
  robot.set_frame(frame, Clock.now())
}

fn sample_with(entries: [(Field, Few)]) -> Robot {
  var robot = sample_robot()
  for (field, value) in entries { set(edit robot, field, value) }
  robot
}

fn shown(mine: Robot, theirs: Robot) -> List<Text> {
  consequences(mine, theirs, :section(base_id), [], preview(mine, theirs, []))
}

// If two copies that differ had the same offer, a student couldn't tell what they stood to lose.
test "an offer changes with whatever it would overwrite, and with whatever would take its place" (
  earlier: List<(Field, Few)>,
  others: List<(Field, Few)>,
  field: Field,
) {
  other = sample_with(others)
  copies = [0, 1, 2].map(value => sample_with(earlier + [(field, value)]))
  for a in copies {
    for b in copies {
      are_alike = offers(a, b).is_empty()
      expect shown(a, b).is_empty() == are_alike
      expect (shown(a, other) == shown(b, other)) == are_alike
      expect (shown(other, a) == shown(other, b)) == are_alike
    }
  }
}

fn changes_to(mine: Robot, theirs: Robot, id: Str, ticked: [Item]) -> List<Text> {
  section_changes(mine, theirs, id, preview(mine, theirs, ticked))
}

test "each field gives both of its values, and each list just the entries that differ" {
  var mine = sample_robot(), theirs = sample_robot()
  facts = mine.section("claw")?.facts else panic("the sample has a claw")
  wrist = Circuit { device: "Wrist", power_port: 13, wire: :awg_18, breaker: 20 }
  own_pairing = Pairing { only_with: ["shooter", "hopper"], never_with: ["lost"] }
  own_circuits = facts.circuits + [wrist, Circuit { device: "Lamp", is_motor: false }]
  mine.describe(
    "claw",
    Facts { ..facts, mounts: [:front, :left], circuits: own_circuits, pairing: own_pairing },
    Clock.now(),
  )
  mine.set_signed("claw", true, Clock.now())

  theirs.add(Section { id: "tank", role: :shared, facts: Facts { name: "Tank" } })
  theirs.assign("claw", "Zed", Clock.now())
  their_facts = Facts {
    height: 1100,
    reach: Reach { rear: 2, left: 3, right: 4 },
    mounts: [:rear, :front],
    circuits: [Circuit { ..wrist, breaker: 25 }, Circuit {}] + facts.circuits,
    needs: ["tank"],
    pairing: Pairing { is_always_fitted: true, only_with: ["mast", "shooter"], quorum: :one_of },
  }

  theirs.describe("claw", their_facts, Clock.now())
  expect changes_to(mine, theirs, "claw", []) == [
    "Name: Claw arm here, blank in the file.",
    "Weight: 3,975 g here, blank in the file.",
    "Height: 1,020 mm here, 1,100 mm in the file.",
    "Front reach: 240 mm here, 0 mm in the file.",
    "Left reach: 0 mm here, 3 mm in the file.",
    "Right reach: 0 mm here, 4 mm in the file.",
    "Rear reach: 0 mm here, 2 mm in the file.",
    "Always fitted: no here, yes in the file.",
    "Only with: all of them here, at least one of them in the file.",
    "Student: Diego here, Zed in the file.",
    "Signature: signed here, unsigned in the file.",
    "Left mount would be lost.",
    "Rear mount would be added.",
    "Circuit “Wrist”: (motor, port 13, 18 AWG, 20 A) here, (motor, port 13, 18 AWG, 25 A) in the file.",
    "Circuit “Lamp” (not a motor, no port, no wire, no breaker) would be lost.",
    "An unnamed circuit (motor, no port, no wire, no breaker) would be added.",
    "Shared part Air supply would be lost.",
    "Only with Hopper would be lost.",
    "Never with a missing attachment would be lost.",
    "Shared part Tank would be added.",
    "Only with Camera mast would be added.",
  ]
}

test "the frame's changes are the base's alone" {
  var theirs = sample_robot()
  theirs.set_frame(Frame { length: 1000, mounts: Mount.all[1..], ports: 8 }, Clock.now())
  expect changes_to(sample_robot(), theirs, "claw", []).is_empty()
  expect changes_to(sample_robot(), theirs, base_id, []) == [
    "Frame length: 760 mm here, 1,000 mm in the file.",
    "Frame width: 700 mm here, blank in the file.",
    "Power ports: 20 here, 8 in the file.",
    "Signature: signed here, unsigned in the file.",
    "Front left mount on the frame would be lost.",
  ]
}

test "an entry isn't called lost if the merge would give it back" {
  var theirs = sample_robot()
  theirs.remove("air", Clock.now())
  theirs.set_signed("claw", true, Clock.now())
  expect changes_to(sample_robot(), theirs, "claw", [:removal("air")])
    == ["Shared part Air supply would be lost."]
  expect changes_to(sample_robot(), theirs, "claw", [])
    == ["Shared part Air supply isn't in their copy, but would stay."]
}

expect circuit_changes([Circuit {}, Circuit {}], [Circuit {}])
  == ["An unnamed circuit (motor, no port, no wire, no breaker) would be lost."]

expect circuit_changes(
  [Circuit {}, Circuit { device: "Fan" }],
  [Circuit { device: "Fan" }, Circuit {}],
) == ["The same circuits are in another order."]
