import json
import ../../merge_words { note }
import ../sample { sample_robot }
import ../section { Pairing }
import ./helpers { suggested, weigh }

expect offers(sample_robot(), sample_robot()).is_empty()

type Few = Int where 0 <= it <= 2

// Each of a form's groups of checkboxes.
type Boxes = mounts | frame_mounts | needs | only_with | never_with

fn with_ticks(boxes: Boxes, ticks: [Few]) -> Robot {
  mounts = ticks.map(it => Mount.all[it])
  var robot = Robot.on_base(
    Frame { mounts: if boxes == :frame_mounts { mounts } else { [] } },
    Section { id: base_id, role: :base },
  )

  facts = match boxes {
    :mounts => Facts { mounts }
    :frame_mounts => Facts {}
    :needs => Facts { needs: ticks.map(it => "part {it}") }
    :only_with => Facts { pairing: Pairing { only_with: ticks.map(it => "arm {it}") } }
    :never_with => Facts { pairing: Pairing { never_with: ticks.map(it => "arm {it}") } }
  }

  robot.add(Section { id: "arm", role: :attachment(:a), facts })
  robot
}

test "two forms differ just if a box is ticked in only one" (
  boxes: Boxes,
  mine: List<Few>,
  theirs: List<Few>,
) {
  are_alike = [0, 1, 2].all(box => mine.any(it => it == box) == theirs.any(it => it == box))
  expect offers(with_ticks(boxes, mine), with_ticks(boxes, theirs)).is_empty() == are_alike
}

test "a section that a teammate has only signed is ticked" {
  var mine = sample_robot()
  weigh(edit mine, "mast", 900, Clock.now())
  var theirs = copy mine
  theirs.set_signed("mast", true, Clock.now() + 1m)
  expect suggested(mine, theirs) == [:section("mast")]
  expect suggested(theirs, mine).is_empty()
}

test "a teammate's signature is ticked even if their clock is behind, or the same" {
  now = Clock.now()
  for their_clock in [now, now - 5m, Moment.epoch()] {
    var mine = sample_robot()
    weigh(edit mine, "mast", 900, now)
    var theirs = copy mine
    theirs.set_signed("mast", true, their_clock)
    expect suggested(mine, theirs) == [:section("mast")]
    expect suggested(theirs, mine).is_empty()
  }
}

test "of two changes at the same time, neither is called newer" {
  var mine = sample_robot(), theirs = sample_robot()
  now = Clock.now()
  weigh(edit mine, "mast", 1, now)
  weigh(edit theirs, "mast", 2, now)
  expect offers(mine, theirs).map(it => (note(it), it.is_suggested))
    == [("Neither is newer. They differ in weight.", false)]
}

// A form from before the rulebook had a student or a time.
fn untimed_form(weight_limit: Int) -> Robot {
  frame_and_base = `"frame":{},"sections":[{"id":"base","role":"base"}]`
  json.decode_strict<Robot>(
    `{"team":{},"rulebook":{"weight":` + "{weight_limit}}," + frame_and_base + "}"
  )
}

fn is_rulebook_ticked(mine: Robot, theirs: Robot) -> Bool { suggested(mine, theirs).has(:rulebook) }

test "between rulebooks that have no time, other limits are ticked only over the sample's" {
  expect is_rulebook_ticked(sample_robot(), untimed_form(1))
  expect is_rulebook_ticked(Robot(), untimed_form(1))
  expect not is_rulebook_ticked(untimed_form(2), untimed_form(1))
  expect not is_rulebook_ticked(untimed_form(2), sample_robot())

  // Maya's signature is neither lost nor lent.
  expect not is_rulebook_ticked(sample_robot(), untimed_form(52_000))
  expect not is_rulebook_ticked(Robot(), sample_robot())
}

test "a rulebook that has a time is later than one that has none, even with the sample's limits" {
  var timed = sample_robot()
  timed.assign_rulebook("Ada", Clock.now())
  expect is_rulebook_ticked(untimed_form(1), timed)
    and not is_rulebook_ticked(timed, untimed_form(1))
}

test "Merge is on just if there's something to take, or a later match or a removal to remember" {
  var mine = sample_robot(), theirs = sample_robot()
  theirs.team.name = "Owls"
  expect compare(mine, theirs).can_merge([:team]) and not compare(mine, theirs).can_merge([])

  now = Clock.now()
  match each(0..3) {
    0 => theirs.set_signed("claw", true, now)
    1 => theirs.set_rulebook_signed(true, now)
    else => {
      mine.remove("mast", now)
      theirs.remove("mast", now + 1m)
    }
  }

  expect suggested(mine, theirs).is_empty() and compare(mine, theirs).can_merge([])
  expect not compare(theirs, mine).can_merge([])
}
