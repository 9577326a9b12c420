import json
import ./sample { sample_robot }
import ./section { Facts }

// The problems of the sample's claw, after a change to its facts.
fn with_claw(change: fn(edit Facts)) -> List<Problem> {
  var robot = sample_robot()
  robot.revise("claw", Clock.now(), change)
  problems(robot, Setup.of([:d]))
}

test "a limit can be met exactly, and one gram more fails" {
  expect with_claw(it => it.grams = 52_000 - 31_450 - 2380).is_empty()
  expect with_claw(it => it.grams = 52_001 - 31_450 - 2380) == [:over(:weight, 52_001, 52_000)]
  expect with_claw(it => it.reach.right = 300).is_empty()
  expect with_claw(it => it.reach.right = 301)
    == [:over(:width, 1001, 1000), :over(:reach, 301, 300)]
}

test "a blank never passes" {
  expect with_claw(it => it.grams = none) is [:unfinished(_, :weight)]
  expect with_claw(it => it.height = none) is [:unfinished(_, :height)]
  expect with_claw(it => it.mounts = []) is [:unfinished(_, :mount)]
  expect with_claw(it => it.circuits[0].power_port = none) is [:unfinished(_, :circuit(0))]
  expect with_claw(it => it.circuits[0].wire = none) is [:unfinished(_, :circuit(0))]
  expect with_claw(it => it.circuits[0].breaker = none) is [:unfinished(_, :circuit(0))]
  expect with_claw(it => it.needs.push("lost")) is [:unfinished(_, :shared_part)]
  expect problems(Robot(), Setup.of([])).first() is some(:unfinished(_, :frame_size))
}

test "a breaker has to suit its wire" {
  expect with_claw(it => it.circuits[0].breaker = 31) is [:thin_wire(_, 0, :awg_14, 31)]
}

test "a port takes one circuit, whoever's the other is" {
  expect with_claw(it => it.circuits.push(it.circuits[0])) is [:port_used_twice(_, 5)]
  expect with_claw(it => it.circuits[0].power_port = 1) is [:port_clash(_, _, 1)]
  expect with_claw(it => it.circuits[0].power_port = 16) is [:port_clash(_, _, 16)]
  expect problems(sample_robot(), Setup.of([:a, :d]))
    is [:mount_clash(_, _, :front), :port_clash(_, _, 5)]
}

test "a piece can only use the mounts and ports that the base has" {
  expect with_claw(it => it.circuits[0].power_port = 21) is [:absent_port(_, 21)]
  var robot = sample_robot()
  robot.set_frame(Frame { ..robot.frame, mounts: [:center] }, Clock.now())
  expect problems(robot, Setup.of([:b])).is_empty()
  expect problems(robot, Setup.of([:d])) is [:absent_mount(_, :front)]
}

test "a file in which the base or a shared part needs a part can't hide that part's weight" {
  for id in ["base", "air"] {
    var robot = sample_robot()
    robot.add(Section { id: "lead", role: :shared, facts: Facts { grams: 90_000, height: 1 } })
    robot.revise(id, Clock.now(), it => it.needs = ["lead"])
    opened = json.decode_strict<Robot>(json.encode(robot))
    expect problems(opened, Setup.of([:d])) is [:unfinished(_, :stray_need)]
  }
}
