import json
import ./section { Role }

fn with_arm_and_pump() -> Robot {
  var robot = Robot()
  robot.add(Section { id: "pump", role: :shared })
  robot.add(Section { id: "arm", role: :attachment(:b), facts: Facts { needs: ["pump"] } })
  for id in [base_id, "pump", "arm"] {
    robot.assign(id, "Ada", Clock.now())
    robot.set_signed(id, true, Clock.now())
  }

  robot
}

fn signed(robot: Robot) -> List<Text> {
  robot.sections.filter(it => it.is_signed()).map(it => it.id)
}

test "an id, a letter and the base can each be used only once" {
  var robot = with_arm_and_pump()
  expect not robot.add(Section { id: "arm", role: :attachment(:c) })
  expect not robot.add(Section { id: "claw", role: :attachment(:b) })
  expect not robot.add(Section { id: "other base", role: :base })
  expect robot.add(Section { id: "tank", role: :shared })
}

test "a new attachment gets the first free letter, until there are none" {
  var robot = with_arm_and_pump()
  var given = ""
  while robot.free_letter() is some(letter) {
    robot.add(Section { id: letter.name, role: :attachment(letter) })
    given += letter.label
  }

  expect given == "ACDEFGH"
  expect robot.everything().code() == "ABCDEFGH"
  expect robot.attachments().map(it => it.id)[..3] == ["a", "arm", "c"]
}

test "a change withdraws the signature of that section alone" {
  var robot = with_arm_and_pump()
  robot.describe("pump", Facts {}, Clock.now())
  expect signed(robot) == [base_id, "pump", "arm"]
  robot.describe("pump", Facts { grams: 1 }, Clock.now())
  expect signed(robot) == [base_id, "arm"]
  robot.set_frame(Frame { ports: 8 }, Clock.now())
  expect signed(robot) == ["arm"]
  robot.assign("arm", "Bo", Clock.now())
  expect signed(robot).is_empty()
}

test "an edit that changes nothing, or names a section that's gone, leaves the form alone" {
  var robot = with_arm_and_pump()
  later = Clock.now() + 1h
  robot.assign("arm", "Ada", later)
  robot.set_frame(copy robot.frame, later)
  robot.describe("gone", Facts { grams: 1 }, later)
  robot.assign("gone", "Bo", later)
  robot.set_signed("gone", false, later)
  robot.remove("gone", later)
  expect robot == with_arm_and_pump()
}

test "nobody can sign a section that has no owner" {
  var robot = Robot()
  robot.set_signed(base_id, true, Clock.now())
  expect signed(robot).is_empty()
}

test "removing a shared part changes the attachments that needed it, and the base stays" {
  var robot = with_arm_and_pump()
  robot.remove("pump", Clock.now())
  robot.remove(base_id, Clock.now())
  expect robot.sections.map(it => (it.id, it.facts.needs.size, it.is_signed()))
    == [(base_id, 0, true), ("arm", 0, false)]
}

test "removing an attachment takes it out of every list, and unsigns the sections that named it" {
  var robot = with_arm_and_pump()
  for i, pairing in [
    Pairing { only_with: ["arm", "1"], quorum: :one_of },
    Pairing { is_always_fitted: true, never_with: ["arm"] },
    Pairing { only_with: ["0"], never_with: ["1"] },
  ] {
    role = Role.attachment(Letter.all[i + 2])
    robot.add(Section {
      id: "{i}",
      role,
      facts: Facts { pairing },
      signoff: Flat(Signoff { is_signed: true }),
    })
  }

  robot.remove("arm", Clock.now())
  expect signed(robot) == [base_id, "pump", "2"]
  expect robot.attachments().map(it => it.facts.pairing) == [
    Pairing { only_with: ["1"], quorum: :one_of },
    Pairing { is_always_fitted: true },
    Pairing { only_with: ["0"], never_with: ["1"] },
  ]
}

fn part(id: Str, name: Str) -> Section { Section { id, role: :shared, facts: Facts { name } } }

test "shared parts are namesakes whatever their case, unless they're blank" {
  var robot = Robot()
  for i, name in ["Öl tank", "öL TANK", "Ol tank", "", "", " ", " "] {
    robot.add(part("{i}", name))
  }

  robot.add(Section { id: "arm", role: :attachment(:a), facts: Facts { name: "Öl tank" } })
  expect robot.sections.filter(it => not robot.namesakes(it).is_empty()).map(it => it.id)
    == ["0", "1"]
}

test "keeping one of three namesakes hands it each need of the others, once" (
  needs: [[Bool; 4]; 2],
) {
  ids: List<Text> = ["kept", "second", "third", "other"]
  var robot = Robot()
  for i, name in ["Air", "air", "AIR", "Oil"] { robot.add(part(ids[i], name)) }
  for i, ticks in needs {
    facts = Facts { needs: [0, 1, 2, 3].filter(k => ticks[k]).map(k => ids[k]) }
    robot.add(Section {
      id: "arm {i}",
      role: :attachment(Letter.all[i]),
      facts,
      signoff: Flat(Signoff { is_signed: true }),
    })
  }

  robot.keep_only("kept", Clock.now())
  expect robot.shared_parts().map(it => it.id) == ["kept", "other"]
  expect robot.removals.keys() == ["second", "third"]
  for i, arm in robot.attachments() {
    [kept, second, third, other] = needs[i]
    var expected = List<Text>()
    if kept or second or third { expected.push("kept") }
    if other { expected.push("other") }
    expect (arm.facts.needs.sorted(), arm.is_signed()) == (expected, not (second or third))
  }
}

test "a saved form reads back, unless two sections have one id or a weight isn't whole" {
  var robot = with_arm_and_pump()
  robot.describe("arm", Facts { grams: 1234 }, Clock.now())
  saved = json.encode(robot)
  expect json.try_decode<Robot>(saved) == robot
  expect json.try_decode<Robot>(saved.replace(`"id":"pump"`, `"id":"arm"`)) is none
  expect json.try_decode<Robot>(saved.replace("1234", "1234.5")) is none
}

test "a removal reads back, unless the form also has that section" {
  var robot = with_arm_and_pump()
  robot.remove("arm", Clock.now())
  saved = json.encode(robot)
  expect json.try_decode<Robot>(saved) == robot
  expect json.try_decode<Robot>(saved.replace(`"arm":`, each(`"pump":`, `"base":`))) is none
}

// A teammate's page may be older, so no change to the types may change what's in the file.
test "a section and the rulebook are written with their students, signatures and times" {
  var robot = Robot()
  now = Moment.epoch() + 1h
  robot.add(Section { id: "arm", role: :attachment(:b), facts: Facts { needs: ["pump"] } })
  robot.assign("arm", "Ada", now)
  robot.set_signed("arm", true, now)
  robot.assign_rulebook("Bo", now)
  saved = json.encode(robot)
  expect saved.contains(
    `"signoff":{"owner":"Bo","is_signed":false,"changed_at":"1970-01-01T01:00:00.000Z"},`
  )

  expect saved.contains(
    `{"id":"arm","role":{"attachment":"b"},"facts":{"name":"",`
      + `"reach":{"front":0,"rear":0,"left":0,"right":0},"mounts":[],"circuits":[],`
      + `"needs":["pump"],`
      + `"pairing":{"is_always_fitted":false,"only_with":[],"quorum":"all_of","never_with":[]}},`
      + `"owner":"Ada","is_signed":true,"changed_at":"1970-01-01T01:00:00.001Z"}`
  )
}

fn form_whose_base_has(fields: Str) -> Text {
  `{"team":{},"rulebook":{},"frame":{},"sections":[{"id":"base","role":"base"` + fields + "}]}"
}

test "a section's student, signature and time may be left out of a file, but not be misspelled" {
  expect json.decode_strict<Robot>(form_whose_base_has("")).sections == Robot().sections
  for wrong in [`,"signed":true`, `,"signoff":{}`, `,"owner":5`, `,"owner":"A","owner":"B"`] {
    expect json.decode_strict<Robot>(form_whose_base_has(wrong)) fails _
  }
}
