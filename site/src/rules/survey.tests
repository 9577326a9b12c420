import ./rulebook { Rulebook }
import ./sample { sample_robot }
import ./section { Circuit, Facts, Mount, Pairing, Reach, Section }
import ./setup { Letter }
import ./robot { Frame, base_id }

fn codes(setups: [Setup]) -> Text { setups.map(setup => setup.code()).join(" ") }

expect codes(setups_within(Setup.of([:h, :b, :c]))) == "Base B C H BC BH CH BCH"
expect setups_within(Setup.of(Letter.all)).size == 256

test "the sample's survey is as it was worked out by hand" {
  found = survey(sample_robot())

  // AC is too long, AD and EF clash, and BCD is too heavy.
  expect codes(found.smallest_failing) == "AC AD EF BCD"
  expect codes(found.legal)
    == "Base A B C D E F AB AE AF BC BD BE BF CD CE CF DE DF ABE ABF BCE BCF BDE BDF CDE CDF"
  expect found.total() == 64
}

test "when the base fails, it's the only smallest failure" {
  var robot = sample_robot()
  robot.set_rulebook(Rulebook { motors: 3 }, Clock.now())
  found = survey(robot)
  expect found.legal.is_empty() and codes(found.smallest_failing) == "Base"
}

// Generated pieces are small and tidy, so that a good share of their setups is legal.
type Few = Int where 0 <= it <= 3
data Sketch { grams: Few, front: Few, rear: Few, mount: Mount, port_number: Few, needs_pump: Bool }

fn sketched_robot(sketches: [Sketch], rules: Rulebook) -> Robot {
  var robot = Robot.on_base(
    Frame { length: 1, width: 1, mounts: Mount.all },
    Section { id: base_id, role: :base, facts: Facts { grams: 1, height: 1 } },
  )

  robot.set_rulebook(rules, Clock.now())
  robot.add(Section { id: "pump", role: :shared, facts: Facts { grams: 2, height: 1 } })
  for i, sketch in sketches {
    circuit = Circuit { power_port: sketch.port_number + 1, wire: :awg_12, breaker: 1 }
    facts = Facts {
      grams: sketch.grams,
      height: 1,
      reach: Reach { front: sketch.front, rear: sketch.rear },
      mounts: [sketch.mount],
      circuits: if sketch.port_number == 0 { [] } else { [circuit] },
      needs: if sketch.needs_pump { ["pump"] } else { [] },
    }

    robot.add(Section { id: "{i}", role: :attachment(Letter.all[i]), facts })
  }

  robot
}

fn is_legal_by_model(chosen: [Sketch], rules: Rulebook) -> Bool {
  pump_grams = if chosen.any(it => it.needs_pump) { 2 } else { 0 }
  ports = chosen.map(it => it.port_number).filter(number => number != 0)
  length = 1 + (chosen.map(it => it.front).max() else 0) + (chosen.map(it => it.rear).max() else 0)
  1 + chosen.sum(it => it.grams) + pump_grams <= rules.weight
    and length <= rules.length
    and ports.size <= rules.motors
    and chosen.size <= rules.attachments
    and Set.of(ports).size == ports.size
    and Set.of(chosen.map(it => it.mount)).size == chosen.size
}

test "the survey agrees with a plain model" (sketches: [Sketch; 5], spare: Few, motors: Few) {
  rules = Rulebook { weight: 5 + 2 * spare, length: 4 + spare, motors, attachments: 3 }
  found = survey(sketched_robot(sketches, rules))
  expect found.total() == 32
  for setup in found.legal + found.failing {
    chosen = setup.letters().map(letter => sketches[Int(letter)])
    expect found.legal.has(setup) == is_legal_by_model(chosen, rules)
    expect found.legal.has(setup) == not found.smallest_failing.any(it => it.is_within(setup))
  }

  for setup in found.smallest_failing {
    expect setup.letters().all(letter => found.legal.has(setup.toggled(letter)))
  }
}

// Number 5 is an attachment that the form lacks, and 6 is the pump, which is no attachment.
type Stater = Int where 0 <= it <= 4
type Named = Int where 0 <= it <= 6
type Tick = always(Stater) | only(Stater, Named) | one_is_enough(Stater) | not_with(Stater, Named)

fn with_ticks(take robot: Robot, ticks: [Tick]) -> Robot {
  ids: List<Text> = ["0", "1", "2", "3", "4", "lost", "pump"]
  var pairings = List.filled(5, Pairing {})
  for tick in ticks {
    match tick {
      :always(i) => pairings[i].is_always_fitted = true
      :only(i, other) => pairings[i].only_with.push(ids[other])
      :one_is_enough(i) => pairings[i].quorum = :one_of
      :not_with(i, other) => pairings[i].never_with.push(ids[other])
    }
  }

  for i, pairing in pairings {
    robot.revise(ids[i], Clock.now(), it => it.pairing = copy pairing)
  }

  robot
}

fn is_permitted_by_model(chosen: [Int], ticks: [Tick]) -> Bool {
  ticks.all(tick => match tick {
    :always(i) => chosen.has(i)
    :only(i, other) => not chosen.has(i)
      or chosen.has(other)
      or (ticks.has(:one_is_enough(i)) and chosen.any(it => ticks.has(:only(i, it))))
    :one_is_enough(_) => true
    :not_with(i, other) => not (chosen.has(i) and chosen.has(other))
  })
}

test "with pairing rules, the survey agrees with a plain model" (
  sketches: [Sketch; 5],
  spare: Few,
  drawn: [Tick; 8],
) {
  rules = Rulebook { weight: 5 + 2 * spare, attachments: 3 }
  for count in 1..=8 {
    ticks = drawn[..count]
    var expected = Survey { legal: [], failing: [], smallest_failing: [], not_permitted: [] }
    for setup in setups_within(Setup.of([:a, :b, :c, :d, :e])) {
      chosen = setup.letters().map(letter => Int(letter))
      if not is_permitted_by_model(chosen, ticks) {
        expected.not_permitted.push(setup)
      } else if is_legal_by_model(chosen.map(i => sketches[i]), rules) {
        expected.legal.push(setup)
      } else {
        if not expected.failing.any(it => it.is_within(setup)) {
          expected.smallest_failing.push(setup)
        }

        expected.failing.push(setup)
      }
    }

    expect survey(with_ticks(sketched_robot(sketches, rules), ticks)) == expected
  }
}
