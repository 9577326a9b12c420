import ./robot { Frame, base_id }
import ./rulebook { Rulebook }
import ./sample { sample_robot }
import ./section { Facts }

fn adds(grams: Int, is_too_heavy: Bool = false) -> WeightChange {
  WeightChange { is_added: true, grams, is_too_heavy }
}

fn takes_off(grams: Int, is_too_heavy: Bool = false) -> WeightChange {
  WeightChange { is_added: false, grams, is_too_heavy }
}

test "a shared part is in the figure only if it comes or goes" {
  robot = sample_robot()
  expect weight_change(robot, Setup.of([]), :d) == adds(3975 + 2380)
  expect weight_change(robot, Setup.of([:d]), :d) == takes_off(3975 + 2380)
  expect weight_change(robot, Setup.of([:c]), :d) == adds(3975)
  expect weight_change(robot, Setup.of([:c, :d]), :d) == takes_off(3975)
}

test "a shared part that stays counts once toward the limit" {
  robot = sample_robot()

  // ACDE weighs 51,565 g, and BCDE weighs 55,385 g.
  expect weight_change(robot, Setup.of([:a, :c, :e]), :d) == adds(3975)
  expect weight_change(robot, Setup.of([:a, :b, :c, :d, :e]), :d)
    == takes_off(3975, is_too_heavy: true)
}

type Few = Int where 0 <= it <= 3

// The form lacks the lost part, and a hand-edited file may list a part twice, or name the base.
type Need = pump | battery | lost | base
data Sketch { grams: Few?, needs: List<Need> }

fn sketched_robot(sketches: [Sketch], pump: Few?, base: Few?, limit: Int) -> Robot {
  var robot = Robot.on_base(
    Frame {},
    Section { id: base_id, role: :base, facts: Facts { grams: base.map(it => it) } },
  )

  robot.set_rulebook(Rulebook { weight: limit }, Clock.now())
  robot.add(Section { id: "pump", role: :shared, facts: Facts { grams: pump.map(it => it) } })
  robot.add(Section { id: "battery", role: :shared, facts: Facts { grams: 4 } })
  for i, sketch in sketches {
    facts = Facts {
      grams: sketch.grams.map(it => it),
      needs: sketch.needs.map(it => Text(it.name)),
    }

    robot.add(Section { id: "{i}", role: :attachment(Letter.all[i]), facts })
  }

  robot
}

fn weight_by_model(need: Need, pump: Few?) -> Int? {
  match need {
    :pump => try pump
    :battery => 4
    :lost | :base => none
  }
}

test "the change agrees with a plain model" (
  sketches: [Sketch; 3],
  pump: Few?,
  base: Few?,
  spare: Few,
) {
  limit = 3 * spare + 1
  robot = sketched_robot(sketches, pump, base, limit)
  for bits in 0..8 {
    setup = Setup { bits: u8(bits) }
    chosen = setup.letters().map(letter => sketches[Int(letter)])
    parts = Need.all.filter(need => chosen.any(it => it.needs.has(need)))
    on_bench = (base else 0)
      + chosen.sum(it => it.grams else 0)
      + parts.sum(need => weight_by_model(need, pump) else 0)

    for i, own in sketches {
      letter = Letter.all[i]
      others = setup.letters().filter(it => it != letter).map(it => sketches[Int(it)])
      brought =
        Need.all.filter(need => own.needs.has(need) and not others.any(it => it.needs.has(need)))
      weights = brought.map(need => weight_by_model(need, pump))
      grams = (own.grams else 0) + weights.sum(it => it else 0)
      expected: WeightChange? = if own.grams is none or weights.any(it => it is none) {
        none
      } else if setup.has(letter) {
        takes_off(grams, is_too_heavy: on_bench - grams > limit)
      } else {
        adds(grams, is_too_heavy: on_bench + grams > limit)
      }

      expect weight_change(robot, setup, letter) == expected
    }
  }
}
