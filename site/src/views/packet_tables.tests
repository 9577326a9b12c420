// Compares the packet that the page draws with a plain model of it, on generated forms.
import format { Flat }
import json
import test_tabs { BrowserTab, css, open_tab }
import ../helpers { column }
import ../rules/robot { Frame, Robot, base_id }
import ../rules/rulebook { Rulebook }
import ../rules/section { Circuit, Facts, Mount, Pairing, Reach, Role, Section }
import ../rules/signoff { Signoff }

with test_tabs

// Generated pieces are small and tidy, so that a good share of their setups is legal.
type Few = Int where 0 <= it <= 3

data Sketch {
  grams: Few,
  height: Few,
  sides: [Few; 4],
  mount: Few,
  power: Few,
  is_motor: Bool,
  needs: [Bool; 2],
  is_signed: Bool,
}

// The form has its sections in neither the order of their letters nor that of their kinds.
const names: List<Text> = ["Tank", "Hook", "Arm", "Pump", "Claw"]
const roles: List<Role> = [:shared, :attachment(:h), :attachment(:a), :shared, :attachment(:c)]
const tank = 0
const hook = 1
const arm = 2
const pump = 3
const claw = 4
const lettered = [("A", arm), ("C", claw), ("H", hook)]

// A pairing rule between two attachments, each of which is given by its place in `lettered`.
type Place = Int where 0 <= it <= 2
type Tie = always(Place) | only(Place, Place) | not_with(Place, Place)

fn pairing_of(ties: [Tie], i: Int) -> Pairing {
  var pairing = Pairing {}
  for tie in ties {
    match tie {
      :always(a) => if lettered[a].1 == i { pairing.is_always_fitted = true }
      :only(a, b) => if lettered[a].1 == i { pairing.only_with.push(names[lettered[b].1]) }
      :not_with(a, b) => if lettered[a].1 == i { pairing.never_with.push(names[lettered[b].1]) }
    }
  }

  pairing
}

fn permitted_by_model(ties: [Tie]) -> List<Text> {
  codes: List<Text> = ["", "A", "C", "H", "AC", "AH", "CH", "ACH"]
  codes.filter(code => {
    is_on = lettered.map(it => code.contains(it.0))
    ties.all(tie => match tie {
      :always(a) => is_on[a]
      :only(a, b) => not is_on[a] or is_on[b]
      :not_with(a, b) => not is_on[a] or not is_on[b]
    })
  })
}

fn port_of(sketches: [Sketch], i: Int) -> Int { 2 * i + sketches[i].power }

fn mount_of(sketches: [Sketch], i: Int) -> Mount { Mount.all[i + sketches[i].mount] }

fn parts_of(sketches: [Sketch], i: Int) -> List<Int> {
  if roles[i] == :shared { return [] }
  [tank, pump].filter(part => sketches[i].needs[if part == tank { 0 } else { 1 }])
}

fn sketched_robot(sketches: [Sketch], limits: [Int], ties: [Tie]) -> Robot {
  facts = Facts { name: "Cart", grams: 1000, height: 1 }
  var robot = Robot.on_base(
    Frame { length: 20, width: 10, mounts: Mount.all },
    Section {
      id: base_id,
      role: :base,
      facts,
      signoff: Flat(Signoff { owner: "Ada", is_signed: true }),
    },
  )

  rulebook = Rulebook {
    weight: limits[0],
    length: limits[1],
    width: limits[2],
    height: limits[3],
    reach: limits[4],
    motors: limits[5],
    breakers: limits[6],
    attachments: limits[7],
  }

  robot.set_rulebook(rulebook, Clock.now())
  robot.assign_rulebook("Ada", Clock.now())
  robot.set_rulebook_signed(true, Clock.now())
  for i, sketch in sketches {
    [front, rear, left, right] = sketch.sides
    own = Facts {
      name: names[i],
      grams: sketch.grams,
      height: sketch.height,
      reach: Reach { front, rear, left, right },
      mounts: if roles[i] == :shared { [] } else { [mount_of(sketches, i)] },
      circuits: if sketch.power == 0 {
        []
      } else {
        [
          Circuit {
            is_motor: sketch.is_motor,
            power_port: port_of(sketches, i),
            wire: :awg_18,
            breaker: sketch.power,
          },
        ]
      },
      needs: parts_of(sketches, i).map(part => names[part]),
      pairing: pairing_of(ties, i),
    }

    robot.add(Section {
      id: names[i],
      role: roles[i],
      facts: own,
      signoff: Flat(Signoff { owner: "Student {i}", is_signed: sketch.is_signed }),
    })
  }

  robot
}

// The amounts are in the order of the rulebook's limits.
data Listing { code: Text, name: Text, amounts: List<Int> }

fn listings_by_model(sketches: [Sketch], limits: [Int], ties: [Tie]) -> List<Listing> {
  var legal = List<Listing>()
  for code in permitted_by_model(ties) {
    chosen = lettered.filter(it => code.contains(it.0)).map(it => it.1)
    fitted = chosen + [tank, pump].filter(part => chosen.any(i => parts_of(sketches, i).has(part)))
    powered = fitted.filter(i => sketches[i].power > 0)
    sides = [0, 1, 2, 3].map(side => fitted.map(i => Int(sketches[i].sides[side])).max() else 0)
    amounts: List<Int> = [
      1000 + fitted.sum(i => sketches[i].grams),
      20 + sides[0] + sides[1],
      10 + sides[2] + sides[3],
      max(1, fitted.map(i => Int(sketches[i].height)).max() else 0),
      sides.max() else 0,
      powered.count(i => sketches[i].is_motor),
      powered.sum(i => sketches[i].power),
      chosen.size,
    ]

    if Set.of(chosen.map(i => mount_of(sketches, i))).size < chosen.size { continue }
    if Set.of(powered.map(i => port_of(sketches, i))).size < powered.size { continue }
    if [0, 1, 2, 3, 4, 5, 6, 7].any(k => amounts[k] > limits[k]) { continue }
    legal.push(
      if chosen.is_empty() {
        Listing { code: "Base", name: "The base alone", amounts }
      } else {
        Listing { code, name: chosen.map(i => names[i]).join(" + "), amounts }
      }
    )
  }

  legal
}

fn expect_setups(tab: BrowserTab, legal: [Listing]) {
  expect column(tab, "setups", 1) == legal.map(it => it.code)
  expect column(tab, "setups", 2) == legal.map(it => it.name)
  for place, k in [0, 1, 2, 3, 5, 6] {
    expect column(tab, "setups", 3 + place) == legal.map(it => it.amounts[k].with_commas())
  }
}

fn expect_limits(tab: BrowserTab, legal: [Listing], limits: [Int]) {
  var cells = List<Text>()
  for k, unit in [" g", " mm", " mm", " mm", " mm", "", " A", ""] {
    if legal.is_empty() {
      cells.extend(["{limits[k].with_commas()}{unit}", "—", "—", "—"])
      continue
    }

    var top = 0
    for i, listing in legal {
      if listing.amounts[k] > legal[top].amounts[k] { top = i }
    }

    amount = legal[top].amounts[k]
    cells.push("{limits[k].with_commas()}{unit}")
    cells.push(legal[top].code)
    cells.push("{amount.with_commas()}{unit}")
    cells.push("{limits[k] - amount}{unit}")
  }

  expect tab.texts(css("#limits tbody td:not(:first-child):not(:last-child)")) == cells
}

fn or_dash(items: [Text]) -> Text {
  if items.is_empty() { "—" } else { items.join(", ") }
}

fn expect_pieces(tab: BrowserTab, sketches: [Sketch]) {
  var cells: List<Text> = ["Cart", "1,000 g", "20 × 10, 1 high", "—", "—", "Ada"]
  for (i, label) in [(arm, "A · "), (claw, "C · "), (hook, "H · "), (tank, ""), (pump, "")] {
    sketch = sketches[i]
    var size = "{sketch.height} high"
    for side, word in ["front", "rear", "left", "right"] {
      if sketch.sides[side] > 0 { size += ", {sketch.sides[side]} {word}" }
    }

    cells.extend(["{label}{names[i]}", "{sketch.grams} g", size])
    if roles[i] == :shared {
      users = lettered.filter(it => parts_of(sketches, it.1).has(i))
      cells.push("—")
      cells.push(
        if users.is_empty() { "In no setup" } else { "For {users.map(it => it.0).join(", ")}" }
      )
    } else {
      cells.push(mount_of(sketches, i).label)
      cells.push(or_dash(parts_of(sketches, i).map(part => names[part])))
    }

    cells.push(if sketch.is_signed { "Student {i}" } else { "Not signed" })
  }

  expect tab.texts(css("#pieces tbody td")) == cells
}

test "the packet agrees with a plain model" (sketches: [Sketch; 5], cuts: [Few; 8]) {
  set_time_limit(5m)
  expect_packet(sketches, cuts, [])
}

// Everything is signed here, so that it's the rules that decide the stamp.
test "with pairing rules, the packet agrees with a plain model" (
  sketches: [Sketch; 5],
  cuts: [Few; 8],
  ties: [Tie; 2],
) {
  set_time_limit(5m)
  expect_packet(sketches.map(it => Sketch { ..it, is_signed: true }), cuts, ties)
}

fn expect_packet(sketches: [Sketch], cuts: [Few], ties: [Tie]) {
  // The base alone always passes, and each limit may be what rules a larger setup out.
  limits: List<Int> = [
    1012 - 3 * cuts[0],
    26 - cuts[1],
    16 - cuts[2],
    4 - cuts[3],
    5 - cuts[4],
    4 - cuts[5],
    12 - 3 * cuts[6],
    4 - cuts[7],
  ]

  tab = open_tab("/?screen=packet")
  tab.store(:unsent, "robot", json.encode(sketched_robot(sketches, limits, ties)))
  legal = listings_by_model(sketches, limits, ties)
  if legal.is_empty() {
    expect tab.has_text(css("#setups"), "No setup is legal yet.")
  } else {
    expect_setups(tab, legal)
  }

  expect_limits(tab, legal, limits)
  expect_pieces(tab, sketches)
  ports = [0, 1, 2, 3, 4].filter(i => sketches[i].power > 0).map(i => port_of(sketches, i))
  if not ports.is_empty() {
    expect column(tab, "circuits", 2) == ports.sorted().map(it => "{it}")
  }

  has_each = lettered.all(it => permitted_by_model(ties).any(code => code.contains(it.0)))
  expect tab.texts(css(".stamp"))
    == [if has_each and sketches.all(it => it.is_signed) { "Team signed" } else { "Draft" }]
}
