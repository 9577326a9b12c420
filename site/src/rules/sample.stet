// The robot that a first visit shows. It has a failure of most kinds, to show what the page is for.
import format { Flat }
import ./robot { Frame, Robot, Team, base_id }
import ./section { Amps, Circuit, Facts, Mount, Port, Reach, Role, Section, Wire }
import ./signoff { Signoff }

pub fn sample_robot() -> Robot {
  var robot = Robot.on_base(
    Frame { length: 760, width: 700, mounts: Mount.all, ports: 20 },
    section(base_id, :base, "Maya", drive_base()),
    signoff: Signoff { owner: "Maya", is_signed: true },
  )

  robot.team = Team { number: "4217", name: "Torque Wrens", robot_name: "Magpie" }
  robot.add(section("intake", :attachment(:a), "Diego", intake()))
  robot.add(section("shooter", :attachment(:b), "Priya", shooter()))
  robot.add(section("climber", :attachment(:c), "Sam", climber()))
  robot.add(section("claw", :attachment(:d), "Diego", claw()))
  robot.add(section("hopper", :attachment(:e), "Noor", hopper()))
  robot.add(section("mast", :attachment(:f), "Noor", mast(), is_signed: false))
  robot.add(section("air", :shared, "Sam", air_supply()))
  robot
}

fn section(id: Str, role: Role, owner: Str, facts: Facts, is_signed: Bool = true) -> Section {
  Section { id, role, facts, signoff: Flat(Signoff { owner, is_signed }) }
}

fn motor(device: Str, power_port: Port, wire: Wire, breaker: Amps) -> Circuit {
  Circuit { device, is_motor: true, power_port, wire, breaker }
}

fn electronics(device: Str, power_port: Port, wire: Wire, breaker: Amps) -> Circuit {
  Circuit { device, is_motor: false, power_port, wire, breaker }
}

fn drive_base() -> Facts {
  Facts {
    name: "Drive base",
    grams: 31_450,
    height: 240,
    circuits: [
      motor("Front left drive", 1, :awg_12, 40),
      motor("Front right drive", 2, :awg_12, 40),
      motor("Rear left drive", 3, :awg_12, 40),
      motor("Rear right drive", 4, :awg_12, 40),
      electronics("Controller and radio", 20, :awg_18, 10),
    ],
  }
}

fn intake() -> Facts {
  Facts {
    name: "Roller intake",
    grams: 4820,
    height: 430,
    reach: Reach { front: 280 },
    mounts: [:front_left, :front, :front_right],
    circuits: [motor("Rollers", 5, :awg_14, 30), motor("Pivot", 6, :awg_14, 30)],
  }
}

fn shooter() -> Facts {
  Facts {
    name: "Shooter",
    grams: 8640,
    height: 860,
    mounts: [:center],
    circuits: [
      motor("Top flywheel", 7, :awg_12, 40),
      motor("Bottom flywheel", 8, :awg_12, 40),
      motor("Hood", 9, :awg_18, 20),
    ],
  }
}

fn climber() -> Facts {
  Facts {
    name: "Climber",
    grams: 6210,
    height: 1290,
    reach: Reach { rear: 190 },
    mounts: [:rear, :rear_right],
    circuits: [motor("Winch", 10, :awg_12, 40)],
    needs: ["air"],
  }
}

fn claw() -> Facts {
  Facts {
    name: "Claw arm",
    grams: 3975,
    height: 1020,
    reach: Reach { front: 240 },
    mounts: [:front],
    circuits: [motor("Shoulder", 5, :awg_14, 30)],
    needs: ["air"],
  }
}

fn hopper() -> Facts {
  Facts {
    name: "Hopper",
    grams: 2730,
    height: 620,
    reach: Reach { left: 130 },
    mounts: [:left, :rear_left],
    circuits: [motor("Agitator", 12, :awg_18, 20)],
  }
}

fn mast() -> Facts {
  Facts {
    name: "Camera mast",
    grams: 890,
    height: 1150,
    mounts: [:right],
    circuits: [electronics("Camera", 12, :awg_22, 5)],
  }
}

fn air_supply() -> Facts {
  Facts {
    name: "Air supply",
    grams: 2380,
    height: 360,
    circuits: [motor("Compressor", 16, :awg_18, 20)],
  }
}
