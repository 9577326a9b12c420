// How far along each section is.
import ./inspection { gaps }
import ./robot { Robot }
import ./section { Section }

pub table Progress | label: Str        | tone: Literal {
  unassigned       | "Needs a student" | "muted"
  unfinished       | "Has blanks"      | "warning"
  unsigned         | "Ready to sign"   | "primary"
  signed           | "Signed"          | "success"
}

pub fn progress_of(robot: Robot, section: Section) -> Progress {
  if section.owner.is_blank() { return :unassigned }
  if not gaps(robot, section).is_empty() { return :unfinished }
  if section.is_signed { :signed } else { :unsigned }
}

// The packet is a draft for as long as there are any of these.
pub fn outstanding(robot: Robot) -> List<Section> {
  robot.in_order().filter(section => progress_of(robot, section) != :signed)
}
