// How far along each section is, and whether the packet is still a draft.
import ./inspection { gaps }
import ./legality { is_filled_in, is_shut_out }
import ./pairing { shut_out }
import ./robot { Robot }
import ./section { Section, are_namesakes }
import ./signoff { Progress }

// A student has signed the section, and it has no blank. A signature isn't enough, since a signed
// attachment can be merged without the shared part that it needs.
pub spec fn is_signed_off(robot: Robot, section: Section) -> Bool {
  section.is_signed() and not section.owner().is_blank() and is_filled_in(robot, section)
}

pub fn progress_of(robot: Robot, section: Section) -> Progress {
  claim (result == :signed) == is_signed_off(robot, section)
  claim (result == :unassigned) == section.owner().is_blank()
  claim (result is :unsigned | :signed)
    == (not section.owner().is_blank() and is_filled_in(robot, section))

  so_far = section.signoff.value.progress()
  if so_far == :unassigned or gaps(robot, section).is_empty() { so_far } else { :unfinished }
}

pub spec fn is_rulebook_signed(robot: Robot) -> Bool {
  robot.signoff.is_signed and not robot.signoff.owner.is_blank()
}

// The packet is a draft for as long as there are any of these.
pub fn outstanding(robot: Robot) -> List<Section> {
  claim is_permutation(result, robot.sections.filter(section => not is_signed_off(robot, section)))

  robot.in_order().filter(section => progress_of(robot, section) != :signed)
}

// The first of each group of shared parts that have one name.
pub fn doubled_parts(robot: Robot) -> List<Section> {
  claim result.is_empty() == has_no_namesakes(robot)

  var found = List<Section>()
  for part in robot.sections {
    is_found = found.any(it => are_namesakes(it, part))
    if not is_found and not robot.namesakes(part).is_empty() { found.push(part) }
  }

  found
}

spec fn has_no_namesakes(robot: Robot) -> Bool {
  every a in robot.sections {
    every b in robot.sections { not are_namesakes(a, b) }
  }
}

pub fn is_draft(robot: Robot) -> Bool {
  claim result
    == not (robot.sections.all(it => is_signed_off(robot, it))
      and is_rulebook_signed(robot)
      and has_no_namesakes(robot)
      and robot.sections.all(it => not is_shut_out(robot, it)))

  not outstanding(robot).is_empty()
    or robot.signoff.progress() != :signed
    or not doubled_parts(robot).is_empty()
    or not shut_out(robot).is_empty()
}
