// Puts the inspection's findings into sentences.
import locale
import ./rules/cards { Card }
import ./rules/inspection { Gap, Problem }
import ./rules/pairing { Rule }
import ./rules/robot { Robot, Team }
import ./rules/rulebook { Measure }
import ./rules/section { Section }
import ./rules/setup { Setup, base_only }
import ./rules/survey { Survey }
import ./rules/weighing { WeightChange }

pub const fixed_rules: List<Text> = [
  "A setup is legal only if it passes every check as a whole.",
  "No two pieces share a mount, and no two circuits share a power port.",
  "A piece uses only the mounts and the ports that the base has.",
  "A shared part is counted once, however many attachments need it.",
  "A piece with a blank in its section is in no legal setup.",
]

pub table meaning(measure: Measure) -> Str {
  :weight      => "The base, its attachments and their shared parts"
  :length      => "Front to rear, with everything extended"
  :width       => "Side to side, with everything extended"
  :height      => "From the floor to the highest point"
  :reach       => "Past the frame, on any one side"
  :motors      => "Every motor on the robot"
  :breakers    => "All of the breakers' ratings, added up"
  :attachments => "On the robot at one time"
}

pub fn tally(results: Survey) -> Text {
  legal = results.legal.size.with_noun("legal setup", "legal setups")
  "{legal} out of {results.total()}{if results.permits_all() { "" } else { " permitted" }}"
}

// Makes "setup" into "permitted setup", if there are any that aren't.
pub fn permitted(results: Survey, noun: Str) -> Text {
  if results.permits_all() { noun } else { "permitted {noun}" }
}

// An amount as a reader sees it, such as "51,410 g" or "12".
pub spec fn with_unit(measure: Measure, amount: Int) -> [u8] {
  decimal_with_commas(amount) + match measure {
    :weight => " g"
    :length | :width | :height | :reach => " mm"
    :breakers => " A"
    :motors | :attachments => ""
  }
}

pub fn quantity(measure: Measure, amount: Int) -> Text {
  claim result == with_unit(measure, amount)

  if measure.unit.is_empty() {
    amount.with_commas()
  } else {
    "{amount.with_commas()} {measure.unit}"
  }
}

pub fn weight_of(piece: Section) -> Text {
  if piece.facts.grams is some(grams) { quantity(:weight, grams) } else { "Not weighed" }
}

// The second line of a switch on the bench, such as "+8,590 g, too heavy".
pub fn weight_line(change: WeightChange?) -> Text {
  claim if change is some(it) {
    result
      == (if it.is_added { "+".bytes } else { "−".bytes })
        + with_unit(:weight, it.grams)
        + (if it.is_too_heavy { ", too heavy".bytes } else { "".bytes })
  } else {
    result == "Not weighed"
  }

  known = change else return "Not weighed"
  figure = "{if known.is_added { "+" } else { "−" }}{quantity(:weight, known.grams)}"
  if known.is_too_heavy { "{figure}, too heavy" } else { figure }
}

// Says whose robot it is, as in "Magpie · Team 4217 Torque Wrens".
pub fn byline(team: Team) -> Text {
  number = if team.number.is_blank() { "" } else { "Team {team.number.trim()}" }
  parts: List<Text> = [team.robot_name.trim(), "{number} {team.name.trim()}".trim()]
  named = parts.filter(part => not part.is_empty())
  if named.is_empty() { "Your team's robot" } else { named.join(" · ") }
}

pub fn setup_name(robot: Robot, setup: Setup) -> Text {
  if setup == base_only { return "The base alone" }
  chosen = robot.attachments().filter(it => it.letter() is some(letter) and setup.has(letter))
  chosen.map(section => section.title()).join(" + ")
}

pub fn card_title(robot: Robot, card: Card) -> Text {
  match card {
    :single(setup) => setup_name(robot, setup)
    :too_many(failures) => "{failures.size} combinations with too many attachments"
  }
}

pub fn pairing_rule(robot: Robot, rule: Rule) -> Text {
  ids = rule.others()
  var others = robot.attachments().filter(it => ids.has(it.id)).map(lettered)
  missing = robot.missing_attachments(ids).size
  how_many = match rule.section.facts.pairing.quorum {
    _ if others.size + missing == 1 => ""
    :all_of => "all of "
    :one_of => "at least one of "
  }

  if missing == 1 { others.push("a missing attachment") }
  if missing > 1 { others.push("{missing} missing attachments") }
  subject = lettered(rule.section)
  match rule.kind {
    :always_fitted => "{subject} is always fitted."
    :only_with => "{subject} goes only with {how_many}{locale.list(others)}."
    :never_with => "{subject} is never with {locale.list(others, list_type: :disjunction)}."
  }
}

pub fn shut_out(attachments: [Section]) -> Text {
  verb = if attachments.size == 1 { "is" } else { "are" }
  "{locale.list(attachments.map(lettered))} {verb} in no permitted setup."
}

// Two attachments may have one name, so this adds the letter, as in "Hopper (E)".
fn lettered(section: Section) -> Text {
  if section.letter() is some(letter) and not section.facts.name.is_blank() {
    "{section.title()} ({letter.label})"
  } else {
    section.title()
  }
}

// The check that a problem fails.
pub fn topic(problem: Problem) -> Text {
  match problem {
    :unfinished(_, _) => "Unfinished"
    :over(measure, _, _) => measure.label
    :absent_mount(_, _) | :mount_clash(_, _, _) => "Mount"
    :absent_port(_, _) | :port_used_twice(_, _) | :port_clash(_, _, _) => "Port"
    :thin_wire(_, _, _, _) => "Wire"
  }
}

pub fn explain(problem: Problem) -> Text {
  match problem {
    :unfinished(piece, gap) => "{piece.title()} {missing(piece, gap)}."
    :over(measure, amount, limit) => "{quantity(measure, amount)} is {quantity(measure, amount - limit)} over the limit of {quantity(measure, limit)}."
    :absent_mount(piece, mount) =>
      "{piece.title()} needs the {mount.label.lower_ascii()} mount, which the base doesn't have."
    :absent_port(piece, number) =>
      "{piece.title()} needs port {number}, which the base doesn't have."
    :thin_wire(piece, index, wire, breaker) => "{piece.title()} has a {breaker} A breaker on {circuit_name(piece, index)}, which is too large for {wire.label} wire."
    :port_used_twice(piece, number) => "{piece.title()} has more than one circuit on port {number}."
    :mount_clash(a, b, mount) =>
      "{a.title()} and {b.title()} both need the {mount.label.lower_ascii()} mount."
    :port_clash(a, b, number) => "{a.title()} and {b.title()} both need port {number}."
  }
}

fn missing(piece: Section, gap: Gap) -> Text {
  match gap {
    :frame_size => "needs its frame's length and width"
    :weight => "has no weight yet"
    :height => "has no height yet"
    :mount => "has no mounting point yet"
    :circuit(index) => "needs a port, a wire and a breaker for {circuit_name(piece, index)}"
    :shared_part => "needs a shared part that isn't in this form"
    :stray_need => "lists a shared part, which only an attachment can need"
  }
}

fn circuit_name(piece: Section, index: Size) -> Text {
  device = piece.facts.circuits[index].device.trim()
  if device.is_empty() { "circuit {index + 1}" } else { "“{device}”" }
}

expect byline(Team {}) == "Your team's robot"
expect byline(Team { name: "Owls" }) == "Owls"
expect byline(Team { number: "7", robot_name: "Hoot" }) == "Hoot · Team 7"
expect explain(:over(:motors, 13, 12)) == "13 is 1 over the limit of 12."

expect explain(:port_used_twice(Section { id: "x", role: :base }, 5))
  == "Base has more than one circuit on port 5."
