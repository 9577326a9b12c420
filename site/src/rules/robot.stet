// The whole form, and what can be looked up in it. Only this module's parts can change it, except
// for the team's details.
import format { Flat }
import json { Json }
import ./rulebook { Rulebook }
import ./section {
  Facts, Millimeters, Mount, Pairing, Port, Section, after_revising, are_namesakes, with_time,
}
import ./setup { Letter, Setup }
import ./signoff { Signoff, after_assigning, after_change, after_signing, time_after }

part robot/edits, robot/adopting, robot/reverting

// Every form's base has this id, so that forms which were begun apart can still be merged.
pub const base_id = "base"

pub data Team { number: Text = "", name: Text = "", robot_name: Text = "" }

// What the base offers to everything else. It's filled in as part of the base's section.
pub data Frame {
  length: Millimeters? = none,
  width: Millimeters? = none,
  mounts: List<Mount> = [],
  ports: Port = 20,
}

pub type Robot {
  pub team: Team,
  pub readonly rulebook: Rulebook,
  pub readonly signoff: Signoff = Signoff {},
  pub readonly frame: Frame,
  pub readonly sections: List<Section>,

  // When each section that's gone was removed, by its id, so that a merge can pass that on.
  pub readonly removals: Map<Text, Moment> = Map(),
}
  claim @sections.size > 0 and @sections[0].id == base_id and @sections[0].role == :base
  // No two sections have the same id or the same letter, and there's only one base.
  // allow(slow-guard): A robot has a dozen sections or so.
  claim every later in 0..@sections.size {
    every earlier in 0..later { are_distinct(@sections[earlier], @sections[later]) }
  }
  claim every section in @sections { not @removals.has(section.id) }

pub Robot is Json

pub fn are_distinct(a: Section, b: Section) -> Bool {
  a.id != b.id and (a.role != b.role or a.role == :shared)
}

pub fn Robot.new() -> Robot {
  Robot.on_base(Frame { mounts: Mount.all }, Section { id: base_id, role: :base })
}

pub fn Robot.on_base(frame: Frame, base: Section, signoff: Signoff = Signoff {}) -> Robot {
  require base.id == base_id and base.role == :base

  Robot { team: Team {}, rulebook: Rulebook {}, signoff, frame, sections: [base] }
}

pub fn Robot.section(self, id: Str) -> read Section? {
  claim if result is some(found) {
    found.id == id and @sections.has(found)
  } else {
    @sections.all(it => it.id != id)
  }

  @sections.first_where(it => it.id == id)
}

// The attachments, in the order of their letters.
pub fn Robot.attachments(self) -> List<Section> {
  claim every section: Section {
    result.has(section) == (@sections.has(section) and section.role is :attachment(_))
  }

  Letter.all.flat_map(letter => @sections.filter(it => it.role == :attachment(letter)))
}

// Those of these ids that no attachment here has, once each. A merged section may name one.
pub fn Robot.missing_attachments(self, ids: [Text]) -> List<Text> {
  var seen = Set.of(@attachments().map(it => it.id)), missing = List<Text>()
  for id in ids {
    if seen.add(id) { missing.push(id) }
  }

  missing
}

pub fn Robot.shared_parts(self) -> List<Section> { @sections.filter(it => it.role == :shared) }

pub fn Robot.namesakes(self, part: Section) -> List<Section> {
  @sections.filter(other => are_namesakes(part, other))
}

// Every section, in the order that the page lists them.
pub fn Robot.in_order(self) -> List<Section> {
  claim is_permutation(result, @sections)

  [@sections[0]] + @attachments() + @shared_parts()
}

pub fn Robot.students(self) -> List<Text> {
  var names = List<Text>()
  for owner in @sections.map(it => it.owner()) + [@signoff.owner] {
    if not owner.is_blank() and not names.has(owner) { names.push(owner) }
  }

  names.sorted()
}

pub fn Robot.has_attachment(self, letter: Letter) -> Bool {
  @sections.any(it => it.role == :attachment(letter))
}

pub fn Robot.free_letter(self) -> Letter? {
  claim (result is none) == every letter: Letter { @has_attachment(letter) }
  claim if result is some(letter) { not @has_attachment(letter) }

  for letter in Letter.all {
    if not @has_attachment(letter) { return letter }
  }

  none
}

// The setup that has every attachment.
pub fn Robot.everything(self) -> Setup {
  claim every letter: Letter { result.has(letter) == @has_attachment(letter) }

  Setup.of(Letter.all.filter(letter => @has_attachment(letter)))
}

// Whether the team, the rulebook and the frame are all as they were.
pub spec fn Robot.differs_only_in_sections(self, before: Robot) -> Bool {
  @team == before.team and @has_rulebook_of(before) and @frame == before.frame
}

// Whether two forms have the same limits, with the same student, signature and time.
pub spec fn Robot.has_rulebook_of(self, other: Robot) -> Bool {
  @rulebook == other.rulebook and @signoff == other.signoff
}

pub fn Robot.has_room_for(self, section: Section) -> Bool {
  @sections.all(other => are_distinct(other, section))
}

fn Robot.position_of(self, id: Str) -> Size? { @sections.find_where(it => it.id == id) }
