// The whole form, and the ways in which it can change.
import format { Flat }
import json { Json }
import ./rulebook { Rulebook }
import ./section {
  Facts, Millimeters, Mount, Pairing, Port, Section, after_revising, are_namesakes, with_time,
}
import ./setup { Letter, Setup }
import ./signoff { Signoff, after_assigning, after_change, after_signing, is_later, time_after }

// Every form's base has this id, so that forms which were begun apart can still be merged.
pub const base_id = "base"

pub data Team { number: Text = "", name: Text = "", robot_name: Text = "" }

// What the base offers to everything else. It's filled in as part of the base's section.
pub data Frame {
  length: Millimeters? = none,
  width: Millimeters? = none,
  mounts: List<Mount> = [],
  ports: Port = 20,
}

pub type Robot {
  pub team: Team,
  pub readonly rulebook: Rulebook,
  pub readonly signoff: Signoff = Signoff {},
  pub readonly frame: Frame,
  pub readonly sections: List<Section>,

  // When each section that's gone was removed, by its id, so that a merge can pass that on.
  pub readonly removals: Map<Text, Moment> = Map(),
}
  claim @sections.size > 0 and @sections[0].id == base_id and @sections[0].role == :base
  // No two sections have the same id or the same letter, and there's only one base.
  // allow(slow-guard): A robot has a dozen sections or so.
  claim every later in 0..@sections.size {
    every earlier in 0..later { are_distinct(@sections[earlier], @sections[later]) }
  }
  claim every section in @sections { not @removals.has(section.id) }

pub Robot is Json

pub fn are_distinct(a: Section, b: Section) -> Bool {
  a.id != b.id and (a.role != b.role or a.role == :shared)
}

pub fn Robot.new() -> Robot {
  Robot.on_base(Frame { mounts: Mount.all }, Section { id: base_id, role: :base })
}

pub fn Robot.on_base(frame: Frame, base: Section, signoff: Signoff = Signoff {}) -> Robot {
  require base.id == base_id and base.role == :base

  Robot { team: Team {}, rulebook: Rulebook {}, signoff, frame, sections: [base] }
}

pub fn Robot.section(self, id: Str) -> read Section? {
  claim if result is some(found) {
    found.id == id and @sections.has(found)
  } else {
    @sections.all(it => it.id != id)
  }

  @sections.first_where(it => it.id == id)
}

// The attachments, in the order of their letters.
pub fn Robot.attachments(self) -> List<Section> {
  claim every section: Section {
    result.has(section) == (@sections.has(section) and section.role is :attachment(_))
  }

  Letter.all.flat_map(letter => @sections.filter(it => it.role == :attachment(letter)))
}

// Those of these ids that no attachment here has, once each. A merged section may name one.
pub fn Robot.missing_attachments(self, ids: [Text]) -> List<Text> {
  var seen = Set.of(@attachments().map(it => it.id)), missing = List<Text>()
  for id in ids {
    if seen.add(id) { missing.push(id) }
  }

  missing
}

pub fn Robot.shared_parts(self) -> List<Section> { @sections.filter(it => it.role == :shared) }

pub fn Robot.namesakes(self, part: Section) -> List<Section> {
  @sections.filter(other => are_namesakes(part, other))
}

// Every section, in the order that the page lists them.
pub fn Robot.in_order(self) -> List<Section> {
  claim is_permutation(result, @sections)

  [@sections[0]] + @attachments() + @shared_parts()
}

pub fn Robot.students(self) -> List<Text> {
  var names = List<Text>()
  for owner in @sections.map(it => it.owner()) + [@signoff.owner] {
    if not owner.is_blank() and not names.has(owner) { names.push(owner) }
  }

  names.sorted()
}

pub fn Robot.has_attachment(self, letter: Letter) -> Bool {
  @sections.any(it => it.role == :attachment(letter))
}

pub fn Robot.free_letter(self) -> Letter? {
  claim (result is none) == every letter: Letter { @has_attachment(letter) }
  claim if result is some(letter) { not @has_attachment(letter) }

  for letter in Letter.all {
    if not @has_attachment(letter) { return letter }
  }

  none
}

// The setup that has every attachment.
pub fn Robot.everything(self) -> Setup {
  claim every letter: Letter { result.has(letter) == @has_attachment(letter) }

  Setup.of(Letter.all.filter(letter => @has_attachment(letter)))
}

// Whether the team, the rulebook and the frame are all as they were.
spec fn Robot.differs_only_in_sections(self, before: Robot) -> Bool {
  @team == before.team and @has_rulebook_of(before) and @frame == before.frame
}

// Whether two forms have the same limits, with the same student, signature and time.
pub spec fn Robot.has_rulebook_of(self, other: Robot) -> Bool {
  @rulebook == other.rulebook and @signoff == other.signoff
}

pub fn Robot.has_room_for(self, section: Section) -> Bool {
  @sections.all(other => are_distinct(other, section))
}

// Returns false, and does nothing, if the section's id or its letter is taken.
pub fn Robot.add(edit self, section: Section) -> ignorable Bool {
  claim result == (old @sections).all(other => are_distinct(other, section))
  claim @sections == if result { old @sections + [section] } else { old @sections }
  claim every id: Text {
    id == section.id or @removals.get(id) == (old @removals).get(id)
  }

  claim @differs_only_in_sections(old self)

  if not @has_room_for(section) { return false }
  @removals.swap_remove(section.id)
  @sections.push(section)
  true
}

// Removes any section but the base, and takes it off every list that names it.
// A teammate's removal keeps the time that they made it at, so passing it on doesn't make it newer.
pub fn Robot.remove(edit self, id: Str, now: Moment, made_at: Moment? = none) {
  spec is_removable = id != base_id and (old @sections).any(it => it.id == id)
  claim @sections
    == if is_removable {
      (old @sections).filter(it => it.id != id).map(it => without_mention(it, id, now))
    } else {
      old @sections
    }

  claim every other: Text {
    @removals.get(other)
      == if is_removable and other == id and (old self).section(id) is some(removed) {
        removed.time_of_change(made_at else now)
      } else {
        (old @removals).get(other)
      }
  }

  claim @differs_only_in_sections(old self)

  at = @position_of(id) else return
  if at == 0 { return }
  @removals[id] = @sections.remove(at).time_of_change(made_at else now)
  spec kept = @sections
  prove kept == (old @sections).filter(it => it.id != id)
  for i in 0..@sections.size {
    invariant every j, before in kept {
      @sections[j] == if j < i { without_mention(before, id, now) } else { before }
    }

    if @sections[i].facts.names(id) {
      @sections[i].facts.forget(id)
      @sections[i].signoff.value.mark_changed(now)
    }
  }
}

pub spec fn without_mention(section: Section, id: Str, now: Moment) -> Section {
  if not section.facts.names(id) { return section }
  facts = Facts {
    ..section.facts,
    needs: section.facts.needs.filter(it => it != id),
    pairing: pairing_without(section.facts.pairing, id),
  }

  after_revising(section, facts, now)
}

spec fn pairing_without(pairing: Pairing, id: Str) -> Pairing {
  Pairing {
    ..pairing,
    only_with: pairing.only_with.filter(it => it != id),
    never_with: pairing.never_with.filter(it => it != id),
  }
}

// Removes a shared part's namesakes, and makes each attachment that needed one need this part.
pub fn Robot.keep_only(edit self, id: Str, now: Moment) {
  for other in @namesakes(@section(id) else return) { @replace_part(other.id, id, now) }
}

fn Robot.replace_part(edit self, id: Str, kept_id: Str, now: Moment) {
  spec is_removable = id != base_id and id != kept_id and (old @sections).any(it => it.id == id)
  claim if is_removable { @section(id) is none and @removals.has(id) }
  claim if is_removable {
    every own in old @sections {
      own.id == id or @sections.any(it => is_handed_over(it, own, id, kept_id))
    }
  }

  claim @differs_only_in_sections(old self)

  for i in 0..@sections.size {
    invariant every j, own in old @sections {
      if j < i and own.facts.needs.has(id) {
        has_gained(@sections[j], own, kept_id)
      } else {
        @sections[j] == own
      }
    }

    needs = @sections[i].facts.needs
    if needs.has(id) and not needs.has(kept_id) { @sections[i].facts.needs.push(kept_id) }
  }

  // This takes the signature off each of those.
  spec gained = @sections
  @remove(id, now)
  prove every section in gained {
    every need: Text {
      without_mention(section, id, now).facts.needs.has(need)
        == (section.facts.needs.has(need) and need != id)
    }
  }

  prove if is_removable {
    every j, own in old @sections {
      own.id == id
        or (@sections.has(without_mention(gained[j], id, now))
          and is_handed_over(without_mention(gained[j], id, now), own, id, kept_id))
    }
  }
}

spec fn has_gained(section: Section, own: Section, id: Str) -> Bool {
  section == Section { ..own, facts: Facts { ..own.facts, needs: section.facts.needs } }
    and section.facts.needs.has(id)
    and every need: Text {
      section.facts.needs.has(need) == (need == id or own.facts.needs.has(need))
    }
}

// A section that needed the one part needs the other instead, and is unsigned. One that didn't name
// it is as it was. Only a file that was edited by hand can have the part in a pairing rule.
spec fn is_handed_over(section: Section, own: Section, id: Str, kept_id: Str) -> Bool {
  if not own.facts.names(id) { return section == own }
  pairing = pairing_without(own.facts.pairing, id)
  facts = Facts { ..own.facts, needs: section.facts.needs, pairing }
  section == Section { ..own, facts, signoff: section.signoff }
    and section.owner() == own.owner()
    and not section.is_signed()
    and every need: Text {
      facts.needs.has(need)
        == ((need == kept_id and own.facts.needs.has(id))
          or (need != id and own.facts.needs.has(need)))
    }
}

// Whether a removal is of a section that this form lacks, and is later than any that it knows of.
pub fn Robot.is_news(self, id: Str, removed_at: Moment) -> Bool {
  @section(id) is none and (@removals.get(id) is not some(known) or known < removed_at)
}

// Remembers another form's removals of the sections that this one lacks, so as to pass them on.
pub fn Robot.hear_of(edit self, removals: Map<Text, Moment>) {
  claim @sections == old @sections and @differs_only_in_sections(old self)
  claim every id: Text {
    @removals.get(id)
      == if removals.get(id) is some(time) and (old self).is_news(id, time) {
        time
      } else {
        (old @removals).get(id)
      }
  }

  for id, removed_at in removals {
    if @is_news(id, removed_at) { @removals[id] = removed_at }
  }
}

// Times each section that has changed since `before` as later than a teammate's copy of it, whose
// clock may be ahead. Otherwise their same file would be ticked to take the change back.
pub fn Robot.time_changes_after(edit self, theirs: Robot, before: [Section]) {
  claim @sections.size == old @sections.size
  claim every i, own in old @sections {
    @sections[i] == if before.has(own) { own } else { with_time(own, @sections[i].changed_at()) }
  }

  claim every i, own in old @sections { not is_later(own.changed_at(), @sections[i].changed_at()) }

  claim @removals == old @removals and @differs_only_in_sections(old self)

  for edit own in @sections {
    if not before.has(own)
        and own.changed_at() is some(time)
        and theirs.section(own.id) is some(other) {
      own.signoff.value.changed_at = other.time_of_change(time)
    }
  }
}

// Gives these sections the times that a teammate's copies of them have.
pub fn Robot.take_times(edit self, theirs: Robot, ids: [Text]) {
  claim @sections.size == old @sections.size
  claim every i, own in old @sections {
    @sections[i]
      == if ids.has(own.id) and theirs.section(own.id) is some(other) {
        with_time(own, other.changed_at())
      } else {
        own
      }
  }

  claim @removals == old @removals and @differs_only_in_sections(old self)

  for edit own in @sections {
    if ids.has(own.id) and theirs.section(own.id) is some(other) {
      own.signoff.value.changed_at = other.changed_at()
    }
  }
}

pub fn Robot.describe(edit self, id: Str, facts: Facts, now: Moment) {
  // The facts are written in that section, which loses its signature, and nothing else changes.
  claim @sections.size == old @sections.size
  claim every i, before in old @sections {
    @sections[i]
      == if before.id == id and before.facts != facts {
        after_revising(before, facts, now)
      } else {
        before
      }
  }

  claim @removals == old @removals and @differs_only_in_sections(old self)

  at = @position_of(id) else return
  if @sections[at].facts == facts { return }
  @sections[at].facts = facts
  @sections[at].signoff.value.mark_changed(now)
}

// Changes some of a section's facts, and keeps the rest.
pub fn Robot.revise(edit self, id: Str, now: Moment, change: fn(edit Facts)) {
  var facts = copy (@section(id)?.facts else return)
  change(edit facts)
  @describe(id, facts, now)
}

pub fn Robot.set_frame(edit self, frame: Frame, now: Moment) {
  claim @frame == frame
  claim @sections.size == old @sections.size
  claim every i, before in old @sections {
    @sections[i]
      == if before.id == base_id and frame != old @frame {
        after_revising(before, before.facts, now)
      } else {
        before
      }
  }

  claim @team == old @team and @has_rulebook_of(old self)

  if @frame == frame { return }
  @frame = frame
  @sections[0].signoff.value.mark_changed(now)
}

pub fn Robot.assign(edit self, id: Str, owner: Str, now: Moment) {
  claim @sections.size == old @sections.size
  claim every i, before in old @sections {
    signoff = Flat(after_assigning(before.signoff.value, owner, now))
    @sections[i] == if before.id == id { Section { ..before, signoff } } else { before }
  }

  claim @differs_only_in_sections(old self)

  at = @position_of(id) else return
  @sections[at].signoff.value.assign(owner, now)
}

pub fn Robot.set_signed(edit self, id: Str, is_signed: Bool, now: Moment) {
  claim @sections.size == old @sections.size
  claim every i, before in old @sections {
    signoff = Flat(after_signing(before.signoff.value, is_signed, now))
    @sections[i] == if before.id == id { Section { ..before, signoff } } else { before }
  }

  claim @differs_only_in_sections(old self)

  at = @position_of(id) else return
  @sections[at].signoff.value.set_signed(is_signed, now)
}

pub fn Robot.set_rulebook(edit self, rulebook: Rulebook, now: Moment) {
  claim self
    == if rulebook != old @rulebook {
      Robot { ..old self, rulebook, signoff: after_change(old @signoff, now) }
    } else {
      old self
    }

  if @rulebook == rulebook { return }
  @rulebook = rulebook
  @signoff.mark_changed(now)
}

pub fn Robot.assign_rulebook(edit self, owner: Str, now: Moment) {
  claim self == Robot { ..old self, signoff: after_assigning(old @signoff, owner, now) }

  @signoff.assign(owner, now)
}

pub fn Robot.set_rulebook_signed(edit self, is_signed: Bool, now: Moment) {
  claim self == Robot { ..old self, signoff: after_signing(old @signoff, is_signed, now) }

  @signoff.set_signed(is_signed, now)
}

// Takes a teammate's limits, together with the signature that's under them, if there is one.
pub fn Robot.adopt_rulebook(edit self, theirs: Robot) {
  @rulebook = theirs.rulebook
  @signoff = theirs.signoff
}

// Goes back to another version of the form, when teammates may already have this one. To them
// that's a new change, so each part that it alters, brings back or drops is timed as one. But if
// one of the two replaced the other whole, the only removals are those that the version has.
pub fn Robot.revert_to(edit self, version: Robot, now: Moment, is_replacement: Bool = false) {
  // But for the times, the form is just as that version had it.
  claim @team == version.team and @frame == version.frame and @rulebook == version.rulebook
  claim @signoff == Signoff { ..version.signoff, changed_at: @signoff.changed_at }
  claim @sections.size == version.sections.size
  claim every i, section in version.sections {
    @sections[i] == with_time(section, @sections[i].changed_at())
  }

  // A section that stays as it is doesn't get ahead of a teammate's work on it.
  claim every section in version.sections {
    if (old @sections).has(section) and old @frame == version.frame { @sections.has(section) }
  }

  claim if (old self).has_rulebook_of(version) { @has_rulebook_of(version) }

  // Anything else is timed as a change, and a section that's dropped as a removal.
  claim @has_rulebook_of(old self)
    or @signoff.changed_at == time_after(old @signoff.changed_at, now)
  claim every section in @sections {
    if (old @removals).get(section.id) is some(removed_at) {
      section.changed_at() == time_after(removed_at, now)
    } else if (old self).section(section.id) is some(own) {
      section.changed_at() == own.time_of_change(now)
        or (section == own and (own.id != base_id or @frame == old @frame))
    }
  }

  claim every own in old @sections {
    if @removals.get(own.id) is some(time) { time == own.time_of_change(now) }
  }

  claim if not is_replacement {
    every own in old @sections { @section(own.id) is not none or @removals.has(own.id) }
  }

  claim if is_replacement {
    every id: Text { @removals.has(id) == version.removals.has(id) }
  }

  sent = copy self
  self = version
  @signoff.changed_at = sent.signoff.changed_at
  if @rulebook != sent.rulebook or @signoff != sent.signoff {
    @signoff.changed_at = time_after(sent.signoff.changed_at, now)
  }

  if not is_replacement { @hear_of(sent.removals) }
  for own in sent.sections {
    if version.removals.has(own.id) or (not is_replacement and version.section(own.id) is none) {
      @removals[own.id] = own.time_of_change(now)
    }
  }

  for edit section in @sections {
    if sent.removals.get(section.id) is some(removed_at) {
      section.signoff.value.changed_at = time_after(removed_at, now)
    } else if sent.section(section.id) is some(own) {
      section.signoff.value.changed_at = own.changed_at()
      if section != own or (own.id == base_id and sent.frame != version.frame) {
        section.signoff.value.changed_at = own.time_of_change(now)
      }
    }
  }
}

// Takes a section from a teammate's form, whose frame comes along if the section is the base. An
// attachment keeps the letter that it has here, and a new one gets another if its own is taken.
// Returns false if there's none left.
pub fn Robot.adopt(edit self, section: Section, their_frame: Frame) -> Bool {
  // No other section is lost or changed, and a signature comes with the facts that it was under.
  claim every i, own in old @sections { own.id == section.id or @sections.get(i) == own }
  claim if result { @has_copy_of(section) }
  claim @frame == if section.id == base_id { their_frame } else { old @frame }
  claim @team == old @team and @has_rulebook_of(old self)

  claim every id: Text {
    id == section.id or @removals.get(id) == (old @removals).get(id)
  }

  // Nothing else is added, and no letter changes that doesn't have to.
  spec is_new = (old @sections).all(own => own.id != section.id)
  spec fits = (old @sections).all(own => are_distinct(own, section))
  claim @sections.size == old @sections.size + if result and is_new { 1 } else { 0 }
  claim every i, own in old @sections {
    @sections[i].id == own.id and @sections[i].role == own.role
  }

  claim if fits { @sections == old @sections + [section] }
  claim if result and is_new and not fits { @sections[old @sections.size].role is :attachment(_) }

  // It's only turned away when all eight letters are taken.
  claim result
    == (not is_new or fits or any letter: Letter { not (old self).has_attachment(letter) })

  if @position_of(section.id) is some(at) {
    @sections[at] = Section { ..section, role: @sections[at].role }
    if at == 0 { @frame = their_frame }
    return true
  }

  if @add(section) { return true }
  letter = @free_letter() else return false
  @add(Section { ..section, role: :attachment(letter) })
}

// Whether the form has this section as it was written, with its student, its signature and its
// time. Only the letter may differ.
pub spec fn Robot.has_copy_of(self, section: Section) -> Bool {
  @sections.any(it => it == Section { ..section, role: it.role })
}

fn Robot.position_of(self, id: Str) -> Size? { @sections.find_where(it => it.id == id) }
