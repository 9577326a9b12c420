// Undo and Redo, once the team file has been downloaded.
part of robot

// Goes back to another version of the form, when teammates may already have this one. To them
// that's a new change, so whatever it alters, brings back or drops is timed as one. But if one of
// the two replaced the other whole, the only removals are those that the version has.
pub fn Robot.revert_to(edit self, version: Robot, now: Moment, is_replacement: Bool = false) {
  // But for the times, the form is just as that version had it.
  claim @team == version.team and @frame == version.frame and @rulebook == version.rulebook
  claim @signoff == Signoff { ..version.signoff, changed_at: @signoff.changed_at }
  claim @sections.size == version.sections.size
  claim every i, section in version.sections {
    @sections[i] == with_time(section, @sections[i].changed_at())
  }

  // A section that stays as it is doesn't get ahead of a teammate's work on it.
  claim every section in version.sections {
    if (old @sections).has(section) and old @frame == version.frame { @sections.has(section) }
  }

  claim if (old self).has_rulebook_of(version) { @has_rulebook_of(version) }

  // Anything else is timed as a change, and a section that's dropped as a removal.
  claim @has_rulebook_of(old self)
    or @signoff.changed_at == time_after(old @signoff.changed_at, now)
  claim every section in @sections {
    if (old @removals).get(section.id) is some(removed_at) {
      section.changed_at() == time_after(removed_at, now)
    } else if (old self).section(section.id) is some(own) {
      section.changed_at() == own.time_of_change(now)
        or (section == own and (own.id != base_id or @frame == old @frame))
    }
  }

  claim every own in old @sections {
    if @removals.get(own.id) is some(time) { time == own.time_of_change(now) }
  }

  claim if not is_replacement {
    every own in old @sections { @section(own.id) is not none or @removals.has(own.id) }
  }

  claim if is_replacement {
    every id: Text { @removals.has(id) == version.removals.has(id) }
  }

  sent = copy self
  self = version
  @signoff.changed_at = sent.signoff.changed_at
  if @rulebook != sent.rulebook or @signoff != sent.signoff {
    @signoff.changed_at = time_after(sent.signoff.changed_at, now)
  }

  if not is_replacement { @hear_of(sent.removals) }
  for own in sent.sections {
    if version.removals.has(own.id) or (not is_replacement and version.section(own.id) is none) {
      @removals[own.id] = own.time_of_change(now)
    }
  }

  // Whatever the version lacks is now on record as removed.
  prove is_replacement
    or every own in sent.sections { version.section(own.id) is not none or @removals.has(own.id) }

  for edit section in @sections {
    if sent.removals.get(section.id) is some(removed_at) {
      section.signoff.value.changed_at = time_after(removed_at, now)
    } else if sent.section(section.id) is some(own) {
      section.signoff.value.changed_at = own.changed_at()
      if section != own or (own.id == base_id and sent.frame != version.frame) {
        section.signoff.value.changed_at = own.time_of_change(now)
      }
    }
  }
}
