// What a student can do to the form. Each edit is given the time, and records it.
part of robot

// Returns false, and does nothing, if the section's id or its letter is taken.
pub fn Robot.add(edit self, section: Section) -> ignorable Bool {
  claim result == (old @sections).all(other => are_distinct(other, section))
  claim @sections == if result { old @sections + [section] } else { old @sections }
  claim every id: Text {
    id == section.id or @removals.get(id) == (old @removals).get(id)
  }

  claim @differs_only_in_sections(old self)

  if not @has_room_for(section) { return false }
  @removals.swap_remove(section.id)
  @sections.push(section)
  true
}

// Removes any section but the base, and takes it off every list that names it.
// A teammate's removal keeps the time that they made it at, so passing it on doesn't make it newer.
pub fn Robot.remove(edit self, id: Str, now: Moment, made_at: Moment? = none) {
  spec is_removable = id != base_id and (old @sections).any(it => it.id == id)
  claim @sections
    == if is_removable {
      (old @sections).filter(it => it.id != id).map(it => without_mention(it, id, now))
    } else {
      old @sections
    }

  claim every other: Text {
    @removals.get(other)
      == if is_removable and other == id and (old self).section(id) is some(removed) {
        removed.time_of_change(made_at else now)
      } else {
        (old @removals).get(other)
      }
  }

  claim @differs_only_in_sections(old self)

  at = @position_of(id) else return
  if at == 0 { return }
  @removals[id] = @sections.remove(at).time_of_change(made_at else now)
  spec kept = @sections
  prove kept == (old @sections).filter(it => it.id != id)
  for i in 0..@sections.size {
    invariant every j, before in kept {
      @sections[j] == if j < i { without_mention(before, id, now) } else { before }
    }

    if @sections[i].facts.names(id) {
      @sections[i].facts.forget(id)
      @sections[i].signoff.value.mark_changed(now)
    }
  }
}

pub spec fn without_mention(section: Section, id: Str, now: Moment) -> Section {
  if not section.facts.names(id) { return section }
  facts = Facts {
    ..section.facts,
    needs: section.facts.needs.filter(it => it != id),
    pairing: pairing_without(section.facts.pairing, id),
  }

  after_revising(section, facts, now)
}

spec fn pairing_without(pairing: Pairing, id: Str) -> Pairing {
  Pairing {
    ..pairing,
    only_with: pairing.only_with.filter(it => it != id),
    never_with: pairing.never_with.filter(it => it != id),
  }
}

// Removes a shared part's namesakes, and makes each attachment that needed one need this part.
pub fn Robot.keep_only(edit self, id: Str, now: Moment) {
  for other in @namesakes(@section(id) else return) { @replace_part(other.id, id, now) }
}

fn Robot.replace_part(edit self, id: Str, kept_id: Str, now: Moment) {
  spec is_removable = id != base_id and id != kept_id and (old @sections).any(it => it.id == id)
  claim if is_removable { @section(id) is none and @removals.has(id) }
  claim if is_removable {
    every own in old @sections {
      own.id == id or @sections.any(it => is_handed_over(it, own, id, kept_id))
    }
  }

  claim @differs_only_in_sections(old self)

  for i in 0..@sections.size {
    invariant every j, own in old @sections {
      if j < i and own.facts.needs.has(id) {
        has_gained(@sections[j], own, kept_id)
      } else {
        @sections[j] == own
      }
    }

    needs = @sections[i].facts.needs
    if needs.has(id) and not needs.has(kept_id) { @sections[i].facts.needs.push(kept_id) }
  }

  // This takes the signature off each of those.
  spec gained = @sections
  @remove(id, now)
  prove every section in gained {
    every need: Text {
      without_mention(section, id, now).facts.needs.has(need)
        == (section.facts.needs.has(need) and need != id)
    }
  }

  prove if is_removable {
    every j, own in old @sections {
      own.id == id
        or (@sections.has(without_mention(gained[j], id, now))
          and is_handed_over(without_mention(gained[j], id, now), own, id, kept_id))
    }
  }
}

spec fn has_gained(section: Section, own: Section, id: Str) -> Bool {
  section == Section { ..own, facts: Facts { ..own.facts, needs: section.facts.needs } }
    and section.facts.needs.has(id)
    and every need: Text {
      section.facts.needs.has(need) == (need == id or own.facts.needs.has(need))
    }
}

// A section that needed the one part needs the other instead, and is unsigned. One that didn't name
// it is as it was. Only a file that was edited by hand can have the part in a pairing rule.
spec fn is_handed_over(section: Section, own: Section, id: Str, kept_id: Str) -> Bool {
  if not own.facts.names(id) { return section == own }
  pairing = pairing_without(own.facts.pairing, id)
  facts = Facts { ..own.facts, needs: section.facts.needs, pairing }
  section == Section { ..own, facts, signoff: section.signoff }
    and section.owner() == own.owner()
    and not section.is_signed()
    and every need: Text {
      facts.needs.has(need)
        == ((need == kept_id and own.facts.needs.has(id))
          or (need != id and own.facts.needs.has(need)))
    }
}

pub fn Robot.describe(edit self, id: Str, facts: Facts, now: Moment) {
  // The facts are written in that section, which loses its signature, and nothing else changes.
  claim @sections.size == old @sections.size
  claim every i, before in old @sections {
    @sections[i]
      == if before.id == id and before.facts != facts {
        after_revising(before, facts, now)
      } else {
        before
      }
  }

  claim @removals == old @removals and @differs_only_in_sections(old self)

  at = @position_of(id) else return
  if @sections[at].facts == facts { return }
  @sections[at].facts = facts
  @sections[at].signoff.value.mark_changed(now)
}

// Changes some of a section's facts, and keeps the rest.
pub fn Robot.revise(edit self, id: Str, now: Moment, change: fn(edit Facts)) {
  var facts = copy (@section(id)?.facts else return)
  change(edit facts)
  @describe(id, facts, now)
}

pub fn Robot.set_frame(edit self, frame: Frame, now: Moment) {
  claim @frame == frame
  claim @sections.size == old @sections.size
  claim every i, before in old @sections {
    @sections[i]
      == if before.id == base_id and frame != old @frame {
        after_revising(before, before.facts, now)
      } else {
        before
      }
  }

  claim @team == old @team and @has_rulebook_of(old self)

  if @frame == frame { return }
  @frame = frame
  @sections[0].signoff.value.mark_changed(now)
}

pub fn Robot.assign(edit self, id: Str, owner: Str, now: Moment) {
  claim @sections.size == old @sections.size
  claim every i, before in old @sections {
    signoff = Flat(after_assigning(before.signoff.value, owner, now))
    @sections[i] == if before.id == id { Section { ..before, signoff } } else { before }
  }

  claim @differs_only_in_sections(old self)

  at = @position_of(id) else return
  @sections[at].signoff.value.assign(owner, now)
}

pub fn Robot.set_signed(edit self, id: Str, is_signed: Bool, now: Moment) {
  claim @sections.size == old @sections.size
  claim every i, before in old @sections {
    signoff = Flat(after_signing(before.signoff.value, is_signed, now))
    @sections[i] == if before.id == id { Section { ..before, signoff } } else { before }
  }

  claim @differs_only_in_sections(old self)

  at = @position_of(id) else return
  @sections[at].signoff.value.set_signed(is_signed, now)
}

pub fn Robot.set_rulebook(edit self, rulebook: Rulebook, now: Moment) {
  claim self
    == if rulebook != old @rulebook {
      Robot { ..old self, rulebook, signoff: after_change(old @signoff, now) }
    } else {
      old self
    }

  if @rulebook == rulebook { return }
  @rulebook = rulebook
  @signoff.mark_changed(now)
}

pub fn Robot.assign_rulebook(edit self, owner: Str, now: Moment) {
  claim self == Robot { ..old self, signoff: after_assigning(old @signoff, owner, now) }

  @signoff.assign(owner, now)
}

pub fn Robot.set_rulebook_signed(edit self, is_signed: Bool, now: Moment) {
  claim self == Robot { ..old self, signoff: after_signing(old @signoff, is_signed, now) }

  @signoff.set_signed(is_signed, now)
}
