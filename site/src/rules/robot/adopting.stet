// What a form can take from a teammate's. The merge decides which of these to do, and when.
part of robot

// Takes a section from a teammate's form, whose frame comes along if the section is the base. An
// attachment keeps the letter that it has here, and a new one gets another if its own is taken.
// Returns false if there's none left.
pub fn Robot.adopt(edit self, section: Section, their_frame: Frame) -> Bool {
  // No other section is lost or changed, and a signature comes with the facts that it was under.
  claim every i, own in old @sections { own.id == section.id or @sections.get(i) == own }
  claim if result { @has_copy_of(section) }
  claim @frame == if section.id == base_id { their_frame } else { old @frame }
  claim @team == old @team and @has_rulebook_of(old self)

  claim every id: Text {
    id == section.id or @removals.get(id) == (old @removals).get(id)
  }

  // Nothing else is added, and no letter changes that doesn't have to.
  spec is_new = (old @sections).all(own => own.id != section.id)
  spec fits = (old @sections).all(own => are_distinct(own, section))
  claim @sections.size == old @sections.size + if result and is_new { 1 } else { 0 }
  claim every i, own in old @sections {
    @sections[i].id == own.id and @sections[i].role == own.role
  }

  claim if fits { @sections == old @sections + [section] }
  claim if result and is_new and not fits { @sections[old @sections.size].role is :attachment(_) }

  // It's only turned away when all eight letters are taken.
  claim result
    == (not is_new or fits or any letter: Letter { not (old self).has_attachment(letter) })

  if @position_of(section.id) is some(at) {
    @sections[at] = Section { ..section, role: @sections[at].role }
    if at == 0 { @frame = their_frame }
    return true
  }

  if @add(section) { return true }
  letter = @free_letter() else return false
  @add(Section { ..section, role: :attachment(letter) })
}

// Whether the form has this section as it was written, with its student, its signature and its
// time. Only the letter may differ.
pub spec fn Robot.has_copy_of(self, section: Section) -> Bool {
  @sections.any(it => it == Section { ..section, role: it.role })
}

// Takes a teammate's limits, together with the signature that's under them, if there is one.
pub fn Robot.adopt_rulebook(edit self, theirs: Robot) {
  @rulebook = theirs.rulebook
  @signoff = theirs.signoff
}

// Whether a removal is of a section that this form lacks, and is later than any that it knows of.
pub fn Robot.is_news(self, id: Str, removed_at: Moment) -> Bool {
  @section(id) is none and (@removals.get(id) is not some(known) or known < removed_at)
}

// Remembers another form's removals of the sections that this one lacks, so as to pass them on.
pub fn Robot.hear_of(edit self, removals: Map<Text, Moment>) {
  claim @sections == old @sections and @differs_only_in_sections(old self)
  claim every id: Text {
    @removals.get(id)
      == if removals.get(id) is some(time) and (old self).is_news(id, time) {
        time
      } else {
        (old @removals).get(id)
      }
  }

  for id, removed_at in removals {
    if @is_news(id, removed_at) { @removals[id] = removed_at }
  }
}

// Sets each section's time, and nothing else. That isn't a change to it, so it keeps its signature.
pub fn Robot.retime(edit self, time_of: fn(Section) -> Moment?) {
  claim @sections.size == old @sections.size
  claim every i, own in old @sections { @sections[i] == with_time(own, time_of(own)) }
  claim @removals == old @removals and @differs_only_in_sections(old self)

  for edit own in @sections { own.signoff.value.changed_at = time_of(own) }
}
