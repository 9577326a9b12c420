// A removal takes its section out of every list. If that section is there after a merge, its
// entries are put back, so that no setup goes without a shared part or a pairing rule. Here `mine`
// and `theirs` are the two forms before the merge, and `taken` is what the ticks made of them.
import ../robot { Robot }
import ../section { Entry, Facts, Section, with_lists_of }
import ../signoff { is_later, time_after }

// The time of a change to a section that has none in either form, as the sample's haven't. It's
// later than those, and earlier than anything that a student does.
const first_time = Moment.epoch()

pub fn give_entries_back(edit merged: Robot, mine: Robot, theirs: Robot) {
  claim has_entries_back(merged, old merged, mine, theirs)

  taken = copy merged
  for at, section in taken.sections {
    invariant every i, own in taken.sections {
      if i < at {
        is_mended(merged.sections[i], own, taken, mine, theirs)
      } else {
        merged.sections[i] == own
      }
    }

    facts = with_entries(section.facts, entries_to_give_back(section, taken, mine, theirs))
    merged.describe(section.id, facts, just_after_both(mine, theirs, section.id))
  }
}

pub fn entries_to_give_back(
  section: Section,
  taken: Robot,
  mine: Robot,
  theirs: Robot,
) -> List<Entry> {
  claim every entry: Entry {
    result.has(entry)
      == (is_owed(section.id, entry, taken, mine, theirs) and not section.facts.has(entry))
  }

  held = held_entries(mine, theirs, section.id) + held_entries(theirs, mine, section.id)
  held.filter(it => taken.section(it.id) is not none and not section.facts.has(it))
}

// The entries in one form's copy of a section, for what that form has and the other has removed.
fn held_entries(holder: Robot, remover: Robot, id: Str) -> List<Entry> {
  claim every entry: Entry { result.has(entry) == is_held(id, entry, holder, remover) }

  section = holder.section(id) else return []
  section.facts.entries()
    .filter(it => remover.removals.has(it.id) and holder.section(it.id) is not none)
}

fn with_entries(facts: Facts, entries: [Entry]) -> Facts {
  claim result == with_lists_of(facts, result)
  claim every entry: Entry {
    result.has(entry) == (facts.has(entry) or entries.has(entry))
  }

  claim if entries.is_empty() { result == facts }

  var filled = copy facts
  for entry in entries { filled.ids(entry.listing).push(entry.id) }
  filled
}

// The time of the merge would be later than this, and so would outrank what a teammate has entered
// in the section since the file was sent.
fn just_after_both(mine: Robot, theirs: Robot, id: Str) -> Moment {
  claim is_after_copy_in(mine, id, result) and is_after_copy_in(theirs, id, result)

  own: Moment? = mine.section(id)?.changed_at()
  other: Moment? = theirs.section(id)?.changed_at()
  time_after(if is_later(own, other) { own } else { other }, first_time)
}

// Whether a section has to have an entry after a merge. That's one for a section that's there then,
// which one form had removed, and which the other had and named in that entry.
pub spec fn is_owed(id: Str, entry: Entry, taken: Robot, mine: Robot, theirs: Robot) -> Bool {
  taken.section(entry.id) is not none
    and (is_held(id, entry, mine, theirs) or is_held(id, entry, theirs, mine))
}

spec fn is_held(id: Str, entry: Entry, holder: Robot, remover: Robot) -> Bool {
  remover.removals.has(entry.id)
    and holder.section(entry.id) is not none
    and holder.section(id) is some(section)
    and section.facts.has(entry)
}

pub spec fn has_entries_back(merged: Robot, taken: Robot, mine: Robot, theirs: Robot) -> Bool {
  differs_only_in_entries(merged, taken)
    and every i, own in taken.sections { is_mended(merged.sections[i], own, taken, mine, theirs) }
}

spec fn differs_only_in_entries(merged: Robot, taken: Robot) -> Bool {
  merged.team == taken.team
    and merged.has_rulebook_of(taken)
    and merged.frame == taken.frame
    and merged.removals == taken.removals
    and merged.sections.size == taken.sections.size
}

// A section is untouched, unless it lacks an entry that it's owed. Then it gains just those, loses
// its signature, and is later than both forms' copies.
spec fn is_mended(kept: Section, own: Section, taken: Robot, mine: Robot, theirs: Robot) -> Bool {
  facts = with_lists_of(own.facts, kept.facts)
  kept == Section { ..own, facts, signoff: kept.signoff }
    and kept.owner() == own.owner()
    and (every entry: Entry {
      kept.facts.has(entry) == (own.facts.has(entry) or is_owed(own.id, entry, taken, mine, theirs))
    })
    and if (any entry: Entry { kept.facts.has(entry) and not own.facts.has(entry) }) {
      not kept.is_signed()
        and not is_later(own.changed_at(), kept.changed_at())
        and kept.changed_at() is some(time)
        and is_after_copy_in(mine, own.id, time)
        and is_after_copy_in(theirs, own.id, time)
    } else {
      kept == own
    }
}

// Nothing can be later than the end of Stet's calendar.
spec fn is_after_copy_in(form: Robot, id: Str, time: Moment) -> Bool {
  form.section(id) is not some(own)
    or own.changed_at() is not some(last)
    or time > last
    or time == last + 1ms
}
