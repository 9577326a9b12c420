// The terms in which merge.stet's claims say what a merge does. None of this runs on the page.
import ../robot { Robot }
import ../section { Section, with_lists_of, with_time }
import ../setup { Letter }
import ../signoff { is_later }
import ./offers { Item, is_later_match }

pub spec fn is_dropped(mine: Robot, theirs: Robot, ticked: [Item], id: Text) -> Bool {
  ticked.has(:removal(id)) and theirs.removals.has(id) and mine.sections.any(it => it.id == id)
}

pub spec fn caught_up(own: Section, mine: Robot, theirs: Robot) -> Section {
  if is_later_match(mine, theirs, :section(own.id)) and theirs.section(own.id) is some(section) {
    with_time(own, section.changed_at())
  } else {
    own
  }
}

// A section is untouched, unless it named one that's dropped. Then it loses just those entries and
// its signature, as it does at Remove.
pub spec fn is_left_alone(
  kept: Section,
  own: Section,
  mine: Robot,
  theirs: Robot,
  ticked: [Item],
) -> Bool {
  facts = with_lists_of(own.facts, kept.facts)
  kept == Section { ..own, facts, signoff: kept.signoff }
    and kept.owner() == own.owner()
    and (every id: Text {
      stays = not is_dropped(mine, theirs, ticked, id)
      facts.needs.has(id) == (stays and own.facts.needs.has(id))
        and facts.pairing.only_with.has(id) == (stays and own.facts.pairing.only_with.has(id))
        and facts.pairing.never_with.has(id) == (stays and own.facts.pairing.never_with.has(id))
    })
    and if (any id: Text { own.facts.names(id) and is_dropped(mine, theirs, ticked, id) }) {
      not kept.is_signed() and not is_later(own.changed_at(), kept.changed_at())
    } else {
      kept == own
    }
}

pub spec fn drops_only_ticked(merged: Robot, mine: Robot, theirs: Robot, ticked: [Item]) -> Bool {
  (every own in mine.sections {
    is_dropped(mine, theirs, ticked, own.id)
      or merged.sections.any(kept => is_left_alone(kept, own, mine, theirs, ticked))
  })
    and every kept in merged.sections {
      mine.sections.any(own => own.id == kept.id) and not is_dropped(mine, theirs, ticked, kept.id)
    }
}

// The form goes on to tell of each of their removals, unless it still has the section.
pub spec fn passes_on_removals(merged: Robot, theirs: Robot) -> Bool {
  every id, made_at in theirs.removals {
    merged.section(id) is not none or (merged.removals.get(id) is some(time) and time >= made_at)
  }
}

pub spec fn keeps_or_takes(merged: Robot, mine: Robot, theirs: Robot, ticked: [Item]) -> Bool {
  merged.sections.size >= mine.sections.size and every i, own in mine.sections {
    merged.sections[i]
      == if ticked.has(:section(own.id)) and theirs.section(own.id) is some(section) {
        Section { ..section, role: own.role }
      } else {
        own
      }
  }
}

pub spec fn adds_only_ticked(merged: Robot, mine: Robot, theirs: Robot, ticked: [Item]) -> Bool {
  every i in mine.sections.size..merged.sections.size {
    is_ticked_copy(merged.sections[i], theirs, ticked)
  }
}

pub spec fn is_ticked_copy(added: Section, theirs: Robot, ticked: [Item]) -> Bool {
  ticked.has(:section(added.id)) and any section in theirs.sections {
    added == Section { ..section, role: added.role }
      and (added.role == :shared) == (section.role == :shared)
  }
}

pub spec fn takes_or_names(merged: Robot, theirs: Robot, ticked: [Item], left_out: [Text]) -> Bool {
  every section in theirs.sections {
    if ticked.has(:section(section.id)) and not merged.has_copy_of(section) {
      section.role is :attachment(_)
        and left_out.has(section.title())
        and every letter: Letter { merged.has_attachment(letter) }
    }
  }
}

pub spec fn names_only_missing(
  merged: Robot,
  theirs: Robot,
  ticked: [Item],
  left_out: [Text],
) -> Bool {
  every title in left_out {
    any section in theirs.sections {
      section.title() == title
        and ticked.has(:section(section.id))
        and section.role is :attachment(_)
        and merged.sections.all(it => it.id != section.id)
        and every letter: Letter { merged.has_attachment(letter) }
    }
  }
}
