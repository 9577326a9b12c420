// Carries out a merge: takes the items that are ticked from a teammate's copy of the form.
import ../robot { Robot, base_id, without_mention }
import ../section { Section, with_time }
import ../signoff { is_later }
import ./offers { Item, has_later_rulebook, is_later_match, later_sections }
import ./outcome {
  adds_only_ticked, caught_up, drops_only_ticked, is_dropped, is_left_alone, is_ticked_copy,
  keeps_or_takes, names_only_missing, passes_on_removals, takes_or_names,
}
import ./overruled { give_entries_back, has_entries_back }

// Takes these items from the teammate's copy. Returns the sections that there was no room for.
pub fn merge(edit mine: Robot, theirs: Robot, ticked: [Item], now: Moment) -> List<Text> {
  // The form is as take_ticked says, but for the entries that its sections get back.
  spec taken = as_ticked(old mine, theirs, ticked, now)
  claim has_entries_back(mine, taken, old mine, theirs)
  claim takes_or_names(taken, theirs, ticked, result)
  claim names_only_missing(taken, theirs, ticked, result)

  before = copy mine
  left_out = take_ticked(edit mine, theirs, ticked, now)
  give_entries_back(edit mine, before, theirs)
  left_out
}

// The form that the dialog looks ahead to. It reads only the sections' letters, entries and
// signatures, which don't depend on when the merge is made, so any time will do.
pub fn preview(mine: Robot, theirs: Robot, ticked: [Item]) -> Robot {
  as_ticked(mine, theirs, ticked, Moment.epoch())
}

// The form that a merge would give, before any section gets an entry back.
pub fn as_ticked(mine: Robot, theirs: Robot, ticked: [Item], now: Moment) -> Robot {
  var taken = copy mine
  _ = take_ticked(edit taken, theirs, ticked, now)
  taken
}

// The order of the steps matters. Later matches go first, since a removal can make a section stop
// matching. Removals go before sections, to free their letters and so that a ticked section comes
// whole.
fn take_ticked(edit mine: Robot, theirs: Robot, ticked: [Item], now: Moment) -> List<Text> {
  claim mine.team == if ticked.has(:team) { theirs.team } else { old mine.team }
  spec takes_rulebook = ticked.has(:rulebook) or is_later_match(old mine, theirs, :rulebook)
  claim mine.has_rulebook_of(if takes_rulebook { theirs } else { old mine })
  claim mine.frame == if ticked.has(:section(base_id)) { theirs.frame } else { old mine.frame }

  // A section that was here is gone just if its removal was ticked. Otherwise it has its letter,
  // and is theirs if it was ticked, or else is left alone, with the time of a later match.
  claim every own in old mine.sections {
    if is_dropped(old mine, theirs, ticked, own.id) {
      mine.section(own.id) is none
    } else if ticked.has(:section(own.id)) and theirs.section(own.id) is some(section) {
      mine.sections.has(Section { ..section, role: own.role })
    } else {
      mine.sections.any(kept => {
        is_left_alone(kept, caught_up(own, old mine, theirs), old mine, theirs, ticked)
      })
    }
  }

  // Every other section is one of theirs that was ticked, so none is restored unasked.
  claim every section in mine.sections {
    (old mine.sections).any(own => own.id == section.id) or is_ticked_copy(section, theirs, ticked)
  }

  // A ticked section is taken, unless it's an attachment with no room, and then it's named.
  claim takes_or_names(mine, theirs, ticked, result)
  claim names_only_missing(mine, theirs, ticked, result)

  claim passes_on_removals(mine, theirs)

  take_later_times(edit mine, theirs)
  spec caught = mine
  take_removals(edit mine, theirs, ticked, now)
  prove every own in caught.sections {
    is_dropped(old mine, theirs, ticked, own.id)
      or mine.sections.any(kept => is_left_alone(kept, own, old mine, theirs, ticked))
  } by {
    prove every id: Text {
      is_dropped(caught, theirs, ticked, id) == is_dropped(old mine, theirs, ticked, id)
    }
  }

  if ticked.has(:team) { mine.team = theirs.team }
  if ticked.has(:rulebook) { mine.adopt_rulebook(theirs) }
  take_sections(edit mine, theirs, ticked)
}

// Takes the time of each of their copies that's a later match, and nothing else.
fn take_later_times(edit mine: Robot, theirs: Robot) {
  claim mine.team == old mine.team and mine.frame == old mine.frame
  claim mine.has_rulebook_of(
    if is_later_match(old mine, theirs, :rulebook) { theirs } else { old mine }
  )

  claim mine.sections.size == old mine.sections.size
  claim every i, own in old mine.sections { mine.sections[i] == caught_up(own, old mine, theirs) }
  claim mine.removals == old mine.removals

  ids = later_sections(mine, theirs).map(it => it.id)
  prove every own in mine.sections {
    ids.has(own.id) == is_later_match(mine, theirs, :section(own.id))
  }

  if has_later_rulebook(mine, theirs) { mine.adopt_rulebook(theirs) }
  mine.retime(own => {
    if ids.has(own.id) { theirs.section(own.id)?.changed_at() } else { own.changed_at() }
  })
}

// Removes the sections whose removals are ticked, and remembers the file's other removals.
fn take_removals(edit mine: Robot, theirs: Robot, ticked: [Item], now: Moment) {
  claim mine.differs_only_in_sections(old mine)
  claim drops_only_ticked(mine, old mine, theirs, ticked)
  claim passes_on_removals(mine, theirs)

  before = copy mine.sections
  remove_ticked(edit mine, theirs, ticked, now)
  outrank_their_copies(edit mine, theirs, before)
  mine.hear_of(theirs.removals)
}

fn remove_ticked(edit mine: Robot, theirs: Robot, ticked: [Item], now: Moment) {
  claim mine.differs_only_in_sections(old mine)
  claim drops_only_ticked(mine, old mine, theirs, ticked)

  for at, item in ticked {
    invariant mine.differs_only_in_sections(old mine)
    invariant drops_only_ticked(mine, old mine, theirs, ticked[..at])

    if item is :removal(id) and theirs.removals.get(id) is some(made_at) {
      spec before = mine
      mine.remove(id, now, made_at: made_at)
      prove every other: Text {
        is_dropped(old mine, theirs, ticked[..at + 1], other)
          == (is_dropped(old mine, theirs, ticked[..at], other)
            or (other == id and before.sections.any(it => it.id == id)))
      }

      prove if before.sections.any(it => it.id == id) {
        every kept in before.sections {
          kept.id == id or mine.sections.has(without_mention(kept, id, now))
        }
      } else {
        mine.sections == before.sections
      }

      prove every own in old mine.sections {
        every kept in before.sections {
          if is_left_alone(kept, own, old mine, theirs, ticked[..at]) {
            is_left_alone(
              if before.sections.any(it => it.id == id) {
                without_mention(kept, id, now)
              } else {
                kept
              },
              own,
              old mine,
              theirs,
              ticked[..at + 1],
            )
          }
        }
      }
    } else {
      prove every other: Text {
        is_dropped(old mine, theirs, ticked[..at + 1], other)
          == is_dropped(old mine, theirs, ticked[..at], other)
      }
    }
  }
}

// A section that has lost an entry since `before` is timed as later than their copy of it, whose
// clock may be ahead. Otherwise their same file would be ticked to take that back.
fn outrank_their_copies(edit mine: Robot, theirs: Robot, before: [Section]) {
  claim mine.sections.size == old mine.sections.size
  claim every i, own in old mine.sections {
    mine.sections[i]
      == if before.has(own) { own } else { with_time(own, mine.sections[i].changed_at()) }
  }

  claim every i, own in old mine.sections {
    not is_later(own.changed_at(), mine.sections[i].changed_at())
  }

  claim mine.removals == old mine.removals and mine.differs_only_in_sections(old mine)

  mine.retime(own => {
    if not before.has(own)
        and own.changed_at() is some(time)
        and theirs.section(own.id) is some(other) {
      other.time_of_change(time)
    } else {
      own.changed_at()
    }
  })
}

// Takes each ticked section whole. Returns the titles of those that there was no room for.
fn take_sections(edit mine: Robot, theirs: Robot, ticked: [Item]) -> List<Text> {
  claim mine.team == old mine.team and mine.has_rulebook_of(old mine)
  claim mine.frame == if ticked.has(:section(base_id)) { theirs.frame } else { old mine.frame }
  claim every id, _ in theirs.removals { mine.removals.get(id) == (old mine.removals).get(id) }
  claim keeps_or_takes(mine, old mine, theirs, ticked)
  claim every own in old mine.sections {
    if ticked.has(:section(own.id)) and theirs.section(own.id) is some(section) {
      mine.sections.has(Section { ..section, role: own.role })
    } else {
      mine.sections.has(own)
    }
  }

  claim adds_only_ticked(mine, old mine, theirs, ticked)
  claim takes_or_names(mine, theirs, ticked, result)
  claim names_only_missing(mine, theirs, ticked, result)

  queue = in_turn(mine, theirs, ticked)
  var left_out = List<Text>()
  for at, item in queue {
    invariant mine.frame
      == if queue[..at].has(:section(base_id)) { theirs.frame } else { old mine.frame }
    invariant keeps_or_takes(mine, old mine, theirs, queue[..at])
    invariant takes_or_names(mine, theirs, queue[..at], left_out)
    invariant names_only_missing(mine, theirs, queue[..at], left_out)

    if item is :section(id) and theirs.section(id) is some(section) {
      if not mine.adopt(section, theirs.frame) { left_out.push(section.title()) }
    }
  }

  left_out
}

// An attachment that needs another letter goes last, so that it can't take one that's a later
// one's.
fn in_turn(mine: Robot, theirs: Robot, ticked: [Item]) -> List<Item> {
  claim every id: Text {
    result.has(:section(id))
      == (ticked.has(:section(id)) and theirs.sections.any(it => it.id == id))
  }

  wanted = theirs.in_order().filter(it => ticked.has(:section(it.id)))
  queue =
    wanted.filter(it => mine.has_room_for(it)) + wanted.filter(it => not mine.has_room_for(it))
  prove every section in theirs.sections { queue.has(section) == ticked.has(:section(section.id)) }

  queue.map(it => Item.section(it.id))
}
