// Brings a teammate's copy of the form together with this one, a whole section at a time.
import ./overruled { give_entries_back, has_entries_back }
import ./robot { Frame, Robot, Team, base_id, without_mention }
import ./rulebook { Rulebook }
import ./section { Facts, Listing, Mount, Section, with_lists_of, with_time }
import ./setup { Letter }
import ./signoff { Signoff, is_later }

// Something in their file that can be ticked, and so taken.
pub type Item = team | rulebook | section(id: Text) | removal(id: Text)

// An item that the teammate's copy has differently. It's suggested if theirs looks the newer.
pub data Offer { item: Item, title: Text, note: Text, is_suggested: Bool }

// Whether two copies of a section say the same. This names only what may differ, so a field that's
// added later has to be compared too.
spec fn say_the_same(a: Section, b: Section) -> Bool {
  facts = Facts { ..with_lists_of(b.facts, a.facts), mounts: a.facts.mounts }
  a == with_time(Section { ..b, facts, role: a.role }, a.changed_at())
    and (every mount: Mount { a.facts.mounts.has(mount) == b.facts.mounts.has(mount) })
    and have_same_ids(a.facts.needs, b.facts.needs)
    and have_same_ids(a.facts.pairing.only_with, b.facts.pairing.only_with)
    and have_same_ids(a.facts.pairing.never_with, b.facts.pairing.never_with)
}

spec fn have_same_ids(a: [Text], b: [Text]) -> Bool {
  every id: Text { a.has(id) == b.has(id) }
}

spec fn offer_the_same(a: Frame, b: Frame) -> Bool {
  a == Frame { ..b, mounts: a.mounts }
    and every mount: Mount { a.mounts.has(mount) == b.mounts.has(mount) }
}

// Whether their copy of an item has anything that this form lacks or has differently.
pub spec fn differs(mine: Robot, theirs: Robot, item: Item) -> Bool {
  match item {
    :team => theirs.team != mine.team
    :rulebook => theirs.rulebook != mine.rulebook
      or theirs.signoff != Signoff { ..mine.signoff, changed_at: theirs.signoff.changed_at }
    :section(id) => theirs.section(id) is some(section)
      and (mine.section(id) is not some(own)
        or not say_the_same(own, section)
        or (id == base_id and not offer_the_same(mine.frame, theirs.frame)))
    :removal(id) => theirs.removals.has(id) and mine.section(id) is not none
  }
}

// The team has no time, so theirs is preferred only to one that's untouched. So are their limits,
// if neither rulebook has one.
pub spec fn prefers_theirs(mine: Robot, theirs: Robot, item: Item) -> Bool {
  match item {
    :team => mine.team == Team {}
    :rulebook => match (mine.signoff.changed_at, theirs.signoff.changed_at) {
      (some(my_time), some(their_time)) => my_time < their_time
      (none, some(_)) => true
      (some(_), none) => false
      (none, none) => mine.rulebook == Rulebook {} and theirs.rulebook != Rulebook {}
    }
    :section(id) => theirs.section(id) is some(section)
      and section.changed_at() is some(their_time)
      and is_after_mine(mine, id, their_time)
    :removal(id) =>
      theirs.removals.get(id) is some(their_time) and is_after_mine(mine, id, their_time)
  }
}

// Whether a time is after this form's last change to a section, which may have been to remove it.
spec fn is_after_mine(mine: Robot, id: Text, time: Moment) -> Bool {
  (mine.removals.get(id) is not some(removed_at) or removed_at < time)
    and every own in mine.sections {
      if own.id == id and own.changed_at() is some(my_time) { my_time < time }
    }
}

pub fn offers(mine: Robot, theirs: Robot) -> List<Offer> {
  claim every item: Item {
    result.any(offer => offer.item == item) == differs(mine, theirs, item)
  }

  claim every offer in result {
    offer.is_suggested == prefers_theirs(mine, theirs, offer.item)
  }

  var found = theirs.in_order().filter_map(section => section_offer(mine, theirs, section))
  found.append(mine.in_order().filter_map(own => removal_offer(theirs, own)))
  if theirs.team != mine.team {
    is_suggested = mine.team == Team {}
    found.push(Offer {
      item: :team,
      title: "Team details",
      note: "The names differ.",
      is_suggested,
    })
  }

  if rulebook_offer(mine, theirs) is some(offer) { found.push(offer) }
  found
}

fn rulebook_offer(mine: Robot, theirs: Robot) -> Offer? {
  claim (result is not none) == differs(mine, theirs, :rulebook)
  claim if result is some(offer) {
    offer.item == :rulebook and offer.is_suggested == prefers_theirs(mine, theirs, :rulebook)
  }

  (own, other) = (mine.signoff, theirs.signoff)
  changes = names_of_changed([
    ("limits", mine.rulebook != theirs.rulebook),
    ("student", own.owner != other.owner),
    ("signature", own.is_signed != other.is_signed),
  ])

  if changes.is_empty() { return none }
  is_suggested = if own.changed_at is none and other.changed_at is none {
    mine.rulebook == Rulebook {} and theirs.rulebook != mine.rulebook
  } else {
    is_later(other.changed_at, own.changed_at)
  }

  note = comparison(own.changed_at, other.changed_at, changes)
  Offer { item: :rulebook, title: "Rulebook", note, is_suggested }
}

fn section_offer(mine: Robot, theirs: Robot, section: Section) -> Offer? {
  claim if theirs.sections.has(section) {
    (result is not none) == differs(mine, theirs, :section(section.id))
  }

  claim if theirs.sections.has(section) and result is some(offer) {
    offer.item == :section(section.id)
      and offer.is_suggested == prefers_theirs(mine, theirs, offer.item)
  }

  (item, title) = (Item.section(section.id), section.title())
  if mine.removals.get(section.id) is some(removed_at) {
    is_suggested = is_later(section.changed_at(), removed_at)
    since = if is_suggested { "but they've" } else { "and they haven't" }
    return Offer { item, title, note: "You removed it, {since} changed it since.", is_suggested }
  }

  own = mine.section(section.id) else {
    // A section that nobody has ever changed is left over from the sample.
    return Offer {
      item,
      title,
      note: "This form doesn't have it.",
      is_suggested: section.changed_at() is not none,
    }
  }

  var changes = differences(own, section)
  if section.role == :base and frames_differ(mine.frame, theirs.frame) {
    changes.insert(0, "frame")
  }

  if changes.is_empty() { return none }

  note = comparison(own.changed_at(), section.changed_at(), changes)
  Offer { item, title, note, is_suggested: is_later(section.changed_at(), own.changed_at()) }
}

fn comparison(my_time: Moment?, their_time: Moment?, changes: [Str]) -> Text {
  newest = if is_later(their_time, my_time) {
    "Theirs"
  } else if is_later(my_time, their_time) {
    "Yours"
  } else {
    "Neither"
  }

  "{newest} is newer. They differ in {changes.join(", ")}."
}

fn removal_offer(theirs: Robot, own: Section) -> Offer? {
  is_suggested = is_later(try theirs.removals.get(own.id), own.changed_at())
  when = if is_suggested { "after your last change to it" } else { "but you've changed it since" }
  Offer {
    item: :removal(own.id),
    title: own.title(),
    note: "They removed it, {when}.",
    is_suggested,
  }
}

fn differences(a: Section, b: Section) -> List<Str> {
  proved require a.id == b.id
  claim result.is_empty() == say_the_same(a, b)

  (x, y) = (a.facts, b.facts)
  names_of_changed([
    ("name", x.name != y.name),
    ("weight", x.grams != y.grams),
    ("height", x.height != y.height),
    ("reach", x.reach != y.reach),
    ("mounts", ticks_differ(x.mounts, y.mounts)),
    ("wiring", x.circuits != y.circuits),
    ("shared parts", lists_differ(x, y, :needs)),
    ("pairing rules", pairings_differ(x, y)),
    ("student", a.owner() != b.owner()),
    ("signature", a.is_signed() != b.is_signed()),
  ])
}

fn pairings_differ(a: Facts, b: Facts) -> Bool {
  a.pairing.is_always_fitted != b.pairing.is_always_fitted
    or a.pairing.quorum != b.pairing.quorum
    or Listing.all.any(it => it.is_pairing_rule and lists_differ(a, b, it))
}

fn lists_differ(a: Facts, b: Facts, listing: Listing) -> Bool {
  ticks_differ(a.ids(listing), b.ids(listing))
}

fn frames_differ(a: Frame, b: Frame) -> Bool {
  claim result == not offer_the_same(a, b)

  (a.length, a.width, a.ports) != (b.length, b.width, b.ports) or ticks_differ(a.mounts, b.mounts)
}

// A group of boxes is kept in the order that they were ticked, which means nothing.
fn ticks_differ<T: Equal>(a: [T], b: [T]) -> Bool {
  a.any(it => not b.has(it)) or b.any(it => not a.has(it))
}

fn names_of_changed(comparisons: [(Str, Bool)]) -> List<Str> {
  comparisons.filter(it => it.1).map(it => it.0)
}

// Whether their copy of a section or the rulebook says just what this form's does, but is the
// later. It may be a correction, which has to outrank any file that still has the mistake.
pub spec fn is_later_match(mine: Robot, theirs: Robot, item: Item) -> Bool {
  item is :section(_) | :rulebook
    and not differs(mine, theirs, item)
    and prefers_theirs(mine, theirs, item)
}

pub fn later_sections(mine: Robot, theirs: Robot) -> List<Section> {
  claim every own: Section {
    result.has(own) == (mine.sections.has(own) and is_later_match(mine, theirs, :section(own.id)))
  }

  mine.in_order().filter(own => {
    theirs.section(own.id) is some(section)
      and is_later(section.changed_at(), own.changed_at())
      and section_offer(mine, theirs, section) is none
  })
}

pub fn has_later_rulebook(mine: Robot, theirs: Robot) -> Bool {
  claim result == is_later_match(mine, theirs, :rulebook)

  is_later(theirs.signoff.changed_at, mine.signoff.changed_at)
    and rulebook_offer(mine, theirs) is none
}

// Takes these items from the teammate's copy. Returns the sections that there was no room for.
pub fn merge(edit mine: Robot, theirs: Robot, ticked: [Item], now: Moment) -> List<Text> {
  // The form is as take_ticked says, but for the entries that its sections get back.
  spec taken = as_ticked(old mine, theirs, ticked, now)
  claim has_entries_back(mine, taken, old mine, theirs)
  claim takes_or_names(taken, theirs, ticked, result)
  claim names_only_missing(taken, theirs, ticked, result)

  before = copy mine
  left_out = take_ticked(edit mine, theirs, ticked, now)
  give_entries_back(edit mine, before, theirs)
  left_out
}

// The form that a merge would give, before any section gets an entry back.
pub fn as_ticked(mine: Robot, theirs: Robot, ticked: [Item], now: Moment) -> Robot {
  var taken = copy mine
  _ = take_ticked(edit taken, theirs, ticked, now)
  taken
}

fn take_ticked(edit mine: Robot, theirs: Robot, ticked: [Item], now: Moment) -> List<Text> {
  claim mine.team == if ticked.has(:team) { theirs.team } else { old mine.team }
  spec takes_rulebook = ticked.has(:rulebook) or is_later_match(old mine, theirs, :rulebook)
  claim mine.has_rulebook_of(if takes_rulebook { theirs } else { old mine })
  claim mine.frame == if ticked.has(:section(base_id)) { theirs.frame } else { old mine.frame }

  // A section that was here is gone just if its removal was ticked. Otherwise it has its letter,
  // and is theirs if it was ticked, or else is left alone, with the time of a later match.
  claim every own in old mine.sections {
    if is_dropped(old mine, theirs, ticked, own.id) {
      mine.section(own.id) is none
    } else if ticked.has(:section(own.id)) and theirs.section(own.id) is some(section) {
      mine.sections.has(Section { ..section, role: own.role })
    } else {
      mine.sections.any(kept => {
        is_left_alone(kept, caught_up(own, old mine, theirs), old mine, theirs, ticked)
      })
    }
  }

  // Every other section is one of theirs that was ticked, so none is restored unasked.
  claim every section in mine.sections {
    (old mine.sections).any(own => own.id == section.id) or is_ticked_copy(section, theirs, ticked)
  }

  // A ticked section is taken, unless it's an attachment with no room, and then it's named.
  claim takes_or_names(mine, theirs, ticked, result)
  claim names_only_missing(mine, theirs, ticked, result)

  // This form goes on to tell of each of their removals, unless it still has the section.
  claim every id, made_at in theirs.removals {
    mine.section(id) is not none or (mine.removals.get(id) is some(time) and time >= made_at)
  }

  catch_up(edit mine, theirs)
  spec caught = mine
  prove every id: Text {
    is_dropped(caught, theirs, ticked, id) == is_dropped(old mine, theirs, ticked, id)
  }

  // The removals go before the sections, to free their letters.
  before = copy mine.sections
  take_removals(edit mine, theirs, ticked, now)
  mine.time_changes_after(theirs, before)
  mine.hear_of(theirs.removals)
  if ticked.has(:team) { mine.team = theirs.team }
  if ticked.has(:rulebook) { mine.adopt_rulebook(theirs) }

  spec between = mine
  prove every own in caught.sections {
    is_dropped(caught, theirs, ticked, own.id)
      or between.sections.any(kept => is_left_alone(kept, own, caught, theirs, ticked))
  }

  prove every own in caught.sections {
    is_dropped(old mine, theirs, ticked, own.id)
      or between.sections.any(kept => is_left_alone(kept, own, old mine, theirs, ticked))
  }

  queue = in_turn(mine, theirs, ticked)
  left_out = take_sections(edit mine, theirs, queue)
  prove every kept in between.sections {
    if ticked.has(:section(kept.id)) and theirs.section(kept.id) is some(section) {
      mine.sections.has(Section { ..section, role: kept.role })
    } else {
      mine.sections.has(kept)
    }
  }

  left_out
}

// Takes the time of each of their copies that's a later match, and nothing else.
fn catch_up(edit mine: Robot, theirs: Robot) {
  claim mine.team == old mine.team and mine.frame == old mine.frame
  claim mine.has_rulebook_of(
    if is_later_match(old mine, theirs, :rulebook) { theirs } else { old mine }
  )

  claim mine.sections.size == old mine.sections.size
  claim every i, own in old mine.sections { mine.sections[i] == caught_up(own, old mine, theirs) }
  claim mine.removals == old mine.removals

  ids = later_sections(mine, theirs).map(it => it.id)
  prove every own in mine.sections {
    ids.has(own.id) == is_later_match(mine, theirs, :section(own.id))
  }

  if has_later_rulebook(mine, theirs) { mine.adopt_rulebook(theirs) }
  mine.take_times(theirs, ids)
}

// An attachment that needs another letter goes last, so that it can't take one that's a later
// one's.
fn in_turn(mine: Robot, theirs: Robot, ticked: [Item]) -> List<Item> {
  claim every id: Text {
    result.has(:section(id))
      == (ticked.has(:section(id)) and theirs.sections.any(it => it.id == id))
  }

  wanted = theirs.in_order().filter(it => ticked.has(:section(it.id)))
  queue =
    wanted.filter(it => mine.has_room_for(it)) + wanted.filter(it => not mine.has_room_for(it))
  queue.map(it => Item.section(it.id))
}

// The letter that one of their attachments would have here, if it were taken with these items. The
// time of the merge makes no difference to that.
pub fn letter_after_merge(mine: Robot, theirs: Robot, ticked: [Item], id: Text) -> Letter? {
  as_ticked(mine, theirs, ticked + [Item.section(id)], Moment.epoch()).section(id)?.letter()
}

fn take_removals(edit mine: Robot, theirs: Robot, ticked: [Item], now: Moment) {
  claim mine.team == old mine.team
    and mine.has_rulebook_of(old mine)
    and mine.frame == old mine.frame
  claim drops_only_ticked(mine, old mine, theirs, ticked)

  for at, item in ticked {
    invariant mine.team == old mine.team
      and mine.has_rulebook_of(old mine)
      and mine.frame == old mine.frame
    invariant drops_only_ticked(mine, old mine, theirs, ticked[..at])

    if item is :removal(id) and theirs.removals.get(id) is some(made_at) {
      spec before = mine
      mine.remove(id, now, made_at: made_at)
      prove every other: Text {
        is_dropped(old mine, theirs, ticked[..at + 1], other)
          == (is_dropped(old mine, theirs, ticked[..at], other)
            or (other == id and before.sections.any(it => it.id == id)))
      }

      prove if before.sections.any(it => it.id == id) {
        every kept in before.sections {
          kept.id == id or mine.sections.has(without_mention(kept, id, now))
        }
      } else {
        mine.sections == before.sections
      }

      prove every own in old mine.sections {
        every kept in before.sections {
          if is_left_alone(kept, own, old mine, theirs, ticked[..at]) {
            is_left_alone(
              if before.sections.any(it => it.id == id) {
                without_mention(kept, id, now)
              } else {
                kept
              },
              own,
              old mine,
              theirs,
              ticked[..at + 1],
            )
          }
        }
      }
    } else {
      prove every other: Text {
        is_dropped(old mine, theirs, ticked[..at + 1], other)
          == is_dropped(old mine, theirs, ticked[..at], other)
      }
    }
  }
}

fn take_sections(edit mine: Robot, theirs: Robot, ticked: [Item]) -> List<Text> {
  claim mine.team == old mine.team and mine.has_rulebook_of(old mine)
  claim mine.frame == if ticked.has(:section(base_id)) { theirs.frame } else { old mine.frame }
  claim every id, _ in theirs.removals { mine.removals.get(id) == (old mine.removals).get(id) }
  claim keeps_or_takes(mine, old mine, theirs, ticked)
  claim adds_only_ticked(mine, old mine, theirs, ticked)
  claim takes_or_names(mine, theirs, ticked, result)
  claim names_only_missing(mine, theirs, ticked, result)

  var left_out = List<Text>()
  for at, item in ticked {
    invariant mine.frame
      == if ticked[..at].has(:section(base_id)) { theirs.frame } else { old mine.frame }
    invariant keeps_or_takes(mine, old mine, theirs, ticked[..at])
    invariant takes_or_names(mine, theirs, ticked[..at], left_out)
    invariant names_only_missing(mine, theirs, ticked[..at], left_out)

    if item is :section(id) and theirs.section(id) is some(section) {
      if not mine.adopt(section, theirs.frame) { left_out.push(section.title()) }
    }
  }

  left_out
}

spec fn is_dropped(mine: Robot, theirs: Robot, ticked: [Item], id: Text) -> Bool {
  ticked.has(:removal(id)) and theirs.removals.has(id) and mine.sections.any(it => it.id == id)
}

spec fn caught_up(own: Section, mine: Robot, theirs: Robot) -> Section {
  if is_later_match(mine, theirs, :section(own.id)) and theirs.section(own.id) is some(section) {
    with_time(own, section.changed_at())
  } else {
    own
  }
}

// A section is untouched, unless it named one that's dropped. Then it loses just those entries and
// its signature, as it does at Remove.
spec fn is_left_alone(
  kept: Section,
  own: Section,
  mine: Robot,
  theirs: Robot,
  ticked: [Item],
) -> Bool {
  facts = with_lists_of(own.facts, kept.facts)
  kept == Section { ..own, facts, signoff: kept.signoff }
    and kept.owner() == own.owner()
    and (every id: Text {
      stays = not is_dropped(mine, theirs, ticked, id)
      facts.needs.has(id) == (stays and own.facts.needs.has(id))
        and facts.pairing.only_with.has(id) == (stays and own.facts.pairing.only_with.has(id))
        and facts.pairing.never_with.has(id) == (stays and own.facts.pairing.never_with.has(id))
    })
    and if (any id: Text { own.facts.names(id) and is_dropped(mine, theirs, ticked, id) }) {
      not kept.is_signed() and not is_later(own.changed_at(), kept.changed_at())
    } else {
      kept == own
    }
}

spec fn drops_only_ticked(merged: Robot, mine: Robot, theirs: Robot, ticked: [Item]) -> Bool {
  (every own in mine.sections {
    is_dropped(mine, theirs, ticked, own.id)
      or merged.sections.any(kept => is_left_alone(kept, own, mine, theirs, ticked))
  })
    and every kept in merged.sections {
      mine.sections.any(own => own.id == kept.id) and not is_dropped(mine, theirs, ticked, kept.id)
    }
}

spec fn keeps_or_takes(merged: Robot, mine: Robot, theirs: Robot, ticked: [Item]) -> Bool {
  merged.sections.size >= mine.sections.size and every i, own in mine.sections {
    merged.sections[i]
      == if ticked.has(:section(own.id)) and theirs.section(own.id) is some(section) {
        Section { ..section, role: own.role }
      } else {
        own
      }
  }
}

spec fn adds_only_ticked(merged: Robot, mine: Robot, theirs: Robot, ticked: [Item]) -> Bool {
  every i in mine.sections.size..merged.sections.size {
    is_ticked_copy(merged.sections[i], theirs, ticked)
  }
}

spec fn is_ticked_copy(added: Section, theirs: Robot, ticked: [Item]) -> Bool {
  ticked.has(:section(added.id)) and any section in theirs.sections {
    added == Section { ..section, role: added.role }
      and (added.role == :shared) == (section.role == :shared)
  }
}

spec fn takes_or_names(merged: Robot, theirs: Robot, ticked: [Item], left_out: [Text]) -> Bool {
  every section in theirs.sections {
    if ticked.has(:section(section.id)) and not merged.has_copy_of(section) {
      section.role is :attachment(_)
        and left_out.has(section.title())
        and every letter: Letter { merged.has_attachment(letter) }
    }
  }
}

spec fn names_only_missing(merged: Robot, theirs: Robot, ticked: [Item], left_out: [Text]) -> Bool {
  every title in left_out {
    any section in theirs.sections {
      section.title() == title
        and ticked.has(:section(section.id))
        and section.role is :attachment(_)
        and merged.sections.all(it => it.id != section.id)
        and every letter: Letter { merged.has_attachment(letter) }
    }
  }
}
