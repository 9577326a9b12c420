// Compares a teammate's copy of the form with this one, to decide what a merge offers and which of
// those are ticked at first. Nothing here changes a form.
import ../robot { Frame, Robot, Team, base_id }
import ../rulebook { Rulebook }
import ../section { Facts, Listing, Mount, Section, with_lists_of, with_time }
import ../signoff { Signoff, is_later }

// Something in their file that can be ticked, and so taken.
pub type Item = team | rulebook | section(id: Text) | removal(id: Text)

// An item that the teammate's copy has differently. It's suggested if theirs looks the newer.
pub data Offer { item: Item, title: Text, reason: Reason, is_suggested: Bool }

pub type Reason =
  | only_in_file
  | removed_here
  | removed_in_file
  | other_team
  | other_copy(Newer, differences: List<Aspect>)

pub type Newer = mine | theirs | neither

// The ways in which two copies of a section or of the rulebook can differ.
pub type Aspect =
  | frame
  | name
  | weight
  | height
  | reach
  | mounts
  | wiring
  | shared_parts
  | pairing_rules
  | limits
  | student
  | signature

// What a file has for this form. Besides what's ticked, a merge remembers the file's later copies
// that match this form's, and its removals of sections that this form lacks.
pub data Comparison {
  offers: List<Offer>,
  later_sections: List<Section>,
  has_later_rulebook: Bool,
  new_removals: Int,
}

pub fn compare(mine: Robot, theirs: Robot) -> Comparison {
  Comparison {
    offers: offers(mine, theirs),
    later_sections: later_sections(mine, theirs),
    has_later_rulebook: has_later_rulebook(mine, theirs),
    new_removals: theirs.removals.count((id, removed_at) => mine.is_news(id, removed_at)),
  }
}

pub fn Comparison.ticked(self, set_by_hand: Map<Item, Bool>) -> List<Item> {
  @offers.filter(it => set_by_hand.get(it.item) else it.is_suggested).map(it => it.item)
}

pub fn Comparison.has_later_match(self) -> Bool {
  not @later_sections.is_empty() or @has_later_rulebook
}

// Merge is on if there's anything to take or to remember.
pub fn Comparison.can_merge(self, ticked: [Item]) -> Bool {
  not ticked.is_empty() or @has_later_match() or @new_removals > 0
}

pub fn offers(mine: Robot, theirs: Robot) -> List<Offer> {
  claim every item: Item {
    result.any(offer => offer.item == item) == differs(mine, theirs, item)
  }

  claim every offer in result {
    offer.is_suggested == prefers_theirs(mine, theirs, offer.item)
  }

  var found = theirs.in_order().filter_map(section => section_offer(mine, theirs, section))
  found.append(mine.in_order().filter_map(own => removal_offer(theirs, own)))
  if theirs.team != mine.team {
    is_suggested = mine.team == Team {}
    found.push(Offer { item: :team, title: "Team details", reason: :other_team, is_suggested })
  }

  if rulebook_offer(mine, theirs) is some(offer) { found.push(offer) }
  found
}

fn rulebook_offer(mine: Robot, theirs: Robot) -> Offer? {
  claim (result is not none) == differs(mine, theirs, :rulebook)
  claim if result is some(offer) {
    offer.item == :rulebook and offer.is_suggested == prefers_theirs(mine, theirs, :rulebook)
  }

  (own, other) = (mine.signoff, theirs.signoff)
  changes = those_that_differ([
    (:limits, mine.rulebook != theirs.rulebook),
    (:student, own.owner != other.owner),
    (:signature, own.is_signed != other.is_signed),
  ])

  if changes.is_empty() { return none }
  is_suggested = if own.changed_at is none and other.changed_at is none {
    mine.rulebook == Rulebook {} and theirs.rulebook != mine.rulebook
  } else {
    is_later(other.changed_at, own.changed_at)
  }

  reason = Reason.other_copy(newer_of(own.changed_at, other.changed_at), changes)
  Offer { item: :rulebook, title: "Rulebook", reason, is_suggested }
}

fn section_offer(mine: Robot, theirs: Robot, section: Section) -> Offer? {
  claim if theirs.sections.has(section) {
    (result is not none) == differs(mine, theirs, :section(section.id))
  }

  claim if theirs.sections.has(section) and result is some(offer) {
    offer.item == :section(section.id)
      and offer.is_suggested == prefers_theirs(mine, theirs, offer.item)
  }

  (item, title) = (Item.section(section.id), section.title())
  if mine.removals.get(section.id) is some(removed_at) {
    is_suggested = is_later(section.changed_at(), removed_at)
    return Offer { item, title, reason: :removed_here, is_suggested }
  }

  own = mine.section(section.id) else {
    // A section that nobody has ever changed is left over from the sample.
    is_suggested = section.changed_at() is not none
    return Offer { item, title, reason: :only_in_file, is_suggested }
  }

  var changes = differences(own, section)
  if section.role == :base and frames_differ(mine.frame, theirs.frame) { changes.insert(0, :frame) }

  if changes.is_empty() { return none }

  reason = Reason.other_copy(newer_of(own.changed_at(), section.changed_at()), changes)
  Offer { item, title, reason, is_suggested: is_later(section.changed_at(), own.changed_at()) }
}

fn newer_of(my_time: Moment?, their_time: Moment?) -> Newer {
  if is_later(their_time, my_time) { return :theirs }
  if is_later(my_time, their_time) { :mine } else { :neither }
}

fn removal_offer(theirs: Robot, own: Section) -> Offer? {
  is_suggested = is_later(try theirs.removals.get(own.id), own.changed_at())
  Offer { item: :removal(own.id), title: own.title(), reason: :removed_in_file, is_suggested }
}

fn differences(a: Section, b: Section) -> List<Aspect> {
  proved require a.id == b.id
  claim result.is_empty() == say_the_same(a, b)

  (x, y) = (a.facts, b.facts)
  those_that_differ([
    (:name, x.name != y.name),
    (:weight, x.grams != y.grams),
    (:height, x.height != y.height),
    (:reach, x.reach != y.reach),
    (:mounts, ticks_differ(x.mounts, y.mounts)),
    (:wiring, x.circuits != y.circuits),
    (:shared_parts, lists_differ(x, y, :needs)),
    (:pairing_rules, pairings_differ(x, y)),
    (:student, a.owner() != b.owner()),
    (:signature, a.is_signed() != b.is_signed()),
  ])
}

fn pairings_differ(a: Facts, b: Facts) -> Bool {
  a.pairing.is_always_fitted != b.pairing.is_always_fitted
    or a.pairing.quorum != b.pairing.quorum
    or Listing.all.any(it => it.is_pairing_rule and lists_differ(a, b, it))
}

fn lists_differ(a: Facts, b: Facts, listing: Listing) -> Bool {
  ticks_differ(a.ids(listing), b.ids(listing))
}

fn frames_differ(a: Frame, b: Frame) -> Bool {
  claim result == not offer_the_same(a, b)

  (a.length, a.width, a.ports) != (b.length, b.width, b.ports) or ticks_differ(a.mounts, b.mounts)
}

// A group of boxes is kept in the order that they were ticked, which means nothing.
fn ticks_differ<T: Equal>(a: [T], b: [T]) -> Bool {
  a.any(it => not b.has(it)) or b.any(it => not a.has(it))
}

fn those_that_differ(comparisons: [(Aspect, Bool)]) -> List<Aspect> {
  comparisons.filter(it => it.1).map(it => it.0)
}

// The sections of which their copy says just what this form's does, but is the later.
pub fn later_sections(mine: Robot, theirs: Robot) -> List<Section> {
  claim every own: Section {
    result.has(own) == (mine.sections.has(own) and is_later_match(mine, theirs, :section(own.id)))
  }

  mine.in_order().filter(own => {
    theirs.section(own.id) is some(section)
      and is_later(section.changed_at(), own.changed_at())
      and section_offer(mine, theirs, section) is none
  })
}

pub fn has_later_rulebook(mine: Robot, theirs: Robot) -> Bool {
  claim result == is_later_match(mine, theirs, :rulebook)

  is_later(theirs.signoff.changed_at, mine.signoff.changed_at)
    and rulebook_offer(mine, theirs) is none
}

// The rest of this file is the terms of the claims above, and doesn't run on the page.

// Whether two copies of a section say the same. This names only what may differ, so a field that's
// added later has to be compared too.
spec fn say_the_same(a: Section, b: Section) -> Bool {
  facts = Facts { ..with_lists_of(b.facts, a.facts), mounts: a.facts.mounts }
  a == with_time(Section { ..b, facts, role: a.role }, a.changed_at())
    and (every mount: Mount { a.facts.mounts.has(mount) == b.facts.mounts.has(mount) })
    and have_same_ids(a.facts.needs, b.facts.needs)
    and have_same_ids(a.facts.pairing.only_with, b.facts.pairing.only_with)
    and have_same_ids(a.facts.pairing.never_with, b.facts.pairing.never_with)
}

spec fn have_same_ids(a: [Text], b: [Text]) -> Bool {
  every id: Text { a.has(id) == b.has(id) }
}

spec fn offer_the_same(a: Frame, b: Frame) -> Bool {
  a == Frame { ..b, mounts: a.mounts }
    and every mount: Mount { a.mounts.has(mount) == b.mounts.has(mount) }
}

// Whether their copy of an item has anything that this form lacks or has differently.
pub spec fn differs(mine: Robot, theirs: Robot, item: Item) -> Bool {
  match item {
    :team => theirs.team != mine.team
    :rulebook => theirs.rulebook != mine.rulebook
      or theirs.signoff != Signoff { ..mine.signoff, changed_at: theirs.signoff.changed_at }
    :section(id) => theirs.section(id) is some(section)
      and (mine.section(id) is not some(own)
        or not say_the_same(own, section)
        or (id == base_id and not offer_the_same(mine.frame, theirs.frame)))
    :removal(id) => theirs.removals.has(id) and mine.section(id) is not none
  }
}

// The team has no time, so theirs is preferred only to one that's untouched. So are their limits,
// if neither rulebook has one.
pub spec fn prefers_theirs(mine: Robot, theirs: Robot, item: Item) -> Bool {
  match item {
    :team => mine.team == Team {}
    :rulebook => match (mine.signoff.changed_at, theirs.signoff.changed_at) {
      (some(my_time), some(their_time)) => my_time < their_time
      (none, some(_)) => true
      (some(_), none) => false
      (none, none) => mine.rulebook == Rulebook {} and theirs.rulebook != Rulebook {}
    }
    :section(id) => theirs.section(id) is some(section)
      and section.changed_at() is some(their_time)
      and is_after_mine(mine, id, their_time)
    :removal(id) =>
      theirs.removals.get(id) is some(their_time) and is_after_mine(mine, id, their_time)
  }
}

// Whether a time is after this form's last change to a section, which may have been to remove it.
spec fn is_after_mine(mine: Robot, id: Text, time: Moment) -> Bool {
  (mine.removals.get(id) is not some(removed_at) or removed_at < time)
    and every own in mine.sections {
      if own.id == id and own.changed_at() is some(my_time) { my_time < time }
    }
}

// Whether their copy of a section or the rulebook says just what this form's does, but is the
// later. It may be a correction, which has to outrank any file that still has the mistake.
pub spec fn is_later_match(mine: Robot, theirs: Robot, item: Item) -> Bool {
  item is :section(_) | :rulebook
    and not differs(mine, theirs, item)
    and prefers_theirs(mine, theirs, item)
}
