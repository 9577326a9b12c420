// The harm that the page must never do, said of the lists and the figures that it shows.
import unicode
import ./assembly { assemble }
import ./legality {
  are_all_apart, are_apart, can_be_built, is_attached, is_filled_in, is_legal, is_on_robot,
  is_permitted, keeps, passes_checks, pieces_of,
}
import ./merging/merge { as_ticked, merge }
import ./merging/offers { Item, differs, offers, prefers_theirs }
import ./pairing { shut_out }
import ./progress { is_draft }
import ./robot { Frame, Robot, base_id }
import ./rulebook { Rulebook }
import ./section { Entry, Facts, Listing, Mount, Pairing, Port, Section }
import ./setup { Letter, Setup }
import ./signoff { is_later }
import ./survey { survey }
import ./weighing { moves, weight_change }

// No listed setup has two attachments on one mount, or on one power port.
pub proof fn attachments_never_share(robot: Robot, setup: Setup, a: Section, b: Section) {
  require survey(robot).legal.has(setup)
  require robot.sections.has(a) and robot.sections.has(b) and a.id != b.id
  require a.role is :attachment(letter) and setup.has(letter)
  require b.role is :attachment(letter) and setup.has(letter)
  claim every mount: Mount {
    not (a.facts.mounts.has(mount) and b.facts.mounts.has(mount))
  }

  claim every number: Port {
    not (a.facts.uses_port(number) and b.facts.uses_port(number))
  }

  pieces_are_apart(pieces_of(robot, setup), a, b)
}

// No listed setup has two attachments that would collide, whichever of their sections says so.
pub proof fn ruled_out_pairs_never_meet(robot: Robot, setup: Setup, a: Section, b: Section) {
  require survey(robot).legal.has(setup) and robot.sections.has(a) and robot.sections.has(b)
  require a.role is :attachment(letter) and setup.has(letter)
  require b.role is :attachment(letter) and setup.has(letter)
  claim not a.facts.pairing.never_with.has(b.id) and not b.facts.pairing.never_with.has(a.id)
}

// Nor does one lack an attachment that's always fitted, or have a hopper with no shooter, even if
// the shooter is missing from the form.
pub proof fn nothing_goes_without(robot: Robot, setup: Setup, own: Section) {
  require survey(robot).legal.has(setup) and robot.sections.has(own) and own.role is :attachment(_)

  spec pairing = own.facts.pairing
  spec pieces = pieces_of(robot, setup)
  claim if pairing.is_always_fitted { pieces.has(own) }
  claim if pieces.has(own) and pairing.only_with.size > 0 {
    pieces.any(it => pairing.only_with.has(it.id))
  }

  claim if pieces.has(own) and pairing.quorum == :all_of {
    every id in pairing.only_with { pieces.any(it => it.id == id) }
  }

  prove keeps(robot, setup, own, :only_with)
  prove every id: Text {
    if is_attached(robot, setup, id) { pieces.any(it => it.id == id) }
  }

  prove if pairing.only_with.size > 0 { pairing.only_with.has(pairing.only_with[0]) }
}

// A form with no pairing rules, as every older one is, loses no setup to them, nor its stamp.
pub proof fn no_rules_ask_nothing(robot: Robot, setup: Setup) {
  require robot.sections.all(it => it.facts.pairing == Pairing {})
  claim survey(robot).legal.has(setup)
    == (can_be_built(robot, setup) and passes_checks(robot, setup))
  claim shut_out(robot).is_empty()

  prove can_be_built(robot, robot.everything()) and is_permitted(robot, robot.everything())
}

// A shared part is on the robot once if any of the attachments need it, and otherwise not at all.
pub proof fn shared_parts_count_once(robot: Robot, setup: Setup, part: Section) {
  require robot.sections.has(part) and part.role == :shared

  spec is_needed = any user in robot.sections {
    user.role is :attachment(letter) and setup.has(letter) and user.facts.needs.has(part.id)
  }

  claim assemble(robot, setup).pieces.count(it => it.id == part.id) == if is_needed { 1 } else { 0 }
}

// A listed setup never leaves out a part that one of its pieces needs, and so never hides its
// weight.
pub proof fn needed_parts_are_counted(robot: Robot, setup: Setup, piece: Section, id: Text) {
  require survey(robot).legal.has(setup)
  require assemble(robot, setup).pieces.has(piece) and piece.facts.needs.has(id)
  claim assemble(robot, setup).pieces.any(part => part.id == id)

  prove is_legal(robot, setup) and pieces_of(robot, setup).has(piece)
  prove is_filled_in(robot, piece)
  prove piece.role is :attachment(letter) and setup.has(letter)

  if robot.sections.first_where(it => it.role == :shared and it.id == id) is some(part) {
    prove is_on_robot(robot, setup, part)
    prove pieces_of(robot, setup).has(part)
  }
}

// The weight that's shown is the whole grams of each section that's on the robot, added once.
pub proof fn weight_is_exact(robot: Robot, setup: Setup) {
  claim assemble(robot, setup).amount(:weight)
    == robot.sections.sum(it => if is_on_robot(robot, setup, it) {
      it.facts.grams else 0
    } else {
      0
    })
}

// A switch never promises a weight that pressing it doesn't give, as it would if it counted a
// shared part twice, or took off one that stays.
pub proof fn switches_tell_the_truth(robot: Robot, setup: Setup, letter: Letter) {
  spec before = assemble(robot, setup).amount(:weight)
  spec after = assemble(robot, setup.toggled(letter)).amount(:weight)
  claim if weight_change(robot, setup, letter) is some(change) {
    after == (if change.is_added { before + change.grams } else { before - change.grams })
      and change.is_too_heavy == (after > robot.rulebook.weight)
  }

  weight_is_exact(robot, setup)
  if setup.has(letter) {
    weights_differ(robot, setup, letter, setup.toggled(letter), setup)
  } else {
    weights_differ(robot, setup, letter, setup, setup.toggled(letter))
  }
}

// Nor does it warn the team off a legal setup.
pub proof fn legal_is_never_too_heavy(robot: Robot, setup: Setup, letter: Letter) {
  require survey(robot).legal.has(setup.toggled(letter))
  claim weight_change(robot, setup, letter) is not some(change) or not change.is_too_heavy
}

// A team that takes attachments off a legal robot still has a legal robot, if what's left is
// permitted.
pub proof fn taking_off_is_safe(robot: Robot, setup: Setup, part: Setup) {
  require is_legal(robot, setup) and part.is_within(setup)
  claim passes_checks(robot, part)
  claim is_legal(robot, part) == is_permitted(robot, part)

  sums_shrink(robot, setup, part, piece => piece.facts.grams else 0)
  sums_shrink(robot, setup, part, piece => piece.facts.circuits.count(it => it.is_motor))
  sums_shrink(robot, setup, part, piece => piece.facts.circuits.sum(it => it.breaker else 0))
  prove pieces_of(robot, part).count(piece => piece.role is :attachment(_))
    <= pieces_of(robot, setup).count(piece => piece.role is :attachment(_))
}

// The smallest failures explain everything: a permitted setup is listed just when it has none of
// them in it.
pub proof fn smallest_failures_explain_all(robot: Robot, setup: Setup) {
  require can_be_built(robot, setup) and is_permitted(robot, setup)
  claim survey(robot).legal.has(setup)
    == not survey(robot).smallest_failing.any(failure => failure.is_within(setup))

  if is_legal(robot, setup) {
    prove every part: Setup {
      if part.is_within(setup) { passes_checks(robot, part) }
    } by {
      taking_off_is_safe(robot, setup, part)
    }
  } else {
    has_smallest_failure(robot, setup)
  }
}

// The packet is never stamped "Team signed" while any piece lacks a student, a signature, a
// measurement or a part that it needs.
pub proof fn stamp_waits_for_every_piece(robot: Robot, piece: Section) {
  require not is_draft(robot) and robot.sections.has(piece)
  claim piece.is_signed() and not piece.owner().is_blank()
  claim piece.facts.grams is not none and piece.facts.height is not none
  claim every id in piece.facts.needs {
    any part in robot.sections { part.id == id and part.role == :shared and part.is_signed() }
  }
}

// Nor while it lists two shared parts under one name, which may be one part that's counted twice.
pub proof fn stamp_waits_for_namesakes(robot: Robot, a: Section, b: Section) {
  require not is_draft(robot) and robot.sections.has(a) and robot.sections.has(b)
  require a.role == :shared and b.role == :shared and a.id != b.id

  spec name = unicode.name_key(a.facts.name)
  claim name.is_empty() or name != unicode.name_key(b.facts.name)
}

// The stamp never outlasts a change to the limits, whether that's made here or by a teammate whose
// rulebook you then take.
pub fn new_limits_make_a_draft(mine: Robot, limits: Rulebook, now: Moment) -> Bool {
  claim result

  var theirs = copy mine, merged = copy mine
  theirs.set_rulebook(limits, now)
  merged.adopt_rulebook(theirs)
  limits == mine.rulebook or (is_draft(theirs) and is_draft(merged))
}

// Remove leaves no rule about what's gone, and no signature under a rule that it has changed.
pub fn removal_leaves_no_trace(robot: Robot, id: Text, now: Moment) -> Bool {
  claim if id != base_id and robot.section(id) is not none { result }

  var after = copy robot
  after.remove(id, now)
  after.sections.all(
    it => not it.facts.names(id) and (not it.is_signed() or robot.sections.has(it))
  )
}

// A merge never removes or restores a section that isn't ticked.
pub fn unticked_stays_put(
  mine: Robot,
  theirs: Robot,
  ticked: [Item],
  id: Text,
  now: Moment,
) -> Bool {
  claim if not ticked.has(:section(id)) and not ticked.has(:removal(id)) { result }

  var merged = copy mine
  _ = merge(edit merged, theirs, ticked, now)
  (merged.section(id) is none) == (mine.section(id) is none)
}

// A section that you've removed is never ticked in the file from before that. And a teammate who
// has that file is told of the removal, however your clock is set.
pub fn removal_lasts(earlier: Robot, id: Text, now: Moment) -> Bool {
  claim if has_time_left(earlier) and id != base_id and earlier.section(id) is not none { result }

  var mine = copy earlier
  mine.remove(id, now)
  offers(mine, earlier).all(offer => offer.item != :section(id) or not offer.is_suggested)
    and offers(earlier, mine).any(offer => offer.item == :removal(id) and offer.is_suggested)
}

// A removal that's overruled never costs a setup a shared part or a pairing rule, whichever form
// made it and whatever is ticked. `held` is any section of the form that didn't.
pub fn overruled_removal_costs_nothing(
  mine: Robot,
  theirs: Robot,
  ticked: [Item],
  id: Text,
  held: Section,
  now: Moment,
) -> Bool {
  spec they_removed = theirs.removals.has(id) and mine.section(id) is not none
  spec i_removed = mine.removals.has(id) and theirs.section(id) is not none
  claim if they_removed and mine.sections.has(held) { result }
  claim if i_removed and theirs.sections.has(held) { result }

  var merged = copy mine
  _ = merge(edit merged, theirs, ticked, now)
  (before, after) = (held.facts, merged.section(held.id)?.facts else return true)
  spec taken = as_ticked(mine, theirs, ticked, now)
  prove (merged.section(id) is none) == (taken.section(id) is none)
  prove if mine.sections.has(held) { mine.section(held.id) == held }

  prove every listing: Listing {
    entry = Entry { listing, id }
    if (they_removed and mine.sections.has(held)) or (i_removed and theirs.sections.has(held)) {
      merged.section(id) is none or after.has(entry) or not before.has(entry)
    }
  }

  merged.section(id) is none
    or ((after.needs.has(id) or not before.needs.has(id))
      and (after.pairing.only_with.has(id) or not before.pairing.only_with.has(id))
      and (after.pairing.never_with.has(id) or not before.pairing.never_with.has(id)))
}

// A section that's signed after a merge has the very facts that its student signed in one of the
// two forms.
pub fn merge_forges_no_signature(mine: Robot, theirs: Robot, ticked: [Item], now: Moment) -> Bool {
  claim result

  var merged = copy mine
  _ = merge(edit merged, theirs, ticked, now)
  merged.sections.all(kept => {
    not kept.is_signed()
      or mine.sections.any(it => is_signed_as(it, kept))
      or theirs.sections.any(it => is_signed_as(it, kept))
  })
}

fn is_signed_as(a: Section, b: Section) -> Bool {
  a.is_signed() and a.id == b.id and a.owner() == b.owner() and a.facts == b.facts
}

// A correction that you've merged is never undone by an older file, even if it matched what you
// had. A copy or a removal that's ticked for you afterward would be ticked over the correction too.
pub fn correction_lasts(
  mine: Robot,
  corrected: Robot,
  ticked: [Item],
  other: Robot,
  item: Item,
  now: Moment,
) -> Bool {
  spec takes_suggested = every it: Item {
    not (differs(mine, corrected, it) and prefers_theirs(mine, corrected, it)) or ticked.has(it)
  }

  claim if takes_suggested and not prefers_theirs(corrected, other, item) { result }

  var merged = copy mine
  _ = merge(edit merged, corrected, ticked, now)
  spec taken = as_ticked(mine, corrected, ticked, now)
  prove if takes_suggested {
    every section in corrected.sections {
      every kept in taken.sections {
        kept.id != section.id or not is_later(section.changed_at(), kept.changed_at())
      }
    }
  }

  prove if takes_suggested {
    every section in corrected.sections {
      every kept in merged.sections {
        kept.id != section.id or not is_later(section.changed_at(), kept.changed_at())
      }
    }
  }

  is_in_both = match item {
    :section(id) | :removal(id) =>
      corrected.section(id) is not none and merged.section(id) is not none
    :rulebook => corrected.signoff.changed_at is not none
    :team => false
  }

  not is_in_both or offers(merged, other).all(offer => offer.item != item or not offer.is_suggested)
}

// Whatever a teammate does to a section or the rulebook of the form that you sent them, it's ticked
// when their file comes back, however their clock is set.
pub fn work_comes_back(mine: Robot, id: Str, work: Work, their_clock: Moment) -> Bool {
  claim if has_time_left(mine) { result }

  var theirs = copy mine
  match work {
    :describe(facts) => theirs.describe(id, facts, their_clock)
    :assign(owner) => theirs.assign(id, owner, their_clock)
    :sign(is_signed) => theirs.set_signed(id, is_signed, their_clock)
    :reframe(frame) => theirs.set_frame(frame, their_clock)
    :remove => theirs.remove(id, their_clock)
    :set_limits(limits) => theirs.set_rulebook(limits, their_clock)
    :assign_rulebook(owner) => theirs.assign_rulebook(owner, their_clock)
    :sign_rulebook(is_signed) => theirs.set_rulebook_signed(is_signed, their_clock)
  }

  offers(mine, theirs).all(offer => offer.is_suggested)
}

pub type Work =
  | describe(Facts)
  | assign(Text)
  | sign(Bool)
  | reframe(Frame)
  | remove
  | set_limits(Rulebook)
  | assign_rulebook(Text)
  | sign_rulebook(Bool)

// The same goes for a teammate who sends you their form and then goes back to any other version of
// it. Whatever this changes, drops or brings back is ticked. That leaves the team's details, and a
// section that your form has never heard of.
pub fn undoing_comes_back(
  mine: Robot,
  version: Robot,
  their_clock: Moment,
  is_replacement: Bool,
) -> Bool {
  claim if has_time_left(mine) { result }

  var theirs = copy mine
  theirs.revert_to(version, their_clock, is_replacement: is_replacement)
  offers(mine, theirs).all(offer => {
    offer.is_suggested
      or offer.item == :team
      or (offer.item is :section(id) and mine.section(id) is none and not mine.removals.has(id))
  })
}

// Times end some 18,000 years from now, and nothing can be later than the last.
spec fn has_time_left(robot: Robot) -> Bool {
  robot.sections.all(it => it.changed_at() is not some(time) or time + 1ms > time)
    and (every _, time in robot.removals { time + 1ms > time })
    and (robot.signoff.changed_at is not some(time) or time + 1ms > time)
}

// The rest of this file is lemmas for the promises above.

proof fn pieces_are_apart(pieces: [Section], a: Section, b: Section) {
  require are_all_apart(pieces) and pieces.has(a) and pieces.has(b) and a.id != b.id
  claim are_apart(a, b)
}

proof fn sums_shrink(robot: Robot, setup: Setup, part: Setup, amount: fn(Section) -> Int) {
  require part.is_within(setup) and every it in robot.sections { amount(it) >= 0 }
  claim pieces_of(robot, part).sum(amount) <= pieces_of(robot, setup).sum(amount)

  prove every it in robot.sections {
    if is_on_robot(robot, part, it) { is_on_robot(robot, setup, it) }
  }
}

// A setup with an attachment outweighs the one without it by the sections that come and go with it.
proof fn weights_differ(robot: Robot, setup: Setup, letter: Letter, off: Setup, on: Setup) {
  require on.has(letter) and off == on.toggled(letter) and (setup == on or setup == off)
  claim robot.sections.sum(it => if is_on_robot(robot, on, it) { it.facts.grams else 0 } else { 0 })
    == robot.sections.sum(it => if is_on_robot(robot, off, it) { it.facts.grams else 0 } else { 0 })
      + robot.sections
        .filter(it => moves(robot, setup, letter, it))
        .sum(it => it.facts.grams else 0)

  prove every it in robot.sections {
    is_on_robot(robot, on, it) == (is_on_robot(robot, off, it) or moves(robot, setup, letter, it))
      and not (is_on_robot(robot, off, it) and moves(robot, setup, letter, it))
  }
}

// A failure either is a smallest one, or has a smaller failure within it to go on from.
proof fn has_smallest_failure(robot: Robot, setup: Setup) {
  require survey(robot).failing.has(setup)
  claim survey(robot).smallest_failing.any(failure => failure.is_within(setup))
  decreases setup.bits

  if survey(robot).failing.first_where(it => it != setup and it.is_within(setup)) is some(part) {
    has_smallest_failure(robot, part)
  } else {
    prove survey(robot).smallest_failing.has(setup)
  }
}
