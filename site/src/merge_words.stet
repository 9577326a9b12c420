// Every sentence about merging a teammate's file: what the dialog says of it, and the notice after.
// Here `taken` is the preview of a merge with the ticks as they are.
import locale
import ./rules/merging/merge { preview }
import ./rules/merging/offers { Aspect, Comparison, Item, Newer, Offer }
import ./rules/merging/overruled { entries_to_give_back }
import ./rules/robot { Frame, Robot, base_id }
import ./rules/rulebook { Measure, Rulebook }
import ./rules/section { Circuit, Entry, Mount, Section, Wire }
import ./words { quantity }

pub fn introduction(found: Comparison) -> Text? {
  if not found.offers.is_empty() { return "Each part that you tick takes the place of yours." }
  if found.has_later_match() {
    none
  } else {
    "This form already has everything that's in the file."
  }
}

// The first line of an offer, which says why it's there and which side is the newer.
pub fn note(offer: Offer) -> Text {
  match offer.reason {
    :only_in_file => "This form doesn't have it."
    :removed_here if offer.is_suggested => "You removed it, but they've changed it since."
    :removed_here => "You removed it, and they haven't changed it since."
    :removed_in_file if offer.is_suggested => "They removed it, after your last change to it."
    :removed_in_file => "They removed it, but you've changed it since."
    :other_team => "The names differ."
    :other_copy(newer, differences) =>
      "{whose(newer)} is newer. They differ in {differences.map(aspect_name).join(", ")}."
  }
}

table whose(newer: Newer) -> Str {
  :mine    => "Yours"
  :theirs  => "Theirs"
  :neither => "Neither"
}

table aspect_name(aspect: Aspect) -> Str {
  :frame         => "frame"
  :name          => "name"
  :weight        => "weight"
  :height        => "height"
  :reach         => "reach"
  :mounts        => "mounts"
  :wiring        => "wiring"
  :shared_parts  => "shared parts"
  :pairing_rules => "pairing rules"
  :limits        => "limits"
  :student       => "student"
  :signature     => "signature"
}

// Says why a file is worth merging if it has later copies of what this form already says.
pub fn later_matches(found: Comparison) -> Text? {
  var titles = found.later_sections.map(it => it.title())
  if found.has_later_rulebook { titles.push("the rulebook") }
  (copies, verb, them) = match titles.size {
    0 => return none
    1 => ("a later copy", "matches", "it")
    else => ("later copies", "match", "them")
  }

  "The file has {copies} of {locale.list(titles)} that {verb} yours. Merge remembers that, so that an older file isn't ticked over {them}, and your file passes {them} on."
}

pub fn new_removals(found: Comparison) -> Text? {
  if found.new_removals == 0 { return none }
  "The file also records the removal of {found.new_removals.with_noun("section", "sections")} that you don't have. Merge remembers that, so that your file passes it on."
}

// The notice after a merge. `left_out` has the titles of the attachments that there was no room
// for.
pub fn merged(ticked: [Item], left_out: [Text]) -> Text {
  if ticked.is_empty() { return "Your next file will pass that on." }
  if left_out.is_empty() {
    return "Merged {ticked.size.with_noun("part", "parts")} of the file."
  }

  "The form has room for eight attachments, so it left out {left_out.join(", ")}."
}

pub const why_entries_come_back =
  "A section that outlives its removal keeps the entries that named it."

// A sentence for each section that the merge would give an entry back.
pub fn entries_back(mine: Robot, theirs: Robot, taken: Robot) -> List<Text> {
  taken.in_order().filter_map(section => {
    var changes = entries_to_give_back(section, taken, mine, theirs).map(entry => {
      title =
        taken.section(entry.id)?.title() else panic("an entry comes back only with its section")
      if entry.listing == :needs {
        "need {title}"
      } else {
        "have the rule {entry.listing.label} {title}"
      }
    })

    if changes.is_empty() { return none }
    if section.is_signed() or mine.section(section.id)?.is_signed() == true {
      changes.push("lose its signature")
    }

    "{section.title()} will {locale.list(changes)}."
  })
}

// What a student should know before they take an item of a teammate's file, along with these
// others.
pub fn consequences(
  mine: Robot,
  theirs: Robot,
  item: Item,
  ticked: [Item],
  taken: Robot,
) -> List<Text> {
  match item {
    :rulebook => limit_changes(mine.rulebook, theirs.rulebook)
    :removal(id) => mentions(mine, id)
    :section(id) =>
      section_changes(mine, theirs, id, taken) + letter_change(mine, theirs, id, ticked, taken)
    :team => []
  }
}

// Says which sections have an entry for one that the file has removed.
fn mentions(mine: Robot, id: Str) -> List<Text> {
  users = mine.attachments().filter(it => it.facts.listings_of(id).has(:needs))
  namers = mine.in_order()
    .filter(it => it.id != id and it.facts.listings_of(id).any(listing => listing.is_pairing_rule))

  [("needed by", users), ("in the pairing rules of", namers)]
    .filter(((_, sections)) => not sections.is_empty())
    .map(
      ((how, sections)) => "In your form it's {how} {sections.map(it => it.title()).join(", ")}."
    )
}

fn letter_change(mine: Robot, theirs: Robot, id: Str, ticked: [Item], taken: Robot) -> List<Text> {
  in_file = theirs.section(id)?.letter() else return []
  (will, letter) = if ticked.has(:section(id)) {
    ("will", taken.section(id)?.letter())
  } else {
    ("would", preview(mine, theirs, ticked + [Item.section(id)]).section(id)?.letter())
  }

  match letter {
    none => ["All eight letters are taken, so it {will} be left out."]
    some(here) if here == in_file => []
    some(here) => ["It's {in_file.label} in the file and {will} be {here.label} here."]
  }
}

fn limit_changes(mine: Rulebook, theirs: Rulebook) -> List<Text> {
  claim result.is_empty() == (mine == theirs)

  measures = Measure.all.filter(it => mine.limit(it) != theirs.limit(it))
  wires = Wire.all.filter(it => mine.largest_breaker(it) != theirs.largest_breaker(it))
  measures.map(
    it => both_values(it.label, quantity(it, mine.limit(it)), quantity(it, theirs.limit(it)))
  )
    + wires.map(it => {
      (own, other) = (mine.largest_breaker(it), theirs.largest_breaker(it))
      both_values(
        "Largest breaker for {it.label}",
        quantity(:breakers, own),
        quantity(:breakers, other),
      )
    })
}

// There are none unless both forms have the section.
fn section_changes(mine: Robot, theirs: Robot, id: Str, taken: Robot) -> List<Text> {
  own = mine.section(id) else return []
  other = theirs.section(id) else return []
  (a, b) = (own.facts, other.facts)
  (my_frame, their_frame) = (frame_in(mine, id), frame_in(theirs, id))

  value_changes(values_of(own, my_frame), values_of(other, their_frame))
    + mount_changes("mount on the frame", my_frame.mounts, their_frame.mounts)
    + mount_changes("mount", a.mounts, b.mounts)
    + circuit_changes(a.circuits, b.circuits)
    + entry_changes(mine, theirs, own, other, taken)
}

// The frame is part of the base's section alone.
fn frame_in(robot: Robot, id: Str) -> Frame {
  if id == base_id { robot.frame } else { Frame {} }
}

// A field that isn't a list. A blank one has no text.
data Value { label: Text, text: Text }

fn values_of(section: Section, frame: Frame) -> List<Value> {
  facts = section.facts
  [
    Value { label: "Name", text: facts.name },
    Value { label: "Weight", text: amount(:weight, facts.grams) },
    Value { label: "Height", text: amount(:height, facts.height) },
    Value { label: "Frame length", text: amount(:length, frame.length) },
    Value { label: "Frame width", text: amount(:width, frame.width) },
    Value { label: "Power ports", text: "{frame.ports}" },
    Value { label: "Front reach", text: amount(:reach, facts.reach.front) },
    Value { label: "Left reach", text: amount(:reach, facts.reach.left) },
    Value { label: "Right reach", text: amount(:reach, facts.reach.right) },
    Value { label: "Rear reach", text: amount(:reach, facts.reach.rear) },
    Value {
      label: "Always fitted",
      text: if facts.pairing.is_always_fitted { "yes" } else { "no" },
    },
    Value { label: "Only with", text: facts.pairing.quorum.label.lower_ascii() },
    Value { label: "Student", text: section.owner() },
    Value { label: "Signature", text: if section.is_signed() { "signed" } else { "unsigned" } },
  ]
}

fn amount(measure: Measure, number: Int?) -> Text { quantity(measure, number else return "") }

fn value_changes(mine: [Value], theirs: [Value]) -> List<Text> {
  var lines = List<Text>()
  for i, own in mine {
    if own != theirs[i] {
      lines.push(both_values(own.label, or_blank(own.text), or_blank(theirs[i].text)))
    }
  }

  lines
}

fn or_blank(text: Str) -> Str {
  if text.is_blank() { "blank" } else { text }
}

fn both_values(label: Str, mine: Str, theirs: Str) -> Text {
  "{label}: {mine} here, {theirs} in the file."
}

fn mount_changes(noun: Str, mine: [Mount], theirs: [Mount]) -> List<Text> {
  Mount.all
    .filter(it => mine.has(it) != theirs.has(it))
    .map(it => "{it.label} {noun} would be {if theirs.has(it) { "added" } else { "lost" }}.")
}

// A circuit has no id, so one that's changed is known by its device's name.
fn circuit_changes(mine: [Circuit], theirs: [Circuit]) -> List<Text> {
  var only_mine = List<Circuit>(), only_theirs: List<Circuit> = theirs
  for own in mine {
    if only_theirs.find(own) is some(at) { _ = only_theirs.remove(at) } else { only_mine.push(own) }
  }

  var lines = List<Text>()
  for own in only_mine {
    if only_theirs.find_where(it => it.device == own.device) is some(at) {
      lines.push(both_values(circuit_title(own), wiring(own), wiring(only_theirs.remove(at))))
    } else {
      lines.push("{circuit_title(own)} {wiring(own)} would be lost.")
    }
  }

  lines.append(only_theirs.map(it => "{circuit_title(it)} {wiring(it)} would be added."))
  if lines.is_empty() and mine != theirs { lines.push("The same circuits are in another order.") }
  lines
}

fn circuit_title(circuit: Circuit) -> Text {
  if circuit.device.is_blank() { "An unnamed circuit" } else { "Circuit “{circuit.device}”" }
}

// As in "(motor, port 9, 18 AWG, 20 A)".
fn wiring(circuit: Circuit) -> Text {
  kind = if circuit.is_motor { "motor" } else { "not a motor" }
  socket = circuit.power_port.map(it => "port {it}") else "no port"
  breaker = circuit.breaker.map(it => quantity(:breakers, it)) else "no breaker"
  "({kind}, {socket}, {circuit.wire?.label else "no wire"}, {breaker})"
}

fn entry_changes(
  mine: Robot,
  theirs: Robot,
  own: Section,
  other: Section,
  taken: Robot,
) -> List<Text> {
  added = other.facts.entries().filter(it => not own.facts.has(it))
  lacking = own.facts.entries().filter(it => not other.facts.has(it))
  kept = entries_to_give_back(other, taken, mine, theirs)
  lacking.map(it => {
    fate = if kept.has(it) { "isn't in their copy, but would stay" } else { "would be lost" }
    "{entry_title(it, mine, theirs)} {fate}."
  }) + added.map(it => "{entry_title(it, mine, theirs)} would be added.")
}

fn entry_title(entry: Entry, mine: Robot, theirs: Robot) -> Text {
  missing = if entry.listing == :needs { "that's missing" } else { "a missing attachment" }
  title = mine.section(entry.id)?.title() else theirs.section(entry.id)?.title() else missing
  "{entry.listing.label} {title}"
}

expect limit_changes(Rulebook { motors: 6 }, Rulebook { awg_22: 7 })
  == ["Motors: 6 here, 12 in the file.", "Largest breaker for 22 AWG: 5 A here, 7 A in the file."]
