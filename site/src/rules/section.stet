// A section of the form describes one piece of the robot: its base, an attachment or a shared part.
import format { Flat }
import unicode
import ./setup { Letter }
import ./signoff { Signoff, after_change, time_after }

pub type Grams = Int where 0 <= it <= 1_000_000, "Enter whole grams, from 0 to 1,000,000."
pub type Millimeters = Int where 0 <= it <= 10_000, "Enter whole millimeters, from 0 to 10,000."
pub type Amps = Int where 1 <= it <= 500, "Enter whole amps, from 1 to 500."

pub const most_ports = 40

pub type Port = Int where 1 <= it <= most_ports, "Enter a whole number from 1 to 40."

// The places on the base where something can be bolted. Rows count from the front, and columns
// from the left.
pub table Mount | label: Str    | row: Int | column: Int {
  front_left    | "Front left"  | 0        | 0
  front         | "Front"       | 0        | 1
  front_right   | "Front right" | 0        | 2
  left          | "Left"        | 1        | 0
  center        | "Center"      | 1        | 1
  right         | "Right"       | 1        | 2
  rear_left     | "Rear left"   | 2        | 0
  rear          | "Rear"        | 2        | 1
  rear_right    | "Rear right"  | 2        | 2
}

pub table Wire | label: Str {
  awg_10       | "10 AWG"
  awg_12       | "12 AWG"
  awg_14       | "14 AWG"
  awg_16       | "16 AWG"
  awg_18       | "18 AWG"
  awg_22       | "22 AWG"
}

// One device, with its own port on the power panel, its own wire and its own breaker.
pub data Circuit {
  device: Text = "",
  is_motor: Bool = true,
  power_port: Port? = none,
  wire: Wire? = none,
  breaker: Amps? = none,
}

// How far a piece sticks out past each side of the frame, when it's fully extended.
pub data Reach {
  front: Millimeters = 0,
  rear: Millimeters = 0,
  left: Millimeters = 0,
  right: Millimeters = 0,
}

pub fn Reach.longest(self) -> Millimeters { max(max(@front, @rear), max(@left, @right)) }

// How many of the attachments in an "only with" list have to be fitted.
pub table Quorum | label: Str {
  all_of         | "All of them"
  one_of         | "At least one of them"
}

// What an attachment's section says it may be combined with. The lists hold other attachments' ids,
// so a rule outlasts a change of name or of letter.
pub data Pairing {
  is_always_fitted: Bool = false,
  only_with: List<Text> = [],
  quorum: Quorum = :all_of,
  never_with: List<Text> = [],
}

// What a student writes about a piece. A measurement that nobody has taken yet is none.
pub data Facts {
  name: Text = "",
  grams: Grams? = none,
  height: Millimeters? = none,  // This is its highest point above the floor.
  reach: Reach = Reach {},
  mounts: List<Mount> = [],
  circuits: List<Circuit> = [],
  needs: List<Text> = [],  // These are the ids of the shared parts that an attachment relies on.
  pairing: Pairing = Pairing {},
}

// The three lists in which a section can name another. Code that edits, compares or draws a list
// goes by its Listing. A list is read by its field only for what it alone means, such as what a
// setup weighs or what a rule permits, and in claims, so that they don't share a slip with the
// code.
pub table Listing | label: Str    | is_pairing_rule: Bool {
  needs           | "Shared part" | false
  only_with       | "Only with"   | true
  never_with      | "Never with"  | true
}

pub data Entry { listing: Listing, id: Text }

pub fn Facts.ids(self, listing: Listing) -> edit List<Text> {
  match listing {
    :needs => @needs
    :only_with => @pairing.only_with
    :never_with => @pairing.never_with
  }
}

pub fn Facts.has(self, entry: Entry) -> Bool { @ids(entry.listing).has(entry.id) }

pub fn Facts.entries(self) -> List<Entry> {
  claim every entry: Entry { result.has(entry) == @has(entry) }

  Listing.all.flat_map(listing => @ids(listing).map(id => Entry { listing, id }))
}

// The lists that have this section's id.
pub fn Facts.listings_of(self, id: Str) -> List<Listing> {
  Listing.all.filter(listing => @ids(listing).has(id))
}

pub fn Facts.names(self, id: Str) -> Bool {
  claim result == (@needs.has(id) or @pairing.only_with.has(id) or @pairing.never_with.has(id))

  Listing.all.any(listing => @ids(listing).has(id))
}

// Takes a section's id out of every list.
pub fn Facts.forget(edit self, id: Str) {
  for listing in Listing.all { @ids(listing).retain(it => it != id) }
}

// These facts, but with the other's three lists of ids.
pub spec fn with_lists_of(facts: Facts, other: Facts) -> Facts {
  pairing = Pairing {
    ..facts.pairing,
    only_with: other.pairing.only_with,
    never_with: other.pairing.never_with,
  }

  Facts { ..facts, needs: other.needs, pairing }
}

pub fn Facts.motors(self) -> Int { @circuits.count(circuit => circuit.is_motor) }

pub fn Facts.uses_port(self, number: Int) -> Bool {
  @circuits.any(circuit => circuit.power_port == number)
}

pub type Role = base | attachment(Letter) | shared

pub data Section {
  key id: Text,
  role: Role,
  facts: Facts = Facts {},

  // A file has the student, the signature and the time as the section's own fields.
  signoff: Flat<Signoff> = Flat(Signoff {}),
}

pub fn Section.owner(self) -> Str { @signoff.value.owner }

pub fn Section.is_signed(self) -> Bool { @signoff.value.is_signed }

pub fn Section.changed_at(self) -> Moment? { @signoff.value.changed_at }

pub fn Section.time_of_change(self, now: Moment) -> Moment { time_after(@changed_at(), now) }

pub spec fn with_time(section: Section, changed_at: Moment?) -> Section {
  Section { ..section, signoff: Flat(Signoff { ..section.signoff.value, changed_at }) }
}

// The section once it has been changed to have these facts.
pub spec fn after_revising(section: Section, facts: Facts, now: Moment) -> Section {
  Section { ..section, facts, signoff: Flat(after_change(section.signoff.value, now)) }
}

// Whether these are two shared parts with the same name, ignoring case. Blank names don't match.
pub fn are_namesakes(a: Section, b: Section) -> Bool {
  if a.role != :shared or b.role != :shared or a.id == b.id { return false }
  name = unicode.name_key(a.facts.name)
  not name.is_empty() and name == unicode.name_key(b.facts.name)
}

pub fn Section.letter(self) -> Letter? {
  if @role is :attachment(letter) { letter } else { none }
}

pub fn Section.title(self) -> Text {
  if not @facts.name.is_blank() { return @facts.name.trim() }
  match @role {
    :base => "Base"
    :attachment(letter) => "Attachment {letter.label}"
    :shared => "Unnamed part"
  }
}

expect Section { id: "x", role: :attachment(:c) }.title() == "Attachment C"
expect Section { id: "x", role: :shared, facts: Facts { name: " Pump " } }.title() == "Pump"
