// Brings a teammate's copy of the form together with this one, a whole section at a time.
import ./robot { Robot, Team }
import ./rulebook { Rulebook }
import ./section { Section }

pub type Part = team | rulebook | section(id: Text)

// A part that the teammate's copy has differently. It's suggested if theirs looks the newer.
pub data Offer { part: Part, title: Text, note: Text, is_suggested: Bool }

pub fn offers(mine: Robot, theirs: Robot) -> List<Offer> {
  var found = theirs.in_order().filter_map(section => section_offer(mine, theirs, section))
  if theirs.team != mine.team {
    is_suggested = mine.team == Team {}
    found.push(Offer {
      part: :team,
      title: "Team details",
      note: "The names differ.",
      is_suggested,
    })
  }

  if theirs.rulebook != mine.rulebook {
    is_suggested = mine.rulebook == Rulebook {}
    found.push(Offer {
      part: :rulebook,
      title: "Rulebook",
      note: "The limits differ.",
      is_suggested,
    })
  }

  found
}

fn section_offer(mine: Robot, theirs: Robot, section: Section) -> Offer? {
  (part, title) = (Part.section(section.id), section.title())
  own = mine.section(section.id) else {
    // A section that nobody has ever changed is left over from the sample.
    return Offer {
      part,
      title,
      note: "This form doesn't have it.",
      is_suggested: section.changed_at is not none,
    }
  }

  var changes = differences(own, section)
  if section.role == :base and mine.frame != theirs.frame { changes.insert(0, "frame") }
  if changes.is_empty() { return none }

  is_newer = is_later(section.changed_at, own.changed_at)
  note =
    "{if is_newer { "Theirs" } else { "Yours" }} is newer. They differ in {changes.join(", ")}."
  Offer { part, title, note, is_suggested: is_newer }
}

fn differences(a: Section, b: Section) -> List<Str> {
  (x, y) = (a.facts, b.facts)
  comparisons = [
    ("name", x.name != y.name),
    ("weight", x.grams != y.grams),
    ("height", x.height != y.height),
    ("reach", x.reach != y.reach),
    ("mounts", x.mounts != y.mounts),
    ("wiring", x.circuits != y.circuits),
    ("shared parts", x.needs != y.needs),
    ("student", a.owner != b.owner),
    ("signature", a.is_signed != b.is_signed),
  ]

  comparisons.filter(it => it.1).map(it => it.0)
}

fn is_later(a: Moment?, b: Moment?) -> Bool {
  a is some(first) and (b is not some(second) or first > second)
}

// Takes these parts from the teammate's copy. Returns the sections that there was no room for.
pub fn merge(edit mine: Robot, theirs: Robot, parts: [Part]) -> List<Text> {
  var left_out = List<Text>()
  for part in parts {
    match part {
      :team => mine.team = theirs.team
      :rulebook => mine.rulebook = theirs.rulebook
      :section(id) => if theirs.section(id) is some(section) {
        if not mine.adopt(section, theirs.frame) { left_out.push(section.title()) }
      }
    }
  }

  left_out
}
