// A setup is a choice of attachments to put on the base.

// An attachment keeps its letter for as long as it exists, so a team can write it on the real
// thing.
pub table Letter | label: Str {
  a              | "A"
  b              | "B"
  c              | "C"
  d              | "D"
  e              | "E"
  f              | "F"
  g              | "G"
  h              | "H"
}

// There's one bit for each letter.
pub data Setup { bits: u8 }

pub const base_only = Setup { bits: 0 }

fn bit(letter: Letter) -> u8 { u8(1) << Int(letter) }

pub fn Setup.of(letters: [Letter]) -> Setup {
  claim every letter: Letter { result.has(letter) == letters.has(letter) }

  var setup = base_only
  for letter in letters { setup = setup.plus(letter) }
  setup
}

pub fn Setup.has(self, letter: Letter) -> Bool { (@bits & bit(letter)) != 0 }

pub fn Setup.plus(self, letter: Letter) -> Setup { Setup { bits: @bits | bit(letter) } }

pub fn Setup.toggled(self, letter: Letter) -> Setup { Setup { bits: @bits ^ bit(letter) } }

// The attachments that both setups have.
pub fn Setup.limited_to(self, other: Setup) -> Setup { Setup { bits: @bits & other.bits } }

// Whether `other` has all of this setup's attachments.
pub fn Setup.is_within(self, other: Setup) -> Bool {
  claim result == every letter: Letter { not @has(letter) or other.has(letter) }

  (@bits & other.bits) == @bits
}

pub fn Setup.letters(self) -> List<Letter> {
  claim every letter: Letter {
    result.count_of(letter) == if @has(letter) { 1 } else { 0 }
  }

  Letter.all.filter(letter => @has(letter))
}

// A setup's short name, such as "ACD".
pub fn Setup.code(self) -> Text {
  if self == base_only { "Base" } else { @letters().map(letter => letter.label).join("") }
}

expect base_only.code() == "Base"
expect Setup.of([:h, :a, :c, :a]).code() == "ACH"
expect Setup.of([:a, :c]).toggled(:c).toggled(:b).code() == "AB"
expect Setup.of([:a, :c]).limited_to(Setup.of([:b, :c])).code() == "C"

test "one setup is within another if all of its letters are" (small: Setup, large: Setup) {
  expect small.is_within(large) == small.letters().all(letter => large.has(letter))
}

test "each of the 256 setups has its own code, which spells its letters" {
  for bits in 1..256 {
    spelled = List.filled_by(8, i => if ((bits >> i) & 1) == 1 {
      Text("ABCDEFGH"[i..i + 1])
    } else {
      Text("")
    })

    expect Setup { bits: u8(bits) }.code() == spelled.join("")
  }
}
