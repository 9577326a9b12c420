// What a merge makes of two forms, with no page. What's only offered or ticked is in offers.tests.
import format { Flat }
import json
import ../../merge_words { note }
import ../inspection { problems }
import ../robot { Frame }
import ../rulebook { Rulebook }
import ../sample { sample_robot }
import ../section { Facts, Mount, Pairing, Role }
import ../setup { Letter, Setup }
import ../signoff { Signoff }
import ./helpers { pair, suggested, weigh }
import ./offers { offers }

test "each student's newer work is kept" {
  var mine = sample_robot(), theirs = sample_robot()
  now = Clock.now()
  weigh(edit theirs, "claw", 1, now)
  weigh(edit mine, "claw", 2, now + 1m)
  weigh(edit mine, "mast", 3, now)
  weigh(edit theirs, "mast", 4, now + 1m)
  theirs.set_frame(Frame { ..theirs.frame, length: 5 }, now)
  theirs.set_rulebook(Rulebook { motors: 6 }, Clock.now())

  expect offers(mine, theirs).map(it => "{it.title}: {note(it)}") == [
    "Drive base: Theirs is newer. They differ in frame, signature.",
    "Claw arm: Yours is newer. They differ in weight.",
    "Camera mast: Theirs is newer. They differ in weight.",
    "Rulebook: Theirs is newer. They differ in limits, signature.",
  ]

  ticked = suggested(mine, theirs)
  expect merge(edit mine, theirs, ticked, Clock.now()).is_empty()
  expect ["claw", "mast"].filter_map(id => mine.section(id)?.facts.grams) == [2, 4]
  expect mine.frame.length == 5 and mine.rulebook.motors == 6
  expect suggested(mine, theirs).is_empty()
}

test "a move to another mount is offered, and its clash is found" {
  var mine = sample_robot(), theirs = sample_robot()
  theirs.revise("mast", Clock.now(), it => it.mounts = [:center])
  expect offers(mine, theirs).map(it => note(it)) == ["Theirs is newer. They differ in mounts."]
  ticked = suggested(mine, theirs)
  _ = merge(edit mine, theirs, ticked, Clock.now())
  expect problems(mine, Setup.of([:b, :f])) is [:mount_clash(_, _, :center)]
}

test "a change to any pairing rule is named in its offer, and merged with its section" {
  pairing = each(
    Pairing { is_always_fitted: true },
    Pairing { only_with: ["shooter"] },
    Pairing { quorum: :one_of },
    Pairing { never_with: ["shooter"] },
  )

  var mine = sample_robot(), theirs = sample_robot()
  pair(edit theirs, "mast", pairing, Clock.now())
  expect offers(mine, theirs).map(it => (it.title, note(it), it.is_suggested))
    == [("Camera mast", "Theirs is newer. They differ in pairing rules.", true)]
  _ = merge(edit mine, theirs, [:section("mast")], Clock.now())
  expect mine == theirs
}

test "a signature comes with the name of the student who signed" {
  var mine = sample_robot(), theirs = sample_robot()
  theirs.assign("claw", "Zed", Clock.now())
  theirs.set_signed("claw", true, Clock.now())
  _ = merge(edit mine, theirs, [:section("claw")], Clock.now())
  expect mine.section("claw").map(it => (it.owner(), it.is_signed())) == ("Zed", true)
}

test "the team's details are ticked only for a form that has none" {
  var blank = Robot(), named = Robot()
  named.team.name = "Owls"
  expect suggested(blank, named) == [:team]
  expect offers(named, blank).map(it => (it.item, it.is_suggested)) == [(:team, false)]
  _ = merge(edit blank, named, [:team], Clock.now())
  expect blank == named
}

test "new attachments get the letters that are free, and one too many is left out" {
  var mine = sample_robot(), theirs = sample_robot()
  mine.add(Section { id: "ramp", role: :attachment(:g) })
  theirs.add(Section { id: "flag", role: :attachment(:g), facts: Facts { name: "Flag" } })
  theirs.add(Section { id: "horn", role: :attachment(:h), facts: Facts { name: "Horn" } })
  expect merge(edit mine, theirs, [:section("flag"), :section("horn")], Clock.now()) == ["Flag"]
  expect mine.attachments().map(it => it.id)[6..] == ["ramp", "horn"]
  expect offers(mine, theirs).map(it => it.title) == ["Flag"]
}

test "a removal frees its letter for the same merge" {
  var mine = sample_robot(), theirs = sample_robot()
  mine.add(Section { id: "ramp", role: :attachment(:g) })
  mine.add(Section { id: "flag", role: :attachment(:h) })
  theirs.remove("hopper", Clock.now())
  theirs.add(Section {
    id: "horn",
    role: :attachment(:e),
    signoff: Flat(Signoff { changed_at: Clock.now() }),
  })

  ticked = suggested(mine, theirs)
  expect ticked == [:section("horn"), :removal("hopper")]
  expect merge(edit mine, theirs, ticked, Clock.now()).is_empty()
  expect mine.section("horn")?.role == Role.attachment(:e)
}

test "a removal isn't ticked over a change that's as late, but it lasts if you tick it" {
  var mine = sample_robot(), theirs = sample_robot()
  now = Clock.now()
  theirs.remove("hopper", now)
  weigh(edit mine, "hopper", 1, now + each(0s, 1m))
  expect offers(mine, theirs).map(it => (note(it), it.is_suggested))
    == [("They removed it, but you've changed it since.", false)]

  yesterdays = copy mine
  _ = merge(edit mine, theirs, [], now + 1h)
  expect mine == yesterdays
  _ = merge(edit mine, theirs, [:removal("hopper")], now + 1h)
  expect mine.section("hopper") is none and suggested(mine, yesterdays).is_empty()
}

test "a removal unsigns an attachment that needs the part, even if the file's still lists it" {
  var mine = sample_robot(), theirs = sample_robot()
  theirs.remove("air", Clock.now())
  _ = merge(edit theirs, mine, [:section("claw")], Clock.now())
  ticked = suggested(mine, theirs)
  expect ticked == [:section("climber"), :removal("air")]
  _ = merge(edit mine, theirs, ticked, Clock.now())
  expect mine.section("claw").map(it => (it.facts.needs.size, it.is_signed())) == (0, false)
  expect suggested(theirs, mine) == [:section("claw")]
}

test "a merged removal is taken out of your pairing rules, but a ticked section still comes whole" {
  var mine = sample_robot(), theirs = sample_robot(), third = sample_robot()
  pair(edit mine, "climber", Pairing { never_with: ["shooter"] }, Clock.now())
  mine.set_signed("climber", true, Clock.now())
  pair(edit third, "hopper", Pairing { only_with: ["shooter"] }, Clock.now())
  theirs.remove("shooter", Clock.now())
  _ = merge(edit theirs, third, [:section("hopper")], Clock.now())

  _ = merge(edit mine, theirs, [:section("hopper"), :removal("shooter")], Clock.now())
  expect mine.section("climber").map(it => (it.facts.pairing, it.is_signed()))
    == (Pairing {}, false)
  expect mine.section("hopper") == third.section("hopper")
}

test "what a merged removal takes out isn't ticked to come back, even if their clock is ahead" {
  removed = each("shooter", "air")
  now = Clock.now()
  var mine = sample_robot()
  pair(edit mine, "claw", Pairing { only_with: ["shooter"] }, now)
  var theirs = copy mine
  theirs.remove(removed, now)
  _ = merge(edit theirs, mine, [:section("claw")], now)
  theirs.set_signed("claw", false, now + 1h)

  expect suggested(mine, theirs).has(:removal(removed))
  ticked = suggested(mine, theirs)
  _ = merge(edit mine, theirs, ticked, now + 1m)
  expect suggested(mine, theirs).is_empty() and suggested(theirs, mine) == [:section("claw")]
}

test "an attachment that comes without its shared part isn't legal" {
  var mine = Robot()
  _ = merge(edit mine, sample_robot(), [:section(base_id), :section("claw")], Clock.now())
  expect problems(mine, Setup.of([:d])) is [:unfinished(_, :shared_part)]
}

// With so few sections and values, the two students often work on the same thing.
type Piece = base | claw | air | extra
type Few = Int where 0 <= it <= 2

type Step =
  | weigh(Piece, Few)
  | move(Piece, Mount)
  | pair(Piece, with_piece: Piece, is_never: Bool)
  | resize(Few)
  | assign(Piece, Few)
  | sign(Piece, Bool)
  | add
  | remove(Piece)
  | limit(Few)
  | assign_rulebook(Few)
  | sign_rulebook(Bool)
  | take_rulebook
  | go_back
  | take_suggested
  | take_one(Piece)
  | take_all

// What a student put their name to.
data Signing { id: Text, student: Text, facts: Facts, frame: Frame? }

fn signings(robot: Robot) -> List<Signing> {
  robot.sections.filter(it => it.is_signed()).map(it => Signing {
    id: it.id,
    student: it.owner(),
    facts: it.facts,
    frame: if it.id == base_id { robot.frame } else { none },
  })
}

fn take_step(edit mine: Robot, theirs: Robot, step: Step, now: Moment) {
  match step {
    :weigh(piece, grams) => weigh(edit mine, piece.name, grams, now)
    :move(piece, mount) => mine.revise(piece.name, now, it => it.mounts = [mount])
    :pair(piece, other, is_never) => {
      ids: List<Text> = [other.name]
      pairing = if is_never { Pairing { never_with: ids } } else { Pairing { only_with: ids } }
      pair(edit mine, piece.name, pairing, now)
    }
    :resize(length) => mine.set_frame(Frame { ..mine.frame, length }, now)
    :assign(piece, student) => mine.assign(piece.name, ["", "Ada", "Bo"][student], now)
    :sign(piece, is_signed) => mine.set_signed(piece.name, is_signed, now)
    :add => if mine.free_letter() is some(letter) {
      mine.add(Section {
        id: "extra",
        role: :attachment(letter),
        signoff: Flat(Signoff { changed_at: now }),
      })
    }
    :remove(piece) => mine.remove(piece.name, now)
    :limit(motors) => mine.set_rulebook(Rulebook { motors }, now)
    :assign_rulebook(student) => mine.assign_rulebook(["", "Ada", "Bo"][student], now)
    :sign_rulebook(is_signed) => mine.set_rulebook_signed(is_signed, now)
    :take_rulebook => expect merge(edit mine, theirs, [:rulebook], now).is_empty()
    :go_back => mine.revert_to(sample_robot(), now)
    :take_one(piece) => expect merge(edit mine, theirs, [:section(piece.name)], now).is_empty()
    :take_suggested => {
      ticked = suggested(mine, theirs)
      expect merge(edit mine, theirs, ticked, now).is_empty() and suggested(mine, theirs).is_empty()
    }
    :take_all => {
      ticked = offers(mine, theirs).map(it => it.item)

      // A section that both had alike comes to differ if it named one that's removed.
      stripped = theirs.in_order().filter(it => {
        named = it.facts.needs + it.facts.pairing.only_with + it.facts.pairing.never_with
        not ticked.has(:section(it.id)) and named.any(id => ticked.has(:removal(id)))
      })

      expect merge(edit mine, theirs, ticked, now).is_empty()
      expect offers(mine, theirs).map(it => (it.item, it.is_suggested))
        == stripped.map(it => (Item.section(it.id), false))
    }
  }
}

test "however two students edit and swap files, every signature was really given" (
  turns: List<(Bool, Step, Few)>,
) {
  var forms = [sample_robot(), sample_robot()]
  var given = signings(sample_robot())
  var given_for_limits: List<(Text, Rulebook)> = [("Maya", Rulebook {})]
  for (is_second, step, clock_minutes) in turns {
    at = if is_second { 1 } else { 0 }
    file = json.decode_strict<Robot>(json.encode(forms[1 - at]))
    expect file == forms[1 - at]

    take_step(edit forms[at], file, step, Clock.now() + 1m * clock_minutes)
    if step is :sign(piece, true) {
      given.extend(signings(forms[at]).filter(it => it.id == piece.name))
    }

    expect signings(forms[at]).all(it => given.has(it) and not it.student.is_blank())

    (student, limits) = (forms[at].signoff.owner, forms[at].rulebook)
    if step == :sign_rulebook(true) and not student.is_blank() {
      given_for_limits.push((student, limits))
    }

    expect not forms[at].signoff.is_signed or given_for_limits.has((student, limits))
  }
}

type Student = ada | bo | cy
type Extra = hopper | air | ramp | rulebook

// With so few weights, a student's change often matches what another has.
type Move = weigh(Extra, Few) | remove(Extra) | add_ramp | go_back | merge_from(Student)

// The latest that a student knows of a section. It has no weight if it was removed.
data Known { turn: Int, grams: Int? }

// The rulebook's weight is its limit.
fn grams_of(robot: Robot, extra: Extra) -> Int? {
  if extra == :rulebook { robot.rulebook.weight } else { robot.section(extra.name)?.facts.grams }
}

// Plays these turns, a minute apart, beside a model in which the latest change to a section wins.
fn expect_latest_wins(turns: [(Student, Move)]) {
  var forms = List.filled(3, sample_robot()), earlier = List.filled(3, sample_robot())
  at_first = Extra.all.map(it => Known { turn: 0, grams: grams_of(sample_robot(), it) })
  var models = List.filled(3, at_first)
  start = Clock.now()
  for i, (student, move) in turns {
    (at, turn, now) = (Int(student), i + 1, start + 1m * i)
    before = copy forms[at]
    match move {
      :weigh(extra, grams) => if models[at][Int(extra)].grams is some(known) and known != grams {
        if extra == :rulebook {
          forms[at].set_rulebook(Rulebook { weight: grams }, now)
        } else {
          weigh(edit forms[at], extra.name, grams, now)
        }

        models[at][Int(extra)] = Known { turn, grams }
      }
      :remove(extra) => if extra != :rulebook and models[at][Int(extra)].grams is not none {
        forms[at].remove(extra.name, now)
        models[at][Int(extra)] = Known { turn, grams: none }
      }
      :add_ramp => if models.all(it => it[Int(Extra.ramp)].turn == 0) {
        facts = Facts { grams: turn }
        forms[at].add(Section {
          id: "ramp",
          role: :attachment(:g),
          facts,
          signoff: Flat(Signoff { changed_at: now }),
        })

        models[at][Int(Extra.ramp)] = Known { turn, grams: turn }
      }
      :go_back => {
        forms[at].revert_to(earlier[at], now)
        for k, extra in Extra.all {
          grams = grams_of(earlier[at], extra)
          if grams != models[at][k].grams { models[at][k] = Known { turn, grams } }
        }
      }
      :merge_from(other) => {
        file = json.decode_strict<Robot>(json.encode(forms[Int(other)]))
        ticked = suggested(forms[at], file)
        expect merge(edit forms[at], file, ticked, now).is_empty()
        for k, theirs in copy models[Int(other)] {
          if theirs.turn > models[at][k].turn { models[at][k] = theirs }
        }
      }
    }

    earlier[at] = before
    for k, extra in Extra.all {
      expect (extra, grams_of(forms[at], extra)) == (extra, models[at][k].grams)
    }
  }
}

test "among three students, each has a section just if the latest that they've heard kept it" (
  turns: List<(Student, Move)>,
) {
  expect_latest_wins(turns)
}

test "a removal is passed on by a student who never had the section" {
  expect_latest_wins([
    (:ada, :add_ramp),
    (:cy, :merge_from(:ada)),
    (:ada, :remove(:ramp)),
    (:bo, :merge_from(:ada)),
    (:cy, :merge_from(:bo)),
  ])
}

test "a mistake that's taken back stays out, in whatever order the files then go round" (
  swaps: List<(Student, Student)>,
) {
  mistake = each(Move.weigh(:air, 1), Move.weigh(:rulebook, 1), Move.remove(:hopper), Move.add_ramp)
  start: List<(Student, Move)> = [(:ada, mistake), (:bo, :merge_from(:ada)), (:ada, :go_back)]
  expect_latest_wins(start + swaps.map(((to, from)) => (to, Move.merge_from(from))))
}

type Remover = nobody | me | them

// A section that the claw may name, in each of its three lists and in each form. If one form has
// removed it, `is_ticked` is the tick of that removal, or of the other form's copy.
data Named { remover: Remover, is_ticked: Bool, in_mine: [Bool; 3], in_theirs: [Bool; 3] }

const named_ids: List<Text> = ["air", "mast"]

fn lists_of(section: Section) -> List<List<Text>> {
  facts = section.facts
  [facts.needs.sorted(), facts.pairing.only_with.sorted(), facts.pairing.never_with.sorted()]
}

fn form_of(student: Remover, named: [Named], now: Moment) -> Robot {
  lists = [0, 1, 2].map(list => {
    [0, 1]
      .filter(k => if student == :me { named[k].in_mine[list] } else { named[k].in_theirs[list] })
      .map(k => named_ids[k])
  })

  var robot = sample_robot()
  pairing = Pairing { only_with: lists[1], never_with: lists[2] }
  robot.describe("claw", Facts { name: student.name, needs: lists[0], pairing }, now)
  for k, it in named {
    if it.remover == student { robot.remove(named_ids[k], now) }
  }

  robot.set_signed("claw", true, now)
  robot
}

test "a section gets back just the entries for what outlives its removal, whatever is ticked" (
  named: [Named; 2],
  takes_claw: Bool,
  clocks: [Few; 3],
) {
  [my_time, their_time, now] = clocks.map(it => Clock.now() + 1m * it) else panic("three clocks")
  (mine, theirs) = (form_of(:me, named, my_time), form_of(:them, named, their_time))
  own = mine.section("claw") else panic("nobody removes the claw")
  other = theirs.section("claw") else panic("nobody removes the claw")
  source = if takes_claw { other } else { own }
  var ticked: List<Item> = if takes_claw { [:section("claw")] } else { [] }
  var expected = lists_of(source), gets_one_back = false
  for k, it in named {
    id = named_ids[k]
    if it.is_ticked and it.remover == :me { ticked.push(:section(id)) }
    if it.is_ticked and it.remover == :them { ticked.push(:removal(id)) }
    for list, edit ids in expected {
      is_held = match it.remover {
        :nobody => false
        :me => it.is_ticked and it.in_theirs[list]
        :them => not it.is_ticked and it.in_mine[list]
      }

      if ticked.has(:removal(id)) { ids.retain(entry => entry != id) }
      if is_held and not ids.has(id) {
        ids = (ids + [id]).sorted()
        gets_one_back = true
      }
    }
  }

  var merged = copy mine
  expect merge(edit merged, theirs, ticked, now).is_empty()
  claw = merged.section("claw") else panic("nobody removes the claw")
  expect (claw.facts.name, lists_of(claw)) == (source.facts.name, expected)
  if expected == lists_of(source) { expect claw == source } else { expect not claw.is_signed() }
  if gets_one_back {
    expect [mine, theirs].all(form => suggested(form, merged).has(:section("claw")))
  }
}

test "an entry that comes back doesn't outrank a weight that a teammate has entered since" {
  now = Clock.now()
  var mine = sample_robot(), theirs = sample_robot()
  theirs.remove("air", now)
  first_file = copy theirs
  weigh(edit theirs, "climber", 7000, now + 1m)
  weigh(edit mine, "air", 2400, now + 2m)
  for file in [first_file, theirs] {
    ticked = suggested(mine, file)
    _ = merge(edit mine, file, ticked, now + 1h)
  }

  climber = mine.section("climber")?.facts else panic("nobody removes the climber")
  expect climber.grams == 7000 and climber.needs == ["air"]
}

test "an attachment that there's no room for gets no entry back" {
  var theirs = sample_robot()
  pair(edit theirs, "claw", Pairing { only_with: ["mast"] }, Clock.now())
  var mine = copy theirs
  mine.remove("mast", Clock.now())
  for letter in [Letter.f, Letter.g, Letter.h] {
    mine.add(Section { id: letter.name, role: :attachment(letter) })
  }

  before = copy mine
  expect merge(edit mine, theirs, [:section("mast")], Clock.now()) == ["Camera mast"]
  expect mine == before
}

// Who has an attachment under a letter.
type Use = nobody | only_mine | only_theirs | one_each | both_alike | removed | replaced

test "new attachments keep the letters that are free, and the rest take the first that are left" (
  letters: [(Use, Bool); 8],
  is_reversed: Bool,
) {
  var mine = Robot(), theirs = Robot(), ticked = List<Item>()
  var expected = List<Text>(), waiting = List<Text>()
  now = Clock.now()
  for i, (use, is_ticked) in letters {
    role = Role.attachment(Letter.all[i])
    (own, other) = (Section { id: "my {i}", role }, Section { id: "their {i}", role })
    var holder = ""
    if use is not :nobody | :only_theirs {
      mine.add(own)
      holder = own.id
    }

    if use is :both_alike | :removed | :replaced { theirs.add(own) }
    if use is :removed | :replaced {
      theirs.remove(own.id, now)
      if is_ticked {
        ticked.push(:removal(own.id))
        holder = ""
      }
    }

    if use is :only_theirs | :one_each | :replaced {
      theirs.add(other)
      if is_ticked or use != :only_theirs {
        ticked.push(:section(other.id))
        if holder.is_empty() { holder = other.id } else { waiting.push(other.id) }
      }
    }

    expected.push(holder)
  }

  for edit holder in expected {
    if holder.is_empty() and not waiting.is_empty() { holder = waiting.remove(0) }
  }

  if is_reversed { ticked.reverse() }
  left_out = merge(edit mine, theirs, ticked, now)
  for i, letter in Letter.all {
    holder = mine.sections.first_where(it => it.letter() == letter)?.id else ""
    expect (letter, holder) == (letter, expected[i])
  }

  expect left_out.size == waiting.size
}
