// What two or three students see and get as they pass the team file between their browsers. A test
// of one student and a ready-made file belongs in views/file_dialog.tests, and one that needs no
// page belongs beside the merge's rules.
import test_tabs { BrowserTab, css, open_tab, role, wait }
import ./helpers {
  column, downloaded, enter, go_to, notes, offered, older_form, open_as, open_file, open_section,
  pick, remove, rules_shown, set_limit, set_weight, sign, smallest_failures, stamp, start_with,
  tally, tick, tick_and_sign, ticked, tiles, unsigned, weight_in_packet,
}

with test_tabs

// I sign the sample's camera mast, and the other two open my file.
fn three_students() -> (BrowserTab, BrowserTab, BrowserTab) {
  (me, her, him) = (open_section("mast"), open_as("her"), open_as("him"))
  me.click("Sign")
  file = downloaded(me)
  for tab in [her, him] { open_file(tab, file) }
  (me, her, him)
}

fn weigh_and_sign(tab: BrowserTab, title: Str, grams: Str) {
  wait(1m)
  set_weight(tab, title, grams)
  tab.click("Sign")
}

fn merge_as_ticked(tab: BrowserTab, file: Str) {
  wait(1m)
  open_file(tab, file)
  tab.click("Merge")
}

// Opens a file, reads what's ticked, and cancels.
fn ticked_in(tab: BrowserTab, file: Str) -> List<Text> {
  open_file(tab, file)
  titles = ticked(tab)
  tab.click("Cancel")
  titles
}

// What is offered, and what a merge takes.

test "a teammate's signature reaches the packet under their own name" {
  set_time_limit(2m)
  teammate = open_tab("/?screen=sections&id=mast", browser: "teammate")
  enter(teammate, "Student", "Zed")
  teammate.click("Sign")

  tab = open_section("claw")
  enter(tab, "Weight", "3900")
  tab.click("Sign")
  open_file(tab, downloaded(teammate))
  tab.click("Merge")
  tab.click("Packet")
  expect tab.texts(css(".stamp")) == ["Team signed"]
  expect tab.texts(css("#pieces tbody td:last-child"))
    == ["Maya", "Diego", "Priya", "Sam", "Diego", "Noor", "Zed", "Sam"]
}

test "a teammate's rule comes with her section, and the Rulebook counts only what it permits" {
  set_time_limit(2m)
  (me, her) = (open_as("me"), open_as("her"))
  enter(me, "Team name", "Owls")
  tick_and_sign(her, "Climber", ["Never with Shooter"])
  open_file(me, downloaded(her))
  expect offered(me) == ["Climber", "Team details"] and ticked(me) == ["Climber"]
  expect notes(me, "Climber")
    == ["Theirs is newer. They differ in pairing rules.", "Never with Shooter would be added."]
  me.click("Merge")
  expect unsigned(me) == ["Camera mast"]
  expect tally(me) == "24 legal setups out of 48 permitted" and smallest_failures(me) == "AC AD EF"
  me.click("Rulebook")
  expect me.texts(css(".effect"))[0] == "4 setups over. Closest legal: BDE, at 49,175 g."
  expect me.count(css(".limit:first-child circle")) == 48
}

test "a teammate's limits keep the packet a draft until they're signed" {
  set_time_limit(2m)
  (me, her) = (open_section("mast"), open_as("her"))
  me.click("Sign")
  expect stamp(me) == "Team signed"
  set_limit(her, :weight, "99000")
  open_file(me, downloaded(her))
  expect ticked(me) == ["Rulebook"]
  shown = notes(me, "Rulebook")
  me.click("Merge")
  expect (tally(me), stamp(me)) == ("30 legal setups out of 64", "Draft")
  expect shown == [
    "Theirs is newer. They differ in limits, signature.",
    "Weight: 52,000 g here, 99,000 g in the file.",
  ]

  enter(her, "Weight limit", "53000")
  her.click("Sign")
  open_file(me, downloaded(her))
  expect ticked(me) == ["Rulebook"]
  me.click("Merge")
  expect (tally(me), stamp(me)) == ("28 legal setups out of 64", "Team signed")
}

test "the rulebook's new student is ticked, and the team's details are taken if I tick them" {
  set_time_limit(2m)
  (me, her, _) = three_students()
  wait(1m)
  her.click("Rulebook")
  enter(her, "Student", "Zed")
  her.click("Sign")
  wait(1m)
  her.click("Sections")
  enter(her, "Team name", "Owls")

  open_file(me, downloaded(her))
  expect ticked(me) == ["Rulebook"]
  expect notes(me, "Rulebook") == ["Theirs is newer. They differ in student."]
  expect notes(me, "Team details") == ["The names differ."]
  me.click(role(:checkbox, "Team details"))
  me.click("Merge")
  expect me.is_visible("Merged 2 parts of the file.")
  expect stamp(me) == "Team signed" and me.texts(css("h1")) == ["Magpie · Team 4217 Owls"]
  expect me.has_text(css(".paper"), "The rulebook is signed by Zed.")
}

test "an offer shows my weight and name beside the ones that would take their place" {
  set_time_limit(2m)
  (me, _, him) = three_students()
  weigh_and_sign(me, "Shooter", "9900")
  enter(me, "Name", "Catapult")
  me.click("Sign")
  wait(1m)
  go_to(him, "Shooter")
  enter(him, "Name", "Elevator")
  for label in ["Never with Camera mast", "Sign"] { him.click(label) }
  open_file(me, downloaded(him))
  expect ticked(me) == ["Elevator"]
  expect notes(me, "Elevator") == [
    "Theirs is newer. They differ in name, weight, pairing rules.",
    "Name: Catapult here, Elevator in the file.",
    "Weight: 9,900 g here, 8,640 g in the file.",
    "Never with Camera mast would be added.",
  ]
}

test "mounts that were ticked in another order aren't a difference" {
  set_time_limit(2m)
  (me, her) = (open_as("me"), open_as("her"))
  enter(me, "Team name", "Owls")
  tick_and_sign(her, "Hopper", ["Left mount", "Left mount"])
  open_file(me, downloaded(her))
  expect offered(me) == ["Team details"]
}

test "an entry for an attachment that the form lacks isn't a blank, and can be unticked" {
  set_time_limit(2m)
  rule = each("Only with", "Never with")
  (me, her) = (open_as("me"), open_as("her"))
  remove(me, "Shooter")
  tick_and_sign(her, "Hopper", ["{rule} Shooter"])
  open_file(me, downloaded(her))
  me.click("Merge")
  go_to(me, "Hopper")
  expect me.is_checked("{rule} a missing attachment") and me.is_enabled("Unsign")
  me.click("{rule} a missing attachment")
  expect me.count(css(".pairing input:checked")) == 0 and me.is_enabled("Sign")
}

test "a missing attachment counts as never fitted, until it arrives under another letter" {
  set_time_limit(2m)
  (me, her) = (start_with("me", ["Ramp"]), start_with("her", ["Horn", "Flag"]))
  her.click("Only with Horn")
  file = downloaded(her)
  open_file(me, file)
  me.click(role(:checkbox, "Horn"))
  me.click("Merge")
  go_to(me, "Flag")
  expect me.is_checked("Only with a missing attachment") and not me.is_checked("Only with Ramp")
  expect me.has_text(css("aside [role=alert]"), "Flag (B) is in no permitted setup.")
  expect tiles(me, "not_permitted") == "B AB" and tally(me) == "0 legal setups out of 2 permitted"
  me.click("Packet")
  expect rules_shown(me) == ["Flag (B) goes only with a missing attachment."]

  open_file(me, file)
  expect ticked(me) == ["Horn"]
  me.click("Merge")
  expect rules_shown(me) == ["Flag (B) goes only with Horn (C)."]
  expect tiles(me, "not_permitted") == "B AB" and tally(me) == "0 legal setups out of 6 permitted"
  expect me.count(css("main [role=alert]")) == 0
}

// Letters.

fn lettered(tab: BrowserTab) -> List<Text> {
  tab.click("Packet")
  column(tab, "pieces", 1)[1..]
}

test "a new attachment keeps its letter if that's free, and its offer says if it won't" {
  set_time_limit(2m)
  (me, her) = (start_with("me", ["Ramp"]), start_with("her", ["Horn", "Flag"]))
  open_file(me, downloaded(her))
  shown = (notes(me, "Horn")[1..].join(""), notes(me, "Flag")[1..].join(""))
  me.click("Merge")
  expect lettered(me) == ["A · Ramp", "B · Flag", "C · Horn"]
  expect shown == ("It's A in the file and will be C here.", "")
}

test "what an offer says of its letter follows the ticks, and is said again in a later merge" {
  set_time_limit(2m)
  (me, her) = (start_with("me", ["Ramp"]), start_with("her", ["Horn", "Flag"]))
  open_file(me, downloaded(her))
  me.click(role(:checkbox, "Horn"))
  expect notes(me, "Horn")[1..] == ["It's A in the file and would be C here."]
  me.click(role(:checkbox, "Horn"))
  me.click(role(:checkbox, "Flag"))
  expect notes(me, "Horn")[1..] == ["It's A in the file and will be B here."]
  me.click("Merge")

  set_weight(her, "Horn", "5")
  open_file(me, downloaded(her))
  expect notes(me, "Horn")[1..]
    == ["Weight: blank here, 5 g in the file.", "It's A in the file and will be B here."]
  expect notes(me, "Flag")[1..] == ["It's B in the file and will be C here."]
}

// Removals.

test "a teammate's removal is offered and ticked, and one Undo takes it back" {
  set_time_limit(2m)
  (me, her) = (open_section("hopper"), open_as("her"))
  enter(me, "Weight", "2700")
  open_file(her, downloaded(me))
  remove(her, "Hopper")
  open_file(me, downloaded(her))
  expect ticked(me) == ["Hopper"]
  expect notes(me, "Hopper") == ["They removed it, after your last change to it."]
  me.click("Merge")
  expect tally(me) == "18 legal setups out of 32" and smallest_failures(me) == "AC AD BCD"
  me.click("Undo")
  expect tally(me) == "27 legal setups out of 64"
}

test "a section that you removed is ticked only if they changed it afterward" {
  set_time_limit(2m)
  (me, her) = (open_section("hopper"), open_as("her"))
  enter(me, "Weight", "2700")
  first_file = downloaded(me)
  open_file(her, first_file)
  remove(her, "Hopper")
  open_file(her, first_file)
  expect not her.is_checked(role(:checkbox, "Hopper"))
  expect notes(her, "Hopper") == ["You removed it, and they haven't changed it since."]
  her.click("Cancel")

  wait(1m)
  enter(me, "Weight", "2600")
  open_file(her, downloaded(me))
  expect ticked(her) == ["Hopper"]
  expect notes(her, "Hopper") == ["You removed it, but they've changed it since."]
  her.click("Merge")
  go_to(her, "Hopper")
  expect her.value("Weight") == "2600"
}

test "the removal of a shared part names the attachments that need it, and unsigns them" {
  set_time_limit(2m)
  (me, her) = (open_as("me"), open_as("her"))
  remove(her, "Air supply")
  enter(me, "Team name", "Owls")
  open_file(me, downloaded(her))
  expect ticked(me) == ["Climber", "Claw arm", "Air supply"]
  expect notes(me, "Air supply") == [
    "They removed it, after your last change to it.",
    "In your form it's needed by Climber, Claw arm.",
  ]

  // The result is the same if the removal is all that's taken.
  if each(false, true) {
    for title in ["Climber", "Claw arm"] { me.click(role(:checkbox, title)) }
  }

  me.click("Merge")
  me.click("Packet")
  expect me.texts(css(".toolbar a")) == ["Climber", "Claw arm", "Camera mast"]
  expect me.texts(css("#setups tbody tr"))
    .any(it => it.starts_with("BCD") and it.contains("50,275"))
}

test "the offer of a removal names the sections whose rules it's in, and taking it unsigns them" {
  set_time_limit(2m)
  (me, her) = (open_as("me"), open_as("her"))
  tick_and_sign(me, "Hopper", ["Only with Shooter"])
  tick_and_sign(me, "Climber", ["Never with Shooter"])
  remove(her, "Shooter")
  open_file(me, downloaded(her))
  expect ticked(me) == ["Shooter"]
  expect notes(me, "Shooter")[1..] == ["In your form it's in the pairing rules of Climber, Hopper."]
  me.click("Merge")
  expect me.count(css(".pairing input:checked")) == 0
  expect unsigned(me) == ["Climber", "Hopper", "Camera mast"]
  me.click("Undo")
  expect unsigned(me) == ["Camera mast"]
}

test "a student with nothing to take can still pass a removal on" {
  set_time_limit(2m)
  (me, her, third) = (open_as("me"), open_as("her"), open_as("third"))
  her.click("Add a shared part")
  enter(her, "Name", "Tank")
  open_file(me, downloaded(her))
  remove(her, "Tank")
  enter(third, "Team name", "Owls")
  open_file(third, downloaded(her))
  expect ticked(third).is_empty() and third.has_text(css("dialog"), "the removal of 1 section")
  third.click("Merge")
  open_file(me, downloaded(third))
  expect ticked(me) == ["Tank"]
}

// Makes an entry in the section or the rulebook that's open, gives that to Zed, and signs it.
fn enter_as_zed(tab: BrowserTab, field: Str, text: Str) {
  wait(1m)
  enter(tab, field, text)
  enter(tab, "Student", "Zed")
  tab.click("Sign")
}

test "a removal is remembered through later edits and a reload, and is passed on with them" {
  set_time_limit(2m)
  (me, her, _) = three_students()
  weigh_and_sign(her, "Hopper", "2700")
  her_file = downloaded(her)
  merge_as_ticked(me, her_file)
  wait(1m)
  remove(me, "Hopper")
  go_to(me, "Drive base")
  enter_as_zed(me, "Frame length", "750")
  me.click("Rulebook")
  enter_as_zed(me, "Motors limit", "11")
  me.reload()

  open_file(me, her_file)
  expect not me.is_checked(role(:checkbox, "Hopper"))
  expect notes(me, "Hopper") == ["You removed it, and they haven't changed it since."]
  me.click("Cancel")

  open_file(her, downloaded(me))
  expect ticked(her) == ["Drive base", "Hopper", "Rulebook"]
  expect her.texts(css(".offers label:has(.status) b")) == ["Hopper"]
  her.click("Merge")
  expect (tally(her), stamp(her)) == ("18 legal setups out of 32", "Team signed")
}

// Undo and Redo, once a file may have been sent.

test "a mistake that a teammate sent and then undid is put right by their next file" {
  set_time_limit(2m)
  teammate = open_tab("/?screen=sections&id=shooter", browser: "teammate")
  enter(teammate, "Weight", "864")
  teammate.click("Sign")
  tab = open_section("shooter")
  open_file(tab, downloaded(teammate))
  expect tab.value("Weight") == "864"

  teammate.click("Undo")
  teammate.click("Undo")
  open_file(tab, downloaded(teammate))
  expect tab.texts(css(".offers small"))
    == ["Theirs is newer. They differ in weight.", "Weight: 864 g here, 8,640 g in the file."]
  tab.click("Merge")
  expect tab.value("Weight") == "8640"
}

test "an Undo or a Redo is ticked after any tab's download, and ticks nothing else" {
  set_time_limit(2m)
  teammate = open_tab("/?screen=sections&id=base", browser: "teammate")
  other = open_tab("/", browser: "teammate")
  enter(teammate, "Frame length", "700")
  enter(teammate, "Frame length", "600")
  tab = open_section("base")
  open_file(tab, downloaded(other))
  tab.click(css("nav .title", text: "Hopper"))
  enter(tab, "Weight", "2000")
  tab.back()

  for (step, length) in [("Undo", "700"), ("Redo", "600")] {
    wait(1m)
    teammate.click(step)
    open_file(tab, downloaded(other))
    expect ticked(tab) == ["Drive base"]
    tab.click("Merge")
    expect tab.value("Frame length") == length
  }
}

test "a slip that's undone before it's sent doesn't outrank a teammate's work" {
  tab = open_section("shooter")
  enter(tab, "Weight", "9000")
  teammate = open_tab("/?screen=sections&id=shooter", browser: "teammate")
  _ = downloaded(teammate)
  wait(1m)
  enter(teammate, "Weight", "1")
  teammate.click("Undo")
  open_file(tab, downloaded(teammate))
  expect tab.texts(css(".offers small")) == [
    "Yours is newer. They differ in weight, signature.",
    "Weight: 9,000 g here, 8,640 g in the file.",
    "Signature: unsigned here, signed in the file.",
  ]
}

test "Undo and Redo of a removal reach a teammate, once it has been sent" {
  set_time_limit(2m)
  (me, her) = (open_as("me"), open_as("her"))
  remove(her, "Hopper")
  open_file(me, downloaded(her))
  for (step, expected) in [
    ("Undo", "27 legal setups out of 64"),
    ("Redo", "18 legal setups out of 32"),
  ] {
    her.click(step)
    open_file(me, downloaded(her))
    expect ticked(me) == ["Hopper"]
    me.click("Merge")
    expect tally(me) == expected
  }
}

type Replacement = blank | sample | file

test "replacing the form records no removal, and nor does an Undo or a Redo of that" {
  set_time_limit(2m)
  (me, her) = (open_as("me"), open_as("her"))
  me.click("Add a shared part")
  open_file(her, downloaded(me))
  match each(Replacement.blank, Replacement.sample, Replacement.file) {
    :blank => {
      pick(her, "Start a blank form")
      her.click("Replace")
    }
    :sample => {
      pick(her, "Load the sample robot")
      her.click("Replace")
    }
    :file => {
      open_file(her, older_form)
      her.click("Replace the whole form")
    }
  }

  // The third Undo takes back her first opening of my file, which replaced her sample.
  for step in ["Undo", "Redo", "Undo", "Undo", "Redo"] {
    open_file(me, downloaded(her))
    expect me.is_visible("Take from this file") and me.count(css(".offers .status")) == 0
    me.click("Cancel")
    her.click(step)
  }

  remove(her, "Unnamed part")
  open_file(me, downloaded(her))
  expect me.texts(css(".offers .status")) == ["Removal"]
}

// A later copy that matches mine.

test "a correction that matches what I have keeps the mistake out, and my file passes it on" {
  set_time_limit(2m)
  (me, her, him) = three_students()
  weigh_and_sign(her, "Shooter", "6840")
  mistake = downloaded(her)
  merge_as_ticked(him, mistake)
  weigh_and_sign(her, "Shooter", "8640")
  correction = downloaded(her)

  // It takes a press of Merge, and not just a look.
  expect ticked_in(me, correction).is_empty() and ticked_in(me, mistake) == ["Shooter"]
  open_file(me, correction)
  expect me.is_enabled("Merge")
  expect me.texts(css("dialog p")) == [
    "The file has a later copy of Shooter that matches yours. Merge remembers that, so that an older file isn't ticked over it, and your file passes it on.",
  ]

  me.click("Merge")
  expect ticked_in(me, downloaded(him)).is_empty() and ticked_in(me, mistake).is_empty()
  expect (tally(me), stamp(me)) == ("27 legal setups out of 64", "Team signed")
  open_file(me, correction)
  expect me.is_disabled("Merge")
  me.click("Cancel")

  open_file(him, downloaded(me))
  expect ticked(him) == ["Shooter"]
  him.click("Merge")
  go_to(him, "Shooter")
  expect him.value("Weight") == "8640" and tally(him) == "27 legal setups out of 64"
}

test "a removal and a limit that were undone don't come back in an older file" {
  set_time_limit(2m)
  (me, her, him) = three_students()
  wait(1m)
  remove(her, "Hopper")
  set_limit(her, :weight, "62000")
  her.click("Sign")
  merge_as_ticked(him, downloaded(her))
  for _ in 0..3 {
    wait(1m)
    her.click("Undo")
  }

  open_file(me, downloaded(her))
  expect me.is_enabled("Merge")
  expect me.has_text(css("dialog"), "later copies of Hopper and the rulebook that match yours.")
  me.click("Merge")
  open_file(me, downloaded(him))
  expect offered(me) == ["Hopper", "Rulebook"] and ticked(me).is_empty()
  me.click("Cancel")
  expect (tally(me), stamp(me)) == ("27 legal setups out of 64", "Team signed")
  me.click("Rulebook")
  expect me.value("Weight limit") == "52000"
}

test "a merge that only remembers a later match says so, and is a step to undo" {
  set_time_limit(2m)
  (me, her, _) = three_students()
  wait(1m)
  go_to(her, "Shooter")
  for button in ["Unsign", "Sign"] { her.click(button) }
  file = downloaded(her)
  for _ in 0..2 {
    wait(1m)
    open_file(me, file)
    expect me.count(css(".offers label")) == 0 and me.is_enabled("Merge")
    expect me.has_text(css("dialog"), "a later copy of Shooter that matches yours.")
    me.click("Merge")
    expect me.is_visible("Your next file will pass that on.")
    me.click("Undo")
  }
}

// Removals that are overruled.

fn remove_air_supply_and_sign(tab: BrowserTab) {
  wait(1m)
  remove(tab, "Air supply")
  for title in ["Climber", "Claw arm"] { sign(tab, title) }
}

fn warnings(tab: BrowserTab) -> List<Text> { tab.texts(css("dialog .warning p")) }

test "a part that outlives its removal is needed again, on both computers" {
  set_time_limit(2m)
  (me, _, him) = three_students()
  remove_air_supply_and_sign(him)
  weigh_and_sign(me, "Air supply", "2400")
  (my_file, his_file) = (downloaded(me), downloaded(him))
  for (tab, file) in [(me, his_file), (him, my_file)] {
    wait(1m)
    open_file(tab, file)
    shown = warnings(tab)
    tab.click("Merge")
    expect weight_in_packet(tab, "BCD") == "Not listed"
    expect unsigned(tab) == ["Climber", "Claw arm"] and stamp(tab) == "Draft"
    expect tally(tab) == "27 legal setups out of 64"
    expect tab.has_text(css(".failures"), "52,675 g is 675 g over")
    for title in ["Climber", "Claw arm"] {
      go_to(tab, title)
      expect tab.is_checked("Air supply (2,400 g)")
    }

    expect ticked_in(tab, file).is_empty()
    expect shown == [
      "A section that outlives its removal keeps the entries that named it.",
      "Climber will need Air supply and lose its signature.",
      "Claw arm will need Air supply and lose its signature.",
    ]
  }

  me.click("Undo")
  expect unsigned(me).is_empty() and stamp(me) == "Team signed"
}

test "a pairing rule outlives a removal that's overruled, by a later change or by hand" {
  set_time_limit(2m)
  is_by_hand = each(false, true)
  (me, _, him) = three_students()
  tick_and_sign(me, "Shooter", ["Never with Camera mast"])
  merge_as_ticked(him, downloaded(me))
  remove(him, "Camera mast")
  sign(him, "Shooter")
  if not is_by_hand { weigh_and_sign(me, "Camera mast", "900") }
  open_file(me, downloaded(him))
  if is_by_hand {
    expect warnings(me).is_empty()
    me.click(role(:checkbox, "Camera mast"))
  }

  shown = warnings(me)
  me.click("Merge")
  expect tally(me) == "23 legal setups out of 48 permitted"
  expect tiles(me, "not_permitted").words().list().has("BF") and unsigned(me) == ["Shooter"]
  go_to(me, "Shooter")
  expect me.is_checked("Never with Camera mast")
  expect shown[1..] == ["Shooter will have the rule Never with Camera mast and lose its signature."]
}

test "a removal that's taken gives no entry back" {
  set_time_limit(2m)
  (me, _, him) = three_students()
  remove_air_supply_and_sign(him)
  open_file(me, downloaded(him))
  expect warnings(me).is_empty()
  me.click("Merge")
  expect (tally(me), stamp(me)) == ("29 legal setups out of 64", "Team signed")
  expect weight_in_packet(me, "BCD") == "50,275" and not me.has_text(css("#pieces"), "Air supply")
}

test "an entry that a teammate unticked, with no removal, stays unticked" {
  set_time_limit(2m)
  (me, _, him) = three_students()
  tick_and_sign(him, "Climber", ["Air supply (2,380 g)"])
  weigh_and_sign(me, "Air supply", "2400")
  open_file(me, downloaded(him))
  expect warnings(me).is_empty()
  me.click("Merge")
  expect weight_in_packet(me, "BC") == "46,300" and stamp(me) == "Team signed"
}

test "the dialog says which entries each section gets back, and which lose their signatures" {
  set_time_limit(2m)
  (me, _, him) = three_students()
  wait(1m)
  tick_and_sign(me, "Claw arm", ["Only with Camera mast"])
  wait(1m)
  tick(me, "Hopper", ["Only with Camera mast"])
  merge_as_ticked(him, downloaded(me))
  for title in ["Camera mast", "Air supply"] {
    wait(1m)
    remove(him, title)
  }

  weigh_and_sign(me, "Camera mast", "900")
  weigh_and_sign(me, "Air supply", "2400")
  open_file(me, downloaded(him))
  expect warnings(me)[1..] == [
    "Climber will need Air supply and lose its signature.",
    "Claw arm will need Air supply, have the rule Only with Camera mast, and lose its signature.",
    "Hopper will have the rule Only with Camera mast.",
  ]

  me.click("Merge")
  expect (tally(me), stamp(me)) == ("15 legal setups out of 40 permitted", "Draft")
  expect unsigned(me) == ["Climber", "Claw arm", "Hopper"]
}

test "only the form that had a section can give an entry back" {
  set_time_limit(2m)
  (me, _, him) = three_students()
  wait(1m)
  him.click("Add an attachment")
  enter(him, "Name", "Ramp")
  him.click("Air supply (2,380 g)")
  wait(1m)
  remove(him, "Air supply")
  weigh_and_sign(me, "Air supply", "2400")
  merge_as_ticked(me, downloaded(him))
  for (title, needs_air) in [("Climber", true), ("Claw arm", true), ("Ramp", false)] {
    go_to(me, title)
    expect (title, me.is_checked("Air supply (2,400 g)")) == (title, needs_air)
  }
}
