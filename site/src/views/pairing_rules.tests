import test_tabs { css, role }
import ../helpers {
  downloaded, enter, go_to, notes, offered, open_as, open_file, open_section, open_with, remove,
  rules_shown, smallest_failures, start_with, tally, tick, tick_and_sign, ticked, tiles, unsigned,
}
import ../rules/sample { sample_robot }

with test_tabs

test "only an attachment has pairing rules, and they're all off at first" {
  tab = open_section("hopper")
  expect tab.count(css(".pairing input")) == 11 and tab.count(css(".pairing input:checked")) == 0
  expect tab.value("How many of those it needs") == "all_of"
  for title in ["Drive base", "Air supply"] {
    go_to(tab, title)
    expect tab.count(css(".pairing")) == 0
  }
}

test "a rule unsigns only the section that states it, and is undone and saved with it" {
  set_time_limit(2m)
  box = each("Always fitted", "Only with Shooter", "Never with Shooter")
  tab = open_section("hopper")
  tab.click(box)
  expect unsigned(tab) == ["Hopper", "Camera mast"]
  go_to(tab, "Hopper")
  tab.click("Undo")
  expect not tab.is_checked(box) and tab.is_enabled("Unsign")
  tab.click("Redo")
  tab.reload()
  expect tab.is_checked(box) and tab.count(css(".pairing input:checked")) == 1
}

test "a section shows the other sections' rules that name it, whatever its name becomes" {
  tab = open_section("hopper")
  tick(tab, "Hopper", ["Always fitted", "Only with Shooter", "Never with Camera mast"])
  tick(tab, "Climber", ["Never with Hopper", "Never with Shooter"])
  tick(tab, "Shooter", ["Only with Claw arm", "Only with Roller intake"])
  enter(tab, "Name", "Cannon")
  expect rules_shown(tab) == [
    "Climber (C) is never with Cannon (B) or Hopper (E).",
    "Hopper (E) goes only with Cannon (B).",
  ]

  go_to(tab, "Claw arm")
  expect rules_shown(tab)
    == ["Cannon (B) goes only with all of Roller intake (A) and Claw arm (D)."]
}

test "the offer of a removal names the sections whose rules it's in, and taking it unsigns them" {
  set_time_limit(2m)
  (me, her) = (open_as("me"), open_as("her"))
  tick_and_sign(me, "Hopper", ["Only with Shooter"])
  tick_and_sign(me, "Climber", ["Never with Shooter"])
  remove(her, "Shooter")
  open_file(me, downloaded(her))
  expect ticked(me) == ["Shooter"]
  expect notes(me, "Shooter")[1..] == ["In your form it's in the pairing rules of Climber, Hopper."]
  me.click("Merge")
  expect me.count(css(".pairing input:checked")) == 0
  expect unsigned(me) == ["Climber", "Hopper", "Camera mast"]
  me.click("Undo")
  expect unsigned(me) == ["Camera mast"]
}

test "an entry for an attachment that the form lacks isn't a blank, and can be unticked" {
  set_time_limit(2m)
  rule = each("Only with", "Never with")
  (me, her) = (open_as("me"), open_as("her"))
  remove(me, "Shooter")
  tick_and_sign(her, "Hopper", ["{rule} Shooter"])
  open_file(me, downloaded(her))
  me.click("Merge")
  go_to(me, "Hopper")
  expect me.is_checked("{rule} a missing attachment") and me.is_enabled("Unsign")
  me.click("{rule} a missing attachment")
  expect me.count(css(".pairing input:checked")) == 0 and me.is_enabled("Sign")
}

test "a teammate's rule comes with her section, and the Rulebook counts only what it permits" {
  set_time_limit(2m)
  (me, her) = (open_as("me"), open_as("her"))
  enter(me, "Team name", "Owls")
  tick_and_sign(her, "Climber", ["Never with Shooter"])
  open_file(me, downloaded(her))
  expect offered(me) == ["Climber", "Team details"] and ticked(me) == ["Climber"]
  expect notes(me, "Climber")
    == ["Theirs is newer. They differ in pairing rules.", "Never with Shooter would be added."]
  me.click("Merge")
  expect unsigned(me) == ["Camera mast"]
  expect tally(me) == "24 legal setups out of 48 permitted" and smallest_failures(me) == "AC AD EF"
  me.click("Rulebook")
  expect me.texts(css(".effect"))[0] == "4 setups over. Closest legal: BDE, at 49,175 g."
  expect me.count(css(".limit:first-child circle")) == 48
}

test "removing an attachment ends the rules that named it, and one Undo brings them back signed" {
  set_time_limit(2m)
  tab = open_as("me")
  tick_and_sign(tab, "Hopper", ["Only with Shooter"])
  tick_and_sign(tab, "Climber", ["Never with Shooter"])
  expect tally(tab) == "19 legal setups out of 32 permitted"
  remove(tab, "Shooter")
  expect unsigned(tab) == ["Climber", "Hopper", "Camera mast"]
  expect tally(tab) == "15 legal setups out of 32"
  for title in ["Climber", "Hopper"] {
    go_to(tab, title)
    expect tab.count(css(".pairing input:checked")) == 0
  }

  tab.click("Undo")
  expect unsigned(tab) == ["Camera mast"]
  go_to(tab, "Shooter")
  expect rules_shown(tab)
    == ["Climber (C) is never with Shooter (B).", "Hopper (E) goes only with Shooter (B)."]
}

test "a missing attachment counts as never fitted, until it arrives under another letter" {
  set_time_limit(2m)
  (me, her) = (start_with("me", ["Ramp"]), start_with("her", ["Horn", "Flag"]))
  her.click("Only with Horn")
  file = downloaded(her)
  open_file(me, file)
  me.click(role(:checkbox, "Horn"))
  me.click("Merge")
  go_to(me, "Flag")
  expect me.is_checked("Only with a missing attachment") and not me.is_checked("Only with Ramp")
  expect me.has_text(css("aside [role=alert]"), "Flag (B) is in no permitted setup.")
  expect tiles(me, "not_permitted") == "B AB" and tally(me) == "0 legal setups out of 2 permitted"
  me.click("Packet")
  expect rules_shown(me) == ["Flag (B) goes only with a missing attachment."]

  open_file(me, file)
  expect ticked(me) == ["Horn"]
  me.click("Merge")
  expect rules_shown(me) == ["Flag (B) goes only with Horn (C)."]
  expect tiles(me, "not_permitted") == "B AB" and tally(me) == "0 legal setups out of 6 permitted"
  expect me.count(css("main [role=alert]")) == 0
}

test "odd entries from a file that was edited by hand ask nothing, or else can be unticked" {
  var robot = sample_robot()
  pairing = Pairing { only_with: ["lost", "air", "lost"], never_with: ["hopper"] }
  for id in ["base", "air", "hopper"] {
    robot.revise(id, Clock.now(), it => it.pairing = copy pairing)
  }

  tab = open_with(robot)
  expect tally(tab) == "18 legal setups out of 32 permitted"
  tab.click("Packet")
  expect rules_shown(tab) == [
    "Hopper (E) goes only with all of 2 missing attachments.",
    "Hopper (E) is never with Hopper (E).",
  ]

  tick(tab, "Hopper", ["Never with Hopper"])
  tab.click(css(".pairing .danger + .danger input"))
  tick(tab, "Hopper", ["Only with a missing attachment"])
  expect tally(tab) == "27 legal setups out of 64"
}
