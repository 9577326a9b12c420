import test_tabs { css }
import ../helpers {
  enter, go_to, open_as, open_section, open_with, remove, rules_shown, tally, tick, tick_and_sign,
  unsigned,
}
import ../rules/sample { sample_robot }
import ../rules/section { Pairing }

with test_tabs

test "only an attachment has pairing rules, and they're all off at first" {
  tab = open_section("hopper")
  expect tab.count(css(".pairing input")) == 11 and tab.count(css(".pairing input:checked")) == 0
  expect tab.value("How many of those it needs") == "all_of"
  for title in ["Drive base", "Air supply"] {
    go_to(tab, title)
    expect tab.count(css(".pairing")) == 0
  }
}

test "a rule unsigns only the section that states it, and is undone and saved with it" {
  set_time_limit(2m)
  box = each("Always fitted", "Only with Shooter", "Never with Shooter")
  tab = open_section("hopper")
  tab.click(box)
  expect unsigned(tab) == ["Hopper", "Camera mast"]
  go_to(tab, "Hopper")
  tab.click("Undo")
  expect not tab.is_checked(box) and tab.is_enabled("Unsign")
  tab.click("Redo")
  tab.reload()
  expect tab.is_checked(box) and tab.count(css(".pairing input:checked")) == 1
}

test "a section shows the other sections' rules that name it, whatever its name becomes" {
  tab = open_section("hopper")
  tick(tab, "Hopper", ["Always fitted", "Only with Shooter", "Never with Camera mast"])
  tick(tab, "Climber", ["Never with Hopper", "Never with Shooter"])
  tick(tab, "Shooter", ["Only with Claw arm", "Only with Roller intake"])
  enter(tab, "Name", "Cannon")
  expect rules_shown(tab) == [
    "Climber (C) is never with Cannon (B) or Hopper (E).",
    "Hopper (E) goes only with Cannon (B).",
  ]

  go_to(tab, "Claw arm")
  expect rules_shown(tab)
    == ["Cannon (B) goes only with all of Roller intake (A) and Claw arm (D)."]
}

test "removing an attachment ends the rules that named it, and one Undo brings them back signed" {
  set_time_limit(2m)
  tab = open_as("me")
  tick_and_sign(tab, "Hopper", ["Only with Shooter"])
  tick_and_sign(tab, "Climber", ["Never with Shooter"])
  expect tally(tab) == "19 legal setups out of 32 permitted"
  remove(tab, "Shooter")
  expect unsigned(tab) == ["Climber", "Hopper", "Camera mast"]
  expect tally(tab) == "15 legal setups out of 32"
  for title in ["Climber", "Hopper"] {
    go_to(tab, title)
    expect tab.count(css(".pairing input:checked")) == 0
  }

  tab.click("Undo")
  expect unsigned(tab) == ["Camera mast"]
  go_to(tab, "Shooter")
  expect rules_shown(tab)
    == ["Climber (C) is never with Shooter (B).", "Hopper (E) goes only with Shooter (B)."]
}

test "odd entries from a file that was edited by hand ask nothing, or else can be unticked" {
  var robot = sample_robot()
  pairing = Pairing { only_with: ["lost", "air", "lost"], never_with: ["hopper"] }
  for id in ["base", "air", "hopper"] {
    robot.revise(id, Clock.now(), it => it.pairing = copy pairing)
  }

  tab = open_with(robot)
  expect tally(tab) == "18 legal setups out of 32 permitted"
  tab.click("Packet")
  expect rules_shown(tab) == [
    "Hopper (E) goes only with all of 2 missing attachments.",
    "Hopper (E) is never with Hopper (E).",
  ]

  tick(tab, "Hopper", ["Never with Hopper"])
  tab.click(css(".pairing .danger + .danger input"))
  tick(tab, "Hopper", ["Only with a missing attachment"])
  expect tally(tab) == "27 legal setups out of 64"
}
