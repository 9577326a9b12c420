import test_tabs { css }
import ../helpers { enter, open_section, open_with, smallest_failures }
import ../rules/sample { sample_robot }

with test_tabs

test "a lighter shared part makes a setup legal, and that's still so after a reload" {
  tab = open_section("air")
  enter(tab, "Weight", "1726")
  expect smallest_failures(tab) == "AC AD EF BCD"
  tab.back()
  enter(tab, "Weight", "1725")
  tab.reload()
  expect tab.value("Weight") == "1725"

  // BCD is now exactly at the limit, so it only fails with something more on it.
  expect smallest_failures(tab) == "AC AD EF BCDE BCDF"
}

test "a weight that isn't whole grams is turned down" {
  tab = open_section("claw")
  for wrong in ["39.5", "-4", "heavy", "1000001"] {
    enter(tab, "Weight", wrong)
    tab.focus("Name")
    expect tab.value("Weight") == "3975" and tab.is_disabled("Undo")
  }
}

test "a weight that's erased stops the attachment from being legal" {
  tab = open_section("mast")
  enter(tab, "Weight", "")
  expect smallest_failures(tab) == "F AC AD BCD"
}

test "an entry is kept in its own section when another is opened" {
  tab = open_section("claw")
  tab.type("Weight", "1111")
  tab.click(css("nav .title", text: "Hopper"))
  expect tab.value("Weight") == "2730"
  tab.back()
  expect tab.value("Weight") == "1111"
}

test "a weight that's still being typed is kept when the student presses Back" {
  tab = open_section("hopper")
  tab.click(css("nav .title", text: "Claw arm"))
  tab.type("Weight", "9000")
  tab.back()
  expect tab.value("Weight") == "2730"
  tab.forward()
  expect tab.value("Weight") == "9000"
}

test "each reach and each size of the frame goes to its own side" {
  tab = open_section("base")
  enter(tab, "Frame length", "500")
  enter(tab, "Frame width", "400")
  enter(tab, "Height", "300")
  enter(tab, "Front reach", "1")
  enter(tab, "Rear reach", "20")
  enter(tab, "Left reach", "4")
  enter(tab, "Right reach", "80")
  expect ["Front", "Rear", "Left", "Right"].map(it => tab.value("{it} reach"))
    == ["1", "20", "4", "80"]
  tab.click("Setups")
  tab.click("Base: Legal")
  expect tab.texts(css(".dimension text")) == ["521 mm", "484 mm", "300 mm"]
}

test "mounts are taken by attachments, and offered by the base" {
  tab = open_section("mast")
  tab.click("Center mount")
  expect smallest_failures(tab) == "AC AD BF EF BCD"
  tab.visit("/?screen=sections&id=base")
  tab.click("Front mount")
  expect smallest_failures(tab) == "A D BF EF"
}

test "there's room for eight attachments, and a removed one's letter is used again" {
  tab = open_section("shooter")
  tab.click("Remove")
  expect smallest_failures(tab) == "AC AD EF"
  tab.click("Sections")
  for letter in ["B", "G", "H"] {
    tab.click("Add an attachment")
    expect tab.texts(css("h1")) == ["Attachment {letter}"]
  }

  expect not tab.is_visible("Add an attachment")
  expect smallest_failures(tab) == "B G H AC AD EF"
  expect tab.count(css(".tile")) == 256
}

test "a removal can be undone and redone" {
  tab = open_section("claw")
  tab.click("Remove")
  tab.click("Undo")
  expect smallest_failures(tab) == "AC AD EF BCD"
  tab.click("Redo")
  expect smallest_failures(tab) == "AC EF"
}

test "two tabs keep each other's changes, and Undo can't erase the other's" {
  (first, second) = (open_section("claw"), open_section("hopper"))
  enter(first, "Weight", "1000")
  enter(second, "Weight", "2000")
  expect first.is_disabled("Undo")
  second.click("Undo")
  expect first.value("Weight") == "1000" and second.value("Weight") == "2730"
}

test "moving a circuit to a free port ends a clash" {
  tab = open_section("mast")
  expect tab.texts(css("aside h2")) == ["In 9 legal setups"]
  expect tab.texts(css("aside li")) == ["Port: Hopper and Camera mast both need port 12."]
  expect tab.texts(css(".power option"))[11..14] == ["11", "12 · Hopper", "13"]
  tab.type("Port 1", "13")

  // The hopper and the mast now fit together, until the shooter and the climber join them.
  expect tab.texts(css("aside li")) == ["Weight: 52,300 g is 300 g over the limit of 52,000 g."]
  expect smallest_failures(tab) == "AC AD BCD BCEF"
}

test "a new attachment is legal once it's filled in, and not before" {
  tab = open_section("base")
  tab.click("Add an attachment")
  expect tab.is_focused("Name")
  enter(tab, "Name", "Flag")
  enter(tab, "Weight", "120")
  enter(tab, "Height", "500")
  expect tab.texts(css("aside li")) == ["Unfinished: Flag has no mounting point yet."]
  tab.click("Rear left mount")
  tab.click("Add a circuit")
  expect tab.is_focused("Device 1")
  expect tab.texts(css("aside li"))
    == ["Unfinished: Flag needs a port, a wire and a breaker for circuit 1."]

  enter(tab, "Device 1", "Waver")
  tab.type("Port 1", "14")
  tab.type("Wire 1", "22 AWG")
  enter(tab, "Breaker 1", "10")
  expect tab.texts(css("aside h2")) == ["In 0 legal setups"]
  expect tab.texts(css("aside li"))
    == ["Wire: Flag has a 10 A breaker on “Waver”, which is too large for 22 AWG wire."]

  // It fits on each of the 27 setups but the 9 that have the hopper.
  enter(tab, "Breaker 1", "5")
  expect tab.texts(css("aside h2")) == ["In 18 legal setups"]
}

test "removing a circuit keeps the others, and only motors count as motors" {
  tab = open_section("shooter")
  tab.click("Remove circuit 1")
  expect [1, 2].map(n => tab.value("Device {n}")) == ["Bottom flywheel", "Hood"]
  tab.click("Device 2 is a motor")
  tab.click("Setups")
  tab.click("B: Legal")
  expect tab.texts(css(".gauge b"))[5..7] == ["5", "230"]
}

test "a circuit keeps its port when the base loses it, and fails" {
  tab = open_section("base")
  enter(tab, "Power ports", "19")
  expect tab.value("Port 5") == "20"
  expect tab.texts(css("aside li"))
    == ["Port: Drive base needs port 20, which the base doesn't have."]
}

test "a shared part only weighs on the setups that need it" {
  tab = open_section("base")
  tab.click("Add a shared part")
  enter(tab, "Name", "Ballast")
  enter(tab, "Weight", "20000")
  enter(tab, "Height", "100")
  expect tab.has_text(css("aside"), "No attachment needs it yet.")
  tab.click(css("nav .title", text: "Camera mast"))
  tab.click("Ballast (20,000 g)")
  expect smallest_failures(tab) == "F AC AD BCD"
}

test "a base that lists a shared part fails until that's cleared" {
  var robot = sample_robot()
  robot.revise("base", Clock.now(), it => it.needs = ["air"])
  tab = open_with(robot)
  expect tab.texts(css(".failure li"))
    == ["Unfinished: Drive base lists a shared part, which only an attachment can need."]
  tab.visit("/?screen=sections&id=base")
  tab.click("Air supply (2,380 g)")
  expect smallest_failures(tab) == "AC AD EF BCD"
}
