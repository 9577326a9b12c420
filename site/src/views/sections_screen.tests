import test_tabs { css }
import ../helpers { enter, open_section, smallest_failures }

with test_tabs

test "a lighter shared part makes a setup legal, and that's still so after a reload" {
  tab = open_section("air")
  enter(tab, "Weight", "1726")
  expect smallest_failures(tab) == "AC AD EF BCD"
  tab.back()
  enter(tab, "Weight", "1725")
  tab.reload()
  expect tab.value("Weight") == "1725"

  // BCD is now exactly at the limit, so it only fails with something more on it.
  expect smallest_failures(tab) == "AC AD EF BCDE BCDF"
}

test "a weight that isn't whole grams is turned down" {
  tab = open_section("claw")
  for wrong in ["39.5", "-4", "heavy", "1000001"] {
    enter(tab, "Weight", wrong)
    tab.focus("Name")
    expect tab.value("Weight") == "3975" and tab.is_disabled("Undo")
  }
}

test "a weight that's erased stops the attachment from being legal" {
  tab = open_section("mast")
  enter(tab, "Weight", "")
  expect smallest_failures(tab) == "F AC AD BCD"
}

test "an entry is kept in its own section when another is opened" {
  tab = open_section("claw")
  tab.type("Weight", "1111")
  tab.click(css("nav .title", text: "Hopper"))
  expect tab.value("Weight") == "2730"
  tab.back()
  expect tab.value("Weight") == "1111"
}

test "each reach and each size of the frame goes to its own side" {
  tab = open_section("base")
  enter(tab, "Frame length", "500")
  enter(tab, "Frame width", "400")
  enter(tab, "Height", "300")
  enter(tab, "Front reach", "1")
  enter(tab, "Rear reach", "20")
  enter(tab, "Left reach", "4")
  enter(tab, "Right reach", "80")
  expect ["Front", "Rear", "Left", "Right"].map(it => tab.value("{it} reach"))
    == ["1", "20", "4", "80"]
  tab.click("Setups")
  tab.click("Base: Legal")
  expect tab.texts(css(".dimension text")) == ["521 mm", "484 mm", "300 mm"]
}

test "mounts are taken by attachments, and offered by the base" {
  tab = open_section("mast")
  tab.click("Center mount")
  expect smallest_failures(tab) == "AC AD BF EF BCD"
  tab.visit("/?screen=sections&id=base")
  tab.click("Front mount")
  expect smallest_failures(tab) == "A D BF EF"
}

test "there's room for eight attachments, and a removed one's letter is used again" {
  tab = open_section("shooter")
  tab.click("Remove")
  expect smallest_failures(tab) == "AC AD EF"
  tab.click("Sections")
  for letter in ["B", "G", "H"] {
    tab.click("Add an attachment")
    expect tab.texts(css("h1")) == ["Attachment {letter}"]
  }

  expect not tab.is_visible("Add an attachment")
  expect smallest_failures(tab) == "B G H AC AD EF"
  expect tab.count(css(".tile")) == 256
}

test "a removal can be undone and redone" {
  tab = open_section("claw")
  tab.click("Remove")
  tab.click("Undo")
  expect smallest_failures(tab) == "AC AD EF BCD"
  tab.click("Redo")
  expect smallest_failures(tab) == "AC EF"
}

test "two tabs keep each other's changes, and Undo can't erase the other's" {
  (first, second) = (open_section("claw"), open_section("hopper"))
  enter(first, "Weight", "1000")
  enter(second, "Weight", "2000")
  expect first.is_disabled("Undo")
  second.click("Undo")
  expect first.value("Weight") == "1000" and second.value("Weight") == "2730"
}
