import test_tabs { BrowserTab, css, open_tab, role }
import ../helpers { downloaded, open_as, open_file, open_with, remove, set_limit, set_weight, tick }
import ../rules/sample { sample_robot }
import ../rules/section { Facts }

with test_tabs

fn put_on_bench(tab: BrowserTab, code: Str) {
  tab.click("Setups")
  tab.click(css(".tile[aria-label^='{code}:']"))
}

fn open_bench(code: Str) -> BrowserTab {
  tab = open_tab("/")
  put_on_bench(tab, code)
  tab
}

// Goes to the first screen, and reads the switches' lines in the order of their letters.
fn lines(tab: BrowserTab) -> List<Text> {
  tab.click("Setups")
  tab.texts(css(".weight-line"))
}

// The line that a screen reader reads after this switch's name.
fn line_of(tab: BrowserTab, name: Str) -> Text {
  tab.click("Setups")
  id = tab.attribute(role(:button, name), "aria-describedby") else panic("it has no description")
  tab.texts(css("#{id}")).join("")
}

fn bench_weight(tab: BrowserTab) -> Text { tab.texts(css(".gauge:first-child b")).join("") }

test "with the base alone, each switch adds its attachment and the parts that it needs" {
  tab = open_bench("Base")
  expect bench_weight(tab) == "31,450"
  expect lines(tab) == ["+4,820 g", "+8,640 g", "+8,590 g", "+6,355 g", "+2,730 g", "+890 g"]
}

test "a line that's too heavy stands out, and other failures don't show in the lines" {
  tab = open_bench("ABE")
  expect bench_weight(tab) == "47,640"
  expect lines(tab)
    == ["−4,820 g", "−8,640 g", "+8,590 g, too heavy", "+6,355 g, too heavy", "−2,730 g", "+890 g"]
  expect tab.texts(css(".too-heavy")) == ["+8,590 g, too heavy", "+6,355 g, too heavy"]

  tab.click("Camera mast")
  expect tab.texts(css(".verdict li")) == ["Port: Hopper and Camera mast both need port 12."]
  expect line_of(tab, "Camera mast") == "−890 g"

  tab.click("Climber")
  expect tab.texts(css(".verdict h2")) == ["Setup ABCEF fails"]
}

test "exactly at the limit isn't too heavy" {
  tab = open_bench("ABE")
  set_limit(tab, :weight, "48530")
  expect line_of(tab, "Camera mast") == "+890 g"
  set_limit(tab, :weight, "48529")
  expect line_of(tab, "Camera mast") == "+890 g, too heavy"
}

test "taking an attachment off is too heavy if the bench would still be over the limit" {
  tab = open_tab("/")
  remove(tab, "Claw arm")
  put_on_bench(tab, "ABCE")
  expect bench_weight(tab) == "56,230"
  expect lines(tab)
    == ["−4,820 g", "−8,640 g", "−8,590 g", "−2,730 g, too heavy", "+890 g, too heavy"]
}

test "a blank weight isn't weighed, 0 is a weight, and the lines follow edits and Undo" {
  tab = open_bench("Base")
  set_weight(tab, "Air supply", "")
  expect lines(tab) == ["+4,820 g", "+8,640 g", "Not weighed", "Not weighed", "+2,730 g", "+890 g"]
  set_weight(tab, "Air supply", "2500")
  expect lines(tab)[2..4] == ["+8,710 g", "+6,475 g"]
  set_weight(tab, "Camera mast", "0")
  expect line_of(tab, "Camera mast") == "+0 g"
  tab.click("Undo")
  expect tab.texts(css(".weight-line")).last() == "+890 g"
}

test "a setup that isn't permitted has the same lines" {
  tab = open_tab("/")
  tick(tab, "Hopper", ["Only with Shooter"])
  put_on_bench(tab, "E")
  expect tab.texts(css(".verdict h2")) == ["Setup E isn't permitted"]
  expect line_of(tab, "Hopper") == "−2,730 g" and line_of(tab, "Shooter") == "+8,640 g"
}

test "a shared part that's on the bench either way isn't counted again, or taken off" {
  tab = open_bench("ACE")
  expect bench_weight(tab) == "47,590" and line_of(tab, "Claw arm") == "+3,975 g"
  tab.click("Claw arm")
  expect bench_weight(tab) == "51,565"
  expect lines(tab)[2..4] == ["−6,210 g", "−3,975 g"]

  // BCD is 655 g over the limit, and BC is 1 g over this one, with the Air supply still on.
  set_limit(tab, :weight, "48679")
  put_on_bench(tab, "BCD")
  expect line_of(tab, "Claw arm") == "−3,975 g, too heavy"
}

test "a blank or missing part leaves a switch unweighed only if it would come or go" {
  var robot = sample_robot()
  if each(true, false) {
    robot.describe("air", Facts { name: "Air supply" }, Clock.now())
  } else {
    for user in robot.attachments().filter(it => it.facts.needs.has("air")) {
      robot.revise(user.id, Clock.now(), it => it.needs = ["lost"])
    }
  }

  tab = open_with(robot)
  put_on_bench(tab, "AB")
  expect lines(tab)[2..4] == ["Not weighed", "Not weighed"]
  tab.click(css(".switch .title", text: "Climber"))
  expect bench_weight(tab) == "51,120"
  expect lines(tab) == [
    "−4,820 g",
    "−8,640 g",
    "Not weighed",
    "+3,975 g, too heavy",
    "+2,730 g, too heavy",
    "+890 g, too heavy",
  ]
}

test "the lines follow a merge, and its Undo" {
  theirs = open_as("Priya")
  set_weight(theirs, "Shooter", "3000")
  remove(theirs, "Air supply")
  file = downloaded(theirs)

  tab = open_bench("ABE")
  set_weight(tab, "Camera mast", "900")
  before = lines(tab)
  open_file(tab, file)
  tab.click("Merge")
  expect tab.texts(css(".weight-line"))
    == ["−4,820 g", "−3,000 g", "+6,210 g", "+3,975 g", "−2,730 g", "+900 g"]
  tab.click("Undo")
  expect tab.texts(css(".weight-line")) == before
}

test "a switch keeps its name, and has its own line as its description" {
  tab = open_bench("ABE")
  names: List<Text> = ["Roller intake", "Shooter", "Climber", "Claw arm", "Hopper", "Camera mast"]
  expect List.filled_by(6, i => tab.name_of(css(".switch:nth-child({i + 1})"))) == names
  expect names.map(name => line_of(tab, name)) == lines(tab)
}

test "on a phone each name and line is whole, and a press moves no switch" {
  set_time_limit(2m)
  tab = open_bench("ABE")
  tab.resize(390, 800)
  expect not tab.overflows_horizontally(css("html"))
    and not tab.overflows_horizontally(css("#bench"))
  for n in 1..=6 {
    for part in ["", ".title", ".weight-line"] {
      expect not tab.overflows_horizontally(css(".switch:nth-child({n}) {part}"))
    }
  }

  // The first press may scroll the page, so the places are taken after it.
  tab.click("Shooter")
  places = tab.bounding_boxes(css(".switch"))
  tab.click("Shooter")
  expect tab.count(css(".too-heavy")) == 2 and tab.bounding_boxes(css(".switch")) == places
}
