// What the page tests share: opening the page, pressing and typing, and reading it back.
import json
import test_tabs { BrowserTab, css, open_blank_tab, open_tab, role }
import ./rules/robot { Robot }
import ./rules/rulebook { Measure }
import ./rules/sample { sample_robot }
import ./rules/section { Facts, Mount, Section, Wire }
import ./rules/setup { Letter }

// Opens the page in a browser that has this form saved.
pub fn open_with(robot: Robot) -> BrowserTab {
  tab = open_tab("/")
  tab.store(:unsent, "robot", json.encode(robot))
  tab.reload()
  tab
}

pub fn open_section(id: Str) -> BrowserTab { open_tab("/?screen=sections&id={id}") }

// The base's section has every kind of field that a section can have. These are those that are
// typed in, each of which takes a small whole number.
pub fn typed_fields_of_base() -> List<Text> {
  names: List<Text> = [
    "Student", "Name", "Weight", "Height", "Frame length", "Frame width", "Power ports",
    "Front reach", "Left reach", "Right reach", "Rear reach",
  ]

  names + [1, 2, 3, 4, 5].flat_map(n => [Text("Device {n}"), Text("Breaker {n}")])
}

pub fn limit_fields() -> List<Text> {
  Measure.all.map(it => "{it.label} limit") + Wire.all.map(it => "Largest breaker for {it.label}")
}

pub fn count_typed_fields(tab: BrowserTab) -> Int {
  tab.count(css("main input:not([type=checkbox])"))
}

pub fn enter(tab: BrowserTab, field: Str, text: Str) {
  tab.type(field, text)
  tab.press("enter")
}

// Goes to the first screen, and reads the codes of one kind of tile.
pub fn tiles(tab: BrowserTab, standing: Str) -> Text {
  tab.click("Setups")
  tab.texts(css(".tile[data-standing={standing}]")).join(" ")
}

pub fn smallest_failures(tab: BrowserTab) -> Text { tiles(tab, "smallest") }

pub fn pick(tab: BrowserTab, item: Str) {
  tab.click("Team file")
  tab.click(item)
}

pub fn open_file(tab: BrowserTab, text: Str) {
  pick(tab, "Open or merge…")
  tab.add_file("theirs.json", "application/json", text.bytes)
  tab.drop_files(css(".drop-zone"), ["theirs.json"])
}

pub fn downloaded(tab: BrowserTab) -> Text {
  pick(tab, "Download")
  (tab.downloads().last() else panic("nothing was downloaded")).text()
}

pub fn open_as(student: Str) -> BrowserTab { open_tab("/?screen=sections", browser: student) }

pub fn go_to(tab: BrowserTab, title: Str) {
  tab.click("Sections")
  tab.click(css("nav .title", text: title))
}

// Opens a section, and ticks or clears these boxes.
pub fn tick(tab: BrowserTab, title: Str, boxes: [Text]) {
  go_to(tab, title)
  for label in boxes { tab.click(role(:checkbox, label)) }
}

pub fn tick_and_sign(tab: BrowserTab, title: Str, boxes: [Text]) {
  tick(tab, title, boxes)
  tab.click("Sign")
}

pub fn sign(tab: BrowserTab, title: Str) {
  go_to(tab, title)
  tab.click("Sign")
}

pub fn set_weight(tab: BrowserTab, title: Str, grams: Str) {
  go_to(tab, title)
  enter(tab, "Weight", grams)
}

pub fn set_limit(tab: BrowserTab, measure: Measure, limit: Str) {
  tab.click("Rulebook")
  enter(tab, "{measure.label} limit", limit)
}

pub fn rules_shown(tab: BrowserTab) -> List<Text> { tab.texts(css(".rules li")) }

pub fn unsigned(tab: BrowserTab) -> List<Text> {
  tab.click("Packet")
  tab.texts(css(".toolbar [role=status] a"))
}

pub fn remove(tab: BrowserTab, title: Str) {
  go_to(tab, title)
  tab.click("Remove")
}

pub fn tally(tab: BrowserTab) -> Text {
  tab.click("Setups")
  tab.texts(css("h1")).join("")
}

pub fn stamp(tab: BrowserTab) -> Text {
  tab.click("Packet")
  tab.texts(css(".stamp")).join("")
}

// One column of one of the packet's tables. The first is number 1.
pub fn column(tab: BrowserTab, table: Str, number: Int) -> List<Text> {
  tab.texts(css("#{table} tbody td:nth-child({number})"))
}

pub fn weight_in_packet(tab: BrowserTab, code: Str) -> Text {
  tab.click("Packet")
  at = column(tab, "setups", 1).find(code) else return "Not listed"
  column(tab, "setups", 3)[at]
}

pub fn offered(tab: BrowserTab) -> List<Text> { tab.texts(css(".offers b")) }

pub fn ticked(tab: BrowserTab) -> List<Text> { tab.texts(css(".offers label:has(:checked) b")) }

pub fn notes(tab: BrowserTab, title: Str) -> List<Text> {
  tab.texts(css(".offers label:has([aria-label='{title}']) small"))
}

pub fn start_with(student: Str, attachments: [Str]) -> BrowserTab {
  tab = open_as(student)
  pick(tab, "Start a blank form")
  for name in attachments {
    tab.click("Add an attachment")
    enter(tab, "Name", name)
  }

  tab
}

// The claw needs a second air supply in place of the first, and every section is signed.
pub fn open_two_air_supplies() -> BrowserTab {
  tab = open_section("mast")
  tab.click("Sign")
  tab.click("Add a shared part")
  for (field, text) in [
    ("Name", "air supply"), ("Weight", "2380"), ("Height", "360"), ("Student", "Zed"),
  ] {
    enter(tab, field, text)
  }

  tab.click("Sign")
  tick_and_sign(tab, "Claw arm", ["Air supply (2,380 g)", "air supply (2,380 g)"])
  tab
}

// The sample's base with eight attachments, which each have their own mount and draw no power.
pub fn robot_with_eight(name: fn(Int) -> Text, grams: fn(Int) -> Int) -> Robot {
  sample = sample_robot()
  var robot = Robot.on_base(sample.frame, sample.sections[0])
  for i, letter in Letter.all {
    facts = Facts { name: name(i), grams: grams(i), height: 500, mounts: [Mount.all[i]] }
    robot.add(Section { id: letter.name, role: :attachment(letter), facts })
  }

  robot
}

// A form just as the page wrote it before it had removals or a signed rulebook. It's the sample
// with a 2,700 g hopper, a weight limit of 53,000 g and every section signed.
pub const older_form: Str = embed "older_form.json"

// A form just as the page wrote it before it had pairing rules. It's the sample with the hopper
// removed and everything signed.
pub const unpaired_form: Str = embed "unpaired_form.json"

pub type Press = click | double_click | tap

// A tab that can take this kind of press, and hasn't loaded the page yet.
pub fn blank_tab_for(how: Press) -> BrowserTab {
  tab = open_blank_tab()
  if how == :tap { tab.add_touch_screen() }
  tab
}

pub fn press(tab: BrowserTab, how: Press, button: Str) {
  match how {
    :click => tab.click(button)
    :double_click => tab.double_click(button)
    :tap => tab.tap(button)
  }
}
