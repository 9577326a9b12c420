import json
import test_tabs { BrowserTab, css, open_tab }
import ./rules/robot { Robot }

// Opens the page in a browser that has this form saved.
pub fn open_with(robot: Robot) -> BrowserTab {
  tab = open_tab("/")
  tab.store(:unsent, "robot", json.encode(robot))
  tab.reload()
  tab
}

pub fn open_section(id: Str) -> BrowserTab { open_tab("/?screen=sections&id={id}") }

// The base's section has every kind of field that a section can have. These are those that are
// typed in, each of which takes a small whole number.
pub fn typed_fields_of_base() -> List<Text> {
  names: List<Text> = [
    "Student", "Name", "Weight", "Height", "Frame length", "Frame width", "Power ports",
    "Front reach", "Left reach", "Right reach", "Rear reach",
  ]

  names + [1, 2, 3, 4, 5].flat_map(n => [Text("Device {n}"), Text("Breaker {n}")])
}

pub fn count_typed_fields(tab: BrowserTab) -> Int {
  tab.count(css("main input:not([type=checkbox])"))
}

pub fn enter(tab: BrowserTab, field: Str, text: Str) {
  tab.type(field, text)
  tab.press("enter")
}

// Goes to the first screen, and reads the codes of one kind of tile.
pub fn tiles(tab: BrowserTab, standing: Str) -> Text {
  tab.click("Setups")
  tab.texts(css(".tile[data-standing={standing}]")).join(" ")
}

pub fn smallest_failures(tab: BrowserTab) -> Text { tiles(tab, "smallest") }

pub fn pick(tab: BrowserTab, item: Str) {
  tab.click("Team file")
  tab.click(item)
}

pub fn open_file(tab: BrowserTab, text: Str) {
  pick(tab, "Open or merge…")
  tab.add_file("theirs.json", "application/json", text.bytes)
  tab.drop_files(css(".drop-zone"), ["theirs.json"])
}

pub fn downloaded(tab: BrowserTab) -> Text {
  pick(tab, "Download")
  (tab.downloads().last() else panic("nothing was downloaded")).text()
}

pub fn open_as(student: Str) -> BrowserTab { open_tab("/?screen=sections", browser: student) }

pub fn go_to(tab: BrowserTab, title: Str) {
  tab.click("Sections")
  tab.click(css("nav .title", text: title))
}

// Opens a section, and clicks these boxes and buttons.
pub fn tick(tab: BrowserTab, title: Str, labels: [Text]) {
  go_to(tab, title)
  for label in labels { tab.click(label) }
}

pub fn rules_shown(tab: BrowserTab) -> List<Text> { tab.texts(css(".rules li")) }

pub fn unsigned(tab: BrowserTab) -> List<Text> {
  tab.click("Packet")
  tab.texts(css(".toolbar [role=status] a"))
}

pub fn remove(tab: BrowserTab, title: Str) {
  go_to(tab, title)
  tab.click("Remove")
}

pub fn tally(tab: BrowserTab) -> Text {
  tab.click("Setups")
  tab.texts(css("h1")).join("")
}

pub fn stamp(tab: BrowserTab) -> Text {
  tab.click("Packet")
  tab.texts(css(".stamp")).join("")
}

pub fn ticked(tab: BrowserTab) -> List<Text> { tab.texts(css(".offers label:has(:checked) b")) }

pub fn notes(tab: BrowserTab, title: Str) -> List<Text> {
  tab.texts(css(".offers label:has([aria-label='{title}']) small"))
}

pub fn start_with(student: Str, attachments: [Str]) -> BrowserTab {
  tab = open_as(student)
  pick(tab, "Start a blank form")
  for name in attachments {
    tab.click("Add an attachment")
    enter(tab, "Name", name)
  }

  tab
}

// A form just as the page wrote it before it had removals or a signed rulebook. It's the sample
// with a 2,700 g hopper, a weight limit of 53,000 g and every section signed.
pub const older_form: Str = embed "older_form.json"

// A form just as the page wrote it before it had pairing rules. It's the sample with the hopper
// removed and everything signed.
pub const unpaired_form: Str = embed "unpaired_form.json"

pub type Press = click | double_click | tap

pub fn press(tab: BrowserTab, how: Press, button: Str) {
  match how {
    :click => tab.click(button)
    :double_click => tab.double_click(button)
    :tap => tab.tap(button)
  }
}
