import json
import test_tabs { BrowserTab, css, open_tab }
import ./rules/robot { Robot }

// Opens the page in a browser that has this form saved.
pub fn open_with(robot: Robot) -> BrowserTab {
  tab = open_tab("/")
  tab.store(:local, "robot", json.encode(robot))
  tab.reload()
  tab
}

pub fn open_section(id: Str) -> BrowserTab { open_tab("/?screen=sections&id={id}") }

pub fn enter(tab: BrowserTab, field: Str, text: Str) {
  tab.type(field, text)
  tab.press("enter")
}

// Goes to the first screen, and reads the codes of the smallest failures.
pub fn smallest_failures(tab: BrowserTab) -> Text {
  tab.click("Setups")
  tab.texts(css(".tile[data-standing=smallest]")).join(" ")
}
