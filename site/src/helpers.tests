import json
import test_tabs { BrowserTab, open_tab }
import ./rules/robot { Robot }

// Opens the page in a browser that has this form saved.
pub fn open_with(robot: Robot) -> BrowserTab {
  tab = open_tab("/")
  tab.store(:local, "robot", json.encode(robot))
  tab.reload()
  tab
}
