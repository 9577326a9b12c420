import test_tabs { BrowserTab, css }
import ../helpers { open_section }

with test_tabs

fn devices(tab: BrowserTab) -> List<Text> {
  List.filled_by(tab.count(css(".circuit")), i => tab.value("Device {i + 1}"))
}

test "a double click on a circuit's × removes only that circuit" {
  tab = open_section("shooter")
  tab.double_click("Remove circuit 1")
  expect devices(tab) == ["Bottom flywheel", "Hood"]
}
