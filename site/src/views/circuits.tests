import test_tabs { BrowserTab, css, wait }
import ../helpers { Press, blank_tab_for, open_section, press }

with test_tabs

fn devices(tab: BrowserTab) -> List<Text> {
  List.filled_by(tab.count(css(".circuit")), i => tab.value("Device {i + 1}"))
}

test "a double click on a circuit's × removes only that circuit" {
  tab = open_section("shooter")
  tab.double_click("Remove circuit 1")
  expect devices(tab) == ["Bottom flywheel", "Hood"]
}

test "a double tap removes one circuit, and the keyboard can go on to the next" {
  tab = blank_tab_for(:tap)
  tab.visit("/?screen=sections&id=shooter")
  for _ in 0..2 {
    tab.finger_down("Remove circuit 1", 5.0, 5.0)
    tab.finger_up()
  }

  expect devices(tab) == ["Bottom flywheel", "Hood"]
  wait(1s)
  tab.press_in("Remove circuit 1", "enter")
  expect devices(tab) == ["Hood"] and tab.is_focused("Remove circuit 1")
}

test "any press of any circuit's × removes that one, and a later press removes another" {
  set_time_limit(2m)
  (how, at) = (each(Press.click, Press.double_click, Press.tap), each(0..5))
  tab = blank_tab_for(how)
  tab.visit("/?screen=sections&id=base")
  var expected = devices(tab)
  for index in [at, min(at, 3)] {
    press(tab, how, "Remove circuit {index + 1}")
    _ = expected.remove(index)
    expect devices(tab) == expected
    wait(1s)
  }
}
