import test_tabs { css, open_tab }
import ../helpers { enter, smallest_failures }

with test_tabs

test "each limit says how many setups are over it, and which legal one comes closest" {
  tab = open_tab("/?screen=rulebook")

  // With B and C, a setup is too heavy if it has A or D, or both E and F, which makes 13 of 16.
  // ACDEF is too, by 455 g, and so is ABD with either E or F.
  expect tab.texts(css(".effect"))[..5] == [
    "17 setups over. Closest legal: BCE, at 51,410 g.",
    "16 setups over. Closest legal: CD, at 1,190 mm.",
    "0 setups over. Closest legal: E, at 830 mm.",
    "0 setups over. Closest legal: C, at 1,290 mm.",
    "0 setups over. Closest legal: A, at 280 mm.",
  ]
  expect tab.count(css(".limit:nth-child(2) circle.over")) == 16
  expect tab.count(css(".limit:nth-child(2) circle.legal")) == 27
}

test "a changed limit changes what's legal, until the sample limits are restored" {
  tab = open_tab("/?screen=rulebook")
  expect tab.is_disabled("Restore the sample limits")
  enter(tab, "Length limit", "1230")
  enter(tab, "Weight limit", "60000")
  enter(tab, "Largest breaker for 22 AWG", "4")
  expect tab.texts(css(".effect"))[1] == "0 setups over. Closest legal: AC, at 1,230 mm."
  expect tab.count(css(".limit:nth-child(2) circle.over")) == 0
  expect smallest_failures(tab) == "F AD"
  tab.click("Rulebook")
  tab.click("Restore the sample limits")
  expect smallest_failures(tab) == "AC AD EF BCD"
}

test "a limit that's erased keeps its value" {
  tab = open_tab("/?screen=rulebook")
  enter(tab, "Weight limit", "")
  tab.focus("Length limit")
  expect tab.value("Weight limit") == "52000"
}
