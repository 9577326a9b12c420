import test_tabs { css, open_tab }
import ../helpers { enter }

with test_tabs

test "the team's page says who has each section, and which are signed" {
  tab = open_tab("/?screen=sections")
  expect tab.has_text(css("hgroup p"), "7 of 8 sections signed.")
  expect tab.texts(css("tbody .status"))
    == List<Text>.filled(6, "Signed") + ["Ready to sign", "Signed"]
  expect tab.texts(css("tbody td:nth-child(2)")).map(cell => cell[1..].trim())
    == ["Maya", "Diego", "Priya", "Sam", "Diego", "Noor", "Noor", "Sam"]

  enter(tab, "Team number", "99")
  enter(tab, "Team name", "Owls")
  enter(tab, "Robot name", "Hoot")
  tab.click("Setups")
  expect tab.is_visible("Hoot · Team 99 Owls")
}
