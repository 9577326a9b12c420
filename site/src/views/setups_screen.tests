import test_tabs { css, open_tab }
import ../helpers { open_with }
import ../rules/robot { Robot }

with test_tabs

test "the smallest failures are listed with their reasons" {
  tab = open_tab("/")
  expect tab.texts(css("h1")) == ["27 legal setups out of 64"]
  expect tab.texts(css(".failure h3")) == [
    "Roller intake + Climber",
    "Roller intake + Claw arm",
    "Hopper + Camera mast",
    "Shooter + Climber + Claw arm",
  ]
  expect tab.texts(css(".failure li")) == [
    "Length: 1,230 mm is 30 mm over the limit of 1,200 mm.",
    "Mount: Roller intake and Claw arm both need the front mount.",
    "Port: Roller intake and Claw arm both need port 5.",
    "Port: Hopper and Camera mast both need port 12.",
    "Weight: 52,655 g is 655 g over the limit of 52,000 g.",
  ]
  expect tab.texts(css(".failure small")) == [16, 16, 16, 8].map(n => "Rules out {n} setups")
}

test "a blank form has no legal setup, and says what's missing" {
  tab = open_with(Robot())
  expect tab.texts(css("h1")) == ["0 legal setups out of 1"]
  expect tab.texts(css(".failure li")) == [
    "Unfinished: Base needs its frame's length and width.",
    "Unfinished: Base has no weight yet.",
    "Unfinished: Base has no height yet.",
  ]
}
