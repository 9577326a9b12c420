import test_tabs { css, open_tab }
import ../helpers { open_with, rules_shown, smallest_failures, tally, tick, tiles }
import ../rules/robot { Robot }
import ../rules/rulebook { Rulebook }
import ../rules/sample { sample_robot }

with test_tabs

test "the smallest failures are listed with their reasons" {
  tab = open_tab("/")
  expect tab.texts(css("h1")) == ["27 legal setups out of 64"]
  expect tab.texts(css(".failure h3")) == [
    "Roller intake + Climber",
    "Roller intake + Claw arm",
    "Hopper + Camera mast",
    "Shooter + Climber + Claw arm",
  ]
  expect tab.texts(css(".failure li")) == [
    "Length: 1,230 mm is 30 mm over the limit of 1,200 mm.",
    "Mount: Roller intake and Claw arm both need the front mount.",
    "Port: Roller intake and Claw arm both need port 5.",
    "Port: Hopper and Camera mast both need port 12.",
    "Weight: 52,655 g is 655 g over the limit of 52,000 g.",
  ]
  expect tab.texts(css(".failure small")) == [16, 16, 16, 8].map(n => "Rules out {n} setups")
}

test "a blank form has no legal setup, and says what's missing" {
  tab = open_with(Robot())
  expect tab.texts(css("h1")) == ["0 legal setups out of 1"]
  expect tab.texts(css(".failure li")) == [
    "Unfinished: Base needs its frame's length and width.",
    "Unfinished: Base has no weight yet.",
    "Unfinished: Base has no height yet.",
  ]
}

test "the bench starts on the first failure, and its switches put attachments on and off" {
  tab = open_tab("/")
  expect tab.texts(css(".verdict h2")) == ["Setup AC fails"]
  expect tab.texts(css(".gauge.over dt")) == ["Length"]
  tab.click("Roller intake")
  tab.click("Claw arm")
  tab.click("Hopper")
  expect tab.texts(css(".verdict h2")) == ["Setup CDE is legal"]
  expect tab.count(css(".gauge.over")) == 0
  expect tab.texts(css(".gauge dd")) == [
    "46,745 of 52,000 g",
    "1,190 of 1,200 mm",
    "830 of 1,000 mm",
    "1,290 of 1,350 mm",
    "240 of 300 mm",
    "8 of 12",
    "280 of 450 A",
    "3 of 4",
  ]
}

test "the bench lists a shared part's weight once" {
  tab = open_tab("/")
  tab.click("Shooter + Climber + Claw arm")
  expect tab.texts(css(".ledger .name"))
    == ["Drive base", "Shooter", "Climber", "Claw arm", "Air supply (shared, counted once)"]
  expect tab.texts(css(".ledger .grams"))
    == ["31,450 g", "8,640 g", "6,210 g", "3,975 g", "2,380 g"]
  expect tab.texts(css(".verdict li")) == ["Weight: 52,655 g is 655 g over the limit of 52,000 g."]
}

test "the map has every combination, and a tile puts its setup on the bench" {
  tab = open_tab("/")
  expect tab.count(css(".tile")) == 64
  expect tab.texts(css(".tile[data-standing=legal]")).join(" ")
    == "Base A B C D E F AB AE AF BC BD BE BF CD CE CF DE DF ABE ABF BCE BCF BDE BDF CDE CDF"
  expect tab.texts(css(".tile[data-standing=smallest]")) == ["AC", "AD", "EF", "BCD"]
  tab.click("BEF: Has a smaller failure in it")
  expect tab.texts(css(".verdict li")) == ["Port: Hopper and Camera mast both need port 12."]
}

test "the drawing shows the setup's size, its mounts and its ports, and marks what fails" {
  tab = open_tab("/")
  expect tab.texts(css(".dimension text")) == ["1,230 mm", "700 mm", "1,290 mm"]
  expect tab.texts(css(".dimension.over text")) == ["1,230 mm"]
  expect tab.count(css(".clash")) == 0

  tab.click("Roller intake + Claw arm")
  expect tab.texts(css(".dimension text")) == ["1,040 mm", "700 mm", "1,020 mm"]
  expect tab.texts(css(".mount text")) == ["A", "A+D", "A"]
  expect tab.texts(css(".mount.clash text")) == ["A+D"]
  expect tab.texts(css(".socket[data-piece]")) == ["1", "2", "3", "4", "5", "6", "16", "20"]
  expect tab.texts(css(".socket.clash")) == ["5"]
  expect tab.attribute(css(".socket.clash"), "aria-label") == "Port 5: Roller intake, Claw arm"
}

test "the bars and the shapes are to scale, and being exactly at a limit isn't marked" {
  var robot = sample_robot()

  // This height makes one unit of the drawing 5 mm.
  robot.set_rulebook(Rulebook { height: 1320, length: 1230 }, Clock.now())
  tab = open_with(robot)
  tab.click("AC: Legal")
  expect tab.count(css(".over")) == 0
  expect tab.attribute(css(".gauge:first-child .track span"), "style") == "width: 86%;"
  expect tab.attribute(css(".shares [data-piece=c]"), "style") == "flex-grow: 6210;"
  expect ["x", "y", "width", "height"].filter_map(name => tab.attribute(css("rect.frame"), name))
    == ["85", "100", "152", "140"]
  expect tab.attribute(css("svg:last-child [data-piece=c] .arm"), "y") == "44"
}

test "an attachment that's removed from the form leaves the bench too" {
  tab = open_tab("/")
  tab.click("Shooter + Climber + Claw arm")
  tab.click("Edit Claw arm")
  tab.click("Remove")
  tab.click("Setups")
  expect tab.texts(css(".verdict h2")) == ["Setup BC is legal"]
}

test "a setup that isn't permitted is marked, and the bench measures it and names its rules" {
  tab = open_tab("/")
  tick(tab, "Hopper", ["Only with Shooter"])
  expect tally(tab) == "22 legal setups out of 48 permitted"
  expect smallest_failures(tab) == "AC AD BCD BEF"
  expect tiles(tab, "not_permitted")
    == "E AE CE DE EF ACE ADE AEF CDE CEF DEF ACDE ACEF ADEF CDEF ACDEF"
  tab.click("E: Not permitted")
  expect tab.texts(css(".verdict h2")) == ["Setup E isn't permitted"]
  expect tab.texts(css(".gauge dd"))[0] == "34,180 of 52,000 g"
  expect tab.texts(css(".dimension text")) == ["760 mm", "830 mm", "620 mm"]
  expect rules_shown(tab) == ["Hopper (E) goes only with Shooter (B)."]

  // EF has a clash of ports too, but it's no failure. It keeps the Climber's Never with.
  tick(tab, "Climber", ["Always fitted", "Never with Hopper"])
  tick(tab, "Camera mast", ["Never with Hopper"])
  tab.click("Setups")
  tab.click("EF: Not permitted")
  expect tab.texts(css(".verdict li")) == [
    "Climber (C) is always fitted.",
    "Hopper (E) goes only with Shooter (B).",
    "Camera mast (F) is never with Hopper (E).",
  ]
}

test "an attachment that's always fitted is in every legal setup and every failure" {
  tab = open_tab("/")
  tick(tab, "Camera mast", ["Always fitted"])
  expect tab.texts(css("aside h2")) == ["In 9 legal setups"]
  expect tally(tab) == "9 legal setups out of 32 permitted"
  expect tiles(tab, "legal") == "F AF BF CF DF ABF BCF BDF CDF"
  expect smallest_failures(tab) == "EF ACF ADF BCDF"
  expect tab.texts(css(".failure small")) == [16, 8, 8, 4].map(n => "Rules out {n} setups")
  tab.click("BCDF: Smallest failure")
  expect tab.texts(css(".gauge dd"))[0] == "53,545 of 52,000 g"
  tab.click("Base: Not permitted")
  expect tab.texts(css(".verdict h2")) == ["The base alone isn't permitted"]
}

test "when the pairing rules leave nothing that fails, the bench starts on a legal setup" {
  tab = open_tab("/")
  tick(tab, "Climber", ["Never with Roller intake", "Never with Shooter"])
  tick(tab, "Claw arm", ["Never with Roller intake"])
  tick(tab, "Hopper", ["Never with Camera mast"])
  expect tally(tab) == "24 legal setups out of 24 permitted"
  expect tab.is_visible("Nothing fails. Every permitted combination passes every check.")
  expect tab.texts(css(".verdict h2")) == ["Setup CDF is legal"]
}
