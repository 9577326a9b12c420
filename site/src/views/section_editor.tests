import test_tabs { css, role }
import ../helpers { column, enter, go_to, open_two_air_supplies, stamp, weight_in_packet }

with test_tabs

test "two shared parts with one name are pointed out, until Keep this one makes them one" {
  set_time_limit(2m)
  tab = open_two_air_supplies()
  expect (weight_in_packet(tab, "CD"), stamp(tab)) == ("46,395", "Draft")
  expect tab.has_text(role(:alert), "2 shared parts are named “Air supply”")
  for title in ["air supply", "Air supply"] {
    go_to(tab, title)
    expect tab.has_text(role(:alert), "2 shared parts are named “{title}”")
  }

  tab.click("Keep this one")
  expect tab.count(role(:alert)) == 0 and weight_in_packet(tab, "CD") == "44,015"
  expect column(tab, "pieces", 1)[7..] == ["Air supply"]
  expect tab.texts(css("[role=status] a")) == ["Claw arm"] and tab.count(role(:alert)) == 0
  tab.click("Undo")
  expect weight_in_packet(tab, "CD") == "46,395" and tab.texts(css("[role=status] a")).is_empty()
}

test "renaming one of two namesakes settles it" {
  set_time_limit(2m)
  tab = open_two_air_supplies()
  go_to(tab, "air supply")
  enter(tab, "Name", "Second tank")
  expect tab.count(role(:alert)) == 0
  tab.click("Sign")
  expect (weight_in_packet(tab, "CD"), stamp(tab)) == ("46,395", "Team signed")
}
