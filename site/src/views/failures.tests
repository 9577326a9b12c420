import test_tabs { BrowserTab, css }
import ../helpers { go_to, open_with, robot_with_eight, set_limit, set_weight, tally, tick }
import ../rules/sample { sample_robot }

with test_tabs

// Eight attachments that all fit, of which the rulebook allows four at once.
fn open_eight_arms() -> BrowserTab { open_with(robot_with_eight(i => "Arm {i + 1}", _ => 1500)) }

fn titles(tab: BrowserTab) -> List<Text> {
  tab.texts(css(".failure h3, .forbidden h3, .conflict h3"))
}

test "failures of only the limit on attachments share one card, which comes last" {
  set_time_limit(2m)
  tab = open_eight_arms()
  expect tally(tab) == "163 legal setups out of 256"
  expect tab.count(css(".tile[data-standing=smallest]")) == 56
  expect tab.texts(css(".failure small")) == ["Rules out 93 setups"]
  for screen in ["Setups", "Packet"] {
    tab.click(screen)
    expect titles(tab) == ["56 combinations with too many attachments"]
    expect tab.texts(css(".failure .problems, .forbidden .problems"))
      == ["Attachments: Each is over the limit of 4."]
  }

  tick(tab, "Arm 2", ["Front mount", "Front left mount"])
  expect titles(tab) == ["A B Arm 1 + Arm 2", "15 combinations with too many attachments"]
  go_to(tab, "Arm 3")
  expect titles(tab) == ["25 combinations with too many attachments"]
  for (screen, tags) in [("Packet", "A B "), ("Setups", "")] {
    tab.click(screen)
    expect titles(tab) == ["{tags}Arm 1 + Arm 2", "36 combinations with too many attachments"]
  }

  // The 36 rule out themselves, and all 37 setups that have six or more.
  expect tally(tab) == "141 legal setups out of 256"
  expect tab.texts(css(".failure small")) == ["Rules out 64 setups", "Rules out 73 setups"]
  tab.click("36 combinations with too many attachments")
  expect tab.texts(css(".verdict h2")) == ["Setup ACDEF fails"]
}

test "a failure of another check too keeps its own card" {
  set_time_limit(2m)
  tab = open_eight_arms()

  // Five weigh too much only if they're the five that are a gram heavier.
  for number in 4..=8 { set_weight(tab, "Arm {number}", "1501") }
  set_limit(tab, :weight, "38954")
  tab.click("Setups")
  expect titles(tab)
    == ["Arm 4 + Arm 5 + Arm 6 + Arm 7 + Arm 8", "55 combinations with too many attachments"]
}

test "it takes two failures to share a card, and a section counts only those that it's in" {
  set_time_limit(2m)
  tab = open_eight_arms()
  tick(tab, "Arm 1", ["Never with Arm 2"])
  set_limit(tab, :attachments, "6")
  tab.click("Setups")
  expect titles(tab) == ["2 combinations with too many attachments"]
  go_to(tab, "Arm 1")
  expect tab.texts(css(".conflict li")) == ["Attachments: 7 is 1 over the limit of 6."]
}

test "a card's title has the card's width" {
  set_time_limit(2m)
  tab = open_with(sample_robot())
  tab.resize(each(390, 1280), 800)
  card = ".failure:last-child"
  expect tab.bounding_box(css("{card} h3")).width == tab.bounding_box(css("{card} .problems")).width
}
