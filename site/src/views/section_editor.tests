import test_tabs { BrowserTab, css, role }
import ../helpers {
  Press, blank_tab_for, column, enter, go_to, open_section, press, stamp, tick_and_sign,
  weight_in_packet,
}

with test_tabs

// The claw needs a second air supply in place of the first, and every section is signed.
fn with_two_air_supplies() -> BrowserTab {
  tab = open_section("mast")
  tab.click("Sign")
  tab.click("Add a shared part")
  for (field, text) in [
    ("Name", "air supply"), ("Weight", "2380"), ("Height", "360"), ("Student", "Zed"),
  ] {
    enter(tab, field, text)
  }

  tab.click("Sign")
  tick_and_sign(tab, "Claw arm", ["Air supply (2,380 g)", "air supply (2,380 g)"])
  tab
}

test "two shared parts with one name are pointed out, until Keep this one makes them one" {
  set_time_limit(2m)
  tab = with_two_air_supplies()
  expect (weight_in_packet(tab, "CD"), stamp(tab)) == ("46,395", "Draft")
  expect tab.has_text(role(:alert), "2 shared parts are named “Air supply”")
  for title in ["air supply", "Air supply"] {
    go_to(tab, title)
    expect tab.has_text(role(:alert), "2 shared parts are named “{title}”")
  }

  tab.click("Keep this one")
  expect tab.count(role(:alert)) == 0 and weight_in_packet(tab, "CD") == "44,015"
  expect column(tab, "pieces", 1)[7..] == ["Air supply"]
  expect tab.texts(css("[role=status] a")) == ["Claw arm"] and tab.count(role(:alert)) == 0
  tab.click("Undo")
  expect weight_in_packet(tab, "CD") == "46,395" and tab.texts(css("[role=status] a")).is_empty()
}

test "renaming one of two namesakes settles it" {
  set_time_limit(2m)
  tab = with_two_air_supplies()
  go_to(tab, "air supply")
  enter(tab, "Name", "Second tank")
  expect tab.count(role(:alert)) == 0
  tab.click("Sign")
  expect (weight_in_packet(tab, "CD"), stamp(tab)) == ("46,395", "Team signed")
}

test "Sign stays under the pointer when the name that's being typed brings up the warning" {
  set_time_limit(2m)
  tab = with_two_air_supplies()
  go_to(tab, "air supply")
  enter(tab, "Name", "Second tank")
  tab.resize(1280, 800)
  tab.type("Name", "AIR SUPPLY")
  before = tab.bounding_box("Sign")
  tab.click("Sign")
  expect tab.count(role(:alert)) == 1 and tab.is_enabled("Unsign")
  expect tab.bounding_box("Sign") == before
}

test "a press on Sign renames and signs, when the name makes the title longer or shorter" {
  set_time_limit(2m)
  (how, width, long_name) = each(
    (Press.tap, 390, "Camera mast with ring light"),
    (Press.click, 1366, "Camera mast with ring light and sensor"),
  )

  tab = blank_tab_for(how)
  tab.resize(width, 800)
  tab.visit("/?screen=sections&id=mast")
  for name in [long_name, "Mast"] {
    tab.type("Name", name)
    press(tab, how, "Sign")
    expect (name, tab.is_enabled("Unsign")) == (name, true)
    tab.reload()
    expect tab.texts(css("h1")) == [name] and tab.is_enabled("Unsign")
  }
}

test "the titles follow a name as it's typed, and it's still saved as one step when it's left" {
  tab = open_section("mast")
  titles = css("h1, nav [aria-current] .title")
  tab.type("Name", " ")
  expect tab.texts(titles) == ["Attachment F", "Attachment F"]
  tab.type("Name", " Light pole ")
  expect tab.texts(titles) == ["Light pole", "Light pole"] and tab.is_disabled("Undo")
  tab.press("enter")
  expect tab.value("Name") == "Light pole"
  tab.click("Undo")
  expect tab.texts(titles) == ["Camera mast", "Camera mast"] and tab.is_disabled("Undo")
  tab.type("Name", "Pole")
  go_to(tab, "Hopper")
  expect tab.texts(titles) == ["Hopper", "Hopper"] and tab.texts(css("nav .title")).has("Pole")
}
