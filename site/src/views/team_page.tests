import test_tabs { BrowserTab, css, open_tab, role }
import ../helpers {
  Press, blank_tab_for, count_typed_fields, enter, open_section, press, typed_fields_of_base,
}

with test_tabs

fn progress(tab: BrowserTab) -> Text { tab.texts(css(".signature p")).join("") }

test "the team's page says who has each section, and which are signed" {
  tab = open_tab("/?screen=sections")
  expect tab.has_text(css("hgroup p"), "7 of 8 sections signed.")
  expect tab.texts(css("tbody .status"))
    == List<Text>.filled(6, "Signed") + ["Ready to sign", "Signed"]
  expect tab.texts(css("tbody td:nth-child(2)")).map(cell => cell[1..].trim())
    == ["Maya", "Diego", "Priya", "Sam", "Diego", "Noor", "Noor", "Sam"]

  enter(tab, "Team number", "99")
  enter(tab, "Team name", "Owls")
  enter(tab, "Robot name", "Hoot")
  tab.click("Setups")
  expect tab.is_visible("Hoot · Team 99 Owls")
}

test "a section can't be signed until it has a student and no blanks" {
  tab = open_section("base")
  tab.click("Add a shared part")
  expect tab.is_disabled("Sign") and progress(tab) == "Put your name here to take this section."
  enter(tab, "Student", " Ada ")
  expect tab.value("Student") == "Ada"
  expect tab.is_disabled("Sign") and progress(tab) == "Fill in the blanks, and then sign."
  enter(tab, "Weight", "10")
  enter(tab, "Height", "10")
  tab.click("Sign")
  expect progress(tab) == "Signed. Any change takes the signature off."
  expect tab.is_focused(css("#progress"))
}

test "a change takes the signature off, and so does a new student" {
  tab = open_section("claw")
  tab.click("Left mount")
  tab.click("Sign")
  tab.type("Student", "pri")
  tab.click(role(:option, "Priya"))
  expect tab.value("Student") == "Priya" and tab.is_enabled("Sign")
  tab.click("Undo")
  expect tab.value("Student") == "Diego" and tab.is_enabled("Unsign")
}

test "a student's name is kept when they leave the field without pressing Enter" {
  tab = open_section("claw")
  tab.type("Student", "Zed")
  tab.click("Setups")
  tab.back()
  expect tab.value("Student") == "Zed"
}

test "Unsign doesn't sign a weight that's still being typed" {
  tab = open_section("claw")
  tab.type("Weight", "1")
  tab.click("Unsign")
  expect tab.value("Weight") == "1"
  expect progress(tab) == "Sign when you've checked it against the real robot."
}

fn is_base_signed(tab: BrowserTab) -> Bool { tab.count(css("nav a[href$=base] .success")) == 1 }

test "Sign and Unsign do what they say, whatever is still being typed" {
  set_time_limit(5m)
  how = each(Press.click, Press.double_click, Press.tap)
  tab = blank_tab_for(how)
  tab.visit("/?screen=sections&id=base")
  fields = typed_fields_of_base()
  expect fields.size == count_typed_fields(tab)

  for field in fields {
    tab.type(field, "21")
    press(tab, how, "Unsign")
    expect (field, tab.value(field), is_base_signed(tab)) == (field, "21", false)
    tab.type(field, "22")
    press(tab, how, "Sign")
    expect (field, tab.value(field), is_base_signed(tab)) == (field, "22", true)
  }
}
