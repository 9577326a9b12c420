// Every test of the Student field, Sign and Unsign is here, for a section and for the rulebook.
import test_tabs { BrowserTab, css, open_tab, role, wait }
import ../helpers {
  Press, blank_tab_for, count_typed_fields, enter, go_to, limit_fields, open_section,
  open_two_air_supplies, press, typed_fields_of_base,
}

with test_tabs

fn progress(tab: BrowserTab) -> Text { tab.texts(css(".signature p")).join("") }

test "a section can't be signed until it has a student and no blanks" {
  tab = open_section("base")
  tab.click("Add a shared part")
  expect tab.is_disabled("Sign") and progress(tab) == "Put your name here to take this section."
  enter(tab, "Student", " Ada ")
  expect tab.value("Student") == "Ada"
  expect tab.is_disabled("Sign") and progress(tab) == "Fill in the blanks, and then sign."
  enter(tab, "Weight", "10")
  enter(tab, "Height", "10")
  tab.click("Sign")
  expect progress(tab) == "Signed. Any change takes the signature off."
  expect tab.is_focused(css("#progress"))
}

test "a change takes the signature off, and so does a new student" {
  tab = open_section("claw")
  tab.click("Left mount")
  tab.click("Sign")
  tab.type("Student", "pri")
  tab.click(role(:option, "Priya"))
  expect tab.value("Student") == "Priya" and tab.is_enabled("Sign")
  tab.click("Undo")
  expect tab.value("Student") == "Diego" and tab.is_enabled("Unsign")
}

test "a student's name is kept when they leave the field without pressing Enter" {
  tab = open_section("claw")
  tab.type("Student", "Zed")
  tab.click("Setups")
  tab.back()
  expect tab.value("Student") == "Zed"
}

test "any change to the rulebook takes its signature off" {
  set_time_limit(2m)
  tab = open_tab("/?screen=rulebook")
  for field in ["Student", "Motors limit", "Largest breaker for 22 AWG"] {
    expect tab.is_enabled("Unsign")
    enter(tab, field, "21")
    expect tab.is_disabled("Unsign")
    tab.click("Sign")
  }

  tab.click("Restore the sample limits")
  expect tab.is_disabled("Unsign")
  tab.click("Undo")
  tab.click("Unsign")
  expect tab.is_enabled("Sign")
}

// The rest press Sign while an entry is still being typed, to test the rule in sign_press.stet.

test "Unsign doesn't sign a weight that's still being typed" {
  tab = open_section("claw")
  tab.type("Weight", "1")
  tab.click("Unsign")
  expect tab.value("Weight") == "1"
  expect progress(tab) == "Sign when you've checked it against the real robot."
}

fn is_base_signed(tab: BrowserTab) -> Bool { tab.count(css("nav a[href$=base] .success")) == 1 }

test "Sign and Unsign do what they say, whatever is still being typed" {
  set_time_limit(5m)
  how = each(Press.click, Press.double_click, Press.tap)
  tab = blank_tab_for(how)
  tab.visit("/?screen=sections&id=base")
  fields = typed_fields_of_base()
  expect fields.size == count_typed_fields(tab)

  for field in fields {
    tab.type(field, "21")
    press(tab, how, "Unsign")
    expect (field, tab.value(field), is_base_signed(tab)) == (field, "21", false)
    tab.type(field, "22")
    press(tab, how, "Sign")
    expect (field, tab.value(field), is_base_signed(tab)) == (field, "22", true)
  }
}

test "Sign signs nothing if the weight that's being typed is turned down" {
  tab = open_section("mast")
  tab.type("Weight", "950.5")
  tab.click("Sign")
  expect tab.is_disabled("Unsign") and tab.value("Weight") == "890"
  expect tab.has_text(css(".toast"), "Weight takes whole grams from 0 to 1,000,000")
  tab.type("Weight", "950")
  tab.click("Sign")
  expect tab.is_enabled("Unsign") and tab.value("Weight") == "950"
}

// A field for a number, what its notice has to say, and some entries that it has to turn down.
data NumberField { label: Text, takes: Text, wrong: List<Text> }

fn fields_of_base() -> List<NumberField> {
  distances: List<Text> = [
    "Height", "Frame length", "Frame width", "Front reach", "Left reach", "Right reach",
    "Rear reach",
  ]

  [
    NumberField {
      label: "Weight",
      takes: "whole grams from 0 to 1,000,000",
      wrong: ["9.5", "1000001", "9 g"],
    },
    NumberField {
      label: "Power ports",
      takes: "a whole number from 1 to 40",
      wrong: ["", "0", "41"],
    },
  ]
    + distances.map(label => NumberField {
      label,
      takes: "whole millimeters from 0 to 10,000",
      wrong: ["9.5", "-1", "10001"],
    })
    + [1, 2, 3, 4, 5].map(n => NumberField {
      label: "Breaker {n}",
      takes: "whole amps from 1 to 500",
      wrong: ["x", "0", "501"],
    })
}

fn fields_of_rulebook() -> List<NumberField> {
  limit_fields().map(label => NumberField {
    label,
    takes: "from 0 to 1,000,000",
    wrong: ["", "9.5", "1000001"],
  })
}

test "any number that's turned down gets a notice, and the press that left it signs nothing" {
  set_time_limit(5m)
  how = each(Press.click, Press.double_click, Press.tap)
  (screen, fields) =
    each(("sections&id=base", fields_of_base()), ("rulebook", fields_of_rulebook()))
  tab = blank_tab_for(how)
  tab.set_frame_rate(1)
  tab.visit("/?screen={screen}")
  expect fields.size == tab.count(css("main input[inputmode=numeric]"))
  tab.click("Unsign")

  for i, field in fields {
    (label, before) = (field.label, tab.value(field.label))
    tab.type(label, field.wrong[(i + Int(how)) % 3])
    if i % 2 == 1 { tab.press("enter") }
    press(tab, how, "Sign")
    expect (label, tab.is_enabled("Unsign"), tab.value(label)) == (label, false, before)
    expect tab.texts(css(".toast")).any(it => it.contains(label) and it.contains(field.takes))
    wait(20s)
  }

  // The next press is of the numbers that the student can now see.
  press(tab, how, "Sign")
  expect tab.is_enabled("Unsign")
}

// A press begins by finishing the entry, so it misses if that moves the button.
fn expect_sign_stays_put(tab: BrowserTab, field: Str, text: Str) {
  tab.type(field, text)
  before = tab.bounding_box("Sign")
  tab.click("Sign")
  expect (field, text, tab.bounding_box("Sign")) == (field, text, before)
  expect (field, tab.value(field), tab.is_enabled("Unsign")) == (field, text, true)
}

test "Sign stays put and signs, whatever the length of an entry and the width of the window" {
  set_time_limit(5m)
  tab = open_tab("/?screen=sections&id=mast")
  tab.set_frame_rate(1)
  tab.resize(each(320, 390, 790, 1366), 1200)
  for words in [1, 3, 5, 8, 20, 4, 0, 12, 2] {
    expect_sign_stays_put(tab, "Name", "Camera ".repeat(words).trim())
  }

  for (field, text) in [("Student", "Zed".repeat(20)), ("Weight", "1000000"), ("Height", "0")] {
    tab.click("Unsign")
    expect_sign_stays_put(tab, field, text)
  }

  // A name that the form already has would be suggested, in a list that covers Sign on a phone.
  tab.click("Rulebook")
  tab.click("Unsign")
  expect_sign_stays_put(tab, "Student", "Ada".repeat(20))
}

test "Sign stays put and signs, whichever field the entry is in" {
  set_time_limit(5m)
  (screen, fields) =
    each(("sections&id=base", typed_fields_of_base()), ("rulebook", limit_fields() + ["Student"]))

  tab = open_tab("/?screen={screen}")
  tab.set_frame_rate(1)

  // The window is tall enough that no press has to scroll.
  tab.resize(1366, 3000)
  expect fields.size == count_typed_fields(tab)
  for field in fields {
    tab.click("Unsign")
    expect_sign_stays_put(tab, field, "21")
  }
}

test "Sign stays put when the entry ends the warning about a form that couldn't be read" {
  set_time_limit(2m)
  tab = open_section("mast")
  tab.resize(1366, 1200)
  tab.store(:unsent, "robot", "not a form")
  tab.reload()
  expect tab.count(role(:alert)) == 1
  expect_sign_stays_put(tab, "Student", "Zed")
  expect tab.count(role(:alert)) == 0
}

test "Sign stays under the pointer when the name that's being typed brings up the warning" {
  set_time_limit(2m)
  tab = open_two_air_supplies()
  go_to(tab, "air supply")
  enter(tab, "Name", "Second tank")
  tab.resize(1280, 800)
  tab.type("Name", "AIR SUPPLY")
  before = tab.bounding_box("Sign")
  tab.click("Sign")
  expect tab.count(role(:alert)) == 1 and tab.is_enabled("Unsign")
  expect tab.bounding_box("Sign") == before
}

test "a press on Sign renames and signs, when the name makes the title longer or shorter" {
  set_time_limit(2m)
  (how, width, long_name) = each(
    (Press.tap, 390, "Camera mast with ring light"),
    (Press.click, 1366, "Camera mast with ring light and sensor"),
  )

  tab = blank_tab_for(how)
  tab.resize(width, 800)
  tab.visit("/?screen=sections&id=mast")
  for name in [long_name, "Mast"] {
    tab.type("Name", name)
    press(tab, how, "Sign")
    expect (name, tab.is_enabled("Unsign")) == (name, true)
    tab.reload()
    expect tab.texts(css("h1")) == [name] and tab.is_enabled("Unsign")
  }
}

test "the titles follow a name as it's typed, and it's still saved as one step when it's left" {
  tab = open_section("mast")
  titles = css("h1, nav [aria-current] .title")
  tab.type("Name", " ")
  expect tab.texts(titles) == ["Attachment F", "Attachment F"]
  tab.type("Name", " Light pole ")
  expect tab.texts(titles) == ["Light pole", "Light pole"] and tab.is_disabled("Undo")
  tab.press("enter")
  expect tab.value("Name") == "Light pole"
  tab.click("Undo")
  expect tab.texts(titles) == ["Camera mast", "Camera mast"] and tab.is_disabled("Undo")
  tab.type("Name", "Pole")
  go_to(tab, "Hopper")
  expect tab.texts(titles) == ["Hopper", "Hopper"] and tab.texts(css("nav .title")).has("Pole")
}
