import test_tabs { BrowserTab, css, open_tab, role, wait }
import ../helpers { Press, blank_tab_for, limit_fields, open_section, press }

with test_tabs

test "Sign signs nothing if the weight that's being typed is turned down" {
  tab = open_section("mast")
  tab.type("Weight", "950.5")
  tab.click("Sign")
  expect tab.is_disabled("Unsign") and tab.value("Weight") == "890"
  expect tab.has_text(css(".toast"), "Weight takes whole grams from 0 to 1,000,000")
  tab.type("Weight", "950")
  tab.click("Sign")
  expect tab.is_enabled("Unsign") and tab.value("Weight") == "950"
}

// A field for a number, what its notice has to say, and some entries that it has to turn down.
data NumberField { label: Text, takes: Text, wrong: List<Text> }

fn fields_of_base() -> List<NumberField> {
  distances: List<Text> = [
    "Height", "Frame length", "Frame width", "Front reach", "Left reach", "Right reach",
    "Rear reach",
  ]

  [
    NumberField {
      label: "Weight",
      takes: "whole grams from 0 to 1,000,000",
      wrong: ["9.5", "1000001", "9 g"],
    },
    NumberField {
      label: "Power ports",
      takes: "a whole number from 1 to 40",
      wrong: ["", "0", "41"],
    },
  ]
    + distances.map(label => NumberField {
      label,
      takes: "whole millimeters from 0 to 10,000",
      wrong: ["9.5", "-1", "10001"],
    })
    + [1, 2, 3, 4, 5].map(n => NumberField {
      label: "Breaker {n}",
      takes: "whole amps from 1 to 500",
      wrong: ["x", "0", "501"],
    })
}

fn fields_of_rulebook() -> List<NumberField> {
  limit_fields().map(label => NumberField {
    label,
    takes: "from 0 to 1,000,000",
    wrong: ["", "9.5", "1000001"],
  })
}

test "any number that's turned down gets a notice, and the press that left it signs nothing" {
  set_time_limit(5m)
  how = each(Press.click, Press.double_click, Press.tap)
  (screen, fields) =
    each(("sections&id=base", fields_of_base()), ("rulebook", fields_of_rulebook()))
  tab = blank_tab_for(how)
  tab.set_frame_rate(1)
  tab.visit("/?screen={screen}")
  expect fields.size == tab.count(css("main input[inputmode=numeric]"))
  tab.click("Unsign")

  for i, field in fields {
    (label, before) = (field.label, tab.value(field.label))
    tab.type(label, field.wrong[(i + Int(how)) % 3])
    if i % 2 == 1 { tab.press("enter") }
    press(tab, how, "Sign")
    expect (label, tab.is_enabled("Unsign"), tab.value(label)) == (label, false, before)
    expect tab.texts(css(".toast")).any(it => it.contains(label) and it.contains(field.takes))
    wait(20s)
  }

  // The next press is of the numbers that the student can now see.
  press(tab, how, "Sign")
  expect tab.is_enabled("Unsign")
}

// A press begins by finishing the entry, so it misses if that moves the button.
fn expect_sign_stays_put(tab: BrowserTab, field: Str, text: Str) {
  tab.type(field, text)
  before = tab.bounding_box("Sign")
  tab.click("Sign")
  expect (field, text, tab.bounding_box("Sign")) == (field, text, before)
  expect (field, tab.value(field), tab.is_enabled("Unsign")) == (field, text, true)
}

test "Sign stays put and signs, whatever the length of an entry and the width of the window" {
  set_time_limit(5m)
  tab = open_tab("/?screen=sections&id=mast")
  tab.set_frame_rate(1)
  tab.resize(each(320, 390, 790, 1366), 1200)
  for words in [1, 3, 5, 8, 20, 4, 0, 12, 2] {
    expect_sign_stays_put(tab, "Name", "Camera ".repeat(words).trim())
  }

  for (field, text) in [("Student", "Zed".repeat(20)), ("Weight", "1000000"), ("Height", "0")] {
    tab.click("Unsign")
    expect_sign_stays_put(tab, field, text)
  }

  // A name that the form already has would be suggested, in a list that covers Sign on a phone.
  tab.click("Rulebook")
  tab.click("Unsign")
  expect_sign_stays_put(tab, "Student", "Ada".repeat(20))
}

test "Sign stays put when the entry ends the warning about a form that couldn't be read" {
  set_time_limit(2m)
  tab = open_section("mast")
  tab.resize(1366, 1200)
  tab.store(:unsent, "robot", "not a form")
  tab.reload()
  expect tab.count(role(:alert)) == 1
  expect_sign_stays_put(tab, "Student", "Zed")
  expect tab.count(role(:alert)) == 0
}
