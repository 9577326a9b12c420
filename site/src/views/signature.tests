import test_tabs { css, open_blank_tab, wait }
import ../helpers { Press, open_section, press }
import ../rules/rulebook { Measure }
import ../rules/section { Wire }

with test_tabs

test "Sign signs nothing if the weight that's being typed is turned down" {
  tab = open_section("mast")
  tab.type("Weight", "950.5")
  tab.click("Sign")
  expect tab.is_disabled("Unsign") and tab.value("Weight") == "890"
  expect tab.has_text(css(".toast"), "Weight takes whole grams from 0 to 1,000,000")
  tab.type("Weight", "950")
  tab.click("Sign")
  expect tab.is_enabled("Unsign") and tab.value("Weight") == "950"
}

// A field for a number, what its notice has to say, and some entries that it has to turn down.
data NumberField { label: Text, takes: Text, wrong: List<Text> }

fn fields_of_base() -> List<NumberField> {
  distances: List<Text> = [
    "Height", "Frame length", "Frame width", "Front reach", "Left reach", "Right reach",
    "Rear reach",
  ]

  [
    NumberField {
      label: "Weight",
      takes: "whole grams from 0 to 1,000,000",
      wrong: ["9.5", "1000001", "9 g"],
    },
    NumberField {
      label: "Power ports",
      takes: "a whole number from 1 to 40",
      wrong: ["", "0", "41"],
    },
  ]
    + distances.map(label => NumberField {
      label,
      takes: "whole millimeters from 0 to 10,000",
      wrong: ["9.5", "-1", "10001"],
    })
    + [1, 2, 3, 4, 5].map(n => NumberField {
      label: "Breaker {n}",
      takes: "whole amps from 1 to 500",
      wrong: ["x", "0", "501"],
    })
}

fn fields_of_rulebook() -> List<NumberField> {
  labels =
    Measure.all.map(it => "{it.label} limit") + Wire.all.map(it => "Largest breaker for {it.label}")
  labels.map(label => NumberField {
    label,
    takes: "from 0 to 1,000,000",
    wrong: ["", "9.5", "1000001"],
  })
}

test "any number that's turned down gets a notice, and the press that left it signs nothing" {
  set_time_limit(5m)
  how = each(Press.click, Press.double_click, Press.tap)
  (screen, fields) =
    each(("sections&id=base", fields_of_base()), ("rulebook", fields_of_rulebook()))
  tab = open_blank_tab()
  if how == :tap { tab.add_touch_screen() }
  tab.set_frame_rate(1)
  tab.visit("/?screen={screen}")
  expect fields.size == tab.count(css("main input[inputmode=numeric]"))
  tab.click("Unsign")

  for i, field in fields {
    (label, before) = (field.label, tab.value(field.label))
    tab.type(label, field.wrong[(i + Int(how)) % 3])
    if i % 2 == 1 { tab.press("enter") }
    press(tab, how, "Sign")
    expect (label, tab.is_enabled("Unsign"), tab.value(label)) == (label, false, before)
    expect tab.texts(css(".toast")).any(it => it.contains(label) and it.contains(field.takes))
    wait(20s)
  }

  // The next press is of the numbers that the student can now see.
  press(tab, how, "Sign")
  expect tab.is_enabled("Unsign")
}
