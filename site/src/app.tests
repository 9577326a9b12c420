import test_tabs { css, open_tab, role }

with test_tabs

test "a saved form that can't be read is reported" {
  tab = open_tab("/")
  expect tab.count(role(:alert)) == 0
  tab.store(:local, "robot", "not a form")
  tab.reload()
  expect tab.has_text(role(:alert), "couldn't be read")
  expect tab.texts(css("h1")) == ["27 legal setups out of 64"]
}
