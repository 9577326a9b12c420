import test_tabs { css }
import ../helpers { open_section }

with test_tabs

test "Sign signs nothing if the weight that's being typed is turned down" {
  tab = open_section("mast")
  tab.type("Weight", "950.5")
  tab.click("Sign")
  expect tab.is_disabled("Unsign") and tab.value("Weight") == "890"
  expect tab.has_text(css(".toast"), "Weight takes whole grams from 0 to 1,000,000")
  tab.type("Weight", "950")
  tab.click("Sign")
  expect tab.is_enabled("Unsign") and tab.value("Weight") == "950"
}
