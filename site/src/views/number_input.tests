import test_tabs { open_blank_tab }

with test_tabs

// What a weight of 890 g is once this has been typed over it.
fn weight_after(language: Str, text: Str) -> Text {
  tab = open_blank_tab(browser: "{language} {text}")
  tab.set_language(language)
  tab.visit("/?screen=sections&id=mast")
  tab.type("Weight", text)
  tab.reload()
  tab.value("Weight")
}

test "a number may have other digits, and commas where the reader's language has them" {
  for (language, text, expected) in [
    ("en-US", " +007 ", "7"),
    ("en-US", "٩٥٠", "950"),
    ("en-US", "1,000,000", "1000000"),
    ("en-US", "9,5", "890"),
    ("en-US", "99999999999999999999", "890"),
    ("de", "2,700", "890"),
    ("de", "2.700", "890"),
  ] {
    expect (text, weight_after(language, text)[..]) == (text, expected)
  }
}
