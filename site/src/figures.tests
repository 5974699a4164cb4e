// A line can break at a plain space, so a figure needs no-break spaces. `has_text` tells the two
// apart, and `texts` doesn't.
import test_tabs { css, open_tab }

with test_tabs

test "the Camel's height can't be split between lines" {
  tab = open_tab("/")
  tab.resize(1366, 768)
  for button in ["The long way home", "Straight aboard"] { tab.click(button) }
  for part in ["8 ft", "ft 6", "6 in"] { expect not tab.has_text(css("main"), part) }
  expect tab.has_text(css(".at-scene"), "stands 8\u{a0}ft\u{a0}6\u{a0}in")
}
