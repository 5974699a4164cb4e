import test_tabs { css, open_tab, role }

with test_tabs

test "a damaged link says so, and shows the first puzzle" {
  tab = open_tab("/?job=zeppelin")
  expect tab.has_text(role(:alert), "That link couldn't be read")
  expect tab.has_text(css(".story"), "all-wheel-drive wagon")
  tab.click("Light steering")
  expect tab.count(role(:alert)) == 0
}
