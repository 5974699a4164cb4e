import test_tabs { css, open_tab }

with test_tabs

test "a drag shows the cable, the skates and the wheels that still roll" {
  tab = open_tab("/")
  expect tab.count(css(".cable, [data-skate], .scene-picture .wheel-turning")) == 0
  tab.click("Short drag out")
  expect tab.count(css(".cable")) == 1 and tab.count(css(".pull.turn")) == 0
  expect tab.attribute(css("[data-skate]"), "data-skate") == "rear"
  expect tab.attribute(css(".scene-picture .wheel-turning"), "data-wheel") == "front"
  tab.click("Clear choices")
  tab.click("The wrong end")
  tab.click("Drag and turn")
  expect tab.count(css(".pull.turn")) == 1 and tab.count(css(".headroom")) == 0
}

test "the headroom turns red as the roof comes down" {
  tab = open_tab("/")
  tab.click("No winching")
  tab.click("Rear end")
  tab.type("Roof height in inches", "83")
  expect tab.texts(css(".headroom:not(.too-low) text")) == ["Roof 6 ft 11 in"]
  tab.type("Roof height in inches", "82")
  expect tab.texts(css(".headroom.too-low text")) == ["Roof 6 ft 10 in"]
}
