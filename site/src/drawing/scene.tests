import test_tabs { BrowserTab, css, open_tab }

with test_tabs

test "a drag shows the cable, the skates and the wheels that still roll" {
  tab = open_tab("/")
  expect tab.count(css(".cable, [data-skate], .scene-picture .wheel-turning")) == 0
  tab.click("Short drag out")
  expect tab.count(css(".cable")) == 1 and tab.count(css(".pull.turn")) == 0
  expect tab.attribute(css("[data-skate]"), "data-skate") == "rear"
  expect tab.attribute(css(".scene-picture .wheel-turning"), "data-wheel") == "front"
  tab.click("Clear choices")
  tab.click("The wrong end")
  tab.click("Drag and turn")
  expect tab.count(css(".pull.turn")) == 1 and tab.count(css(".headroom")) == 0
}

test "the headroom turns red as the roof comes down" {
  tab = open_tab("/")
  tab.click("No winching")
  tab.click("Rear end")
  tab.type("Roof height in inches", "83")
  expect tab.texts(css(".headroom:not(.too-low) text")) == ["Roof 6 ft 11 in"]
  tab.type("Roof height in inches", "82")
  expect tab.texts(css(".headroom.too-low text")) == ["Roof 6 ft 10 in"]
}

fn skated_ends(tab: BrowserTab) -> List<Text> {
  ends: List<Text> = ["front", "rear"]
  ends.filter(end => tab.count(css(".scene-picture [data-skate={end}]")) == 1)
}

// Whether the middle of a red ring is on the skate at this end.
fn is_ring_on(tab: BrowserTab, end: Str) -> Bool {
  skate = tab.bounding_box(css("[data-skate={end}]"))
  tab.bounding_boxes(css(".at-scene .problem .dot")).any(dot => dot.overlaps(skate))
}

test "skates that are tried with no winching are drawn, with the ring on one" {
  set_time_limit(120s)
  tab = open_tab("/")
  tab.resize(1360, 900)
  tab.click("No winching")

  // The front wheels are on dollies, so the ring goes there only if it has to.
  tries: List<(Text, List<Text>, Text)> = [
    ("Rear skates", ["rear"], "rear"),
    ("Four skates", ["front", "rear"], "rear"),
    ("Front skates", ["front"], "front"),
  ]

  for (option, ends, ringed) in tries {
    tab.click(option)
    expect skated_ends(tab) == ends and is_ring_on(tab, ringed)
    expect tab.texts(css(".at-scene .annotations b")).has("3 in of headroom.")
    expect tab.texts(css(".on-road .weight")) == ["1,939 lb", "6,161 lb", "2,360 lb"]
  }

  tab.click("Back to my rig")
  expect tab.count(css("[data-skate]")) == 0
}

test "with no winching, the ring is on the skate even if the other end is seized" {
  set_time_limit(120s)
  job = each(
    "hatchback.bank.78.nose_in.wide.highway.wheel",
    "hatchback.street.78.clear.wide.town.park",
  )
  tab = open_tab("/?job={job}&rig=terrier.front.without.rear.without")
  tab.resize(1360, 900)
  expect skated_ends(tab) == ["rear"] and is_ring_on(tab, "rear")
}
