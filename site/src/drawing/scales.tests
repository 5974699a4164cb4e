import test_tabs { css, open_tab }

test "the wheels add up to the whole rig" with test_tabs {
  tab = open_tab("/")
  expect tab.texts(css(".sum")) == [
    "6,400 Terrier + 3,900 wagon + 160 dollies = 10,460 lb, the whole rig",
    "1,939 steering + 6,161 drive + 2,360 trailing = 10,460 lb, on all wheels",
  ]
  tab.click("Camel flatbed")
  expect tab.texts(css(".sum")) == [
    "12,600 Camel + 3,900 wagon = 16,500 lb, the whole rig",
    "6,754 steering + 9,746 drive = 16,500 lb, on all wheels",
  ]
}

test "the gauge shows what the steering axle keeps" with test_tabs {
  tab = open_tab("/")
  expect tab.has_text(css(".steering-words"), "Keeps 64% of the 3,000\u{a0}lb")
  expect (tab.attribute(css(".gauge-fill"), "style") else "").contains("51.2%")
  expect tab.count(css(".too-light")) == 0
  tab.visit("/?job=minivan.street.84.clear.wide.town&rig=terrier.front.any.any.any")
  expect tab.has_text(css(".steering-words"), "Keeps 46%") and tab.count(css(".too-light")) == 1
}

test "no rig runs off the gauge" (vehicle: Vehicle, rig: Rig) {
  expect 0.0 < along_gauge(steering_percent(vehicle, rig)) <= 100.0
}
