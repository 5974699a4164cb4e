import test_tabs { css, open_tab }

test "the wheels add up to the whole rig" with test_tabs {
  tab = open_tab("/")
  expect tab.texts(css(".sum")) == [
    "6,400 Terrier + 3,900 wagon + 160 dollies = 10,460 lb, the whole rig",
    "1,939 steering + 6,161 drive + 2,360 trailing = 10,460 lb, on all wheels",
  ]
  tab.click("Camel flatbed")
  expect tab.texts(css(".sum")) == [
    "12,600 Camel + 3,900 wagon = 16,500 lb, the whole rig",
    "6,754 steering + 9,746 drive = 16,500 lb, on all wheels",
  ]
}

test "the gauge shows what the steering axle keeps" with test_tabs {
  tab = open_tab("/")
  expect tab.has_text(css(".steering-words"), "Keeps 64% of the 3,000\u{a0}lb")
  expect (tab.attribute(css(".gauge-fill"), "style") else "").contains("51.2%")
  expect tab.count(css(".too-light")) == 0
  tab.visit("/?job=minivan.street.84.clear.wide.town&rig=terrier.front.any.any.any")
  expect tab.has_text(css(".steering-words"), "Keeps 46%") and tab.count(css(".too-light")) == 1
}

test "no rig runs off the gauge" (situation: Situation, rig: Rig) {
  expect 0.0 <= along_gauge(steering_percent(situation, rig)) <= 100.0
  expect along_gauge(steering_percent(situation, rig)) > 0.0 or situation.cargo.load > 0
}

test "a pickup with 1,200 lb in its cabin lifts the Terrier's front wheels" with test_tabs {
  tab = open_tab("/?job=hatchback.street.84.clear.wide.town&rig=any.any.any.any.any")
  for option in [
    "Terrier garage wrecker",
    "Front end",
    "Heavy dollies",
    "No skates",
    "No winching",
    "Leave it aboard",
  ] {
    tab.click(option)
  }

  tab.type("Vehicle", "pickup")
  expect not tab.has_text(css(".on-road"), "front wheels lift")
  tab.type("Load in pounds", "1200")
  expect tab.has_text(css(".on-road"), "front wheels lift")
  expect tab.texts(css(".on-road .weight")) == ["0 lb", "11,500 lb", "3,860 lb"]
  expect tab.count(css(".on-road .weight-arrow")) == 2
  expect tab.texts(css(".sum")) == [
    "6,400 Terrier + 7,600 pickup + 160 dollies + 1,200 load = 15,360 lb, the whole rig",
    "0 steering + 11,500 drive + 3,860 trailing = 15,360 lb, on all wheels",
  ]
}
