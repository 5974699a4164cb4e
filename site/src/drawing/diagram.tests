import test_tabs { BrowserTab, css, open_tab }

with test_tabs

test "the notes explain the Terrier's lift" {
  tab = open_tab("/")
  expect tab.texts(css(".at-scene li")) == [
    "The Terrier backs in. It stands 6 ft 2 in to the top of its beacon.",
    "Lifted where it stands. The cradle raises the rear wheels 12 in.",
    "3 in of headroom. The raised wagon is the tallest thing inside, at 6 ft 9 in until the dollies go on.",
  ]
  expect tab.texts(css(".on-road li")) == [
    "Steering loses 1,061 lb. Weight behind the rear axle tips the nose up, like a seesaw.",
    "The pivot gains 2,761 lb. That's the hanging load, plus all that the steering lost.",
    "1,700 lb hangs here, 6 ft 6 in behind the axle. The rear wheels don't turn.",
    "The dollies do the rolling. The front wheels are driven, so they ride still.",
  ]
}

test "the notes explain a drag and a flatbed" {
  tab = open_tab("/")
  tab.click("No dollies")
  expect tab.texts(css(".notes b")) == [
    "The Camel waits outside.", "A short drag.", "Rear skates.", "17 in of headroom.",
    "Steering gains 354 lb.", "All 3,900 lb ride on deck.", "The drive axle gains 3,546 lb.",
  ]
}

fn middles(tab: BrowserTab, selector: Str) -> List<F64> {
  tab.bounding_boxes(css(selector)).map(box => box.x + box.width / 2.0)
}

test "the pictures put things where the figures say that they are" {
  set_time_limit(120s)
  tab = open_tab("/")
  tab.resize(1360, 900)
  wheels: List<Text> = ["steering", "drive", "rear", "front"]
  [steering, drive, lifted, trailing] = wheels.flat_map(
    name => middles(tab, ".on-road [data-wheel={name}]")
  ) else panic("each wheel is drawn once")

  // The Terrier's wheelbase is 125 inches and its overhang 78, and the wagon's wheelbase is 108.
  inch = (drive - steering) / 125.0
  expect ((lifted - drive) / inch - 78.0).abs() < 1.5
  expect ((trailing - lifted) / inch - 108.0).abs() < 1.5

  labels = middles(tab, ".on-road .weight")
  for i, wheel in [steering, drive, trailing] { expect (labels[i] - wheel).abs() < inch }

  // Here both pictures have the same scale, and there are three inches of headroom.
  expect (tab.bounding_box(css(".at-scene .gap")).height / inch - 3.0).abs() < 0.25
}
