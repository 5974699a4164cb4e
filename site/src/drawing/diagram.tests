import test_tabs { css, open_tab }

with test_tabs

test "the notes explain the Terrier's lift" {
  tab = open_tab("/")
  expect tab.texts(css(".at-scene li")) == [
    "The Terrier backs in. It stands 6 ft 2 in to the top of its beacon.",
    "Lifted where it stands. The cradle raises the rear wheels 12 in.",
    "4 in of headroom. The raised wagon is the tallest thing inside, at 6 ft 8 in.",
  ]
  expect tab.texts(css(".on-road li")) == [
    "Steering loses 1,061 lb. Weight behind the rear axle tips the nose up, like a seesaw.",
    "The pivot gains 2,761 lb. That's the hanging load, plus all that the steering lost.",
    "1,700 lb hangs here, 6 ft 6 in behind the axle. The rear wheels don't turn.",
    "The dollies do the rolling. The front wheels are driven, so they ride still.",
  ]
}

test "the notes explain a drag and a flatbed" {
  tab = open_tab("/")
  tab.click("No dollies")
  expect tab.texts(css(".notes b")) == [
    "The Camel waits outside.", "A short drag.", "Rear skates.", "17 in of headroom.",
    "Steering gains 354 lb.", "All 3,900 lb ride on deck.", "The drive axle gains 3,546 lb.",
  ]
}
