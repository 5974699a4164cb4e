import test_tabs { BrowserTab, css, open_tab }
import ../helpers { headline, low_garage, no_choices, open_with, said }

with test_tabs

test "the annotations explain the Terrier's lift" {
  tab = open_tab("/")
  expect tab.texts(css(".at-scene li")) == [
    "The Terrier backs in. It stands 6 ft 2 in to the top of its beacon.",
    "Lifted where it stands. The cradle raises the rear wheels 12 in.",
    "3 in of headroom. The raised wagon is the tallest thing inside, at 6 ft 9 in until the dollies go on.",
  ]
  expect tab.texts(css(".on-road li")) == [
    "Steering loses 1,061 lb. Weight behind the rear axle tips the nose up, like a seesaw.",
    "The pivot gains 2,761 lb. That's the hanging load, plus all that the steering lost.",
    "1,700 lb hangs here, 6 ft 6 in behind the axle. The rear wheels don't turn.",
    "The dollies do the rolling. The front wheels are driven, so they ride still.",
  ]
}

test "the annotations explain a drag and a flatbed" {
  tab = open_tab("/")
  tab.click("No dollies")
  expect tab.texts(css(".annotations b")) == [
    "The Camel waits outside.", "A short drag.", "Rear skates.", "17 in of headroom.",
    "Steering gains 354 lb.", "All 3,900 lb ride on deck.", "The drive axle gains 3,546 lb.",
  ]
}

test "the annotations explain a turn, and wheels that trail" {
  tab = open_with(["The wrong end", "Drag and turn"])
  expect headline(tab) == "Your choices leave 4 rigs"
  expect said(tab, "#verdict p")
    == "The quickest is drawn: Terrier, front end first, front skates, drag and turn. "
      + "It takes 27 minutes."
  shown = tab.texts(css(".annotations li"))
  expect shown.has(
    "A drag and a turn. The hatchback is pulled out and steered around, until its front faces the "
      + "truck."
  )
  expect shown.has("The rear wheels turn. They're sound and aren't driven, so they can trail.")
}

fn middles(tab: BrowserTab, selector: Str) -> List<F64> {
  tab.bounding_boxes(css(selector)).map(box => box.x + box.width / 2.0)
}

test "the pictures put things where the figures say that they are" {
  set_time_limit(120s)
  tab = open_tab("/")
  tab.resize(1360, 900)
  wheels: List<Text> = ["steering", "drive", "rear", "front"]
  [steering, drive, lifted, trailing] = wheels.flat_map(
    name => middles(tab, ".on-road [data-wheel={name}]")
  ) else panic("each wheel is drawn once")

  // The Terrier's wheelbase is 125 inches and its overhang 78, and the wagon's wheelbase is 108.
  inch = (drive - steering) / 125.0
  expect ((lifted - drive) / inch - 78.0).abs() < 1.5
  expect ((trailing - lifted) / inch - 108.0).abs() < 1.5

  labels = middles(tab, ".on-road .weight")
  for i, wheel in [steering, drive, trailing] { expect (labels[i] - wheel).abs() < inch }

  // Here both pictures have the same scale, and there are three inches of headroom.
  expect (tab.bounding_box(css(".at-scene .gap")).height / inch - 3.0).abs() < 0.25
}

test "the annotations say what cargo does to the axles and the headroom" {
  tab = open_tab("/?{low_garage}&{no_choices}&cargo=600.hitch.10")
  expect tab.texts(css(".at-scene li"))
    .has("The box adds 10 in. It makes the wagon 6 ft 4 in tall.")
  expect tab.texts(css(".on-road li")).has(
    "600 lb on a hitch carrier. The front axle drops to 1,977 lb, and the rear rises to 2,523 lb."
  )

  tab.click("Unload it first")
  expect tab.texts(css(".at-scene li"))
    .has("Unloaded first. That takes 17 minutes, and saves 10 in of height.")
  expect tab.texts(css(".on-road li"))[1..3] == [
    "600 lb rides on the truck, all of it on the drive axle.",
    "The pivot gains 3,361 lb. That's what hangs and the load, plus all that the steering lost.",
  ]

  tab.type("Where", "bank")
  expect tab.texts(css(".at-scene li"))
    .has("Unloaded after the pull. That takes 17 minutes. The winch bears all 4,500 lb.")
}

test "cargo is drawn where the figures say that it is" {
  set_time_limit(120s)
  (place, behind_front) = each(("cabin", 54.0), ("trunk", 108.0), ("hitch", 148.0))
  tab = open_tab(
    "/?job=wagon.street.84.clear.wide.town&cargo=600.{place}.24&rig=camel.front.any.any.any.aboard"
  )
  tab.resize(1360, 900)
  front = middles(tab, ".on-road [data-wheel=front]")[0]
  inch = (middles(tab, ".on-road [data-wheel=rear]")[0] - front) / 108.0
  expect ((middles(tab, ".on-road .crate")[0] - front) / inch - behind_front).abs() < 1.0

  // The box is 24 inches tall, with its outline, and even on a deck it's within the picture.
  box = tab.bounding_box(css(".on-road .roof-box"))
  expect (box.height / inch - 24.0).abs() < 1.0
  expect box.y > tab.bounding_box(css(".on-road svg")).y
}
