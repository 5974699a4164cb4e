import test_tabs { BrowserTab, css, open_tab }
import ../helpers { set_load }

with test_tabs

test "the page opens on the low garage" {
  tab = open_tab("/")
  expect tab.texts(css(".puzzles [aria-pressed=true]")) == ["The low garage"]
  expect tab.texts(css(".story")) == [
    "An all-wheel-drive wagon sits nose-in under a garage roof of 7 ft with its parking brake "
      + "stuck. It weighs 3,900 lb, the lane is narrow, and the shop is across town.",
  ]
}

test "every setting reaches the story, and outlasts a reload" {
  tab = open_tab("/")
  tab.type("Roof height in inches", "101")
  expect tab.has_text(css(".story"), "roof of 8\u{a0}ft\u{a0}5\u{a0}in")
  tab.type("Vehicle", "minivan")
  tab.type("Where", "bank")
  tab.type("Parked", "nose_out")
  tab.type("Approach", "wide")
  tab.type("Trip", "highway")
  for fault in ["Parking brake stuck", "Rear tire flat", "Steering broken"] { tab.click(fault) }
  tab.reload()
  expect tab.texts(css(".story")) == [
    "A front-wheel-drive minivan sits nose-out at the foot of a bank with its steering broken and "
      + "a rear tire flat. It weighs 4,550 lb, there is room to turn, and the shop is 40 highway "
      + "miles away.",
  ]
  expect tab.is_disabled("Roof height in inches")
  expect tab.count(css(".puzzles [aria-pressed=true]")) == 0
}

test "Back undoes one change at a time" {
  tab = open_tab("/")
  tab.click("The heavyweight")
  tab.click("Stuck in Park")
  tab.back()
  expect not tab.is_checked("Stuck in Park") and tab.value("Vehicle") == "pickup"
  tab.back()
  expect tab.value("Vehicle") == "wagon"
}

test "Back undoes a whole slide of the roof" {
  tab = open_tab("/")
  for height in 85..=88 { tab.type("Roof height in inches", "{height}") }
  tab.back()
  expect tab.value("Roof height in inches") == "84"
}

test "an undamaged electric sedan has a dead battery, and a hatchback a dead engine" {
  tab = open_tab("/?job=electric.street.84.clear.wide.town&rig=any.any.any.any.any")
  expect tab.has_text(css(".story"), "sits clear at both ends on the street with a dead battery.")
  tab.type("Vehicle", "hatchback")
  expect tab.has_text(css(".story"), "sits clear at both ends on the street with a dead engine.")
}

test "the story tells of the cargo, which outlasts a change of vehicle and a reload" {
  tab = open_tab("/")
  tab.type("Load's place", "trunk")
  expect tab.texts(css(".story")).join("").ends_with("and the shop is across town.")
  tab.type("Roof box in inches", "8")
  expect tab.has_text(css(".story"), "across town. It carries a roof box 8\u{a0}in tall.")
  tab.type("Load in pounds", "1200")
  expect tab.has_text(css(".story"), "It carries 1,200\u{a0}lb in the trunk and a roof box")
  tab.type("Vehicle", "pickup")
  tab.reload()
  expect tab.texts(css(".story"))
    .join("")
    .ends_with(
      "It weighs 7,600 lb empty, the lane is narrow, and the shop is across town. "
        + "It carries 1,200 lb in the bed and a roof box 8 in tall."
    )
  expect tab.value("Load in pounds") == "1200" and tab.value("Roof box in inches") == "8"
}

test "the load's place is remembered while there's no load, until she picks a puzzle" {
  tab = open_tab("/")
  set_load(tab, 600, "hitch")
  tab.type("Load in pounds", "0")
  expect tab.value("Load's place") == "hitch"
  tab.click("The heavyweight")
  expect tab.value("Load's place") == "cabin"
}

test "Back undoes a whole slide of the box, and then of the load" {
  tab = open_tab("/")
  for load in [50, 100, 150] { tab.type("Load in pounds", "{load}") }
  for height in 1..=3 { tab.type("Roof box in inches", "{height}") }
  tab.back()
  expect tab.value("Load in pounds") == "150" and tab.value("Roof box in inches") == "0"
  tab.back()
  expect tab.value("Load in pounds") == "0"
}

fn ticked(tab: BrowserTab) -> List<Text> {
  Truck.all.map(truck => "{truck.label}").filter(label => tab.is_checked(label))
}

test "the story ends with the trucks that are out, in the fleet's order" {
  tab = open_tab("/")
  expect tab.texts(css("[aria-labelledby=out-title] > *"))
    == ["Out on a call", "Terrier", "Mule", "Ox", "Camel"]
  expect ticked(tab) == []
  tab.click("The weekend load")
  job = tab.texts(css(".story")).join("")
  for (truck, ending) in [
    ("Ox", "The Ox is out on a call."),
    ("Terrier", "The Terrier and Ox are out on calls."),
    ("Camel", "The Terrier, Ox and Camel are out on calls."),
    ("Mule", "The Terrier, Mule, Ox and Camel are out on calls."),
    ("Ox", "The Terrier, Mule and Camel are out on calls."),
  ] {
    tab.click(truck)
    expect tab.texts(css(".story")) == ["{job} {ending}"]
  }
}

test "the ticks outlast each puzzle, which shows as picked, and Back undoes one at a time" {
  tab = open_tab("/")
  for truck in ["Camel", "Mule"] { tab.click(truck) }
  tab.back()
  expect ticked(tab) == ["Camel"]
  tab.reload()
  for puzzle in Puzzle.all {
    tab.click(puzzle.label)
    expect tab.texts(css(".puzzles [aria-pressed=true]")) == ["{puzzle.label}"]
    expect ticked(tab) == ["Camel"]
  }
}

test "on a phone, the four trucks are in one line, and each is big enough to tap" {
  set_time_limit(120s)
  tab = open_tab("/")
  tab.resize(320, 740)
  boxes = tab.bounding_boxes(css(".trucks label"))
  expect boxes.size == 4
  expect boxes.all(box => box.y == boxes[0].y and box.width >= 44.0 and box.height >= 44.0)
  expect not tab.overflows_horizontally(css("html"))
}
