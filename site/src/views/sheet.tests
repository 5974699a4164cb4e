import test_tabs { css, open_tab }
import ../helpers { aboard, chosen, note_field }
import ../readback { address_of }
import ../towing/picks { Picks }
import ../towing/plan { Plan }
import ../towing/situation { Facing, Fault, Situation }
import ../towing/survey { Survey }
import ../towing/vehicles { Vehicle }

with test_tabs

test "the sheet has the rig, its weights, and an answer about every other option" {
  tab = open_tab("/")
  tab.click("Teaching sheet")
  expect tab.texts(css(".sheet dd"))
    == ["Terrier garage wrecker", "Rear end", "Heavy dollies", "No skates", "No winching", "17 min"]
  expect tab.texts(css(".sheet .weight")) == ["1,939 lb", "6,161 lb", "2,360 lb"]
  expect tab.has_text(css(".sheet"), "Training assumptions.")
  lines = tab.texts(css(".others li"))
  expect tab.texts(css(".others li b")) == [
    "Mule light wrecker?", "Ox heavy wrecker?", "Camel flatbed?", "Front end?", "No dollies?",
    "Light dollies?", "Front skates or Four skates?", "Rear skates?", "Straight aboard?",
    "Short drag out?", "Drag and turn?",
  ]
  expect lines.has("Ox heavy wrecker? Never here. The Ox is too wide for the lane (rule 3).")
  expect lines.has(
    "No dollies? The front wheels are driven, and rolling them would ruin the drivetrain. "
      + "It works with “Camel flatbed”, “Rear skates” and “Short drag out”."
  )
}

test "an option that works as well is said to" {
  tab = open_tab("/")
  tab.click("Over the edge")
  tab.click("Teaching sheet")
  expect tab.texts(css(".others li")).has("Heavy dollies? That works too, in 27 minutes.")
}

test "a compared rig gets its own sheet, and closing that changes nothing" {
  tab = open_tab("/")
  tab.click("No winching")
  tab.click("Compare each truck's quickest rig")
  tab.click("Teaching sheet for Camel, rear end first, rear skates, short drag out")
  expect tab.texts(css(".sheet h2")) == ["The wagon and the Camel flatbed"]
  expect tab.texts(css(".sheet .weight")) == ["6,754 lb", "9,746 lb"]
  if each(true, false) { tab.back() } else { tab.click("Close") }
  expect tab.count(css(".sheet")) == 0 and tab.count(css(".rival")) == 3
  expect chosen(tab) == ["No winching"]
}

test "only the sheet is printed, and it fits on a page" {
  set_time_limit(120s)
  tab = open_tab("/")
  tab.click(each("The low garage", "The long way home", "Over the edge"))
  tab.click("Teaching sheet")
  tab.type(note_field, "Measure the roof first.")

  // This is a page of Letter, inside half-inch margins.
  tab.resize(720, 960)
  tab.set_printing(true)
  expect not tab.is_visible(css(".choices")) and not tab.is_visible(css(".sheet-tools"))
  expect 600.0 < tab.bounding_box(css(".sheet")).height <= 960.0
}

fn expect_one_page(address: Str, picture_width: F64 = 607.0) {
  tab = open_tab(address)
  tab.click("Teaching sheet")
  tab.type(note_field, "Measure the roof first.")
  tab.set_printing(true)

  // These are Letter and A4, inside half-inch margins. Any padding on the dialog is printed too.
  for (width, height) in [(720, 960), (697, 1026)] {
    tab.resize(width, height)
    printed = tab.bounding_box(css("dialog"))
    expect printed.y + printed.height <= F64(height)

    // The type may not be shrunk to make it fit, and the pictures only a little, for cargo.
    expect tab.bounding_box(css(".small-print")).height > 18.5
    expect tab.bounding_box(css(".sheet .road-picture")).width > picture_width
  }
}

test "the sheet for a badly damaged minivan fits on a page" {
  set_time_limit(120s)
  job = "minivan.garage.88.nose_in.wide.town.brake.park.flat"
  expect_one_page("/?job={job}&rig=any.any.any.any.any")
}

test "a sheet with long answers fits on a page" {
  set_time_limit(120s)
  (job, rig) = each(
    ("electric.garage.90.nose_in.narrow.highway.park", "any.any.any.any.any"),
    ("minivan.garage.105.nose_in.wide.highway.steering", "any.any.any.any.any"),
    ("minivan.garage.85.nose_in.wide.highway.brake.park.flat", "camel.rear.without.both.drag"),
    ("pickup.garage.87.nose_out.wide.town.brake.park.flat", "mule.rear.without.rear.turn"),
  )

  expect_one_page("/?job={job}&rig={rig}")
}

test "each vehicle's wordiest sheet in a low garage fits on a page" {
  set_time_limit(120s)
  survey = Survey(Situation {
    vehicle: Vehicle.all[each(0..Vehicle.all.size)],
    faults: Set.of([Fault.brake, Fault.park, Fault.flat]),
    place: :garage,
    roof: 88,
    facing: each(Facing.nose_in, Facing.nose_out),
  })

  wordiest = survey.workable.max_by(rig => answers(survey, rig).sum(it => it.words.size))
    else panic("some rig can do each of these jobs")
  plan = Plan { situation: survey.situation, picks: Picks.of(wordiest) }
  expect_one_page(address_of(plan))
}

test "a sheet with cargo fits on a page" {
  set_time_limit(120s)
  weekend = "minivan.garage.96.nose_in.narrow.town&cargo=600.trunk.10"

  // After the weekend load's two sheets come the tallest that a search found.
  (job, rig) = each(
    (weekend, "camel.rear.without.without.drag.aboard"),
    (weekend, "terrier.rear.heavy.without.without.unloaded"),
    (
      "minivan.garage.92.nose_out.narrow.town.brake.park.flat&cargo=1200.hitch.10",
      "mule.front.light.both.drag.unloaded",
    ),
    (
      "minivan.garage.91.nose_out.wide.town.brake.park.steering.flat&cargo=1100.hitch.9",
      "ox.front.light.both.drag.unloaded",
    ),
    (
      "electric.garage.83.nose_in.narrow.town.brake.steering&cargo=1100.hitch.23",
      "mule.rear.heavy.rear.drag.unloaded",
    ),
  )

  expect_one_page("/?job={job}&rig={rig}", picture_width: 540.0)
}

test "a sheet with trucks out fits on a page" {
  set_time_limit(120s)

  // After the low garage come the tallest that a search found, with no cargo and with some.
  (job, rig) = each(
    ("wagon.garage.84.nose_in.narrow.town.brake&out=mule.ox", "terrier.rear.heavy.without.without"),
    (
      "pickup.garage.99.clear.wide.town.brake.park.steering.flat&out=camel",
      "ox.front.heavy.rear.drag",
    ),
    (
      "minivan.garage.92.nose_out.wide.town.brake.park.steering.flat&cargo=1000.hitch.10&out=ox",
      "mule.front.light.both.drag.unloaded",
    ),
    (
      "electric.garage.105.nose_out.wide.town.brake.park.flat&cargo=700.hitch.22&out=mule",
      "ox.rear.heavy.both.turn.aboard",
    ),
  )

  expect_one_page(
    "/?job={job}&rig={rig}",
    picture_width: if job.contains("cargo") { 540.0 } else { 607.0 },
  )
}

test "each line still starts under its annotation when a sheet's pictures shrink for printing" {
  set_time_limit(120s)
  tab = open_tab("/")
  for button in ["The weekend load", "Mule light wrecker", "Teaching sheet"] { tab.click(button) }
  tab.resize(720, 960)
  tab.set_printing(true)
  for figure in [".sheet .at-scene", ".sheet .on-road"] {
    picture = tab.bounding_box(css("{figure} svg"))
    for i, annotation in tab.bounding_boxes(css("{figure} li")) {
      line = tab.attribute(css("{figure} g:nth-child({i + 1} of .leader) > path"), "d")
      start = line?.cut(' ').0.replace("M", "").to_float() else panic("a line starts somewhere")
      expect annotation.x
        < picture.x + start / 900.0 * picture.width
        < annotation.x + annotation.width
    }
  }
}

test "the sheet gives both reasons why the Mule can't take the long way home" {
  tab = open_tab("/")
  for button in ["The long way home", "Teaching sheet"] { tab.click(button) }
  lines = tab.texts(css(".others li"))
  expect lines[1]
    == "Mule light wrecker? Never here. Dollies would overheat on the highway (rule 19). "
      + "A lift without dollies would roll driven wheels (rule 16)."
  expect lines[2] == "Ox heavy wrecker? Never here. The Ox is too wide for the lane (rule 3)."
  expect lines.has(
    "No winching? Never here. The steering would be too light on the Terrier (rule 15). "
      + "Inside, the roof is too low for the Mule, Ox or Camel (rule 4)."
  )
}
