import random { Rng }
import test_tabs { BrowserTab, css, open_tab }
import ./helpers {
  aboard, copy_button, low_garage_with_note, note_field, open_sheet_after, printed_note,
}
import ./towing/puzzles { Puzzle }

with test_tabs

const drag = "mule.rear.heavy.without.drag"

// Each row is one sheet, with the ways to write its situation. Each differs from an earlier row in
// just one thing.
const sheets: List<(List<Text>, Text)> = [
  (["hatchback.street.84.clear.wide.town", "hatchback.street.108.clear.wide.town"], drag),
  (["wagon.street.84.clear.wide.town"], drag),
  (["hatchback.bank.84.clear.wide.town", "hatchback.bank.90.clear.wide.town"], drag),
  (["hatchback.garage.84.clear.wide.town"], drag),
  (["hatchback.garage.85.clear.wide.town"], drag),
  (["hatchback.street.84.nose_in.wide.town"], drag),
  (["hatchback.street.84.clear.narrow.town"], drag),
  (["hatchback.street.84.clear.wide.town.flat"], drag),
  (
    [
      "hatchback.street.84.clear.wide.town.flat.steering",
      "hatchback.street.84.clear.wide.town.steering.flat",
    ],
    drag,
  ),
  (["hatchback.street.84.clear.wide.town"], "ox.rear.heavy.without.drag"),
  (["hatchback.street.84.clear.wide.town"], "mule.front.heavy.without.drag"),
  (["hatchback.street.84.clear.wide.town"], "mule.rear.light.without.drag"),
  (["hatchback.street.84.clear.wide.town"], "mule.rear.heavy.without.turn"),
  (["hatchback.street.84.clear.wide.town"], "mule.front.without.without.drag"),
  (["hatchback.street.84.clear.wide.highway"], "mule.front.without.without.drag"),
]

fn visit_sheet(tab: BrowserTab, sheet: Int, edit dice: Rng) {
  (jobs, rig) = sheets[sheet]
  chosen = if dice.below(2) == 0 { "any.any.any.any.any" } else { "any.rear.any.any.any" }
  compared = if dice.below(2) == 0 { "" } else { drag }
  tab.visit("/?job={jobs[dice.below(jobs.size)]}&rig={chosen}&compare={compared}&sheet={rig}")
}

test "each sheet shows just what was last written on it, in either tab" {
  set_time_limit(480s)
  var dice = random.new(each(0..4))
  tabs = [open_tab("/"), open_tab("/")]
  var written = List.filled(sheets.size, Text())
  for round in 0..3 {
    for sheet in 0..sheets.size {
      tab = tabs[dice.below(2)]
      visit_sheet(tab, sheet, edit dice)
      expect printed_note(tab) == written[sheet] and tab.value(note_field) == written[sheet]
      written[sheet] = match dice.below(4) {
        0 => continue
        1 => ""
        else => "{round}-{sheet}"
      }

      tab.type(note_field, written[sheet])
    }
  }
}

test "a note stays with its rig and situation, whatever is chosen or compared" {
  set_time_limit(120s)
  tab = low_garage_with_note()
  open_sheet_after(tab, ["Camel flatbed"])
  expect printed_note(tab) == ""
  tab.click("Close")
  tab.reload()
  open_sheet_after(tab, [
    "Clear choices",
    "Rear end",
    "Compare Terrier, rear end first, heavy dollies",
    "Compare Camel, rear end first, rear skates, short drag out",
  ])
  expect printed_note(tab) == "Use the heavy dollies." and not tab.is_visible(copy_button)
  expect not tab.address().contains("Use")

  elsewhere = open_tab(tab.address(), browser: "phone")
  expect elsewhere.count(css(".sheet")) == 1 and printed_note(elsewhere) == ""
}

test "a note on the street outlasts a change to the roof of a garage" {
  tab = open_tab("/")
  open_sheet_after(tab, ["The wrong end"])
  tab.type(note_field, "Mind the curb.")
  tab.click("Close")
  tab.type("Where", "garage")
  tab.type("Roof height in inches", "108")
  tab.type("Where", "street")
  open_sheet_after(tab, [])
  expect printed_note(tab) == "Mind the curb."
}

test "a sheet keeps its note when trucks go out" {
  tab = low_garage_with_note()
  open_sheet_after(tab, ["Mule", "Ox"])
  expect printed_note(tab) == "Use the heavy dollies."
}

test "a note that can't be saved can be printed, and lasts as long as the tab" {
  tab = open_tab("/")
  tab.set_storage_full(true)
  open_sheet_after(tab, [])
  tab.type(note_field, "Measure.")
  expect printed_note(tab) == "Measure."
  open_sheet_after(tab, [])
  expect printed_note(tab) == "Measure."
}

test "two tabs share a sheet's note, so neither writes over the other's words" {
  (first, second) = (open_tab("/"), open_tab("/"))
  for tab in [first, second] { tab.click("Teaching sheet") }
  first.type(note_field, "Measure.")
  second.type(note_field, "{second.value(note_field)} Then lift.")
  expect first.value(note_field) == "Measure. Then lift."
}

test "two tabs write on different sheets at the same time" {
  (first, second) = (open_tab("/"), open_tab("/"))
  open_sheet_after(first, [])
  open_sheet_after(second, ["Over the edge"])
  for (one, other) in [("u", "g"), ("p", "o")] {
    first.press_in(note_field, one)
    second.press_in(note_field, other)
  }

  for tab in [first, second] { tab.reload() }
  expect printed_note(first) == "up" and printed_note(second) == "go"
}

test "a note from before there was cargo is still on its sheet, and cargo makes new sheets" {
  set_time_limit(120s)
  (job, terrier) =
    ("wagon.garage.84.nose_in.narrow.town.brake", "terrier.rear.heavy.without.without")
  expect sheet_key(Puzzle.garage.situation(), Rig { truck: :terrier, end: :rear, dollies: :heavy })
    == "{job}-{terrier}"

  tab = low_garage_with_note()
  tab.visit("/?job={job}&rig={terrier}&compare={terrier}&sheet={terrier}")
  expect printed_note(tab) == "Use the heavy dollies."

  tab.click("Close")
  tab.type("Load's place", "hitch")
  open_sheet_after(tab, [])
  expect printed_note(tab) == "Use the heavy dollies."

  tab.click("Close")
  tab.type("Load in pounds", "50")
  handlings: List<Text> = ["Leave it aboard", "Unload it first"]
  for handling in handlings {
    open_sheet_after(tab, [handling])
    expect printed_note(tab) == ""
    tab.type(note_field, "{handling}!")
  }

  for handling in handlings {
    open_sheet_after(tab, [handling])
    expect printed_note(tab) == "{handling}!"
  }
}
