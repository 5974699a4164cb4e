import random { Rng }
import test_tabs { BrowserTab, css, open_tab }
import ./helpers { open_with, said }
import ./towing/puzzles { Puzzle }

with test_tabs

const field = "Trainer's note"

// The note as the sheet has it, which is empty only if the sheet has no line for one.
fn printed(tab: BrowserTab) -> Text {
  if tab.count(css(".sheet .note")) == 0 { return "" }
  said(tab, ".sheet .note").strip_prefix("From your trainer: ") else panic("it says who it's from")
}

const drag = "mule.rear.heavy.without.drag"

// Each row is one sheet, with the ways to write its situation. Each differs from an earlier row in
// just one thing.
const sheets: List<(List<Text>, Text)> = [
  (["hatchback.street.84.clear.wide.town", "hatchback.street.108.clear.wide.town"], drag),
  (["wagon.street.84.clear.wide.town"], drag),
  (["hatchback.bank.84.clear.wide.town", "hatchback.bank.90.clear.wide.town"], drag),
  (["hatchback.garage.84.clear.wide.town"], drag),
  (["hatchback.garage.85.clear.wide.town"], drag),
  (["hatchback.street.84.nose_in.wide.town"], drag),
  (["hatchback.street.84.clear.narrow.town"], drag),
  (["hatchback.street.84.clear.wide.town.flat"], drag),
  (
    [
      "hatchback.street.84.clear.wide.town.flat.steering",
      "hatchback.street.84.clear.wide.town.steering.flat",
    ],
    drag,
  ),
  (["hatchback.street.84.clear.wide.town"], "ox.rear.heavy.without.drag"),
  (["hatchback.street.84.clear.wide.town"], "mule.front.heavy.without.drag"),
  (["hatchback.street.84.clear.wide.town"], "mule.rear.light.without.drag"),
  (["hatchback.street.84.clear.wide.town"], "mule.rear.heavy.without.turn"),
  (["hatchback.street.84.clear.wide.town"], "mule.front.without.without.drag"),
  (["hatchback.street.84.clear.wide.highway"], "mule.front.without.without.drag"),
]

fn visit_sheet(tab: BrowserTab, sheet: Int, edit dice: Rng) {
  (jobs, rig) = sheets[sheet]
  chosen = if dice.below(2) == 0 { "any.any.any.any.any" } else { "any.rear.any.any.any" }
  compared = if dice.below(2) == 0 { "" } else { drag }
  tab.visit("/?job={jobs[dice.below(jobs.size)]}&rig={chosen}&compare={compared}&sheet={rig}")
}

test "each sheet shows just what was last written on it, in either tab" {
  set_time_limit(480s)
  var dice = random.new(each(0..4))
  tabs = [open_tab("/"), open_tab("/")]
  var written = List.filled(sheets.size, Text())
  for round in 0..3 {
    for sheet in 0..sheets.size {
      tab = tabs[dice.below(2)]
      visit_sheet(tab, sheet, edit dice)
      expect printed(tab) == written[sheet] and tab.value(field) == written[sheet]
      written[sheet] = match dice.below(4) {
        0 => continue
        1 => ""
        else => "{round}-{sheet}"
      }

      tab.type(field, written[sheet])
    }
  }
}

const copy_button = "Copy in my last note"

// Presses these buttons, and then opens the sheet for the rig that's drawn.
fn open_sheet_after(tab: BrowserTab, buttons: [Text]) {
  if tab.count(css(".sheet")) > 0 { tab.click("Close") }
  for button in buttons { tab.click(button) }
  tab.click(css("#verdict button", text: "Teaching sheet"))
}

fn low_garage_with_note() -> BrowserTab {
  tab = open_tab("/")
  open_sheet_after(tab, [])
  expect not tab.is_visible(copy_button)
  tab.type(field, "Use the heavy dollies.")
  tab
}

test "a note stays with its rig and situation, whatever is chosen or compared" {
  set_time_limit(120s)
  tab = low_garage_with_note()
  open_sheet_after(tab, ["Camel flatbed"])
  expect printed(tab) == ""
  tab.click("Close")
  tab.reload()
  open_sheet_after(tab, [
    "Clear choices",
    "Rear end",
    "Compare Terrier, rear end first, heavy dollies",
    "Compare Camel, rear end first, rear skates, short drag out",
  ])
  expect printed(tab) == "Use the heavy dollies." and not tab.is_visible(copy_button)
  expect not tab.address().contains("Use")

  elsewhere = open_tab(tab.address(), browser: "phone")
  expect elsewhere.count(css(".sheet")) == 1 and printed(elsewhere) == ""
}

test "the last note can be copied in, and editing the copy leaves the original alone" {
  tab = low_garage_with_note()
  tab.click("Close")
  tab.type("Roof height in inches", "85")
  open_sheet_after(tab, [])
  expect printed(tab) == ""
  tab.click(copy_button)
  expect printed(tab) == "Use the heavy dollies." and tab.is_focused(field)
  tab.type(field, "Chock it.")
  tab.click("Close")
  tab.type("Roof height in inches", "84")
  open_sheet_after(tab, [])
  expect printed(tab) == "Use the heavy dollies."

  // Reading a note doesn't make it the last.
  other = open_tab("/")
  open_sheet_after(other, ["Over the edge"])
  other.click(copy_button)
  expect printed(other) == "Chock it."
}

test "the button that copies a note isn't printed" {
  set_time_limit(120s)
  tab = low_garage_with_note()
  open_sheet_after(tab, ["Over the edge"])
  expect tab.is_visible(copy_button)
  tab.set_printing(true)
  expect not tab.is_visible(copy_button)
}

test "a note on the street outlasts a change to the roof of a garage" {
  tab = open_tab("/")
  open_sheet_after(tab, ["The wrong end"])
  tab.type(field, "Mind the curb.")
  tab.click("Close")
  tab.type("Where", "garage")
  tab.type("Roof height in inches", "108")
  tab.type("Where", "street")
  open_sheet_after(tab, [])
  expect printed(tab) == "Mind the curb."
}

test "a sheet keeps its note when trucks go out" {
  tab = low_garage_with_note()
  open_sheet_after(tab, ["Mule", "Ox"])
  expect printed(tab) == "Use the heavy dollies."
}

test "the note that all sheets once shared is on none until it's copied" {
  tab = open_tab("/")
  tab.store(:unsent, "trainers_note", `"Chock it."`, is_heard: false)
  tab.reload()
  open_sheet_after(tab, [])
  expect printed(tab) == "" and tab.value(field) == ""
  tab.click(copy_button)
  expect printed(tab) == "Chock it."
  open_sheet_after(tab, ["The long way home"])
  expect printed(tab) == ""
}

fn backspace(tab: BrowserTab, letters: Int) {
  tab.press_in(field, "end")
  for _ in 0..letters { tab.press("backspace") }
}

test "erasing a note leaves the last note as it was" {
  set_time_limit(120s)
  tab = low_garage_with_note()
  open_sheet_after(tab, ["Over the edge"])
  tab.type(field, "Chock it. Twice.")
  backspace(tab, " Twice.".size)
  open_sheet_after(tab, ["The low garage"])
  if each(true, false) {
    backspace(tab, tab.value(field).size)
  } else {
    tab.type(field, each("", " "))
  }

  tab.click(copy_button)
  expect printed(tab) == "Chock it."
}

// What the button puts on a sheet that has no note.
fn copied_to_heavyweight(tab: BrowserTab) -> Text {
  open_sheet_after(tab, ["The heavyweight"])
  tab.click(copy_button)
  printed(tab)
}

test "a note that she shortened is still the last once it's erased" {
  set_time_limit(120s)
  tab = low_garage_with_note()
  tab.type(field, "Use the heavy dollies. Take your time.")
  backspace(tab, " Take your time.".size)
  open_sheet_after(tab, [])
  if each(true, false) { backspace(tab, tab.value(field).size) } else { tab.type(field, "") }
  expect copied_to_heavyweight(tab) == "Use the heavy dollies."
}

test "a note that she shortened before a reload is still the last once it's erased" {
  set_time_limit(120s)
  tab = open_with(["Teaching sheet"])
  tab.type(field, "Go slow now")
  backspace(tab, " now".size)
  tab.reload()
  expect printed(tab) == "Go slow"
  if each(true, false) { backspace(tab, tab.value(field).size) } else { tab.type(field, "") }
  tab.click(copy_button)
  expect printed(tab) == "Go slow"
}

test "shorter words that she pasted over a note are still the last once they're erased" {
  tab = low_garage_with_note()
  open_sheet_after(tab, ["Over the edge"])
  tab.type(field, "Chock the wheels.")
  open_sheet_after(tab, ["The low garage"])
  tab.press_in(field, "ctrl+a")
  tab.paste(field, "Mind the roof.")
  expect printed(tab) == "Mind the roof."

  // That's writing, whether or not she closes the sheet.
  if each(true, false) { open_sheet_after(tab, []) }
  tab.type(field, "")
  expect copied_to_heavyweight(tab) == "Mind the roof."
  open_sheet_after(tab, ["Over the edge"])
  expect printed(tab) == "Chock the wheels."
}

// A plain model of the last note. It has each wording that she has left in a field, latest last.
// An erasure takes back those that follow the first `settled`, which came of deleting.
data Wordings { all: List<Text> = [""], settled: Int = 1 }

fn Wordings.settle(edit self) { @settled = @all.size }

fn Wordings.add(edit self, words: Text, by_deleting: Bool) {
  if words.is_blank() { @all.truncate(@settled) } else { @all.push(words) }
  if not by_deleting { @settle() }
}

// Each piece of text is pasted over the whole note. Some are shorter than others, or part of them.
const pasted: List<Text> = ["Go slow now", "Go slow", "Chock", "Go", " "]

fn edit_at_random(tab: BrowserTab, edit wordings: Wordings, edit dice: Rng) {
  (place, key) = match if tab.value(field).is_empty() { 0 } else { dice.below(8) } {
    0 | 1 => ("ctrl+a", "paste")
    2 => ("end", "x")
    3 => ("ctrl+a", "backspace")
    4 => ("home", "delete")
    else => ("end", "backspace")
  }

  tab.press_in(field, place)
  if key == "paste" { tab.paste(field, pasted[dice.below(pasted.size)]) } else { tab.press(key) }
  wordings.add(tab.value(field), by_deleting: key is "backspace" | "delete")
}

test "the last note is the last that she wrote, however she edits, erases and leaves her sheets" {
  set_time_limit(240s)
  var dice = random.new(each(0..4)), wordings = Wordings {}, sheet = 0
  puzzles = [Puzzle.garage, Puzzle.over_the_edge]
  var notes = puzzles.map(_ => Text())
  tab = open_tab("/")
  open_sheet_after(tab, [])
  for _ in 0..12 {
    expect tab.value(field) == notes[sheet] and printed(tab) == notes[sheet].trim()
    for _ in 0..=dice.below(6) {
      edit_at_random(tab, edit wordings, edit dice)
      expect (tab.stored(:unsent, "trainers_note") else `""`) == "\"{wordings.all.last() else ""}\""
    }

    notes[sheet] = tab.value(field)
    match dice.below(3) {
      0 => tab.click("Close")
      1 => tab.press("escape")
      else => tab.back()
    }

    wordings.settle()
    is_moving = dice.below(3) == 0
    if is_moving { sheet = 1 - sheet }
    open_sheet_after(tab, if is_moving { [puzzles[sheet].label] } else { [] })
  }

  expect copied_to_heavyweight(tab) == wordings.all.last()?.trim()
}

test "a note that's shortened in a second tab is still the last once the first erases it" {
  set_time_limit(120s)
  (first, second) = (low_garage_with_note(), open_tab("/"))
  open_sheet_after(second, [])
  backspace(first, ".".size)
  backspace(second, " dollies".size)
  second.click("Close")
  first.type(field, "")
  expect copied_to_heavyweight(first) == "Use the heavy"
}

test "a note that can't be saved can be printed, and lasts as long as the tab" {
  tab = open_tab("/")
  tab.set_storage_full(true)
  open_sheet_after(tab, [])
  tab.type(field, "Measure.")
  expect printed(tab) == "Measure."
  open_sheet_after(tab, [])
  expect printed(tab) == "Measure."
}

test "two tabs share a sheet's note, so neither writes over the other's words" {
  (first, second) = (open_tab("/"), open_tab("/"))
  for tab in [first, second] { tab.click("Teaching sheet") }
  first.type(field, "Measure.")
  second.type(field, "{second.value(field)} Then lift.")
  expect first.value(field) == "Measure. Then lift."
}

test "two tabs write on different sheets at the same time" {
  (first, second) = (open_tab("/"), open_tab("/"))
  open_sheet_after(first, [])
  open_sheet_after(second, ["Over the edge"])
  for (one, other) in [("u", "g"), ("p", "o")] {
    first.press_in(field, one)
    second.press_in(field, other)
  }

  for tab in [first, second] { tab.reload() }
  expect printed(first) == "up" and printed(second) == "go"
}

test "a note from before there was cargo is still on its sheet, and cargo makes new sheets" {
  set_time_limit(120s)
  (job, terrier) =
    ("wagon.garage.84.nose_in.narrow.town.brake", "terrier.rear.heavy.without.without")
  expect sheet_key(Puzzle.garage.situation(), Rig { truck: :terrier, end: :rear, dollies: :heavy })
    == "{job}-{terrier}"

  tab = low_garage_with_note()
  tab.visit("/?job={job}&rig={terrier}&compare={terrier}&sheet={terrier}")
  expect printed(tab) == "Use the heavy dollies."

  tab.click("Close")
  tab.type("Load's place", "hitch")
  open_sheet_after(tab, [])
  expect printed(tab) == "Use the heavy dollies."

  tab.click("Close")
  tab.type("Load in pounds", "50")
  handlings: List<Text> = ["Leave it aboard", "Unload it first"]
  for handling in handlings {
    open_sheet_after(tab, [handling])
    expect printed(tab) == ""
    tab.type(field, "{handling}!")
  }

  for handling in handlings {
    open_sheet_after(tab, [handling])
    expect printed(tab) == "{handling}!"
  }
}
