import random { Rng }
import test_tabs { BrowserTab, open_tab }
import ./helpers {
  copy_button, low_garage_with_note, note_field, open_sheet_after, open_with, printed_note,
}
import ./towing/puzzles { Puzzle }

with test_tabs

test "the last note can be copied in, and editing the copy leaves the original alone" {
  tab = low_garage_with_note()
  tab.click("Close")
  tab.type("Roof height in inches", "85")
  open_sheet_after(tab, [])
  expect printed_note(tab) == ""
  tab.click(copy_button)
  expect printed_note(tab) == "Use the heavy dollies." and tab.is_focused(note_field)
  tab.type(note_field, "Chock it.")
  tab.click("Close")
  tab.type("Roof height in inches", "84")
  open_sheet_after(tab, [])
  expect printed_note(tab) == "Use the heavy dollies."

  // Reading a note doesn't make it the last.
  other = open_tab("/")
  open_sheet_after(other, ["Over the edge"])
  other.click(copy_button)
  expect printed_note(other) == "Chock it."
}

test "the button that copies a note isn't printed" {
  set_time_limit(120s)
  tab = low_garage_with_note()
  open_sheet_after(tab, ["Over the edge"])
  expect tab.is_visible(copy_button)
  tab.set_printing(true)
  expect not tab.is_visible(copy_button)
}

test "the note that all sheets once shared is on none until it's copied" {
  tab = open_tab("/")
  tab.store(:unsent, "trainers_note", `"Chock it."`, is_heard: false)
  tab.reload()
  open_sheet_after(tab, [])
  expect printed_note(tab) == "" and tab.value(note_field) == ""
  tab.click(copy_button)
  expect printed_note(tab) == "Chock it."
  open_sheet_after(tab, ["The long way home"])
  expect printed_note(tab) == ""
}

fn backspace(tab: BrowserTab, letters: Int) {
  tab.press_in(note_field, "end")
  for _ in 0..letters { tab.press("backspace") }
}

test "erasing a note leaves the last note as it was" {
  set_time_limit(120s)
  tab = low_garage_with_note()
  open_sheet_after(tab, ["Over the edge"])
  tab.type(note_field, "Chock it. Twice.")
  backspace(tab, " Twice.".size)
  open_sheet_after(tab, ["The low garage"])
  if each(true, false) {
    backspace(tab, tab.value(note_field).size)
  } else {
    tab.type(note_field, each("", " "))
  }

  tab.click(copy_button)
  expect printed_note(tab) == "Chock it."
}

// What the button puts on a sheet that has no note.
fn copied_to_heavyweight(tab: BrowserTab) -> Text {
  open_sheet_after(tab, ["The heavyweight"])
  tab.click(copy_button)
  printed_note(tab)
}

test "a note that she shortened is still the last once it's erased" {
  set_time_limit(120s)
  tab = low_garage_with_note()
  tab.type(note_field, "Use the heavy dollies. Take your time.")
  backspace(tab, " Take your time.".size)
  open_sheet_after(tab, [])
  if each(true, false) {
    backspace(tab, tab.value(note_field).size)
  } else {
    tab.type(note_field, "")
  }

  expect copied_to_heavyweight(tab) == "Use the heavy dollies."
}

test "a note that she shortened before a reload is still the last once it's erased" {
  set_time_limit(120s)
  tab = open_with(["Teaching sheet"])
  tab.type(note_field, "Go slow now")
  backspace(tab, " now".size)
  tab.reload()
  expect printed_note(tab) == "Go slow"
  if each(true, false) {
    backspace(tab, tab.value(note_field).size)
  } else {
    tab.type(note_field, "")
  }

  tab.click(copy_button)
  expect printed_note(tab) == "Go slow"
}

test "shorter words that she pasted over a note are still the last once they're erased" {
  tab = low_garage_with_note()
  open_sheet_after(tab, ["Over the edge"])
  tab.type(note_field, "Chock the wheels.")
  open_sheet_after(tab, ["The low garage"])
  tab.press_in(note_field, "ctrl+a")
  tab.paste(note_field, "Mind the roof.")
  expect printed_note(tab) == "Mind the roof."

  // That's writing, whether or not she closes the sheet.
  if each(true, false) { open_sheet_after(tab, []) }
  tab.type(note_field, "")
  expect copied_to_heavyweight(tab) == "Mind the roof."
  open_sheet_after(tab, ["Over the edge"])
  expect printed_note(tab) == "Chock the wheels."
}

test "a note that's shortened in a second tab is still the last once the first erases it" {
  set_time_limit(120s)
  (first, second) = (low_garage_with_note(), open_tab("/"))
  open_sheet_after(second, [])
  backspace(first, ".".size)
  backspace(second, " dollies".size)
  second.click("Close")
  first.type(note_field, "")
  expect copied_to_heavyweight(first) == "Use the heavy"
}

// A plain model of the last note. It has each wording that she has left in a field, latest last.
// An erasure takes back those that follow the first `settled`, which came of deleting.
data Wordings { all: List<Text> = [""], settled: Int = 1 }

fn Wordings.settle(edit self) { @settled = @all.size }

fn Wordings.add(edit self, words: Text, by_deleting: Bool) {
  if words.is_blank() { @all.truncate(@settled) } else { @all.push(words) }
  if not by_deleting { @settle() }
}

// Each piece of text is pasted over the whole note. Some are shorter than others, or part of them.
const pasted: List<Text> = ["Go slow now", "Go slow", "Chock", "Go", " "]

fn edit_at_random(tab: BrowserTab, edit wordings: Wordings, edit dice: Rng) {
  (place, key) = match if tab.value(note_field).is_empty() { 0 } else { dice.below(8) } {
    0 | 1 => ("ctrl+a", "paste")
    2 => ("end", "x")
    3 => ("ctrl+a", "backspace")
    4 => ("home", "delete")
    else => ("end", "backspace")
  }

  tab.press_in(note_field, place)
  if key == "paste" {
    tab.paste(note_field, pasted[dice.below(pasted.size)])
  } else {
    tab.press(key)
  }

  wordings.add(tab.value(note_field), by_deleting: key is "backspace" | "delete")
}

test "the last note is the last that she wrote, however she edits, erases and leaves her sheets" {
  set_time_limit(240s)
  var dice = random.new(each(0..4)), wordings = Wordings {}, sheet = 0
  puzzles = [Puzzle.garage, Puzzle.over_the_edge]
  var notes = puzzles.map(_ => Text())
  tab = open_tab("/")
  open_sheet_after(tab, [])
  for _ in 0..12 {
    expect tab.value(note_field) == notes[sheet] and printed_note(tab) == notes[sheet].trim()
    for _ in 0..=dice.below(6) {
      edit_at_random(tab, edit wordings, edit dice)
      expect (tab.stored(:unsent, "trainers_note") else `""`) == "\"{wordings.all.last() else ""}\""
    }

    notes[sheet] = tab.value(note_field)
    match dice.below(3) {
      0 => tab.click("Close")
      1 => tab.press("escape")
      else => tab.back()
    }

    wordings.settle()
    is_moving = dice.below(3) == 0
    if is_moving { sheet = 1 - sheet }
    open_sheet_after(tab, if is_moving { [puzzles[sheet].label] } else { [] })
  }

  expect copied_to_heavyweight(tab) == wordings.all.last()?.trim()
}
