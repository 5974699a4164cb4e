import test_tabs { BrowserTab, css, open_tab }
import ./helpers { figures, headline, is_blocked, note_field, open_with, printed_note, said }

with test_tabs

test "README.md's example runs as shown, from a puzzle to a printed sheet" {
  tab = open_with(["The low garage"])
  expect headline(tab) == "4 rigs can do this job"

  tab.click("Ox heavy wrecker")
  expect said(tab, "#verdict li") == "The Ox is too wide for the lane. Rule 3"
  expect said(tab, ".annotations .problem b") == "Fit the lane."
  tab.click("Back to my rig")

  tab.click("No dollies")
  expect is_blocked(tab, "Terrier garage wrecker") and is_blocked(tab, "Mule light wrecker")
  expect said(tab, "#verdict p")
    == "Camel, rear end first, rear skates, short drag out. It takes 29 minutes."
  tab.click("Choose this rig")

  for rig in tab.texts(css(".rig-name"))[..2] { tab.click("Compare {rig}") }
  expect tab.texts(css(".rival h3")) == ["Terrier garage wrecker", "Camel flatbed"]
  expect tab.texts(css(".rival dd")).chunks(9).map(cells => cells[5..7].join(", "))
    == ["17 min, 3 in", "29 min, 17 in"]

  tab.click(css("#verdict button", text: "Teaching sheet"))
  expect said(tab, ".sheet h2") == "The wagon and the Camel flatbed"
  expect figures(tab, ".sheet .weight") == [6754, 9746]
  tab.type(note_field, "Skate the rear wheels first.")
  tab.click("Print")
  expect printed_note(tab) == "Skate the rear wheels first."
}

test "the page fits a phone, where a small picture follows the choices" {
  set_time_limit(120s)
  tab = open_tab("/")
  tab.resize(1280, 800)
  expect not tab.is_visible(css(".glance"))
  tab.resize(360, 740)
  tab.click("Camel flatbed")
  expect tab.texts(css(".glance .weight")) == ["6,754 lb", "9,746 lb"]
  tab.click("Compare each truck's quickest rig")
  expect not tab.overflows_horizontally(css("html"))
  tab.click("Teaching sheet")
  expect not tab.overflows_horizontally(css("dialog"))
  for button in ["Close", "The weekend load", "Clear choices", "The cargo"] { tab.click(button) }
  expect not tab.overflows_horizontally(css("html"))
  tab.click(css("#verdict button", text: "Teaching sheet"))
  expect not tab.overflows_horizontally(css("dialog"))
}

test "random use never breaks the page" {
  set_time_limit(120s)
  tab = open_tab("/")
  tab.run_random_steps(80)
}

// All that she can make: a situation, choices, a comparison, and a sheet with its note.
fn her_work(tab: BrowserTab) -> List<Text> {
  tab.texts(css(".story, .option[aria-pressed=true], .rival, .sheet")) + [tab.value(note_field)]
}

test "all that she has made is there when she comes back, however she left" {
  set_time_limit(120s)
  var tab = open_tab("/")
  for button in ["Over the edge", "Rear tire flat", "Camel flatbed"] { tab.click(button) }
  tab.click("Compare each truck's quickest rig")
  tab.click("Teaching sheet")
  tab.type(note_field, each("Chock it.", " Ask: \"why not 2 × skates?\"\n<b>&\\ "))
  (made, bookmark) = (her_work(tab), tab.address())
  match each("reload", "back and forward", "close") {
    "reload" => tab.reload()
    "back and forward" => {
      tab.back()
      tab.forward()
    }
    else => {
      tab.close()
      tab = open_tab(bookmark)
    }
  }

  expect her_work(tab) == made
}
