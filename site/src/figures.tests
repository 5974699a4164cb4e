// A line can break at a plain space, so a figure needs no-break spaces. `has_text` tells the two
// apart, and `texts` doesn't.
import test_tabs { BrowserTab, css, open_tab, role }
import ./helpers { said }
import ./towing/puzzles { Puzzle }

with test_tabs

test "the Camel's height can't be split between lines" {
  tab = open_tab("/")
  tab.resize(1366, 768)
  for button in ["The long way home", "Straight aboard"] { tab.click(button) }
  for part in ["8 ft", "ft 6", "6 in"] { expect not tab.has_text(css("main"), part) }
  expect tab.has_text(css(".at-scene"), "stands 8\u{a0}ft\u{a0}6\u{a0}in")
}

const units: List<Text> = ["ft", "in", "lb", "min", "minutes", "highway", "miles"]

fn is_number(word: Str) -> Bool { word.replace(",", "").to_int() is not none }

// Finds each gap inside a figure, wherever on the page it is, and expects that it can't break.
fn expect_whole_figures(tab: BrowserTab) {
  words = said(tab, "body").words().list()
  var gaps = Set<Text>()
  for i in 1..words.size {
    (left, right) = (words[i - 1], words[i].replace(".", "").replace(",", "").replace(")", ""))
    if (is_number(left) and units.has(right)) or (left == "ft" and is_number(right)) {
      gaps.add("{left} {right}")
    }
  }

  expect not gaps.is_empty()
  expect gaps.keys().filter(gap => tab.has_text(css("body"), gap)) == []
}

test "no figure can be parted from its units, on the page or on a sheet" {
  set_time_limit(120s)
  tab = open_tab("/")
  tab.click("Compare each truck's quickest rig")
  tab.click(Puzzle.all[each(0..Puzzle.all.size)].label)
  for control in tab.texts(role(:tab)) + tab.texts(css(".option.blocked b")) {
    tab.click(control)
    expect_whole_figures(tab)
  }

  tab.press("escape")
  tab.click("Teaching sheet")
  expect_whole_figures(tab)
}
