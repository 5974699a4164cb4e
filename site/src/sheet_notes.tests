import random { Rng }
import test_tabs { BrowserTab, css, open_tab }

with test_tabs

const field = "Trainer's note"

fn printed(tab: BrowserTab) -> Text {
  tab.texts(css(".sheet .note")).join("").replace("From your trainer: ", "")
}

const drag = "mule.rear.heavy.without.drag"

// Each row is one sheet, with the ways to write its situation. Each differs from an earlier row in
// just one thing.
const sheets: List<(List<Text>, Text)> = [
  (["hatchback.street.84.clear.wide.town", "hatchback.street.108.clear.wide.town"], drag),
  (["wagon.street.84.clear.wide.town"], drag),
  (["hatchback.bank.84.clear.wide.town", "hatchback.bank.90.clear.wide.town"], drag),
  (["hatchback.garage.84.clear.wide.town"], drag),
  (["hatchback.garage.85.clear.wide.town"], drag),
  (["hatchback.street.84.nose_in.wide.town"], drag),
  (["hatchback.street.84.clear.narrow.town"], drag),
  (["hatchback.street.84.clear.wide.town.flat"], drag),
  (
    [
      "hatchback.street.84.clear.wide.town.flat.steering",
      "hatchback.street.84.clear.wide.town.steering.flat",
    ],
    drag,
  ),
  (["hatchback.street.84.clear.wide.town"], "ox.rear.heavy.without.drag"),
  (["hatchback.street.84.clear.wide.town"], "mule.front.heavy.without.drag"),
  (["hatchback.street.84.clear.wide.town"], "mule.rear.light.without.drag"),
  (["hatchback.street.84.clear.wide.town"], "mule.rear.heavy.without.turn"),
  (["hatchback.street.84.clear.wide.town"], "mule.front.without.without.drag"),
  (["hatchback.street.84.clear.wide.highway"], "mule.front.without.without.drag"),
]

fn visit_sheet(tab: BrowserTab, sheet: Int, edit dice: Rng) {
  (jobs, rig) = sheets[sheet]
  chosen = if dice.below(2) == 0 { "any.any.any.any.any" } else { "any.rear.any.any.any" }
  compared = if dice.below(2) == 0 { "" } else { drag }
  tab.visit("/?job={jobs[dice.below(jobs.size)]}&rig={chosen}&compare={compared}&sheet={rig}")
}

test "each sheet shows just what was last written on it, in either tab" {
  set_time_limit(120s)
  var dice = random.new(each(0..4))
  tabs = [open_tab("/"), open_tab("/")]
  var written = List.filled(sheets.size, Text())
  for round in 0..3 {
    for sheet in 0..sheets.size {
      tab = tabs[dice.below(2)]
      visit_sheet(tab, sheet, edit dice)
      expect printed(tab) == written[sheet] and tab.value(field) == written[sheet]
      written[sheet] = match dice.below(4) {
        0 => continue
        1 => ""
        else => "{round}-{sheet}"
      }

      tab.type(field, written[sheet])
    }
  }
}
