// Reads the whole page back, and compares it with what the proved functions say of a plan.
import test_tabs { BrowserTab, css }
import ./link { Link }
import ./towing/headroom { spare_height }
import ./towing/plan { Plan }
import ./towing/rig { Rig }
import ./towing/rules { Rule, is_workable }
import ./towing/situation { Situation }
import ./towing/vehicles { End, Vehicle }
import ./towing/weights { steering_percent, weigh, whole_weight }

pub fn address_of(plan: Plan) -> Text {
  Link { job, rig, compare } = Link.of(plan)
  "/?job={job}&rig={rig}&compare={compare}"
}

// The whole numbers in these elements, in the order in which they're read.
pub fn figures(tab: BrowserTab, selector: Str) -> List<Int> {
  text = tab.texts(css(selector)).join(" ").replace(",", "").replace("%", "")
  text.words().list().filter_map(word => word.to_int())
}

fn axle_weights(vehicle: Vehicle, rig: Rig) -> List<Int> {
  weights = weigh(vehicle, rig)
  [weights.steering, weights.drive, weights.trailing].filter(weight => weight > 0)
}

// The two side views and the gauge, wherever they're drawn.
pub fn expect_pictures(tab: BrowserTab, within: Str, situation: Situation, rig: Rig) {
  expect tab.count(css("{within} [data-truck={rig.truck.name}]")) == 2
  expect figures(tab, "{within} .weight") == axle_weights(situation.vehicle, rig)

  turning = "{within} .road-picture .wheel-turning"
  is_hanging = rig.truck != :camel
  expect shows(tab, "{turning}[data-wheel=dolly]") == (is_hanging and rig.dollies != :without)
  for end in End.all {
    is_trailing = is_hanging and rig.dollies == :without and end != rig.end
    expect shows(tab, "{turning}[data-wheel={end.name}]")
      == (is_trailing and situation.seized_by(end) is none)
  }

  expect shows(tab, "{within} .headroom") == (situation.place == :garage)
  expect shows(tab, "{within} .too-low") == Rule.headroom.is_broken(situation, rig)
  expect shows(tab, "{within} .too-light") == Rule.steering_weight.is_broken(situation, rig)
}

fn shows(tab: BrowserTab, selector: Str) -> Bool { tab.count(css(selector)) > 0 }

// The pictures with their notes and sums, as they are on the page and on the sheet.
pub fn expect_diagram(tab: BrowserTab, within: Str, situation: Situation, rig: Rig) {
  expect_pictures(tab, within, situation, rig)

  (vehicle, empty) = (situation.vehicle, rig.truck.chassis())
  whole = whole_weight(vehicle, rig)
  parts = [empty.front + empty.rear, vehicle.front + vehicle.rear, rig.dollies.weight]
  expect figures(tab, "{within} .parts .sum") == parts.filter(weight => weight > 0) + [whole]
  expect figures(tab, "{within} .wheels .sum") == axle_weights(vehicle, rig) + [whole]
  expect figures(tab, "{within} .steering-words")
    == [steering_percent(vehicle, rig), empty.front, 50]

  // A note gives way to an objection about its spot.
  titles = tab.texts(css("{within} .notes b"))
  weights = weigh(vehicle, rig)
  change = weights.steering - empty.front
  steering = "Steering {if change < 0 { "loses" } else { "gains" }} {change.abs().with_commas()} lb."
  expect titles.has(steering) != Rule.steering_weight.is_broken(situation, rig)
  expect titles.any(it => it.ends_with(" gains {(weights.drive - empty.rear).with_commas()} lb."))
  if spare_height(situation, rig) is some(spare) {
    expect titles.has("{spare} in of headroom.") == (spare >= 2)
  }

  expect shows(tab, "{within} .notes .problem") != is_workable(situation, rig)
  if is_workable(situation, rig) {
    borne = whole - weights.trailing - empty.front - empty.rear
    expect titles.has("{borne.with_commas()} lb hangs here,") != (rig.truck == :camel)
    expect titles.has("All {borne.with_commas()} lb ride on deck.") == (rig.truck == :camel)
  }
}
