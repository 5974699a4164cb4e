// No claim says what a view draws, so these hold the page to the proved functions.
import random { Rng }
import test_tabs { css, open_tab }
import ./helpers { as_read }
import ./readback { address_of, expect_diagram, expect_lists, expect_page }
import ./session { Session, one_of, some_cargo, some_situation }
import ./towing/cargo { Cargo }
import ./towing/fleet { Dollies, Truck, Winching }
import ./towing/picks { Choice, Picks, all_options }
import ./towing/plan { Plan }
import ./towing/rig { Rig }
import ./towing/situation { Fault, Situation }
import ./towing/survey { Survey }
import ./towing/vehicles { End, Vehicle }
import ./words/units { feet }

with test_tabs

// Skates and winching weigh nothing, so these are all the weights that an empty vehicle gives.
test "every load is drawn with its proved weights" {
  set_time_limit(120s)
  truck = Truck.all[each(0..Truck.all.size)]
  winching: Winching = if truck == :camel { :deck } else { :without }
  rig = Rig {
    truck,
    end: each(End.front, End.rear),
    dollies: Dollies.all[each(0..Dollies.all.size)],
    winching,
  }

  garage = Situation { vehicle: :pickup, place: :garage }
  tab = open_tab(address_of(Plan { situation: garage, picks: Picks.of(rig) }))
  for vehicle in Vehicle.all {
    tab.type("Vehicle", vehicle.name)
    expect_diagram(tab, ".explainer", Situation { ..garage, vehicle }, rig)
  }
}

fn teach_a_lesson(plan: Plan, edit dice: Rng) {
  var session = Session(plan)
  for _ in 0..2 {
    for _ in 0..2 { session.press(one_of(edit dice, all_options())) }
    session.take_an_offer(edit dice)
    session.tick_a_row(edit dice)
    for _ in 0..2 { session.change_a_setting(edit dice) }
    session.take_an_offer(edit dice)
  }

  expect_lists(session.tab, session.plan)
  survey = Survey(session.plan.situation)
  if survey.can_finish(session.plan.picks) {
    session.tab.click("Teaching sheet")
    expect_diagram(session.tab, ".sheet", survey.situation, survey.closest_rig(session.plan.picks))
    session.tab.click("Close")
    expect_page(session.tab, session.plan)
  }
}

test "the page follows the proved functions through whole lessons" {
  set_time_limit(120s)
  var dice = random.new(each(0..30))
  teach_a_lesson(Plan { situation: some_situation(edit dice) }, edit dice)
}

test "the page shows any linked plan, and answers any press" (
  situation: Situation,
  picks: Picks,
  compared: Rig,
  option: Choice,
) {
  set_time_limit(120s)
  var session = Session(Plan { situation, picks, compared: [compared] })
  session.press(option)
  expect_lists(session.tab, session.plan)
}

test "leaving a box aboard gives a drag's height and roof, just when it's too tall even for that" {
  set_time_limit(120s)
  var dice = random.new(each(0..24))
  var situation = Situation { ..some_situation(edit dice), place: :garage }
  situation.cargo = Cargo { ..some_cargo(edit dice), box: if dice.below(2) == 0 { 24 } else { 22 } }

  // Skates add an inch, and a roof has to leave two.
  is_seized = [Fault.brake, Fault.park, Fault.wheel].any(fault => situation.has(fault))
  height = situation.vehicle.body().height + situation.cargo.box + if is_seized { 1 } else { 0 }
  situation.roof = max(78, height + 2 - one_of(edit dice, [0, 1, 1, 6]))
  advice = "the {situation.vehicle.noun}, dragged on its "
    + "{if is_seized { "skates" } else { "own wheels" }}, "
    + "stands {feet(height)} and needs a roof of {feet(height + 2)}."

  // She presses it, or else has chosen it, along with something else.
  aboard = Choice.handling(:aboard)
  other = Picks {}.plus(one_of(edit dice, all_options())).without(:handling)
  is_chosen = each(false, true)
  picks = if is_chosen { other.plus(aboard) } else { other }
  var session = Session(Plan { situation, picks })
  if not is_chosen { session.press(aboard) }
  items = session.tab.texts(css("#verdict li"))
  expect items.count(it => it.contains(as_read(advice)))
    == if situation.roof < height + 2 { 1 } else { 0 }
}
