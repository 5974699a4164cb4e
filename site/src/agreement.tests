// No claim says what a view draws, so these hold the page to the proved functions.
import random { Rng }
import test_tabs { open_tab }
import ./readback { address_of, expect_diagram, expect_lists, expect_page }
import ./session { Session, one_of, some_situation }
import ./towing/fleet { Dollies, Truck, Winching }
import ./towing/picks { Choice, Picks, all_options }
import ./towing/plan { Plan }
import ./towing/rig { Rig }
import ./towing/situation { Situation }
import ./towing/survey { Survey }
import ./towing/vehicles { End, Vehicle }

with test_tabs

// Skates and winching weigh nothing, so these are all the weights that an empty vehicle gives.
test "every empty vehicle is drawn with its proved weights, on every truck" {
  set_time_limit(120s)
  truck = Truck.all[each(0..Truck.all.size)]
  winching: Winching = if truck == :camel { :deck } else { :without }
  rig = Rig {
    truck,
    end: each(End.front, End.rear),
    dollies: Dollies.all[each(0..Dollies.all.size)],
    winching,
  }

  garage = Situation { vehicle: :pickup, place: :garage }
  tab = open_tab(address_of(Plan { situation: garage, picks: Picks.of(rig) }))
  for vehicle in Vehicle.all {
    tab.type("Vehicle", vehicle.name)
    expect_diagram(tab, ".explainer", Situation { ..garage, vehicle }, rig)
  }
}

fn teach_a_lesson(plan: Plan, edit dice: Rng) {
  var session = Session(plan)
  for _ in 0..2 {
    for _ in 0..2 { session.press(one_of(edit dice, all_options())) }
    session.take_an_offer(edit dice)
    session.tick_a_row(edit dice)
    for _ in 0..2 { session.change_a_setting(edit dice) }
    session.take_an_offer(edit dice)
  }

  expect_lists(session.tab, session.plan)
  survey = Survey(session.plan.situation)
  if survey.can_finish(session.plan.picks) {
    session.tab.click("Teaching sheet")
    expect_diagram(session.tab, ".sheet", survey.situation, survey.closest_rig(session.plan.picks))
    session.tab.click("Close")
    expect_page(session.tab, session.plan)
  }
}

test "the page follows the proved functions through whole lessons" {
  set_time_limit(120s)
  var dice = random.new(each(0..30))
  teach_a_lesson(Plan { situation: some_situation(edit dice) }, edit dice)
}

test "the page shows any linked plan, and answers any press" (
  situation: Situation,
  picks: Picks,
  compared: Rig,
  option: Choice,
) {
  set_time_limit(120s)
  var session = Session(Plan { situation, picks, compared: [compared] })
  session.press(option)
  expect_lists(session.tab, session.plan)
}
