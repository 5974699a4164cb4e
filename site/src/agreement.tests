// No claim says what a view draws, so these hold the page to the proved functions.
import random { Rng }
import test_tabs { BrowserTab, css, open_tab }
import ./helpers { as_read }
import ./link { write_rig }
import ./readback { address_of, expect_diagram, expect_lists, expect_page, offers }
import ./towing/cargo { BoxHeight, Cargo, Load, Stowage }
import ./towing/fleet { Dollies, Truck, Winching }
import ./towing/picks { Choice, Picks, all_options }
import ./towing/plan { Plan, Step }
import ./towing/rig { Rig, all_rigs }
import ./towing/situation { Facing, Fault, Place, RoofHeight, Room, Situation, Trip }
import ./towing/survey { Survey }
import ./towing/vehicles { End, Vehicle }
import ./words/names { name_of, title_of }
import ./words/units { feet }

with test_tabs

// Skates and winching weigh nothing, so these are all the weights that an empty vehicle gives.
test "every load is drawn with its proved weights" {
  set_time_limit(120s)
  truck = Truck.all[each(0..Truck.all.size)]
  winching: Winching = if truck == :camel { :deck } else { :without }
  rig = Rig {
    truck,
    end: each(End.front, End.rear),
    dollies: Dollies.all[each(0..Dollies.all.size)],
    winching,
  }

  garage = Situation { vehicle: :pickup, place: :garage }
  tab = open_tab(address_of(Plan { situation: garage, picks: Picks.of(rig) }))
  for vehicle in Vehicle.all {
    tab.type("Vehicle", vehicle.name)
    expect_diagram(tab, ".explainer", Situation { ..garage, vehicle }, rig)
  }
}

// The slider's ends, and each side of the heights at which a truck or a raised vehicle just fits.
const roofs: List<RoofHeight> = [78, 81, 82, 83, 85, 86, 87, 93, 94, 103, 104, 113, 114, 126]

const loads: List<Load> = [0, 50, 150, 450, 600, 750, 1200]
const boxes: List<BoxHeight> = [0, 1, 2, 10, 16, 24]

// A tab, and the plan that it ought to be showing.
data Session { tab: BrowserTab, plan: Plan, asked: Choice? = none }

fn Session.new(plan: Plan) -> Session {
  tab = open_tab(address_of(plan))
  expect_page(tab, plan)
  Session { tab, plan }
}

fn Session.expect_step(edit self, step: Step) {
  @plan = @plan.after(step)
  @asked = none
  expect_page(@tab, @plan)
}

fn Session.press(edit self, option: Choice) {
  @tab.click(name_of(option))
  if @plan.picks.has(option) {
    @expect_step(:clear(option.slot()))
  } else if Survey(@plan.situation).is_available(@plan.picks, option) {
    @expect_step(:choose(option))
  } else {
    @asked = if @asked == option { none } else { option }
    expect_page(@tab, @plan, @asked)
  }
}

fn one_of<T: Copy>(edit dice: Rng, items: [T]) -> T { items[dice.below(items.size)] }

fn another<T: Copy + Equal>(edit dice: Rng, items: [T], now: T) -> T {
  one_of(edit dice, items.filter(item => item != now))
}

fn Session.take_an_offer(edit self, edit dice: Rng) {
  offered = offers(@plan, @asked)
  if offered.is_empty() { return }
  offer = one_of(edit dice, offered)
  @tab.click(offer.label)
  @expect_step(:adopt(offer.picks))
  expect @plan.picks == offer.picks
}

fn Session.change_a_setting(edit self, edit dice: Rng) {
  var changed = @plan.situation
  match dice.below(12) {
    0 => {
      changed.vehicle = another(edit dice, Vehicle.all, changed.vehicle)
      @tab.type("Vehicle", changed.vehicle.name)
    }
    1 => {
      changed.place = another(edit dice, Place.all, changed.place)
      @tab.type("Where", changed.place.name)
    }
    2 => {
      changed.facing = another(edit dice, Facing.all, changed.facing)
      @tab.type("Parked", changed.facing.name)
    }
    3 => {
      changed.room = another(edit dice, Room.all, changed.room)
      @tab.type("Approach", changed.room.name)
    }
    4 => {
      changed.trip = another(edit dice, Trip.all, changed.trip)
      @tab.type("Trip", changed.trip.name)
    }
    5 if changed.place == :garage => {
      changed.roof = another(edit dice, roofs, changed.roof)
      @tab.type("Roof height in inches", "{changed.roof}")
    }
    6 => {
      changed.cargo.load = another(edit dice, loads, changed.cargo.load)
      @tab.type("Load in pounds", "{changed.cargo.load}")
    }
    7 => {
      changed.cargo.stowage = another(edit dice, Stowage.all, changed.cargo.stowage)
      @tab.type("Load's place", changed.cargo.stowage.name)
    }
    8 => {
      changed.cargo.box = another(edit dice, boxes, changed.cargo.box)
      @tab.type("Roof box in inches", "{changed.cargo.box}")
    }
    9 | 10 => {
      truck = one_of(edit dice, Truck.all)
      if changed.is_out(truck) { changed.out.swap_remove(truck) } else { changed.out.add(truck) }
      @tab.click(truck.label)
    }
    else => {
      fault = one_of(edit dice, Fault.all)
      if changed.has(fault) { changed.faults.swap_remove(fault) } else { changed.faults.add(fault) }
      @tab.click(fault.label)
    }
  }

  @expect_step(:set_situation(changed))
}

fn Session.tick_a_row(edit self, edit dice: Rng) {
  workable = Survey(@plan.situation).workable
  if workable.is_empty() { return }
  rig = one_of(edit dice, workable[..min(10, workable.size)])
  @tab.click("Compare {title_of(rig, @plan.situation.cargo)}")
  @expect_step(if @plan.compared.has(rig) { :stop_comparing(rig) } else { :compare([rig]) })
}

// Generated values lean toward the first of each list, and these are spread evenly.
fn some_situation(edit dice: Rng) -> Situation {
  Situation {
    vehicle: one_of(edit dice, Vehicle.all),
    faults: Set.of(Fault.all.filter(_ => dice.below(4) == 0)),
    place: one_of(edit dice, Place.all),
    roof: one_of(edit dice, roofs),
    facing: one_of(edit dice, Facing.all),
    room: one_of(edit dice, Room.all),
    trip: one_of(edit dice, Trip.all),
    cargo: if dice.below(3) == 0 { Cargo {} } else { some_cargo(edit dice) },
    out: Set.of(Truck.all.filter(_ => dice.below(8) == 0)),
  }
}

fn some_cargo(edit dice: Rng) -> Cargo {
  Cargo {
    load: one_of(edit dice, loads),
    stowage: one_of(edit dice, Stowage.all),
    box: one_of(edit dice, boxes),
  }
}

fn teach_a_lesson(plan: Plan, edit dice: Rng) {
  var session = Session(plan)
  for _ in 0..2 {
    for _ in 0..2 { session.press(one_of(edit dice, all_options())) }
    session.take_an_offer(edit dice)
    session.tick_a_row(edit dice)
    for _ in 0..2 { session.change_a_setting(edit dice) }
    session.take_an_offer(edit dice)
  }

  expect_lists(session.tab, session.plan)
  survey = Survey(session.plan.situation)
  if survey.can_finish(session.plan.picks) {
    session.tab.click("Teaching sheet")
    expect_diagram(session.tab, ".sheet", survey.situation, survey.closest_rig(session.plan.picks))
    session.tab.click("Close")
    expect_page(session.tab, session.plan)
  }
}

test "the page follows the proved functions through whole lessons" {
  set_time_limit(120s)
  var dice = random.new(each(0..30))
  teach_a_lesson(Plan { situation: some_situation(edit dice) }, edit dice)
}

test "the page shows any linked plan, and answers any press" (
  situation: Situation,
  picks: Picks,
  compared: Rig,
  option: Choice,
) {
  set_time_limit(120s)
  var session = Session(Plan { situation, picks, compared: [compared] })
  session.press(option)
  expect_lists(session.tab, session.plan)
}

test "a link to a sheet shows its whole plan, with that sheet or else with why there's none" {
  set_time_limit(120s)
  var dice = random.new(each(0..12))
  situation = some_situation(edit dice)
  workable = Survey(situation).workable
  rigs = if workable.is_empty() or dice.below(2) == 0 { all_rigs() } else { workable[..] }
  rig = one_of(edit dice, rigs)
  picks = Picks {}.plus(one_of(edit dice, all_options()))
  plan = Plan { situation, picks, compared: [one_of(edit dice, rigs)] }
  tab = open_tab("{address_of(plan)}&sheet={write_rig(rig)}")
  if workable.has(rig) {
    expect tab.count(css(".alert")) == 0
    expect_diagram(tab, ".sheet", situation, rig)
    tab.click("Close")
  } else {
    expect tab.count(css(".sheet")) == 0
    expect tab.texts(css(".alert"))
      == ["There's no sheet, because the {title_of(rig, situation.cargo)}, doesn't work here."]
  }

  expect_page(tab, plan)
  expect_lists(tab, plan)
  var session = Session { tab, plan }
  session.change_a_setting(edit dice)
  expect session.tab.count(css(".sheet, .alert")) == 0
}

test "leaving a box aboard gives a drag's height and roof, just when it's too tall even for that" {
  set_time_limit(120s)
  var dice = random.new(each(0..24))
  var situation = Situation { ..some_situation(edit dice), place: :garage }
  situation.cargo = Cargo { ..some_cargo(edit dice), box: if dice.below(2) == 0 { 24 } else { 22 } }

  // Skates add an inch, and a roof has to leave two.
  is_seized = [Fault.brake, Fault.park, Fault.wheel].any(fault => situation.has(fault))
  height = situation.vehicle.body().height + situation.cargo.box + if is_seized { 1 } else { 0 }
  situation.roof = max(78, height + 2 - one_of(edit dice, [0, 1, 1, 6]))
  advice = "the {situation.vehicle.noun}, dragged on its "
    + "{if is_seized { "skates" } else { "own wheels" }}, "
    + "stands {feet(height)} and needs a roof of {feet(height + 2)}."

  // She presses it, or else has chosen it, along with something else.
  aboard = Choice.handling(:aboard)
  other = Picks {}.plus(one_of(edit dice, all_options())).without(:handling)
  is_chosen = each(false, true)
  picks = if is_chosen { other.plus(aboard) } else { other }
  var session = Session(Plan { situation, picks })
  if not is_chosen { session.press(aboard) }
  items = session.tab.texts(css("#verdict li"))
  expect items.count(it => it.contains(as_read(advice)))
    == if situation.roof < height + 2 { 1 } else { 0 }
}
