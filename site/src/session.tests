// Drives the page at random, and reads all of it back after each step.
import random { Rng }
import test_tabs { BrowserTab, open_tab }
import ./readback { address_of, expect_page, offers }
import ./towing/cargo { BoxHeight, Cargo, Load, Stowage }
import ./towing/fleet { Truck }
import ./towing/picks { Choice }
import ./towing/plan { Plan, Step }
import ./towing/situation { Facing, Fault, Place, RoofHeight, Room, Situation, Trip }
import ./towing/survey { Survey }
import ./towing/vehicles { Vehicle }
import ./words/names { name_of, title_of }

// The slider's ends, and each side of the heights at which a truck or a raised vehicle just fits.
const roofs: List<RoofHeight> = [78, 81, 82, 83, 85, 86, 87, 93, 94, 103, 104, 113, 114, 126]

const loads: List<Load> = [0, 50, 150, 450, 600, 750, 1200]
const boxes: List<BoxHeight> = [0, 1, 2, 10, 16, 24]

// A tab, and the plan that it ought to be showing.
pub data Session { tab: BrowserTab, plan: Plan, asked: Choice? = none }

pub fn Session.new(plan: Plan) -> Session {
  tab = open_tab(address_of(plan))
  expect_page(tab, plan)
  Session { tab, plan }
}

fn Session.expect_step(edit self, step: Step) {
  @plan = @plan.after(step)
  @asked = none
  expect_page(@tab, @plan)
}

pub fn Session.press(edit self, option: Choice) {
  @tab.click(name_of(option))
  if @plan.picks.has(option) {
    @expect_step(:clear(option.slot()))
  } else if Survey(@plan.situation).is_available(@plan.picks, option) {
    @expect_step(:choose(option))
  } else {
    @asked = if @asked == option { none } else { option }
    expect_page(@tab, @plan, @asked)
  }
}

pub fn one_of<T: Copy>(edit dice: Rng, items: [T]) -> T { items[dice.below(items.size)] }

fn another<T: Copy + Equal>(edit dice: Rng, items: [T], now: T) -> T {
  one_of(edit dice, items.filter(item => item != now))
}

pub fn Session.take_an_offer(edit self, edit dice: Rng) {
  offered = offers(@plan, @asked)
  if offered.is_empty() { return }
  offer = one_of(edit dice, offered)
  @tab.click(offer.label)
  @expect_step(:adopt(offer.picks))
  expect @plan.picks == offer.picks
}

pub fn Session.change_a_setting(edit self, edit dice: Rng) {
  var changed = @plan.situation
  match dice.below(12) {
    0 => {
      changed.vehicle = another(edit dice, Vehicle.all, changed.vehicle)
      @tab.type("Vehicle", changed.vehicle.name)
    }
    1 => {
      changed.place = another(edit dice, Place.all, changed.place)
      @tab.type("Where", changed.place.name)
    }
    2 => {
      changed.facing = another(edit dice, Facing.all, changed.facing)
      @tab.type("Parked", changed.facing.name)
    }
    3 => {
      changed.room = another(edit dice, Room.all, changed.room)
      @tab.type("Approach", changed.room.name)
    }
    4 => {
      changed.trip = another(edit dice, Trip.all, changed.trip)
      @tab.type("Trip", changed.trip.name)
    }
    5 if changed.place == :garage => {
      changed.roof = another(edit dice, roofs, changed.roof)
      @tab.type("Roof height in inches", "{changed.roof}")
    }
    6 => {
      changed.cargo.load = another(edit dice, loads, changed.cargo.load)
      @tab.type("Load in pounds", "{changed.cargo.load}")
    }
    7 => {
      changed.cargo.stowage = another(edit dice, Stowage.all, changed.cargo.stowage)
      @tab.type("Load's place", changed.cargo.stowage.name)
    }
    8 => {
      changed.cargo.box = another(edit dice, boxes, changed.cargo.box)
      @tab.type("Roof box in inches", "{changed.cargo.box}")
    }
    9 | 10 => {
      truck = one_of(edit dice, Truck.all)
      if changed.is_out(truck) { changed.out.swap_remove(truck) } else { changed.out.add(truck) }
      @tab.click(truck.label)
    }
    else => {
      fault = one_of(edit dice, Fault.all)
      if changed.has(fault) { changed.faults.swap_remove(fault) } else { changed.faults.add(fault) }
      @tab.click(fault.label)
    }
  }

  @expect_step(:set_situation(changed))
}

pub fn Session.tick_a_row(edit self, edit dice: Rng) {
  workable = Survey(@plan.situation).workable
  if workable.is_empty() { return }
  rig = one_of(edit dice, workable[..min(10, workable.size)])
  @tab.click("Compare {title_of(rig, @plan.situation.cargo)}")
  @expect_step(if @plan.compared.has(rig) { :stop_comparing(rig) } else { :compare([rig]) })
}

// Generated values lean toward the first of each list, and these are spread evenly.
pub fn some_situation(edit dice: Rng) -> Situation {
  Situation {
    vehicle: one_of(edit dice, Vehicle.all),
    faults: Set.of(Fault.all.filter(_ => dice.below(4) == 0)),
    place: one_of(edit dice, Place.all),
    roof: one_of(edit dice, roofs),
    facing: one_of(edit dice, Facing.all),
    room: one_of(edit dice, Room.all),
    trip: one_of(edit dice, Trip.all),
    cargo: if dice.below(3) == 0 { Cargo {} } else { some_cargo(edit dice) },
    out: Set.of(Truck.all.filter(_ => dice.below(8) == 0)),
  }
}

pub fn some_cargo(edit dice: Rng) -> Cargo {
  Cargo {
    load: one_of(edit dice, loads),
    stowage: one_of(edit dice, Stowage.all),
    box: one_of(edit dice, boxes),
  }
}
