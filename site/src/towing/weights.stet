// How the weight of a whole rig is shared among its wheels.
import ./cargo { Cargo }
import ./rig { Rig }
import ./situation { Situation }

// `trailing` is on the vehicle's own wheels or on its dollies, and is 0 when it rides on a deck.
pub data Weights { steering: Int, drive: Int, trailing: Int }

pub fn whole_weight(situation: Situation, rig: Rig) -> Int {
  claim result
    == rig.truck.chassis().front
      + rig.truck.chassis().rear
      + situation.vehicle.front
      + situation.vehicle.rear
      + rig.dollies.weight
      + situation.cargo.load

  rig.truck.weight() + situation.as_found().weight() + rig.dollies.weight
}

// The truck is a lever that pivots on its rear axle. Weight behind that axle lifts the steering
// axle, and the drive axle takes both that weight and what the steering axle lost.
pub fn weigh(situation: Situation, rig: Rig) -> Weights {
  spec empty = rig.truck.chassis()
  spec first_axle = rig.towed(situation).weight_on(rig.end)
  spec last_axle = rig.towed(situation).weight() - first_axle + rig.dollies.weight
  spec unloaded = if rig.handling == :unloaded { situation.cargo.load } else { 0 }

  // The weights on all wheels add up to the whole rig.
  claim result.steering + result.drive + result.trailing == whole_weight(situation, rig)

  // No wheel bears less than nothing, and only a load can take all the weight off the steering.
  claim result.steering >= 0 and result.drive > 0 and result.trailing >= 0
  claim result.steering > 0 or situation.cargo.load > 0
  claim (result.trailing == 0) == rig.truck.has_deck()

  // What hangs lightens the steering axle by the law of the lever. That's rounded to the pound,
  // and never so as to make the steering look safer. It stops at 0, where the front wheels lift.
  spec excess = (empty.front - result.steering) * empty.wheelbase - first_axle * empty.overhang
  claim if not rig.truck.has_deck() {
    result.steering < empty.front
      and (0 <= excess < empty.wheelbase or (result.steering == 0 and excess < 0))
  }

  claim lifts_front_wheels(situation, rig) == (not rig.truck.has_deck() and excess < 0)
  claim lifts_front_wheels(situation, rig) == (result.steering == 0)

  // The end that isn't lifted keeps its own weight, and the dollies' if it's on them.
  claim result.trailing == if rig.truck == :camel { 0 } else { last_axle }

  // A flatbed doesn't tip. About its steering axle, what the drive axle gains balances the two
  // axles on the deck, to the pound. With the total, these claims leave each axle just one weight.
  spec first_at = empty.wheelbase + empty.overhang
  spec deck_moment =
    first_axle * first_at + last_axle * (first_at + situation.vehicle.body().wheelbase)
  claim if rig.truck == :camel {
    0 <= (result.drive - empty.rear - unloaded) * empty.wheelbase - deck_moment < empty.wheelbase
  }

  // An unloaded load is wholly on the drive axle, and the vehicle is towed empty.
  spec if_empty = by_the_lever(situation.emptied(), rig)
  claim if rig.handling == :unloaded {
    result == Weights { ..if_empty, drive: if_empty.drive + situation.cargo.load }
  }

  // The diagram always says that the drive axle gains.
  claim result.drive > empty.rear

  levered = by_the_lever(situation, rig)
  if levered.steering >= 0 { return levered }
  Weights { ..levered, steering: 0, drive: levered.drive + levered.steering }
}

// Whether the truck's front wheels come off the road.
pub fn lifts_front_wheels(situation: Situation, rig: Rig) -> Bool {
  by_the_lever(situation, rig).steering < 0
}

// The weights if the road could hold the steering axle down.
fn by_the_lever(situation: Situation, rig: Rig) -> Weights {
  (chassis, towed) = (rig.truck.chassis(), rig.towed(situation))
  leading = towed.weight_on(rig.end)
  following = towed.weight_on(rig.end.other()) + rig.dollies.weight
  also_aboard = if rig.truck.has_deck() { following } else { 0 }
  moment =
    leading * chassis.overhang + also_aboard * (chassis.overhang + towed.vehicle.body().wheelbase)
  shifted = moment.ceil_div(chassis.wheelbase)

  Weights {
    steering: chassis.front - shifted,
    drive: chassis.rear + leading + also_aboard + shifted + rig.load_on_truck(situation),
    trailing: following - also_aboard,
  }
}

// The percentage of its empty weight that the steering axle keeps, rounded down.
pub fn steering_percent(situation: Situation, rig: Rig) -> Int {
  spec empty = rig.truck.chassis().front
  claim result * empty <= 100 * weigh(situation, rig).steering < (result + 1) * empty

  weigh(situation, rig).steering * 100 / rig.truck.chassis().front
}

const wagon = Situation { vehicle: :wagon }

test "a hanging vehicle moves weight from the steering axle to the drive axle" {
  // 1,700 lb at 78 inches, over a wheelbase of 125, moves 1,060.8 lb.
  rig = Rig { truck: :terrier, end: :rear, dollies: :heavy }
  expect weigh(wagon, rig) == Weights { steering: 1939, drive: 6161, trailing: 2360 }
  expect whole_weight(wagon, rig) == 10_460
  expect steering_percent(wagon, rig) == 64
}

test "a vehicle on a deck adds to the steering axle" {
  // 2,200 lb rides 80 inches ahead of the rear axle and 1,700 lb 28 behind it, which moves 611.4
  // lb.
  rig = Rig { truck: :camel, end: :front, winching: :deck }
  expect weigh(wagon, rig) == Weights { steering: 7011, drive: 9489, trailing: 0 }
}

test "a vehicle on a deck lightens the steering axle if its heavy end is far enough back" {
  // 3,100 lb rides 80 inches ahead of the rear axle and 4,500 lb 70 behind it, moving 319.05 lb.
  rig = Rig { truck: :camel, end: :rear, winching: :deck }
  expect weigh(Situation { vehicle: :pickup }, rig)
    == Weights { steering: 6080, drive: 14_120, trailing: 0 }
}

test "the front wheels lift where the lever would take the steering below nothing" {
  // 4,800 lb moves 2,995.2 of the Terrier's 3,000 lb, and 4,825 lb would move 3,010.8.
  rig = Rig { truck: :terrier, end: :front }
  pickup = Situation { vehicle: :pickup, cargo: Cargo { load: 600 } }
  expect weigh(pickup, rig) == Weights { steering: 4, drive: 11_196, trailing: 3400 }
  expect not lifts_front_wheels(pickup, rig)

  heavier = Situation { ..pickup, cargo: Cargo { load: 650 } }
  expect weigh(heavier, rig) == Weights { steering: 0, drive: 11_225, trailing: 3425 }
  expect lifts_front_wheels(heavier, rig)
}
