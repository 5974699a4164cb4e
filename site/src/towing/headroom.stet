// How tall things get where the vehicle is picked up.
import ./cargo { Cargo }
import ./fleet
import ./rig { Rig }
import ./situation { Situation }
import ./vehicles { End, Vehicle }

// How far off the ground this end's wheels ride, once the vehicle is raised.
pub fn rise(rig: Rig, end: End) -> Int {
  match rig.support(end) {
    :road => 0
    :cradle => fleet.lift_height
    :dollies => rig.dollies.rise
    :deck => fleet.deck_height
  }
}

// The corner of the roof that's nearest the lifted end, measured back from the front axle.
pub fn high_corner(vehicle: Vehicle, rig: Rig) -> Int {
  if rig.end == :front { vehicle.body().roof_start } else { vehicle.body().roof_end }
}

// The height of the raised vehicle's highest corner, rounded up.
pub fn raised_height(situation: Situation, rig: Rig) -> Int {
  // It's the lowest whole number of inches that's above both corners of the roof.
  claim is_under(result, situation, rig) and not is_under(result - 1, situation, rig)

  body = situation.vehicle.body()
  slope = rise(rig, :rear) - rise(rig, :front)
  tilt = (slope * high_corner(situation.vehicle, rig)).ceil_div(body.wheelbase)
  rig.towed(situation).height() + rise(rig, :front) + tilt
}

// A box that's left aboard adds its height to the vehicle's, all along the roof.
spec fn standing_height(situation: Situation, rig: Rig) -> Int {
  situation.vehicle.body().height + if rig.handling == :aboard { situation.cargo.box } else { 0 }
}

// Whether neither corner of the raised vehicle's roof is above this height. Each corner rises by a
// blend of what the two axles rise, with more from the nearer one.
pub spec fn is_under(height: Int, situation: Situation, rig: Rig) -> Bool {
  body = situation.vehicle.body()
  leading = if rig.truck == :camel { fleet.deck_height } else { fleet.lift_height }
  following = if rig.truck == :camel { fleet.deck_height } else { rig.dollies.rise }
  (front, rear) = if rig.end == :front { (leading, following) } else { (following, leading) }
  room = (height - standing_height(situation, rig)) * body.wheelbase

  front * (body.wheelbase - body.roof_start) + rear * body.roof_start <= room
    and front * (body.wheelbase - body.roof_end) + rear * body.roof_end <= room
}

// Whether all that goes into a garage is within this height. In a drag that's the vehicle and its
// skates. Otherwise it's the truck and the raised vehicle, both before and after any dollies go on.
pub spec fn fits_within(height: Int, situation: Situation, rig: Rig) -> Bool {
  if rig.winching is :without | :deck {
    return rig.truck.height <= height
      and is_under(height, situation, Rig { ..rig, dollies: :without })
      and is_under(height, situation, rig)
  }

  standing_height(situation, rig) <= height
    and (rig.skates == :without or standing_height(situation, rig) + fleet.skate_height <= height)
}

pub type Tallest = truck | raised_vehicle | dragged_vehicle
pub data Peak { what: Tallest, height: Int }

// The tallest thing at the spot where the vehicle was found. During a drag the truck stays in the
// open, and nothing is lifted until the vehicle is out there too.
pub fn peak(situation: Situation, rig: Rig) -> Peak {
  if rig.winching.is_drag {
    skates = if rig.skates == :without { 0 } else { fleet.skate_height }
    return Peak { what: :dragged_vehicle, height: rig.towed(situation).height() + skates }
  }

  // One end is lifted before the dollies go under the other, and a long roof is highest then.
  raised =
    max(raised_height(situation, Rig { ..rig, dollies: :without }), raised_height(situation, rig))
  if rig.truck.height >= raised { return Peak { what: :truck, height: rig.truck.height } }
  Peak { what: :raised_vehicle, height: raised }
}

// The gap under the roof, which is negative if the rig would hit it, and none under the open sky.
pub fn spare_height(situation: Situation, rig: Rig) -> Int? {
  claim (result is none) == (situation.place != :garage)
  claim if result is some(spare) {
    fits_within(situation.roof - spare, situation, rig)
      and not fits_within(situation.roof - spare - 1, situation, rig)
  }

  if situation.place != :garage { return none }
  situation.roof - peak(situation, rig).height
}

test "a roof that overhangs the lifted axle rises further than the wheels do" {
  // The wagon's roof ends 128 inches along a wheelbase of 108, so a 12-inch lift raises it 14.2.
  wagon = Situation { vehicle: :wagon }
  expect raised_height(wagon, Rig { truck: :terrier, end: :rear }) == 66 + 15
  expect raised_height(wagon, Rig { truck: :terrier, end: :rear, dollies: :heavy }) == 66 + 14
  expect raised_height(wagon, Rig { truck: :terrier, end: :front }) == 66 + 8
  expect raised_height(wagon, Rig { truck: :camel, end: :front }) == 66 + 42
}

test "headroom is measured over whatever goes under the roof" {
  garage = Situation { vehicle: :wagon, place: :garage, roof: 84 }
  expect spare_height(garage, Rig { truck: :terrier, end: :rear }) == 3
  expect spare_height(garage, Rig { truck: :mule, end: :rear }) == -8
  expect spare_height(garage, Rig { truck: :mule, end: :rear, winching: :drag }) == 18
  expect spare_height(garage, Rig { truck: :ox, end: :rear, skates: :rear, winching: :turn }) == 17
  expect spare_height(Situation { ..garage, place: :street }, Rig { truck: :ox, end: :rear })
    is none
}

test "a roof box adds its height to the vehicle's, but not to the truck's" {
  boxed = Situation { vehicle: :wagon, place: :garage, roof: 84, cargo: Cargo { box: 5 } }
  expect spare_height(boxed, Rig { truck: :terrier, end: :rear }) == -2
  expect spare_height(boxed, Rig { truck: :mule, end: :rear }) == -8
  expect spare_height(boxed, Rig { truck: :mule, end: :rear, winching: :drag }) == 13
  expect spare_height(boxed, Rig { truck: :terrier, end: :rear, handling: :unloaded }) == 3
}
