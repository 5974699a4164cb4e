// How tall things get where the vehicle is picked up.
import ./fleet
import ./rig { Rig }
import ./situation { Situation }
import ./vehicles { End, Vehicle }

// How far off the ground this end's wheels ride, once the vehicle is loaded.
pub fn rise(rig: Rig, end: End) -> Int {
  match rig.support(end) {
    :road => 0
    :cradle => fleet.lift_height
    :dollies => rig.dollies.rise
    :deck => fleet.deck_height
  }
}

// The corner of the roof that's nearest the lifted end, measured back from the front axle.
pub fn high_corner(vehicle: Vehicle, rig: Rig) -> Int {
  if rig.end == :front { vehicle.body().roof_start } else { vehicle.body().roof_end }
}

// The height of the loaded vehicle's highest corner, rounded up.
pub fn loaded_height(vehicle: Vehicle, rig: Rig) -> Int {
  body = vehicle.body()
  slope = rise(rig, :rear) - rise(rig, :front)
  body.height + rise(rig, :front) + (slope * high_corner(vehicle, rig)).ceil_div(body.wheelbase)
}

pub type Tallest = truck | loaded_vehicle | dragged_vehicle
pub data Peak { what: Tallest, height: Int }

// The tallest thing at the spot where the vehicle was found. During a drag the truck stays in the
// open, and nothing is lifted until the vehicle is out there too.
pub fn peak(vehicle: Vehicle, rig: Rig) -> Peak {
  if rig.winching.is_drag {
    skates = if rig.skates == :without { 0 } else { fleet.skate_height }
    return Peak { what: :dragged_vehicle, height: vehicle.body().height + skates }
  }

  loaded = loaded_height(vehicle, rig)
  if rig.truck.height >= loaded { return Peak { what: :truck, height: rig.truck.height } }
  Peak { what: :loaded_vehicle, height: loaded }
}

// The gap under the roof, which is negative if the rig would hit it, and none under the open sky.
pub fn spare_height(situation: Situation, rig: Rig) -> Int? {
  if situation.place != :garage { return none }
  situation.roof - peak(situation.vehicle, rig).height
}

test "a roof that overhangs the lifted axle rises further than the wheels do" {
  // The wagon's roof ends 128 inches along a wheelbase of 108, so a 12-inch lift raises it 14.2.
  expect loaded_height(:wagon, Rig { truck: :terrier, end: :rear }) == 66 + 15
  expect loaded_height(:wagon, Rig { truck: :terrier, end: :rear, dollies: :heavy }) == 66 + 14
  expect loaded_height(:wagon, Rig { truck: :terrier, end: :front }) == 66 + 8
  expect loaded_height(:wagon, Rig { truck: :camel, end: :front }) == 66 + 42
}

test "headroom is measured over whatever goes under the roof" {
  garage = Situation { vehicle: :wagon, place: :garage, roof: 84 }
  expect spare_height(garage, Rig { truck: :terrier, end: :rear }) == 3
  expect spare_height(garage, Rig { truck: :mule, end: :rear }) == -8
  expect spare_height(garage, Rig { truck: :mule, end: :rear, winching: :drag }) == 18
  expect spare_height(garage, Rig { truck: :ox, end: :rear, skates: :rear, winching: :turn }) == 17
  expect spare_height(Situation { ..garage, place: :street }, Rig { truck: :ox, end: :rear })
    is none
}
