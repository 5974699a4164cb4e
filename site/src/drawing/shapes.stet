// The outlines of the vehicles and trucks. They're in inches, with y pointing up from the road and
// x pointing back from the front axle.
import ../towing/cargo { Cargo }
import ../towing/fleet { Truck }
import ../towing/vehicles { End, Vehicle }

// `nose` and `tail` are how far the body reaches past the axles.
pub data VehicleShape {
  nose: F64,
  tail: F64,
  wheel_radius: F64,
  body: Literal,
  glass: Literal,
  seams: Literal,
}

pub fn VehicleShape.overhang(self, end: End) -> F64 {
  if end == :front { @nose } else { @tail }
}

pub fn vehicle_shape(vehicle: Vehicle) -> VehicleShape {
  match vehicle {
    :hatchback => VehicleShape {
      nose: 32.0,
      tail: 24.0,
      wheel_radius: 12.0,
      body: "M-30 8Q-33 14-32 23Q-30 30-18 33L12 38Q28 57 42 58H104Q112 57 115 52L123 36V14L120 8Z",
      glass: "M19 38Q31 53 43 54H99Q105 50 108 41Z",
      seams: "M62 55V12M91 55V39M52 33h6M80 34h6",
    }
    :wagon => VehicleShape {
      nose: 36.0,
      tail: 40.0,
      wheel_radius: 14.0,
      body: "M-33 10Q-37 18-36 29Q-34 37-22 39L14 43Q30 65 44 66H128Q136 65 139 58L147 42V16L143 10Z",
      glass: "M21 43Q33 61 45 62H126Q133 57 136 46Z",
      seams: "M61 63V14M99 63V44M51 38h6M87 39h6",
    }
    :coupe => VehicleShape {
      nose: 38.0,
      tail: 34.0,
      wheel_radius: 12.5,
      body: "M-38 4V15Q-30 27-4 31L24 33Q40 49 52 50H80Q100 47 116 37L133 36Q135 24 133 11L126 4Z",
      glass: "M32 33Q43 45 53 46H78Q91 44 101 36Z",
      seams: "M74 47V32Q74 14 66 9M62 28h6",
    }
    :electric => VehicleShape {
      nose: 34.0,
      tail: 40.0,
      wheel_radius: 13.5,
      body: "M-32 7Q-36 16-33 23Q-20 34 10 37Q30 55 46 57H92Q120 54 140 43L155 41Q157 24 154 13L148 7Z",
      glass: "M19 37Q34 51 47 53H91Q112 50 126 42Z",
      seams: "M66 54V11M104 52V40M55 33h7M92 35h7",
    }
    :minivan => VehicleShape {
      nose: 36.0,
      tail: 42.0,
      wheel_radius: 13.5,
      body: "M-34 8Q-37 18-35 29Q-30 38-2 44Q20 68 36 70H148Q155 69 157 62L162 42V14L158 8Z",
      glass: "M7 44Q24 64 37 65H146Q151 58 152 46Z",
      seams: "M56 66V12M104 66V32M46 39h6M60 39h6",
    }
    :pickup => VehicleShape {
      nose: 38.0,
      tail: 52.0,
      wheel_radius: 16.5,
      body: "M-36 14L-38 22V44Q-37 51-28 52L20 54Q34 74 44 75H106Q111 74 112 54H202V20L196 14Z",
      glass: "M27 53Q37 70 45 71H103L105 53Z",
      seams: "M70 72V18M113 54V16M59 47h7M96 47h7",
    }
  }
}

// The cab's height isn't here, since it's drawn from the height that the rules use.
pub data TruckShape { wheel_radius: F64, hood: F64, boom: F64 }

pub const truck_nose = 38.0
pub const cab_back = 66.0
pub const beacon_x = 50.0

pub fn truck_shape(truck: Truck) -> TruckShape {
  match truck {
    :terrier => TruckShape { wheel_radius: 14.0, hood: 45.0, boom: 52.0 }
    :mule => TruckShape { wheel_radius: 16.5, hood: 57.0, boom: 78.0 }
    :ox => TruckShape { wheel_radius: 20.0, hood: 72.0, boom: 102.0 }
    :camel => TruckShape { wheel_radius: 17.0, hood: 63.0, boom: 0.0 }
  }
}

// A piece of cargo. `x` is its middle, and `y` is its base.
pub data Block { x: F64, y: F64, width: F64, height: F64 }

pub fn Block.left(self) -> F64 { @x - @width / 2.0 }

pub fn Block.right(self) -> F64 { @x + @width / 2.0 }

pub fn Block.top(self) -> F64 { @y + @height }

// A load is drawn as a crate, which is taller the more it weighs.
fn crate(cargo: Cargo, x: F64, y: F64) -> Block? {
  if cargo.load == 0 { return none }
  Block { x, y, width: 20.0, height: 9.0 + F64(cargo.load) / 100.0 }
}

// It's just where the sums put it, even if that's within a long tail.
pub fn load_on(vehicle: Vehicle, cargo: Cargo) -> Block? {
  radius = vehicle_shape(vehicle).wheel_radius
  y = if cargo.stowage == :trunk { 2.0 * radius + 1.0 } else { radius + 2.0 }
  crate(cargo, F64(cargo.stowage.distance(vehicle)), y)
}

// It covers the whole roof, as the rule on headroom supposes.
pub fn box_on(vehicle: Vehicle, cargo: Cargo) -> Block? {
  if cargo.box == 0 { return none }
  body = vehicle.body()
  (start, end) = (F64(body.roof_start), F64(body.roof_end))
  Block { x: (start + end) / 2.0, y: F64(body.height), width: end - start, height: F64(cargo.box) }
}

// Unloaded cargo rides on a wrecker's body, or in a rack under a flatbed's deck. Here and in
// `stowed_box`, x points back from the drive axle.
pub fn stowed_load(truck: Truck, cargo: Cargo) -> Block? {
  crate(cargo, if truck.has_deck() { -29.0 } else { 0.0 }, shelf(truck))
}

// It lies across the truck, so it's seen from one end.
pub fn stowed_box(truck: Truck, cargo: Cargo) -> Block? {
  if cargo.box == 0 { return none }
  x = if truck.has_deck() { -62.0 } else { -36.0 }
  Block { x, y: shelf(truck), width: 32.0, height: F64(cargo.box) }
}

fn shelf(truck: Truck) -> F64 {
  if truck.has_deck() { 10.0 } else { truck_shape(truck).hood - 5.0 }
}
