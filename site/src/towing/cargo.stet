// What the stranded vehicle carries: a load, and a box on its roof that weighs nothing.
import ./vehicles { End, Vehicle }

pub const heaviest_load = 1200
pub const load_step = 50
pub const tallest_box = 24

pub type Load = Int where 0 <= it <= heaviest_load and it % load_step == 0
pub type BoxHeight = Int where 0 <= it <= tallest_box

// A load rides `percent` of the wheelbase behind the front axle, and `beyond` that.
pub table Stowage | label: Str      | percent: Int | beyond: Int {
  cabin           | "Cabin"         | 50           | 0
  trunk           | "Trunk or bed"  | 100          | 0
  hitch           | "Hitch carrier" | 100          | 40
}

// How far behind the front axle a load rides.
pub fn Stowage.distance(self, vehicle: Vehicle) -> Int {
  spec wheelbase = vehicle.body().wheelbase
  claim match self {
    :cabin => 2 * result == wheelbase
    :trunk => result == wheelbase
    :hitch => result == wheelbase + 40
  }

  vehicle.body().wheelbase * @percent / 100 + @beyond
}

pub data Cargo {
  load: Load = 0,
  // This counts only when there's a load, but is remembered while there's none.
  stowage: Stowage = :cabin,
  box: BoxHeight = 0,
}

pub fn Cargo.is_empty(self) -> Bool { @load == 0 and @box == 0 }

pub table Handling | label: Str {
  aboard           | "Leave it aboard"
  unloaded         | "Unload it first"
}

// The load comes off `load_step` pounds at a time.
pub const minutes_a_step = 1
pub const minutes_a_box = 5

pub fn Cargo.minutes_to_unload(self) -> Int {
  claim 50 * result == @load + if @box > 0 { 50 * 5 } else { 0 }

  @load / load_step * minutes_a_step + if @box > 0 { minutes_a_box } else { 0 }
}

// A vehicle with whatever is on it.
pub data Laden { vehicle: Vehicle, cargo: Cargo = Cargo {} }

pub fn Laden.weight(self) -> Int {
  claim result == @vehicle.front + @vehicle.rear + @cargo.load

  // The load is neither lost nor counted twice.
  claim result == @weight_on(:front) + @weight_on(:rear)

  @vehicle.weight() + @cargo.load
}

pub fn Laden.weight_on(self, end: End) -> Int {
  // The rear axle gains the load's moment over the wheelbase, rounded up, and the front the rest.
  spec gain = if end == :rear {
    result - @vehicle.rear
  } else {
    @cargo.load + @vehicle.front - result
  }

  spec wheelbase = @vehicle.body().wheelbase
  claim 0 <= gain * wheelbase - @cargo.load * @cargo.stowage.distance(@vehicle) < wheelbase

  // No load tips the vehicle itself.
  claim result > 0

  moment = @cargo.load * @cargo.stowage.distance(@vehicle)
  on_rear = moment.ceil_div(@vehicle.body().wheelbase)
  @vehicle.weight_on(end) + if end == :rear { on_rear } else { @cargo.load - on_rear }
}

pub fn Laden.height(self) -> Int { @vehicle.body().height + @cargo.box }

test "a load is shared between the axles by where it rides" {
  // On the hitch, 600 lb is 148 inches along a wheelbase of 108, which puts 822.2 lb on the rear.
  (stowage, front, rear) =
    each((Stowage.cabin, 2500, 2000), (Stowage.trunk, 2200, 2300), (Stowage.hitch, 1977, 2523))
  wagon = Laden { vehicle: :wagon, cargo: Cargo { load: 600, stowage } }
  expect wagon.weight_on(:front) == front and wagon.weight_on(:rear) == rear
}
