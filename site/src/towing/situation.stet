// What the driver finds on arrival: the vehicle, its damage, its cargo and the way in. With that
// job go the trucks that are out on a call that day.
import ./cargo { Cargo, Laden }
import ./fleet { Truck }
import ./vehicles { End, Vehicle }

pub table Fault | label: Str            | phrase: Str {
  brake         | "Parking brake stuck" | "its parking brake stuck"
  park          | "Stuck in Park"       | "its shifter stuck in Park"
  steering      | "Steering broken"     | "its steering broken"
  flat          | "Rear tire flat"      | "a rear tire flat"
  wheel         | "Front wheel off"     | "a front wheel torn off"
}

pub table Place | label: Str {
  street        | "On the street"
  garage        | "In a garage"
  bank          | "Down a bank"
}

pub table Facing | label: Str {
  nose_in        | "Nose-in"
  nose_out       | "Nose-out"
  clear          | "Ends clear"
}

pub table Room | label: Str {
  wide         | "Room to turn"
  narrow       | "Narrow lane"
}

pub table Trip | label: Str {
  town         | "Across town"
  highway      | "Highway"
}

pub const lowest_roof = 78
pub const highest_roof = 126
pub type RoofHeight = Int where lowest_roof <= it <= highest_roof

pub data Situation {
  vehicle: Vehicle,
  faults: Set<Fault> = Set(),
  place: Place = :street,
  // This counts only in a garage, but is remembered while the vehicle is elsewhere.
  roof: RoofHeight = 84,
  facing: Facing = :clear,
  room: Room = :wide,
  trip: Trip = :town,
  cargo: Cargo = Cargo {},
  // This belongs to the day, and all the rest to the job.
  out: Set<Truck> = Set(),
}

// The job alone, as it is on a day when every truck is in.
pub fn Situation.job(self) -> Situation { Situation { ..self, out: Set() } }

pub fn Situation.is_out(self, truck: Truck) -> Bool { @out.has(truck) }

// They're in the fleet's order, whichever was ticked first.
pub fn Situation.trucks_out(self) -> List<Truck> { Truck.all.filter(truck => @is_out(truck)) }

// The vehicle before anything is unloaded.
pub fn Situation.as_found(self) -> Laden { Laden { vehicle: @vehicle, cargo: @cargo } }

pub fn Situation.emptied(self) -> Situation { Situation { ..self, cargo: Cargo {} } }

pub fn Situation.has(self, fault: Fault) -> Bool { @faults.has(fault) }

// Returns the fault that keeps the wheels at this end from rolling even a few feet.
pub fn Situation.seized_by(self, end: End) -> Fault? {
  if end == :front and @has(:wheel) { return :wheel }
  if end == :rear and @has(:brake) { return :brake }
  if @vehicle.is_driven(end) and @has(:park) { return :park }
  none
}

// Returns the fault that keeps the wheels at this end from trailing at road speed.
pub fn Situation.unroadworthy_by(self, end: End) -> Fault? {
  if @seized_by(end) is some(fault) { return fault }
  if end == :front and @has(:steering) { return :steering }
  if end == :rear and @has(:flat) { return :flat }
  none
}

// Whether a truck or its cable can get at this end, as the vehicle stands.
pub fn Situation.is_exposed(self, end: End) -> Bool {
  match @facing {
    :nose_in => end == :rear
    :nose_out => end == :front
    :clear => true
  }
}

test "Park seizes just the driven wheels" {
  parked = Situation { vehicle: :hatchback, faults: Set.of([Fault.park]) }
  expect parked.seized_by(:front) == :park and parked.seized_by(:rear) is none
  expect Situation { ..parked, vehicle: :wagon }.seized_by(:rear) == :park
}

test "a flat tire rolls a few feet, but not down the road" {
  flat = Situation { vehicle: :hatchback, faults: Set.of([Fault.flat]) }
  expect flat.seized_by(:rear) is none
  expect flat.unroadworthy_by(:rear) == :flat and flat.unroadworthy_by(:front) is none
}
