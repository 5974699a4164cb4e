// A rig is one answer to each of the trainer's six questions. It may or may not be workable.
import ./cargo { Cargo, Handling, Laden }
import ./fleet { Dollies, Skates, Truck, Winching }
import ./situation { Situation }
import ./vehicles { End }

// `end` is the end that's lifted, or that goes up a deck first.
pub data Rig {
  truck: Truck,
  end: End,
  dollies: Dollies = :without,
  skates: Skates = :without,
  winching: Winching = :without,
  handling: Handling = :aboard,
}

// What a pair of the vehicle's wheels stands on during the trip.
pub type Support = road | cradle | dollies | deck

pub fn Rig.support(self, end: End) -> Support {
  if @truck.has_deck() { return :deck }
  if end == @end { return :cradle }
  if @dollies == :without { :road } else { :dollies }
}

// The end that faces the truck before anything has moved.
pub fn Rig.near_end(self) -> End {
  if @winching == :turn { @end.other() } else { @end }
}

// Whether the pieces make no sense together, in any situation.
pub fn Rig.is_mismatched(self) -> Bool {
  if @truck.has_deck() { return @winching == :without or @dollies != :without }
  @winching == :deck or (@winching == :without and @skates != :without)
}

// The vehicle as it's lifted and towed.
pub fn Rig.towed(self, situation: Situation) -> Laden {
  claim result.vehicle == situation.vehicle
  claim if @handling == :aboard { result.cargo == situation.cargo } else { result.cargo.is_empty() }

  if @handling == :aboard { situation.as_found() } else { Laden { vehicle: situation.vehicle } }
}

// The load that rides on the truck.
pub fn Rig.load_on_truck(self, situation: Situation) -> Int {
  claim result + @towed(situation).cargo.load == situation.cargo.load

  if @handling == :unloaded { situation.cargo.load } else { 0 }
}

pub fn Rig.minutes(self, cargo: Cargo) -> Int {
  unloading = if @handling == :unloaded { cargo.minutes_to_unload() } else { 0 }
  @truck.minutes + @dollies.minutes + @skates.minutes + @winching.minutes + unloading
}

// Rigs that are equally quick are listed in this order.
pub fn all_rigs() -> List<Rig> {
  claim every rig: Rig { result.has(rig) }
  claim result.all_distinct(rig => rig)

  Truck.all.flat_map(truck => End.all.flat_map(end => rigs_with(truck, end)))
}

fn rigs_with(truck: Truck, end: End) -> List<Rig> {
  claim every rig: Rig { result.has(rig) == (rig.truck == truck and rig.end == end) }
  claim result.all_distinct(rig => rig)

  Dollies.all.flat_map(dollies => Skates.all.flat_map(skates => {
    Winching.all.flat_map(winching => {
      Handling.all.map(handling => Rig { truck, end, dollies, skates, winching, handling })
    })
  }))
}

expect all_rigs().size == 4 * 2 * 3 * 4 * 4 * 2

test "cargo takes time only if it's unloaded" {
  rig = Rig { truck: :mule, end: :rear, dollies: :heavy, skates: :rear, winching: :drag }
  (cargo, unloading) = each(
    (Cargo {}, 0),
    (Cargo { load: 750 }, 15),
    (Cargo { box: 1 }, 5),
    (Cargo { load: 1200, box: 24 }, 29),
  )

  expect rig.minutes(cargo) == 32
  expect Rig { ..rig, handling: :unloaded }.minutes(cargo) == 32 + unloading
}
