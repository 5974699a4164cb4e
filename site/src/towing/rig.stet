// A rig is one answer to each of the trainer's five questions. It may or may not be workable.
import ./fleet { Dollies, Skates, Truck, Winching }
import ./vehicles { End }

// `end` is the end that's lifted, or that goes up a deck first.
pub data Rig {
  truck: Truck,
  end: End,
  dollies: Dollies = :without,
  skates: Skates = :without,
  winching: Winching = :without,
}

// What a pair of the vehicle's wheels stands on during the trip.
pub type Support = road | cradle | dollies | deck

pub fn Rig.support(self, end: End) -> Support {
  if @truck.has_deck() { return :deck }
  if end == @end { return :cradle }
  if @dollies == :without { :road } else { :dollies }
}

// The end that faces the truck before anything has moved.
pub fn Rig.near_end(self) -> End {
  if @winching == :turn { @end.other() } else { @end }
}

// Whether the pieces make no sense together, in any situation.
pub fn Rig.is_mismatched(self) -> Bool {
  if @truck.has_deck() { return @winching == :without or @dollies != :without }
  @winching == :deck or (@winching == :without and @skates != :without)
}

pub fn Rig.minutes(self) -> Int {
  @truck.minutes + @dollies.minutes + @skates.minutes + @winching.minutes
}

pub fn all_rigs() -> List<Rig> {
  claim every rig: Rig { result.has(rig) }
  claim result.all_distinct(rig => rig)

  Truck.all.flat_map(truck => End.all.flat_map(end => rigs_with(truck, end)))
}

fn rigs_with(truck: Truck, end: End) -> List<Rig> {
  Dollies.all.flat_map(dollies => Skates.all.flat_map(skates => {
    Winching.all.map(winching => Rig { truck, end, dollies, skates, winching })
  }))
}

expect all_rigs().size == 4 * 2 * 3 * 4 * 4

expect Rig { truck: :mule, end: :rear, dollies: :heavy, skates: :rear, winching: :drag }.minutes()
  == 32
