// The fleet's trucks and gear. Every figure is invented for training, and `minutes` is what each
// thing adds to the time on scene.
import ./vehicles { End }

// `capacity` is what the wheel-lift or the deck may carry, and `winch` is what the winch may pull.
pub table Truck | label: Str | kind: Str        | height: Int | capacity: Int | winch: Int | minutes: Int {
  terrier       | "Terrier"  | "garage wrecker" | 74          | 3000          | 3500       | 6
  mule          | "Mule"     | "light wrecker"  | 92          | 4000          | 7000       | 8
  ox            | "Ox"       | "heavy wrecker"  | 112         | 8000          | 16000      | 14
  camel         | "Camel"    | "flatbed"        | 102         | 7000          | 8000       | 16
}

// `front` and `rear` are the weights on the empty truck's axles. `overhang` is how far behind the
// rear axle the vehicle's leading wheels ride. On a deck they ride ahead of it.
pub data Chassis { front: Int, rear: Int, wheelbase: Int, overhang: Int }

pub fn Truck.chassis(self) -> Chassis {
  match self {
    :terrier => Chassis { front: 3000, rear: 3400, wheelbase: 125, overhang: 78 }
    :mule => Chassis { front: 4600, rear: 5200, wheelbase: 160, overhang: 88 }
    :ox => Chassis { front: 8200, rear: 9400, wheelbase: 190, overhang: 100 }
    :camel => Chassis { front: 6400, rear: 6200, wheelbase: 210, overhang: -80 }
  }
}

pub const deck_height = 42

// How far a wheel-lift raises the wheels in its cradle.
pub const lift_height = 12

pub const skate_height = 1

pub fn Truck.weight(self) -> Int { @chassis().front + @chassis().rear }

pub fn Truck.has_deck(self) -> Bool { self == :camel }

// A bulky truck is too wide for a lane, and its crossbar is too thick for a low car.
pub fn Truck.is_bulky(self) -> Bool { self == :ox }

// Dollies carry the end that isn't lifted, and `rise` is how far they hold it off the road.
pub table Dollies | label: Str      | capacity: Int | weight: Int | rise: Int | minutes: Int {
  without         | "No dollies"    | 0             | 0           | 0         | 0
  light           | "Light dollies" | 2000          | 90          | 4         | 7
  heavy           | "Heavy dollies" | 3200          | 160         | 6         | 11
}

// Skates are plastic shoes, on which a wheel that won't roll can slide while it's winched.
pub table Skates | label: Str     | minutes: Int {
  without        | "No skates"    | 0
  front          | "Front skates" | 3
  rear           | "Rear skates"  | 3
  both           | "Four skates"  | 6
}

pub fn Skates.are_under(self, end: End) -> Bool {
  match self {
    :without => false
    :front => end == :front
    :rear => end == :rear
    :both => true
  }
}

// A drag brings the vehicle out to a truck that waits in the open.
pub table Winching | label: Str        | is_drag: Bool | minutes: Int {
  without          | "No winching"     | false         | 0
  deck             | "Straight aboard" | false         | 4
  drag             | "Short drag out"  | true          | 10
  turn             | "Drag and turn"   | true          | 18
}
