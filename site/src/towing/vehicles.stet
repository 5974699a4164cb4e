// The stranded vehicles. Every figure is invented for training. Throughout the program, weights
// are in pounds and lengths are in inches.

pub table End | label: Str {
  front       | "Front"
  rear        | "Rear"
}

pub fn End.other(self) -> End {
  if self == :front { :rear } else { :front }
}

pub table Drive | label: Str {
  front_wheel   | "front-wheel drive"
  rear_wheel    | "rear-wheel drive"
  all_wheel     | "all-wheel drive"
}

// `front` and `rear` are the weights on the two axles.
pub table Vehicle | label: Str       | noun: Str        | drive: Drive | front: Int | rear: Int {
  hatchback       | "Hatchback"      | "hatchback"      | :front_wheel | 1700       | 1100
  wagon           | "Wagon"          | "wagon"          | :all_wheel   | 2200       | 1700
  coupe           | "Low coupe"      | "coupe"          | :rear_wheel  | 1750       | 1650
  electric        | "Electric sedan" | "electric sedan" | :all_wheel   | 2500       | 2650
  minivan         | "Minivan"        | "minivan"        | :front_wheel | 2550       | 2000
  pickup          | "Diesel pickup"  | "pickup"         | :rear_wheel  | 4500       | 3100
}

// The flat top of the roof runs from `roof_start` to `roof_end`, measured back from the front axle.
pub data Body { wheelbase: Int, height: Int, roof_start: Int, roof_end: Int }

pub fn Vehicle.body(self) -> Body {
  match self {
    :hatchback => Body { wheelbase: 100, height: 58, roof_start: 42, roof_end: 104 }
    :wagon => Body { wheelbase: 108, height: 66, roof_start: 44, roof_end: 128 }
    :coupe => Body { wheelbase: 100, height: 50, roof_start: 52, roof_end: 80 }
    :electric => Body { wheelbase: 116, height: 57, roof_start: 46, roof_end: 92 }
    :minivan => Body { wheelbase: 120, height: 70, roof_start: 36, roof_end: 148 }
    :pickup => Body { wheelbase: 150, height: 75, roof_start: 44, roof_end: 106 }
  }
}

pub fn Vehicle.weight(self) -> Int { @front + @rear }

pub fn Vehicle.weight_on(self, end: End) -> Int {
  if end == :front { @front } else { @rear }
}

pub fn Vehicle.is_driven(self, end: End) -> Bool {
  match @drive {
    :front_wheel => end == :front
    :rear_wheel => end == :rear
    :all_wheel => true
  }
}

pub fn Vehicle.is_low_slung(self) -> Bool { self == :coupe }
