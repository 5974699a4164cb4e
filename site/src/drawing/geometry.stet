// Where things stand in a side view. The truck faces left, with its rear axle at x = 0. Lengths are
// in inches, and y points up from the road.
import ../towing/cargo { Cargo }
import ../towing/fleet { deck_height }
import ../towing/headroom
import ../towing/rig { Rig }
import ../towing/situation { Situation }
import ../towing/vehicles { End, Vehicle }
import ./shapes { Block, box_on, load_on, truck_nose, vehicle_shape }

pub data Point { x: F64, y: F64 }

// A vehicle's place. Its `lead` end is toward the truck, and that end's wheels rest at `foot`.
// The other wheels are `drop` lower, and `cargo` is what's on it.
pub data Pose { vehicle: Vehicle, cargo: Cargo, lead: End, foot: Point, drop: F64 = 0.0 }

pub fn raised_pose(situation: Situation, rig: Rig) -> Pose {
  rise = headroom.rise(rig, rig.end)
  foot = Point { x: F64(rig.truck.chassis().overhang), y: F64(rise) }
  drop = F64(rise - headroom.rise(rig, rig.end.other()))
  Pose { vehicle: situation.vehicle, cargo: rig.towed(situation).cargo, lead: rig.end, foot, drop }
}

pub fn Pose.wheelbase(self) -> F64 { F64(@vehicle.body().wheelbase) }

pub fn Pose.sine(self) -> F64 { @drop / @wheelbase() }

pub fn Pose.cosine(self) -> F64 { (1.0 - @sine() * @sine()).sqrt() }

// Where a point of the body ends up, given how far it is behind the front axle and how high.
pub fn Pose.locate(self, behind_front: F64, height: F64) -> Point {
  along = if @lead == :front { behind_front } else { @wheelbase() - behind_front }
  Point {
    x: @foot.x + along * @cosine() + height * @sine(),
    y: @foot.y - along * @sine() + height * @cosine(),
  }
}

pub fn Pose.hub(self, end: End) -> Point {
  @locate(if end == :front { 0.0 } else { @wheelbase() }, vehicle_shape(@vehicle).wheel_radius)
}

pub fn Pose.load(self) -> Block? { load_on(@vehicle, @cargo) }

pub fn Pose.box(self) -> Block? { box_on(@vehicle, @cargo) }

// How far the vehicle reaches past an axle, with any hitch carrier.
pub fn Pose.overhang(self, end: End) -> F64 {
  body = vehicle_shape(@vehicle).overhang(end)
  if end == :rear and @load() is some(load) { max(body, load.right() - @wheelbase()) } else { body }
}

pub fn Pose.far_bumper(self) -> F64 { @foot.x + @wheelbase() + @overhang(@lead.other()) }

pub fn front_axle(rig: Rig) -> F64 { -F64(rig.truck.chassis().wheelbase) }

pub fn front_bumper(rig: Rig) -> F64 { front_axle(rig) - truck_nose }

pub const picture_width = 900.0

// All the rigs for a job share a scale, so that they can be compared. It's smaller only if a roof
// box on a flatbed would reach the annotations' lines.
pub fn full_scale(situation: Situation) -> F64 {
  if situation.cargo.box == 0 { return 1.6 }
  min(1.6, 178.0 / F64(deck_height + situation.as_found().height()))
}

// Turns inches into the picture's units, in which y points down and the road is at `ground`.
pub data Camera { scale: F64, origin: F64, ground: F64 }

// Centers what's between `left` and `right`.
pub fn Camera.centered(left: F64, right: F64, scale: F64, ground: F64) -> Camera {
  Camera { scale, origin: (picture_width - (left + right) * scale) / 2.0, ground }
}

pub fn Camera.project(self, point: Point) -> Point {
  Point { x: @origin + point.x * @scale, y: @ground - point.y * @scale }
}

test "the roof is drawn as high as the rules say it is" (situation: Situation, rig: Rig) {
  pose = raised_pose(situation, rig)
  corner = F64(headroom.high_corner(situation.vehicle, rig))
  drawn = pose.locate(corner, pose.box()?.top() else F64(situation.vehicle.body().height))

  // The rules round up, and ignore the half inch that a body loses by leaning, or 0.7 with a box.
  expect -0.001
    < F64(headroom.raised_height(situation, rig)) - drawn.y
    < if pose.box() is none { 1.5 } else { 1.7 }
}
