// Lays out the scene where the vehicle is picked up.
import ../towing/cargo { Cargo }
import ../towing/headroom
import ../towing/rig { Rig }
import ../towing/situation { Situation }
import ./geometry {
  Camera, Point, Pose, front_axle, front_bumper, full_scale, picture_width, raised_pose,
}
import ./shapes { beacon_x, truck_shape }

pub const ground = 196.0
pub const bank_depth = 20.0
pub const bank_width = 44.0
pub const wall_thickness = 9.0

// A lowered deck meets the road here.
pub const ramp_foot = 232.0
pub const ramp_sine = 0.2

pub data Layout {
  // Otherwise the vehicle is drawn where it was found, and `bound_for` is drawn as an outline.
  is_lifted_in_place: Bool,
  found: Pose,
  bound_for: Pose,
  // Where the roof begins, and where the bank does.
  door: F64,
  brink: F64,
  wall: F64,
  // The top of the tallest thing under the roof.
  peak: Point,
  camera: Camera,
}

pub fn Layout.new(situation: Situation, rig: Rig) -> Layout {
  is_lifted_in_place = rig.winching == :without
    and not rig.truck.has_deck()
    and situation.is_exposed(rig.end)
    and situation.place != :bank
  bound_for = destination(situation, rig)
  brink = 6.0
    + if rig.truck.has_deck() {
      max(ramp_foot, bound_for.far_bumper())
    } else {
      bound_for.far_bumper()
    }

  found = if is_lifted_in_place { bound_for } else { parked_beyond(brink, situation, rig) }
  (left, wall) = (front_bumper(rig) - 14.0, found.far_bumper() + 12.0)

  Layout {
    is_lifted_in_place,
    found,
    bound_for,
    door: if rig.winching.is_drag { brink + 20.0 } else { left },
    brink,
    wall,
    peak: peak_point(situation, rig, found, bound_for),
    camera: camera_for(situation, left, wall + wall_thickness),
  }
}

// The cable's ends, at the truck and at the vehicle.
pub fn Layout.cable(self, rig: Rig) -> (Point, Point) {
  drum = if rig.truck.has_deck() {
    Point { x: -6.0, y: 55.0 }
  } else {
    Point { x: 20.0, y: truck_shape(rig.truck).boom }
  }

  (drum, @found.hub(@found.lead))
}

fn destination(situation: Situation, rig: Rig) -> Pose {
  raised = raised_pose(situation, rig)
  if not (rig.truck.has_deck() and rig.winching.is_drag) { return raised }
  tilted = Pose { ..raised, drop: raised.wheelbase() * ramp_sine }
  up_ramp = 186.0
  Pose {
    ..tilted,
    foot: Point { x: ramp_foot - up_ramp * tilted.cosine(), y: up_ramp * ramp_sine },
  }
}

// The vehicle faces the way that it was parked, even if the rig wants its other end.
fn parked_beyond(brink: F64, situation: Situation, rig: Rig) -> Pose {
  wanted = rig.near_end()
  lead = if situation.is_exposed(wanted) { wanted } else { wanted.other() }
  cargo = if is_stowed_at_scene(situation, rig) { Cargo {} } else { situation.cargo }
  y = if situation.place == :bank { -bank_depth } else { 0.0 }
  var pose = Pose {
    vehicle: situation.vehicle,
    cargo,
    lead,
    foot: Point { x: brink + bank_width, y },
  }

  pose.foot.x += pose.overhang(lead)
  pose
}

// Whether the cargo is on the truck already. Down a bank, it comes off only after the pull.
pub fn is_stowed_at_scene(situation: Situation, rig: Rig) -> Bool {
  rig.handling == :unloaded and situation.place != :bank
}

fn peak_point(situation: Situation, rig: Rig, found: Pose, bound_for: Pose) -> Point {
  vehicle = found.vehicle
  peak = headroom.peak(situation, rig)
  (corner, height) = (F64(headroom.high_corner(vehicle, rig)), F64(rig.towed(situation).height()))
  x = match peak.what {
    :truck => front_axle(rig) + beacon_x
    :raised_vehicle => bound_for.locate(corner, height).x
    :dragged_vehicle =>
      found.locate(F64(vehicle.body().roof_start + vehicle.body().roof_end) / 2.0, height).x
  }

  Point { x, y: F64(peak.height) }
}

// As large as will fit, up to the scale of the road's picture.
fn camera_for(situation: Situation, left: F64, right: F64) -> Camera {
  var scale = min(full_scale(situation), (picture_width - 16.0) / (right - left))
  if situation.place == :garage {
    scale = min(scale, (ground - 20.0) / (F64(situation.roof) + wall_thickness))
  }

  Camera.centered(left, right, scale, ground)
}

test "the truck is drawn under the roof just when the rules put it there" (
  situation: Situation,
  rig: Rig,
) {
  layout = Layout(situation, rig)
  expect (layout.door < front_bumper(rig)) == not rig.winching.is_drag
  expect layout.door < layout.peak.x < layout.wall
  if rig.winching.is_drag { expect layout.bound_for.far_bumper() < layout.door }
}
