// Ties each annotation to the point of the picture that it's about.
import ../towing/fleet
import ../towing/rig { Rig }
import ../towing/situation { Situation }
import ../towing/vehicles { End }
import ../words/annotations { Annotation, Spot, Stage, annotations }
import ./geometry { Point, Pose, front_axle, raised_pose }
import ./layout { Layout, is_stowed_at_scene }
import ./road { road_camera }
import ./shapes { stowed_box, stowed_load, truck_shape, vehicle_shape }

// `target` is in the picture's units.
pub data Callout { annotation: Annotation, target: Point }

// They're in order from left to right, so that their lines don't cross.
pub fn callouts(stage: Stage, situation: Situation, rig: Rig) -> List<Callout> {
  layout = Layout(situation, rig)
  camera = if stage == :scene { layout.camera } else { road_camera(situation, rig) }
  annotations(stage, situation, rig)
    .map(annotation => Callout {
      annotation,
      target: camera.project(place_of(annotation.spot, situation, rig, layout)),
    })
    .sorted_by(callout => callout.target.x)
}

fn place_of(spot: Spot, situation: Situation, rig: Rig, layout: Layout) -> Point {
  truck = truck_shape(rig.truck)
  raised = raised_pose(situation, rig)
  match spot {
    :truck => Point { x: front_axle(rig), y: truck.hood }
    :hookup => hookup_point(situation, rig, layout)
    :roof => layout.peak
    :skates if rig.winching == :without => idle_skate_point(layout.found, rig)
    :skates => under_wheel(layout.found, skated_end(situation, rig))
    :steering => Point { x: front_axle(rig), y: 2.0 * truck.wheel_radius }
    :drive => Point { x: 0.0, y: 2.0 * truck.wheel_radius }
    :raised_vehicle => atop_wheel(raised, rig.end)
    :trailing => atop_wheel(raised, rig.end.other())
    :cargo_found => cargo_point(situation, rig, layout)
    :cargo_carried => load_point(situation, rig, raised)
  }
}

// That's on the box if there is one, or else on the load.
fn cargo_point(situation: Situation, rig: Rig, layout: Layout) -> Point {
  if is_stowed_at_scene(situation, rig) and stowed_box(rig.truck, situation.cargo) is some(box) {
    return Point { x: box.x, y: box.y + box.height / 2.0 }
  }

  box = layout.found.box() else return load_point(situation, rig, layout.found)

  // The annotation on headroom points to the other end of the roof, or to its middle.
  layout.found.locate(
    if rig.end == :front { box.right() - 4.0 } else { box.left() + 4.0 },
    box.y + box.height / 2.0,
  )
}

// That's at a corner of the crate, clear of any annotation about the wheel below it. With no load,
// it's in the empty cabin.
fn load_point(situation: Situation, rig: Rig, pose: Pose) -> Point {
  if pose.load() is some(load) { return pose.locate(load.right() - 1.0, load.top() - 1.0) }
  load =
    stowed_load(rig.truck, situation.cargo) else return pose.locate(pose.wheelbase() / 2.0, 26.0)
  Point { x: load.left() + 1.0, y: load.top() - 1.0 }
}

// That's on the lift's arm or the cable, or else at the end that the truck can't get hold of.
fn hookup_point(situation: Situation, rig: Rig, layout: Layout) -> Point {
  if layout.is_lifted_in_place { return Point { x: 36.0, y: layout.found.foot.y + 2.0 } }
  if rig.winching == :without or not situation.is_exposed(rig.near_end()) {
    return atop_wheel(layout.found, rig.end)
  }

  (drum, hook) = layout.cable(rig)
  Point { x: (drum.x + hook.x) / 2.0, y: (drum.y + hook.y) / 2.0 }
}

// With no winching every skate is wrong. The point keeps clear of any dollies, so it's at the
// lifted end if that has a skate, and is close under the wheel.
fn idle_skate_point(pose: Pose, rig: Rig) -> Point {
  from_hub(pose, if rig.skates.are_under(rig.end) { rig.end } else { rig.end.other() }, 0.45, -0.9)
}

// The end whose skates are wrong, or else one that has them.
fn skated_end(situation: Situation, rig: Rig) -> End {
  wrong =
    End.all.first_where(end => rig.skates.are_under(end) != (situation.seized_by(end) is not none))
  wrong else (if rig.skates.are_under(:front) { End.front } else { End.rear })
}

// If there's a load over the wheel, the point moves to its side, where a pin won't hide that.
fn atop_wheel(pose: Pose, end: End) -> Point {
  if end == :rear and pose.cargo.load > 0 and pose.cargo.stowage == :trunk {
    return from_hub(pose, end, if pose.lead == :rear { 0.95 } else { -0.95 }, -0.3)
  }

  from_hub(pose, end, 0.0, 1.0)
}

fn under_wheel(pose: Pose, end: End) -> Point { from_hub(pose, end, 1.1, -0.6) }

// The offsets are in wheel radii.
fn from_hub(pose: Pose, end: End, right: F64, up: F64) -> Point {
  (hub, radius) = (pose.hub(end), vehicle_shape(pose.vehicle).wheel_radius)
  Point { x: hub.x + right * radius, y: hub.y + up * radius }
}

test "every annotation points to somewhere in its picture" (situation: Situation, rig: Rig) {
  for callout in Stage.all.flat_map(stage => callouts(stage, situation, rig)) {
    expect 0.0 < callout.target.x < geometry.picture_width and 0.0 < callout.target.y < 236.0
  }
}

test "an annotation on skates points to one, unless the winch would scrape a wheel that has none" (
  situation: Situation,
  rig: Rig,
) {
  layout = Layout(situation, rig)
  for skates in fleet.Skates.all {
    if skates == :without { continue }
    spot = place_of(:skates, situation, Rig { ..rig, skates }, layout)
    end = End.all.min_by(it => (layout.found.hub(it).x - spot.x).abs().to_int_clamped(0, 999))
      else panic("a vehicle has ends")
    expect skates.are_under(end)
      or (rig.winching != :without and situation.seized_by(end) is not none)
  }
}
