// The whole rig on its way, with the weight under each axle.
import ../towing/rig { Rig }
import ../towing/situation { Situation }
import ../towing/vehicles { End }
import ../towing/weights { weigh }
import ../words/units { pounds }
import ./geometry {
  Camera, Point, front_axle, front_bumper, full_scale, picture_width, raised_pose,
}
import ./machines { Deck, Dolly, Stowed, Stranded, TowTruck, WheelLift, World }

const ground = 196.0

pub fn road_camera(situation: Situation, rig: Rig) -> Camera {
  right = raised_pose(situation, rig).far_bumper()
  Camera.centered(front_bumper(rig), right, full_scale(situation), ground)
}

// `children` are drawn on top, in the picture's units.
pub view RoadPicture(situation: Situation, rig: Rig, children: view()) {
  <svg
    class="road-picture"
    viewBox="0 0 {picture_width} 256"
    role="img"
    aria-label="Side view of the {rig.truck.label} taking the {situation.vehicle.noun} away, {rig.end.name} end first"
  >
    <rect class="road" y={ground} width={picture_width} height="7"/>
    <path class="road-marks" d="M0 {ground + 3.5}H{picture_width}"/>
    <World camera={road_camera(situation, rig)}>
      <InTow situation={situation} rig={rig} is_driving={true}/>
    </World>
    <AxleWeights situation={situation} rig={rig}/>
    children()
  </svg>
}

pub view InTow(situation: Situation, rig: Rig, is_driving: Bool) {
  pose = raised_pose(situation, rig)
  trailing = rig.end.other()

  <TowTruck truck={rig.truck} is_driving={is_driving}>
    if rig.truck.has_deck() { <Deck/> } else { <WheelLift x={pose.foot.x} rise={pose.foot.y}/> }
  </TowTruck>
  if rig.handling == :unloaded { <Stowed truck={rig.truck} cargo={situation.cargo}/> }
  <Stranded
    situation={situation}
    pose={pose}
    rolling={End.all.filter(end => is_driving and rig.support(end) == :road)}
  />
  if rig.support(trailing) == :dollies {
    <Dolly x={pose.hub(trailing).x} rise={F64(rig.dollies.rise)} is_driving={is_driving}/>
  }
}

view AxleWeights(situation: Situation, rig: Rig) {
  camera = road_camera(situation, rig)
  weights = weigh(situation, rig)

  <AxleWeight camera={camera} x={front_axle(rig)} weight={weights.steering}/>
  <AxleWeight camera={camera} x={0.0} weight={weights.drive}/>
  if weights.trailing > 0 {
    <AxleWeight
      camera={camera}
      x={raised_pose(situation, rig).hub(rig.end.other()).x}
      weight={weights.trailing}
    />
  }
}

// The arrow's shaft is as wide as the weight is heavy.
view AxleWeight(camera: Camera, x: F64, weight: Int) {
  half = F64(weight) / 600.0

  <g transform="translate({camera.project(Point { x, y: 0.0 }).x} {ground + 7.0})">
    if weight > 0 {
      <path class="weight-arrow" d="M{-half} 0V12h-5L0 24L{half + 5.0} 12h-5V0Z"/>
    }
    <text class="weight" y="46">{pounds(weight)}</text>
  </g>
}
