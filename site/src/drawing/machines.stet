// The trucks, vehicles and gear, drawn in inches.
import ../towing/cargo { Cargo }
import ../towing/fleet { Truck, deck_height }
import ../towing/situation { Situation }
import ../towing/vehicles { End }
import ./geometry { Camera, Pose }
import ./shapes { Block, beacon_x, cab_back, stowed_box, stowed_load, truck_shape, vehicle_shape }

// Its children are in inches, with y pointing up.
pub view World(camera: Camera, children: view()) {
  <g
    class="world"
    transform="translate({camera.origin} {camera.ground}) scale({camera.scale} {-camera.scale})"
  >
    children()
  </g>
}

type Motion = still | turning | seized | missing

view Wheel(name: Literal, x: F64, radius: F64, motion: Motion) {
  <g
    class="wheel wheel-{motion.name}"
    data-wheel={name}
    transform="translate({x} {radius}) scale({radius / 10.0})"
  >
    <circle class="tire" r="10"/>
    <circle class="rim" r="6.4"/>
    match motion {
      :turning => <path class="spin" d="M3.8 0A3.8 3.8 0 1 1 0-3.8m-1.4-1.6l1.8 1.6-1.8 1.6"/>
      :seized => <path class="cross" d="M-3-3L3 3M-3 3L3-3"/>
      :still | :missing => <circle class="steel" r="2"/>
    }
  </g>
}

view Posed(pose: Pose, children: view()) {
  front = pose.locate(0.0, 0.0)
  direction = if pose.lead == :front { 1.0 } else { -1.0 }
  (sine, cosine) = (pose.sine(), pose.cosine())

  <g transform="matrix({direction * cosine} {-direction * sine} {sine} {cosine} {front.x} {front.y})">
    children()
  </g>
}

// `rolling` has the ends whose wheels are pulled along the ground.
pub view Stranded(situation: Situation, pose: Pose, rolling: List<End>) {
  shape = vehicle_shape(pose.vehicle)

  <Posed pose={pose}>
    <path class="car" d={shape.body}/>
    <path class="glass" d={shape.glass}/>
    <path class="seam" d={shape.seams}/>
    <rect
      class="headlamp"
      x={2.5 - shape.nose}
      y={shape.wheel_radius * 1.4}
      width="6"
      height="3.5"
      rx="1.5"
    />
    <rect
      class="tail-lamp"
      x={pose.wheelbase() + shape.tail - 5.0}
      y={shape.wheel_radius * 2.1}
      width="4"
      height="6"
      rx="1"
    />
    <Wheel
      name="front"
      x={0.0}
      radius={shape.wheel_radius}
      motion={motion_of(situation, :front, rolling)}
    />
    if situation.has(:flat) {
      <ellipse
        class="tire flat"
        cx={pose.wheelbase()}
        cy="3.5"
        rx={shape.wheel_radius + 3.0}
        ry="3.5"
      />
    }
    <Wheel
      name="rear"
      x={pose.wheelbase()}
      radius={shape.wheel_radius}
      motion={motion_of(situation, :rear, rolling)}
    />
    <g data-cargo="aboard">
      if pose.load() is some(load) {
        if pose.cargo.stowage == :hitch {
          <path class="carrier" d="M{load.left() - 10.0} {load.y - 1.0}H{load.right()}v5"/>
        }
        <Crate block={load}/>
      }
      if pose.box() is some(box) { <RoofBox block={box}/> }
    </g>
  </Posed>
}

view Crate(block: Block) {
  (left, right) = (block.left(), block.right())

  <rect class="cargo crate" x={left} y={block.y} width={block.width} height={block.height}/>
  <path
    class="seam"
    d="M{left} {block.y}L{right} {block.top()}M{left} {block.top()}L{right} {block.y}"
  />
}

view RoofBox(block: Block) {
  <rect
    class="cargo roof-box"
    x={block.left()}
    y={block.y}
    width={block.width}
    height={block.height}
    rx="2"
  />
}

// The cargo that has been unloaded onto the truck.
pub view Stowed(truck: Truck, cargo: Cargo) {
  <g data-cargo="unloaded">
    if stowed_load(truck, cargo) is some(load) { <Crate block={load}/> }
    if stowed_box(truck, cargo) is some(box) { <RoofBox block={box}/> }
  </g>
}

fn motion_of(situation: Situation, end: End, rolling: [End]) -> Motion {
  match situation.seized_by(end) {
    some(:wheel) => :missing
    some(_) => :seized
    none => if rolling.has(end) { :turning } else { :still }
  }
}

// `children` is the deck or the wheel-lift, which depends on what the truck is doing.
pub view TowTruck(truck: Truck, is_driving: Bool, children: view()) {
  radius = truck_shape(truck).wheel_radius
  front = -F64(truck.chassis().wheelbase)
  motion = if is_driving { Motion.turning } else { Motion.still }

  <g data-truck={truck.name}>
    children()
    <path class="steel" d="M{front} {radius}H{if truck.has_deck() { 62 } else { 22 }}v13H{front}Z"/>
    if not truck.has_deck() {
      <WreckerBody truck={truck} front={front + cab_back + 2.0}/>
    }
    <g transform="translate({front} 0)"><Cab truck={truck}/></g>
    <Wheel name="steering" x={front} radius={radius} motion={motion}/>
    <Wheel name="drive" x={0.0} radius={radius} motion={motion}/>
  </g>
}

view Cab(truck: Truck) {
  shape = truck_shape(truck)
  (sill, hood, roof) = (shape.wheel_radius - 2.0, shape.hood, F64(truck.height) - 4.0)

  <rect class="beacon" x={beacon_x - 7.0} y={roof} width="14" height="4" rx="1.5"/>
  <path
    class="paint"
    d="M-35 {sill}V{hood - 10.0}q0 7 9 8L16 {hood}L30 {roof - 3.0}q2 3 7 3H62q4 0 4-5V{sill}Z"
  />
  <path class="glass" d="M22 {hood}L33 {roof - 5.0}H59V{hood}Z"/>
  <path class="stripe" d="M-26 {hood - 13.0}H{cab_back}v3H-26Z"/>
  <path class="seam" d="M22 {hood}V{sill + 4.0}H61V{hood}M51 {hood - 5.0}h6"/>
  <rect class="headlamp" x="-35" y={hood - 17.0} width="5" height="7" rx="1"/>
  <rect class="steel" x="-38" y={sill - 1.0} width="14" height="9" rx="2"/>
}

view WreckerBody(truck: Truck, front: F64) {
  shape = truck_shape(truck)
  (sill, top) = (shape.wheel_radius - 2.0, shape.hood - 5.0)

  <path class="ram" d="M10 {top - 4.0}L6 {shape.boom - 8.0}"/>
  <path class="arm" d="M{front + 18.0} {top - 2.0}L20 {shape.boom}"/>
  <circle class="paint" cx="20" cy={shape.boom} r="4"/>
  <path class="paint" d="M{front} {sill}V{top}H21l6-8V{sill + 4.0}l-6-4Z"/>
  <path class="stripe" d="M{front} {top - 8.0}H27l-2 3H{front}Z"/>
  <path
    class="seam"
    d="M{front + 4.0} {sill + 4.0}V{top - 12.0}H{-shape.wheel_radius - 8.0}V{sill + 4.0}Z"
  />
}

// The arm reaches from the truck to a cradle, which holds a wheel whose foot is at `x` and `rise`.
pub view WheelLift(x: F64, rise: F64) {
  <path class="arm" d="M20 26L34 {rise + 2.0}H{x - 14.0}"/>
  <path class="cradle" d="M{x - 14.0} {rise + 6.0}l6-6h16l6 6"/>
}

const deck_front = -138.0
const deck_length = 250.0

pub view Deck() {
  <g transform="translate({deck_front} {deck_height})">
    <path class="steel" d="M8-5H190l-8-7H8Z"/>
    <path class="paint" d="M0 0H{deck_length}l-22-6H0Z"/>
    <path class="paint" d="M-3-6V36h4V-6Z"/>
    <circle class="steel" cx="6" cy="4" r="4"/>
  </g>
}

pub view Dolly(x: F64, rise: F64, is_driving: Bool) {
  motion = if is_driving { Motion.turning } else { Motion.still }

  <path class="gear" d="M{x - 19.0} 7L{x - 9.0} {rise - 1.0}h18L{x + 19.0} 7"/>
  <Wheel name="dolly" x={x - 20.0} radius={7.0} motion={motion}/>
  <Wheel name="dolly" x={x + 20.0} radius={7.0} motion={motion}/>
}

// The deck, slid back and tilted until its tail is on the road at `foot`.
pub view LoweredDeck(foot: F64, sine: F64) {
  cosine = (1.0 - sine * sine).sqrt()

  <path class="ram" d="M-40 26L10 42"/>
  <g transform="matrix({cosine} {-sine} {sine} {cosine} {foot} 0) translate({-deck_front - deck_length} {-deck_height})">
    <Deck/>
  </g>
}

pub view Outline(pose: Pose) {
  shape = vehicle_shape(pose.vehicle)

  <Posed pose={pose}>
    <g class="outline">
      <path d={shape.body}/>
      <path d={shape.glass}/>
      for i, block in [pose.load(), pose.box()].filter_map(it => it) key i {
        <rect x={block.left()} y={block.y} width={block.width} height={block.height}/>
      }
      <circle cy={shape.wheel_radius} r={shape.wheel_radius}/>
      <circle cx={pose.wheelbase()} cy={shape.wheel_radius} r={shape.wheel_radius}/>
    </g>
  </Posed>
}

// One that's idle, with no winching, is red, and so stands out from any dolly that's under it.
pub view Skate(pose: Pose, end: End, is_idle: Bool) {
  tread = if end == pose.lead { pose.foot.y } else { pose.foot.y - pose.drop }

  <path
    class="gear"
    class.idle={is_idle}
    data-skate={end.name}
    d="M{pose.hub(end).x - 16.0} {tread + 7.0}l5-5.5h22l3 3"
  />
}
