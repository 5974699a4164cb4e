// The truck at the scene, with the roof, the cable and the skates.
import ../towing/headroom { spare_height }
import ../towing/rig { Rig }
import ../towing/rules { least_headroom }
import ../towing/situation { Situation }
import ../towing/vehicles { End }
import ../words/units { feet }
import ./geometry { Point, picture_width }
import ./layout {
  Layout, bank_depth, bank_width, is_stowed_at_scene, ramp_foot, ramp_sine, wall_thickness,
}
import ./machines { LoweredDeck, Outline, Skate, Stowed, Stranded, TowTruck, WheelLift, World }
import ./road { InTow }

// `children` are drawn on top, in the picture's units.
pub view ScenePicture(situation: Situation, rig: Rig, children: view()) {
  layout = Layout(situation, rig)
  height = if situation.place == :bank { 236 } else { 206 }

  <svg
    class="scene-picture"
    viewBox="0 0 {picture_width} {height}"
    role="img"
    aria-label="Side view of the {rig.truck.label} picking up the {situation.vehicle.noun}"
  >
    <World camera={layout.camera}>
      <Surroundings situation={situation} layout={layout}/>
      if layout.is_lifted_in_place {
        <InTow situation={situation} rig={rig} is_driving={false}/>
      } else {
        <Winched situation={situation} rig={rig} layout={layout}/>
      }
      for end in End.all if rig.skates.are_under(end) {
        <Skate pose={layout.found} end={end} is_idle={rig.winching == :without}/>
      }
    </World>
    children()
    if spare_height(situation, rig) is some(spare) {
      <Headroom roof={situation.roof} spare={spare} layout={layout}/>
    }
  </svg>
}

view Surroundings(situation: Situation, layout: Layout) {
  (wall, roof) = (layout.wall, F64(situation.roof))
  is_walled = situation.facing != :clear

  match situation.place {
    :street => {
      if is_walled {
        <path class="concrete" d="M{wall - 5.0} 0v6l5 10v26h8V16l5-10V0Z"/>
      }
    }
    :garage => {
      <path class="indoors" d="M{layout.door} 0V{roof}H{wall + wall_thickness}V0Z"/>
      <path
        class="concrete roof"
        d="M{layout.door} {roof}H{wall + wall_thickness}v{wall_thickness}H{layout.door}Z"
      />
      if is_walled {
        <rect class="concrete" x={wall} width={wall_thickness} height={roof + 1.0}/>
      }
    }
    :bank => {
      if is_walled { <Tree x={wall + 2.0}/> }
      <path
        class="grass"
        d="M-900 0H{layout.brink}c20 0 24 {-bank_depth} {bank_width} {-bank_depth}H1200V-60H-900Z"
      />
    }
  }
  <path
    class="pavement"
    d="M-900 0H{if situation.place == :bank { layout.brink } else { 1200.0 }}v-5H-900Z"
  />
}

view Tree(x: F64) {
  <rect class="trunk" x={x - 4.0} y={-bank_depth} width="8" height="100"/>
  <circle class="grass" cx={x} cy="88" r="24"/>
  <circle class="grass" cx={x - 22.0} cy="76" r="15"/>
}

view Winched(situation: Situation, rig: Rig, layout: Layout) {
  is_pulled = rig.winching != :without

  <Outline pose={layout.bound_for}/>
  <TowTruck truck={rig.truck} is_driving={false}>
    if rig.truck.has_deck() {
      <LoweredDeck foot={ramp_foot} sine={ramp_sine}/>
    } else {
      <WheelLift x={layout.bound_for.foot.x} rise={2.0}/>
    }
  </TowTruck>
  if is_stowed_at_scene(situation, rig) { <Stowed truck={rig.truck} cargo={situation.cargo}/> }
  if is_pulled { <Cable rig={rig} layout={layout}/> }
  <Stranded
    situation={situation}
    pose={layout.found}
    rolling={End.all.filter(end => is_pulled and not rig.skates.are_under(end))}
  />
}

view Cable(rig: Rig, layout: Layout) {
  (drum, hook) = layout.cable(rig)

  <path class="cable" d="M{drum.x} {drum.y}L{hook.x} {hook.y}"/>
  <g transform="translate({layout.brink + 4.0} 52)">
    if rig.winching == :turn {
      <path class="pull turn" d="M38 0H20c-14 0-12 16 0 16s14-16 0-16H0m7 5l-7-5 7-5"/>
    } else {
      <path class="pull" d="M32 0H0m7 5l-7-5 7-5"/>
    }
  </g>
}

// A band fills the gap between the roof and the tallest thing under it, or their overlap.
view Headroom(roof: Int, spare: Int, layout: Layout) {
  door = layout.camera.project(Point { x: layout.door, y: F64(roof) })
  back = layout.camera.project(Point { x: layout.wall, y: layout.peak.y })

  <g class="headroom" class.too-low={spare < least_headroom}>
    <path class="gap" d="M{door.x} {door.y}H{back.x}V{back.y}H{door.x}Z"/>
    <path class="level" d="M{door.x} {back.y}H{back.x}"/>
    <text x={back.x} y={door.y - wall_thickness * layout.camera.scale - 5.0}>
      "Roof {feet(roof)}"
    </text>
  </g>
}
