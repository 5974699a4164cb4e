// The annotated side views. The annotations are ordinary text in a row above each picture, so they
// wrap and can be read aloud, and a line runs from each down to its spot.
import ../towing/rig { Rig }
import ../towing/situation { Situation }
import ./callouts { Callout, callouts }
import ./geometry { picture_width }
import ./road { RoadPicture }
import ./scales { Scales }
import ./scene { ScenePicture }

// On a printed sheet with cargo, a picture has this share of its annotations' width
// (views/sheet.css).
const printed_share = 0.78

pub view Diagram(situation: Situation, rig: Rig) {
  live at_scene = callouts(:scene, situation, rig)
  live on_road = callouts(:road, situation, rig)
  live least_share = if situation.cargo.is_empty() { 1.0 } else { printed_share }

  <figure class="at-scene">
    <figcaption class="kicker">"First, at the scene" <Key/></figcaption>
    <Annotations callouts={@at_scene}/>
    <ScenePicture situation={situation} rig={rig}>
      <Leaders callouts={@at_scene} least_share={@least_share}/>
    </ScenePicture>
  </figure>
  <figure class="on-road">
    <figcaption class="kicker">"Then, on the road"</figcaption>
    <Annotations callouts={@on_road}/>
    <RoadPicture situation={situation} rig={rig}>
      <Leaders callouts={@on_road} least_share={@least_share}/>
    </RoadPicture>
  </figure>
  <Scales situation={situation} rig={rig}/>
}

view Key() {
  <span class="wheel-key">
    <span><i class="turns" aria-hidden="true">"↺"</i>"Turns"</span>
    <span><i aria-hidden="true">"•"</i>"Rides still"</span>
    <span><i class="seized" aria-hidden="true">"×"</i>"Seized"</span>
    <span><i class="bound-for" aria-hidden="true"></i>"Where it's headed"</span>
  </span>
}

view Annotations(callouts: List<Callout>) {
  <ol class="annotations">
    for callout in callouts key callout.annotation.spot {
      <li class.problem={callout.annotation.is_problem}>
        <b>{callout.annotation.title}</b>" {callout.annotation.body}"
      </li>
    }
  </ol>
}

// Where an annotation's line may start, in a picture that's centered and has `share` of the
// annotations' width.
fn under_annotation(index: Int, count: Int, share: F64) -> (F64, F64) {
  row = picture_width / share
  left = (picture_width - row) / 2.0 + row / F64(count) * F64(index)
  (left + 8.0, left + row / F64(count) - 28.0)
}

// On a narrow screen the annotations become a list, and numbered pins take the place of the lines.
view Leaders(callouts: List<Callout>, least_share: F64) {
  for i, callout in callouts key callout.annotation.spot {
    (full, shrunk) =
      (under_annotation(i, callouts.size, 1.0), under_annotation(i, callouts.size, least_share))
    (x, y) = (callout.target.x, callout.target.y)
    start = x.clamp(max(full.0, shrunk.0), min(full.1, shrunk.1))
    // A line that has further to go sideways turns lower down, to pass under its neighbor.
    elbow = 5.0 + (x - start).abs() / 30.0

    <g class="leader" class.problem={callout.annotation.is_problem}>
      <path d="M{start} 0V{elbow}H{x}V{y}"/>
      if callout.annotation.is_problem { <circle class="halo" cx={x} cy={y} r="17"/> }
      <circle class="dot" cx={x} cy={y} r="3.5"/>
      <g class="pin" transform="translate({x} {max(y - 18.0, 20.0)})">
        <circle r="19"/><text y="9">"{i + 1}"</text>
      </g>
    </g>
  }
}
