// The annotated side views. The notes are ordinary text in a row above each picture, so they wrap
// and can be read aloud, and a line runs from each down to its spot.
import ../towing/rig { Rig }
import ../towing/situation { Situation }
import ./callouts { Callout, callouts }
import ./geometry { picture_width }
import ./road { RoadPicture }
import ./scales { Scales }
import ./scene { ScenePicture }

pub view Diagram(situation: Situation, rig: Rig) {
  live at_scene = callouts(:scene, situation, rig)
  live on_road = callouts(:road, situation, rig)

  <figure class="at-scene">
    <figcaption class="kicker">"First, at the scene" <Key/></figcaption>
    <Notes callouts={@at_scene}/>
    <ScenePicture situation={situation} rig={rig}><Leaders callouts={@at_scene}/></ScenePicture>
  </figure>
  <figure class="on-road">
    <figcaption class="kicker">"Then, on the road"</figcaption>
    <Notes callouts={@on_road}/>
    <RoadPicture situation={situation} rig={rig}><Leaders callouts={@on_road}/></RoadPicture>
  </figure>
  <Scales situation={situation} rig={rig}/>
}

view Key() {
  <span class="wheel-key">
    <span><i class="turns" aria-hidden="true">"↺"</i>"Turns"</span>
    <span><i aria-hidden="true">"•"</i>"Rides still"</span>
    <span><i class="seized" aria-hidden="true">"×"</i>"Seized"</span>
    <span><i class="bound-for" aria-hidden="true"></i>"Where it's headed"</span>
  </span>
}

view Notes(callouts: List<Callout>) {
  <ol class="notes">
    for callout in callouts key callout.note.spot {
      <li class.problem={callout.note.is_problem}>
        <b>{callout.note.title}</b>" {callout.note.body}"
      </li>
    }
  </ol>
}

// On a narrow screen the notes become a list, and numbered pins take the place of the lines.
view Leaders(callouts: List<Callout>) {
  for i, callout in callouts key callout.note.spot {
    column = picture_width / F64(callouts.size)
    (x, y) = (callout.target.x, callout.target.y)
    start = x.clamp(column * F64(i) + 8.0, column * F64(i + 1) - 28.0)
    // A line that has further to go sideways turns lower down, to pass under its neighbor.
    elbow = 5.0 + (x - start).abs() / 30.0

    <g class="leader" class.problem={callout.note.is_problem}>
      <path d="M{start} 0V{elbow}H{x}V{y}"/>
      if callout.note.is_problem { <circle class="halo" cx={x} cy={y} r="17"/> }
      <circle class="dot" cx={x} cy={y} r="3.5"/>
      <g class="pin" transform="translate({x} {max(y - 18.0, 20.0)})">
        <circle r="19"/><text y="9">"{i + 1}"</text>
      </g>
    </g>
  }
}
