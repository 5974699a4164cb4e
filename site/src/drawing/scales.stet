// The weights as bars: what the steering axle keeps, and how the wheels add up to the whole rig.
import ../towing/rig { Rig }
import ../towing/rules { least_steering_percent }
import ../towing/situation { Situation }
import ../towing/weights { steering_percent, weigh }
import ../words/units { pounds }

// A vehicle on a deck adds to the steering axle, so the gauge runs past 100%.
const gauge_percent = 125.0

data Share { key label: Text, weight: Int }

pub view Scales(situation: Situation, rig: Rig) {
  weights = weigh(situation, rig)

  <div class="scales">
    <div>
      <h3 class="kicker">"The steering axle"</h3>
      <SteeringGauge situation={situation} rig={rig}/>
      <p class="steering-words">
        <b>"Keeps {steering_percent(situation, rig)}%"</b>
        " of the {pounds(rig.truck.chassis().front)} that it bears empty. "
        "Below {least_steering_percent}%, the front tires can't be trusted to steer."
      </p>
    </div>
    <div>
      <h3 class="kicker">"Every pound is on some wheel"</h3>
      <Sum
        name="the whole rig"
        shares={[
          Share { label: rig.truck.label, weight: rig.truck.weight() },
          Share { label: situation.vehicle.noun, weight: situation.vehicle.weight() },
          Share { label: "dollies", weight: rig.dollies.weight },
          Share { label: "load", weight: situation.cargo.load },
        ]}
        class="parts"
      />
      <Sum
        name="on all wheels"
        shares={[
          Share { label: "steering", weight: weights.steering },
          Share { label: "drive", weight: weights.drive },
          Share { label: "trailing", weight: weights.trailing },
        ]}
        class="wheels"
      />
    </div>
  </div>
}

pub view SteeringGauge(situation: Situation, rig: Rig) {
  percent = steering_percent(situation, rig)

  <div class="gauge" class.too-light={percent < least_steering_percent} aria-hidden="true">
    <div class="gauge-fill" style.width="{along_gauge(percent)}%"></div>
    <span style.left="{along_gauge(least_steering_percent)}%">"limit"</span>
    <span style.left="{along_gauge(100)}%">"empty"</span>
  </div>
}

fn along_gauge(percent: Int) -> F64 { F64(percent) * 100.0 / gauge_percent }

view Sum(name: Str, shares: List<Share>, ...div) {
  // The first term stays even at 0, since front wheels that lift are worth a mention.
  present = shares.filter(share => share.weight > 0 or share.label == shares[0].label)
  terms = present.map(share => "{share.weight.with_commas()} {share.label}").join(" + ")

  <div ...>
    <div class="bar" aria-hidden="true">
      for share in present {
        <span class.load={share.label == "load"} style.flex-grow="{share.weight}"></span>
      }
    </div>
    <p class="sum">
      <span>"{terms} = "</span><b>"{pounds(shares.sum(share => share.weight))}, {name}"</b>
    </p>
  </div>
}
