// Rigs side by side. One that stops working stays in its place, and says why.
import icons { Icon }
import ../drawing/road { RoadPicture }
import ../drawing/scales { SteeringGauge }
import ../drawing/scene { ScenePicture }
import ../lesson
import ../towing/fleet { Truck }
import ../towing/headroom { spare_height }
import ../towing/picks { Choice, Picks, Slot }
import ../towing/rig { Rig }
import ../towing/rules { broken_rules }
import ../towing/weights { steering_percent, whole_weight }
import ../words/names { name_of, title_of }
import ../words/objections { objection }
import ../words/units { clearance, pounds, short_minutes }
import ./rig_list { ChooseButton }
import ./sheet { SheetButton }

pub view Comparison() {
  <section class="chapter" aria-labelledby="comparison-title">
    <header>
      <h2 id="comparison-title">"Side by side"</h2>
      if lesson.compared.size > 1 {
        <p>"Where the rigs differ, the choice is "<mark>"marked"</mark>"."</p>
      }
    </header>
    if lesson.compared.is_empty() { <Invitation/> }
    <div class="rivals" tabindex="-1">
      for rig in lesson.compared key title_of(rig, lesson.cargo) { <Rival rig={rig}/> }
    </div>
  </section>
}

view Invitation() {
  quickest = Truck.all.filter_map(truck => lesson.survey.completions(Picks { truck }).first())

  <div class="invitation">
    <p>"Tick “Compare” on any rigs in the table, and they line up here."</p>
    if quickest.size > 1 {
      <button on.click={lesson.take_step(:compare(quickest))}>
        "Compare each truck's quickest rig"
      </button>
    }
  </div>
}

view Rival(rig: Rig) {
  situation = lesson.situation
  broken = broken_rules(situation, rig)

  <article
    class="rival"
    class.unworkable={not broken.is_empty()}
    aria-label={title_of(rig, lesson.cargo)}
  >
    <header>
      <h3><ChoiceName choice={:truck(rig.truck)}/></h3>
      <button
        class="small ghost icon"
        aria-label="Remove {title_of(rig, lesson.cargo)}"
        on.click={lesson.take_step(:stop_comparing(rig))}
      >
        <Icon name={icons.x}/>
      </button>
    </header>
    <ScenePicture situation={situation} rig={rig}/>
    <RoadPicture situation={situation} rig={rig}/>
    <Figures rig={rig}/>
    <SteeringGauge situation={situation} rig={rig}/>
    if broken.is_empty() {
      <footer class="row">
        <ChooseButton rig={rig}/>
        <SheetButton
          rig={rig}
          class="small"
          aria-label="Teaching sheet for {title_of(rig, lesson.cargo)}"
        />
      </footer>
    } else {
      <p class="objections">
        <b>"This no longer works. "</b>
        {broken.map(rule => objection(rule, situation, rig)).join(" ")}
      </p>
    }
  </article>
}

view Figures(rig: Rig) {
  situation = lesson.situation

  <dl>
    for slot in Slot.all if slot != :truck {
      <div><dt>{slot.label}</dt><dd><ChoiceName choice={slot.choice_in(rig)}/></dd></div>
    }
    <div><dt>"Time on scene"</dt><dd>{short_minutes(rig.minutes(lesson.cargo))}</dd></div>
    <div><dt>"Headroom"</dt><dd>{clearance(spare_height(situation, rig))}</dd></div>
    <div><dt>"Whole rig"</dt><dd>{pounds(whole_weight(situation, rig))}</dd></div>
    <div><dt>"Steering keeps"</dt><dd>"{steering_percent(situation, rig)}%"</dd></div>
  </dl>
}

// It's marked unless all the rigs share it.
view ChoiceName(choice: Choice) {
  if lesson.compared.all(other => choice.is_in(other)) {
    {name_of(choice)}
  } else {
    <mark>{name_of(choice)}</mark>
  }
}
