// The headline over the diagram, which says what's drawn there and why.
import ../lesson
import ../towing/blame
import ../towing/picks { Choice, Picks }
import ../towing/truck_blame { rigs_to_wait_for }
import ../words/names { name_of, quoted, title_of }
import ../words/units { minutes }
import ./choices { id_of }
import ./reasons { Reasons }
import ./sheet { SheetButton }

pub view Verdict() {
  <div id="verdict" role="status" tabindex="-1">
    if lesson.question is some(option) {
      <WhyNot option={option}/>
    } else if lesson.survey.workable.is_empty() {
      <BeyondTheFleet/>
    } else if not lesson.clashes.is_empty() {
      <DeadEnd/>
    } else {
      <Progress/>
    }
  </div>
}

view Progress() {
  left = lesson.survey.completions(lesson.picks).size
  rig = lesson.shown_rig

  <div class="progress">
    <div>
      <h2>
        if lesson.picks == Picks.of(rig) {
          "This rig works"
        } else if lesson.picks == Picks {} {
          if left == 1 { "Only one rig can do this job" } else { "{left} rigs can do this job" }
        } else {
          if left == 1 {
            "Your choices leave only one rig"
          } else {
            "Your choices leave {left} rigs"
          }
        }
      </h2>
      <p>
        if left > 1 { "The quickest is drawn: " }
        "{title_of(rig, lesson.cargo)}. It takes {minutes(rig.minutes(lesson.cargo))}."
      </p>
    </div>
    if lesson.picks != Picks.of(rig) {
      <button class="small" on.click={lesson.take_step(:adopt(Picks.of(rig)))}>
        "Choose this rig"
      </button>
    }
    <SheetButton rig={rig} class="small primary"/>
  </div>
}

view WhyNot(option: Choice) {
  groups = blame.culprits(lesson.survey, lesson.picks, option)

  <div class="trouble">
    <h2>"Why not “{name_of(option)}”?"</h2>
    <div class="cases">
      for i, group in groups key i {
        <div>
          <h3>
            if group == Picks {} {
              "The situation rules it out, whatever else you choose"
            } else {
              "Because you chose {quoted(group.choices())}"
            }
          </h3>
          <Reasons group={group.plus(option)}/>
        </div>
      }
    </div>
    <footer>
      <p>"The drawing shows the attempt. Your choices haven't changed."</p>
      if lesson.survey.is_available(Picks {}, option) { <Insist option={option}/> }
      <button
        class="small"
        on.click={
          lesson.ask_about(none)
          Window.focus(id_of(option))
        }
      >
        "Back to my rig"
      </button>
    </footer>
  </div>
}

view Insist(option: Choice) {
  kept = blame.blameless(lesson.survey, lesson.picks, option)
  cleared = blame.blamed(lesson.survey, lesson.picks, option)

  <button class="small" on.click={lesson.take_step(:adopt(kept.plus(option)))}>
    "Choose it, and clear {quoted(cleared)}"
  </button>
}

// More would crowd out the diagram, and every workable rig is listed further down.
const repairs_offered = 3

view DeadEnd() {
  <div class="trouble">
    <h2>"Your choices don't work in this situation"</h2>
    <div class="cases">
      for i, group in lesson.clashes key i {
        <div>
          <h3>
            if group.choices().size == 1 {
              "{quoted(group.choices())} is ruled out"
            } else {
              "{quoted(group.choices())} don't go together"
            }
          </h3>
          <Reasons group={group}/>
        </div>
      }
    </div>
    <footer>
      <p>"Nothing has been swapped. Clear what's red, or take a fix."</p>
      for i, repaired in lesson.survey.repairs(lesson.picks) if i < repairs_offered key i {
        added = repaired.choices().filter(choice => not lesson.picks.has(choice))
        <button class="small" on.click={lesson.take_step(:adopt(repaired))}>
          "Switch to {quoted(added)}"
        </button>
      }
    </footer>
  </div>
}

view BeyondTheFleet() {
  can_wait = not rigs_to_wait_for(lesson.situation, Picks {}).is_empty()

  <div class="trouble">
    <h2>
      if can_wait {
        "No truck that's in can do the job"
      } else {
        "No rig in this fleet can do the job"
      }
    </h2>
    <Reasons group={Picks {}}/>
    <footer>
      <p>
        "The right answer is to {if can_wait { "wait for a truck, or " } else { "" }}call for help. "
        "The drawing shows the closest attempt."
      </p>
    </footer>
  </div>
}
