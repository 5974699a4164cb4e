// A configurator and explainer for towing rigs, for someone who trains new drivers.
import router
import ./drawing/diagram { Diagram }
import ./lesson
import ./views/assumptions { Assumptions }
import ./views/choices { Choices }
import ./views/comparison { Comparison }
import ./views/rig_list { RigList }
import ./views/sheet { SheetDialog }
import ./views/situation_form { SituationForm }
import ./views/verdict { Verdict }
import ./words/names { title_of }

// The plan lives in the address, so no control may write there behind its back.
claim never uses router.Screens.step except [lesson.take_step, lesson.open_sheet]
claim never uses router.Screens.return_to except [lesson.close_sheet]
claim before router.push(_) { false }
claim before router.replace(_) { false }

view Page() {
  <div class="paper light" on.keydown.escape={lesson.ask_about(none)}>
    <Masthead/>
    <main>
      if lesson.is_link_damaged {
        <p class="alert warning" role="alert">
          "That link couldn't be read, so here is the first puzzle instead."
        </p>
      }
      if lesson.refused_sheet is some(rig) {
        <p class="alert warning" role="alert">
          "There's no sheet, because the {title_of(rig, lesson.cargo)}, doesn't work here."
        </p>
      }
      <SituationForm/>
      <div class="workbench">
        <Choices/>
        <section class="explainer" aria-label="Diagram">
          <Verdict/>
          <Diagram situation={lesson.situation} rig={lesson.shown_rig}/>
        </section>
      </div>
      <RigList/>
      <Comparison/>
      <Assumptions/>
    </main>
    if lesson.sheet is some(rig) { <SheetDialog rig={rig}/> }
  </div>
}

view Masthead() {
  <header class="masthead">
    <h1>"Rigging the Right Tow"</h1>
    <p>
      <b>"Training assumptions. "</b>
      "The fleet, vehicles and rules here are invented. On a real call, follow the makers' manuals."
    </p>
  </header>
}
