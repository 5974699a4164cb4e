// One workable rig as a page to print and hand out.
import icons { Icon }
import storage
import widgets/dialog
import ../drawing/diagram { Diagram }
import ../lesson
import ../towing/picks { Slot, all_options }
import ../towing/rig { Rig }
import ../words/alternatives { what_about }
import ../words/names { name_of, title_of }
import ../words/story { story }

// The browser keeps this, so that closing the sheet or the tab loses nothing.
live trainers_note = storage.slot<Text>("trainers_note", "", area: :unsent)

pub view SheetButton(rig: Rig, ...button) {
  <button on.click={lesson.open_sheet(rig)} ...>
    <Icon name={icons.printer}/>"Teaching sheet"
  </button>
}

// While a dialog is open, it's printed in place of the page.
pub view SheetDialog(rig: Rig) {
  <dialog.Dialog
    class="sheet-dialog"
    aria-label="Sheet for {title_of(rig)}"
    on.close={lesson.close_sheet()}
  >
    <div class="sheet-tools">
      <textarea
        aria-label="Trainer's note"
        placeholder="Add a note for your drivers"
        rows="1"
        value={@trainers_note.value}
        on.input={@trainers_note.set(value)}
      ></textarea>
      <button class="primary" autofocus on.click={Window.print()}>
        <Icon name={icons.printer}/>"Print"
      </button>
      <button on.click={lesson.close_sheet()}>"Close"</button>
    </div>
    <Sheet rig={rig}/>
  </dialog.Dialog>
}

view Sheet(rig: Rig) {
  <article class="sheet">
    <div>
      <p class="kicker">"Rigging the Right Tow · Teaching sheet"</p>
      <h2>"The {lesson.situation.vehicle.noun} and the {name_of(:truck(rig.truck))}"</h2>
      <p class="sheet-story">{story(lesson.situation)}</p>
    </div>
    <dl>
      for slot in Slot.all {
        <div><dt class="kicker">{slot.label}</dt><dd>{name_of(slot.choice_in(rig))}</dd></div>
      }
      <div><dt class="kicker">"On scene"</dt><dd>"{rig.minutes()} min"</dd></div>
    </dl>
    if not @trainers_note.value.is_blank() {
      <p class="note"><b>"From your trainer: "</b>{@trainers_note.value.trim()}</p>
    }
    <Diagram situation={lesson.situation} rig={rig}/>
    <div class="others">
      <h3 class="kicker">"What about the other options?"</h3>
      <ul>
        for option in all_options() if not option.is_in(rig) key name_of(option) {
          <li><b>"{name_of(option)}? "</b>{what_about(option, lesson.survey, rig)}</li>
        }
      </ul>
    </div>
    <p class="small-print">
      <b>"Training assumptions. "</b>
      "The fleet, vehicles and rules on this sheet are invented. On a real call, follow the makers' manuals."
    </p>
  </article>
}
