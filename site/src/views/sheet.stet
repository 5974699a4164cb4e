// One workable rig as a page to print and hand out.
import icons { Icon }
import widgets/dialog
import ../drawing/diagram { Diagram }
import ../last_note
import ../lesson
import ../sheet_notes { copy_in_last_note, note_on, write_note }
import ../towing/rig { Rig }
import ../words/alternatives { answers, slots_on_sheet }
import ../words/names { name_of, title_of }
import ../words/story { story }
import ../words/units { listed, short_minutes }

pub view SheetButton(rig: Rig, ...button) {
  <button on.click={lesson.open_sheet(rig)} ...>
    <Icon name={icons.printer}/>"Teaching sheet"
  </button>
}

// While a dialog is open, it's printed in place of the page.
pub view SheetDialog(rig: Rig) {
  <dialog.Dialog
    class="sheet-dialog"
    aria-label="Sheet for {title_of(rig, lesson.cargo)}"
    on.close={lesson.close_sheet()}
  >
    <div class="sheet-tools">
      <NoteEditor rig={rig}/>
      <button class="primary" autofocus on.click={Window.print()}>
        <Icon name={icons.printer}/>"Print"
      </button>
      <button on.click={lesson.close_sheet()}>"Close"</button>
    </div>
    <Sheet rig={rig}/>
  </dialog.Dialog>
}

view NoteEditor(rig: Rig) {
  live note = note_on(lesson.situation, rig)

  <textarea
    id="trainers-note"
    aria-label="Trainer's note"
    placeholder="Add a note to this sheet"
    rows="1"
    readonly={sheet_notes.is_loading}
    value={@note}
    on.input={write_note(lesson.situation, rig, value, event.input_type)}
  ></textarea>
  if @note.is_blank() and not last_note.words.is_blank() and not sheet_notes.is_loading {
    <button
      on.click={
        copy_in_last_note(lesson.situation, rig)
        Window.focus("trainers-note")
      }
    >
      "Copy in my last note"
    </button>
  }
}

view Sheet(rig: Rig) {
  live note = note_on(lesson.situation, rig)

  <article
    class="sheet"
    class.with-cargo={not lesson.cargo.is_empty()}
    class.with-trucks-out={not lesson.situation.out.is_empty()}
  >
    <div>
      <p class="kicker">"Rigging the Right Tow · Teaching sheet"</p>
      <h2>"The {lesson.situation.vehicle.noun} and the {name_of(:truck(rig.truck))}"</h2>
      <p class="sheet-story">{story(lesson.situation)}</p>
    </div>
    <dl>
      for slot in slots_on_sheet(lesson.cargo) {
        <div><dt class="kicker">{slot.label}</dt><dd>{name_of(slot.choice_in(rig))}</dd></div>
      }
      <div>
        <dt class="kicker">"On scene"</dt><dd>{short_minutes(rig.minutes(lesson.cargo))}</dd>
      </div>
    </dl>
    if not @note.is_blank() {
      <p class="note"><b>"From your trainer: "</b>{@note.trim()}</p>
    }
    <Diagram situation={lesson.situation} rig={rig}/>
    <div class="others">
      <h3 class="kicker">"What about the other options?"</h3>
      <ul>
        for answer in answers(lesson.survey, rig) {
          <li><b>"{listed(answer.options.map(name_of), last_word: "or")}? "</b>{answer.words}</li>
        }
      </ul>
    </div>
    <p class="small-print">
      <b>"Training assumptions. "</b>
      "The fleet, vehicles and rules on this sheet are invented. On a real call, follow the makers' manuals."
    </p>
  </article>
}
