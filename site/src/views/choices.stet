// The six rows of options. A blocked option says which choices are responsible.
import icons { Icon }
import ../drawing/road { RoadPicture }
import ../lesson
import ../towing/blame
import ../towing/cargo { Cargo }
import ../towing/cargo_blame { CargoPart, cargo_to_blame }
import ../towing/citations
import ../towing/picks { Choice, Picks, Slot }
import ../towing/situation { Situation }
import ../towing/survey { Survey }
import ../words/names { hint_for, name_of, quoted }
import ../words/objections { cause }

pub view Choices() {
  <section class="choices" aria-labelledby="choices-title">
    <header>
      <h2 id="choices-title">"The rig"</h2>
      <button
        class="small ghost"
        disabled={lesson.picks == Picks {}}
        on.click={lesson.take_step(:clear_all)}
      >
        "Clear choices"
      </button>
      <p>"Choose in any order. Press a ruled-out option to see why."</p>
    </header>
    <div class="glance" aria-hidden="true">
      <RoadPicture situation={lesson.situation} rig={lesson.shown_rig}/>
    </div>
    for slot in Slot.all {
      <div class="slot" role="group" aria-label={slot.label}>
        <h3 class="kicker">{slot.label}</h3>
        for i, option in slot.options() key i { <OptionButton option={option}/> }
      </div>
    }
  </section>
}

pub fn id_of(option: Choice) -> HtmlName { "option-{name_of(option).replace(" ", "-")}" }

view OptionButton(option: Choice) {
  live is_chosen = lesson.picks.has(option)
  live is_blocked = blame.is_blocked(lesson.survey, lesson.picks, option)
  live caption_id: HtmlName = "caption-{id_of(option)}"

  fn press() {
    if @is_chosen {
      lesson.take_step(:clear(option.slot()))
    } else if not @is_blocked {
      lesson.take_step(:choose(option))
    } else {
      lesson.ask_about(if lesson.question == option { none } else { option })
    }
  }

  <button
    id={id_of(option)}
    class="plain option"
    class.blocked={@is_blocked}
    class.asked={lesson.question == option}
    aria-label={name_of(option)}
    aria-describedby={@caption_id}
    aria-pressed={@is_chosen}
    on.click={press()}
  >
    <b>
      {name_of(option)}
      if @is_blocked {
        <Icon name={icons.ban}/>
      } else if @is_chosen {
        <Icon name={icons.check}/>
      }
    </b>
    <small id={@caption_id}>
      if not @is_blocked {
        {hint_for(option, lesson.situation, lesson.picks)}
      } else if option is :truck(truck) and lesson.situation.is_out(truck) {
        "Out on a call"
      } else {
        "Ruled out by {responsible(lesson.survey, lesson.picks, option)}"
      }
    </small>
  </button>
}

// Names the choices that block an option, or else the chief thing in the situation that does.
fn responsible(survey: Survey, picks: Picks, option: Choice) -> Text {
  if survey.is_available(Picks {}, option) { return quoted(blame.blamed(survey, picks, option)) }

  // If no rig works, what stops the closest attempt may have nothing to do with this option.
  if survey.workable.is_empty() { return "the whole situation" }
  if cargo_to_blame(survey.situation, option) is some(part) { return name_of_part(part) }

  // A truck's being out is cited only if it makes the difference, so it comes first.
  reasons =
    citations.reasons(survey, Picks {}.plus(option)).sorted_by(reason => reason.rule != :yard)
  causes = reasons.filter_map(reason => cause(reason.rule, survey.situation, reason.rig))
  causes.first() else panic("every option suits some situation")
}

table name_of_part(part: CargoPart) -> Str {
  :load  => "the load"
  :box   => "the roof box"
  :whole => "the cargo"
}
