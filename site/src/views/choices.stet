// The six rows of options. A blocked option says which choices are responsible.
import icons { Icon }
import ../drawing/road { RoadPicture }
import ../lesson
import ../towing/blame
import ../towing/picks { Choice, Picks, Slot }
import ../words/captions { hint_for, why_blocked }
import ../words/names { name_of }

pub view Choices() {
  <section class="choices" aria-labelledby="choices-title">
    <header>
      <h2 id="choices-title">"The rig"</h2>
      <button
        class="small ghost"
        disabled={lesson.picks == Picks {}}
        on.click={lesson.take_step(:clear_all)}
      >
        "Clear choices"
      </button>
      <p>"Choose in any order. Press a ruled-out option to see why."</p>
    </header>
    <div class="glance" aria-hidden="true">
      <RoadPicture situation={lesson.situation} rig={lesson.shown_rig}/>
    </div>
    for slot in Slot.all {
      <div class="slot" role="group" aria-label={slot.label}>
        <h3 class="kicker">{slot.label}</h3>
        for i, option in slot.options() key i { <OptionButton option={option}/> }
      </div>
    }
  </section>
}

pub fn id_of(option: Choice) -> HtmlName { "option-{name_of(option).replace(" ", "-")}" }

view OptionButton(option: Choice) {
  live is_chosen = lesson.picks.has(option)
  live is_blocked = blame.is_blocked(lesson.survey, lesson.picks, option)
  live caption_id: HtmlName = "caption-{id_of(option)}"

  fn press() {
    if @is_chosen {
      lesson.take_step(:clear(option.slot()))
    } else if not @is_blocked {
      lesson.take_step(:choose(option))
    } else {
      lesson.ask_about(if lesson.question == option { none } else { option })
    }
  }

  <button
    id={id_of(option)}
    class="plain option"
    class.blocked={@is_blocked}
    class.asked={lesson.question == option}
    aria-label={name_of(option)}
    aria-describedby={@caption_id}
    aria-pressed={@is_chosen}
    on.click={press()}
  >
    <b>
      {name_of(option)}
      if @is_blocked {
        <Icon name={icons.ban}/>
      } else if @is_chosen {
        <Icon name={icons.check}/>
      }
    </b>
    <small id={@caption_id}>
      if @is_blocked {
        {why_blocked(lesson.survey, lesson.picks, option)}
      } else {
        {hint_for(option, lesson.situation, lesson.picks)}
      }
    </small>
  </button>
}
