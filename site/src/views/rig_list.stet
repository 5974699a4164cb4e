// Every workable rig, in a table that can be sorted.
import fields
import extra/data_table { column }
import ../lesson
import ../towing/headroom { spare_height }
import ../towing/picks { Picks }
import ../towing/rig { Rig }
import ../towing/situation { Situation }
import ../towing/weights { steering_percent, whole_weight }
import ../words/names { gear_of, title_of }
import ../words/units { clearance, pounds, short_minutes }

const rows_a_page = 10

data Row { rig: Rig, title: Text, minutes: Int, steering: Int, headroom: Int?, weight: Int }
Row is fields.Fields

fn row_for(situation: Situation, rig: Rig) -> Row {
  Row {
    rig,
    title: title_of(rig, situation.cargo),
    minutes: rig.minutes(situation.cargo),
    steering: steering_percent(situation, rig),
    headroom: spare_height(situation, rig),
    weight: whole_weight(situation, rig),
  }
}

pub view RigList() {
  var is_narrowed = false
  var query = data_table.Query { page_size: rows_a_page }

  live rigs = lesson.survey.completions(if @is_narrowed { lesson.picks } else { Picks {} })
  live columns = [
    column("title", "Rig", cell_class: "wrap"),
    column("minutes", "Time on scene"),
    column("steering", "Steering keeps"),
    column("headroom", "Headroom"),
    column("weight", "Whole rig"),
    data_table.actions_column("Actions", width: 210),
  ]
  live table = data_table.table(
    @rigs.map(rig => row_for(lesson.situation, rig)),
    row => row.title,
    @columns,
    @query,
    default_sort: "minutes",
    on.query: @query = value,
  )

  <section class="chapter rig-list" aria-labelledby="list-title">
    <header>
      <h2 id="list-title">"Every rig that works"</h2>
      <label>
        <input type="checkbox" role="switch" checked={edit @is_narrowed}/>
        "Only those with my choices"
      </label>
    </header>
    <data_table.Table
      table={@table}
      label="Workable rigs"
      empty={
        if lesson.survey.workable.is_empty() {
          "No rig works in this situation."
        } else {
          "No workable rig has all of your choices."
        }
      }
    >
      view cell(row, field) { <Cell row={row} field={field}/> }
    </data_table.Table>
    if @rigs.size > rows_a_page { <data_table.Footer table={@table}/> }
  </section>
}

view Cell(row: Row, field: Str) {
  match field {
    "title" => <span class="rig-name">
      <b>{row.rig.truck.label}</b>", {gear_of(row.rig, lesson.cargo)}"
    </span>
    "minutes" => "{short_minutes(row.minutes)}"
    "steering" => "{row.steering}%"
    "headroom" => "{clearance(row.headroom)}"
    "weight" => "{pounds(row.weight)}"
    else => <div class="row"><CompareBox rig={row.rig}/><ChooseButton rig={row.rig}/></div>
  }
}

view CompareBox(rig: Rig) {
  <label>
    <input
      type="checkbox"
      aria-label="Compare {title_of(rig, lesson.cargo)}"
      checked={lesson.compared.has(rig)}
      on.change={lesson.take_step(if checked { :compare([rig]) } else { :stop_comparing(rig) })}
    />
    "Compare"
  </label>
}

pub view ChooseButton(rig: Rig) {
  is_chosen = lesson.picks == Picks.of(rig)

  <button
    class="small"
    aria-label="Choose {title_of(rig, lesson.cargo)}"
    disabled={is_chosen}
    on.click={
      lesson.take_step(:adopt(Picks.of(rig)))
      Window.scroll_to("verdict")
      Window.focus("verdict")
    }
  >
    if is_chosen { "Chosen" } else { "Choose" }
  </button>
}
