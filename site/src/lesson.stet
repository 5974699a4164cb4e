// The page's state. The plan comes from the address, and changes only by its own steps.
import router
import ./link { Link, read_rig, write_rig }
import ./towing/blame
import ./towing/picks { Choice }
import ./towing/plan { Plan, Step }
import ./towing/puzzles { Puzzle }
import ./towing/rig { Rig }
import ./towing/survey { Survey }

live linked = Link {
  job: router.query("job") else "",
  rig: router.query("rig") else "",
  compare: router.query("compare") else "",
}.plan()

live current = @linked else Plan { situation: Puzzle.garage.situation() }

pub live is_link_damaged = @linked is none and router.query("job") is not none
pub live situation = @current.situation
pub live picks = @current.picks
pub live compared = @current.compared
pub live survey = Survey(@situation)
pub live clashes = blame.clashes(@survey, @picks)

// The blocked option that she has asked about. The diagram shows it for as long as it's blocked.
var asked: Choice? = none

pub live question = if @asked is some(option) and not @survey.is_available(@picks, option) {
  @asked
} else {
  none
}

pub live shown_rig = @survey.closest_rig(@question.map(option => @picks.plus(option)) else @picks)

pub fn ask_about(option: Choice?) {
  @asked = option
  if option is not none { Window.scroll_into_view("verdict") }
}

// Steps that have the same `gesture`, as a slider's do, are undone together.
pub fn take_step(step: Step, gesture: Str = "") {
  @asked = none
  router.step(address_of(@current.after(step)), gesture)
}

// The rig whose teaching sheet is open. There's never a sheet for one that doesn't work.
pub live sheet = if read_rig(router.query("sheet") else "") is some(rig)
    and @survey.workable.has(rig) {
  some(rig)
} else {
  none
}

pub fn open_sheet(rig: Rig) {
  router.step(router.with_current_query("?sheet={write_rig(rig)}"))
}

pub fn close_sheet() { router.return_to(address_of(@current)) }

fn address_of(plan: Plan) -> Href {
  Link { job, rig, compare } = Link.of(plan)
  "?job={job}&rig={rig}&compare={compare}"
}
