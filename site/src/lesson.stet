// The page's state. The plan comes from the address, and changes only by its own steps.
import router
import ./link { Link, read_rig, write_rig }
import ./towing/blame
import ./towing/picks { Choice }
import ./towing/plan { Plan, Step }
import ./towing/puzzles { Puzzle }
import ./towing/rig { Rig }
import ./towing/survey { Survey }

// What the address asks to be shown.
data Request { plan: Plan, sheet: Rig? = none }

fn first_puzzle() -> Plan { Plan { situation: Puzzle.garage.situation() } }

// Returns none if any part can't be read, since the rest might then mean something else.
fn read_request(link: Link, sheet_code: Text?) -> Request? {
  plan = if link == Link { job: "", rig: "", compare: "" } {
    first_puzzle()
  } else {
    try link.plan()
  }

  code = sheet_code else return Request { plan }
  Request { plan, sheet: try read_rig(code) }
}

live linked = Link {
  job: router.query("job") else "",
  cargo: router.query("cargo") else "",
  out: router.query("out") else "",
  rig: router.query("rig") else "",
  compare: router.query("compare") else "",
}

live request = read_request(@linked, router.query("sheet"))
live current = @request?.plan else first_puzzle()

pub live is_link_damaged = @request is none
pub live situation = @current.situation
pub live cargo = @situation.cargo
pub live picks = @current.picks
pub live compared = @current.compared
pub live survey = Survey(@situation)
pub live clashes = blame.clashes(@survey, @picks)

// The blocked option that she has asked about. The diagram shows it for as long as it's blocked.
var asked: Choice? = none

pub live question = if @asked is some(option) and not @survey.is_available(@picks, option) {
  @asked
} else {
  none
}

// Her choices, with any option that she's asking about.
pub live tried = @picks.trying(@question)
pub live shown_rig = @survey.closest_rig(@tried)

pub fn ask_about(option: Choice?) {
  @asked = option
  if option is not none { Window.scroll_into_view("verdict") }
}

// Steps that have the same `gesture`, as a slider's do, are undone together.
pub fn take_step(step: Step, gesture: Str = "") {
  @asked = none
  router.step(address_of(@current.after(step)), gesture)
}

// The rig whose teaching sheet is open. There's never a sheet for one that doesn't work.
pub live sheet = if @request?.sheet is some(rig) and @survey.workable.has(rig) {
  some(rig)
} else {
  none
}

// The rig whose sheet a link asks for in vain. No step keeps that request in the address.
pub live refused_sheet = if @sheet is none { @request?.sheet } else { none }

// The address is written afresh, since the present one may be a link that was refused.
pub fn open_sheet(rig: Rig) { router.step("{address_of(@current)}&sheet={write_rig(rig)}") }

pub fn close_sheet() { router.return_to(address_of(@current)) }

fn address_of(plan: Plan) -> Href {
  next = Link.of(plan)
  "?job={next.job}&cargo={next.cargo}&out={next.out}&rig={next.rig}&compare={next.compare}"
}
