// A plan is kept in the page's address, so Back undoes a step and a link carries the whole lesson.
// Her notes are saved under the same codes for a job, its cargo and a rig, so those can't change.
import ./towing/cargo { BoxHeight, Cargo, Handling, Load, Stowage }
import ./towing/fleet { Dollies, Skates, Truck, Winching }
import ./towing/picks { Picks }
import ./towing/plan { Plan }
import ./towing/rig { Rig }
import ./towing/situation { Facing, Fault, Place, RoofHeight, Room, Situation, Trip }
import ./towing/vehicles { End, Vehicle }

// The parameters of the address. Older links have no `cargo`, or no `out`.
pub data Link { job: Text, cargo: Text = "", out: Text = "", rig: Text, compare: Text }

const open_slot = "any"

pub fn Link.of(plan: Plan) -> Link {
  Link {
    job: write_job(plan.situation),
    cargo: write_cargo(plan.situation.cargo),
    out: write_out(plan.situation),
    rig: write_picks(plan.picks),
    compare: plan.compared.map(write_rig).join("-"),
  }
}

pub fn Link.plan(self) -> Plan? {
  claim if result is some(plan) {
    read_picks(@rig) == plan.picks and plan.compared.all_distinct(rig => rig)
  }

  claim if result is some(plan) { read_cargo(@cargo) == plan.situation.cargo }
  claim if result is some(plan) { read_out(@out) == plan.situation.out }

  situation = Situation { ..try read_situation(@job, @cargo), out: try read_out(@out) }
  var plan = Plan { situation, picks: try read_picks(@rig) }
  if @compare.is_empty() { return plan }
  for code in @compare.split('-') { plan = plan.after(:compare([try read_rig(code)])) }

  plan
}

pub fn write_job(situation: Situation) -> Text {
  Situation { vehicle, place, roof, facing, room, trip, .. } = situation
  faults = Fault.all.filter(fault => situation.has(fault)).map(fault => ".{fault.name}").join("")
  "{vehicle.name}.{place.name}.{roof}.{facing.name}.{room.name}.{trip.name}{faults}"
}

fn read_situation(job: Str, cargo: Str) -> Situation? {
  words = job.split('.').list()
  [vehicle, place, roof, facing, room, trip, ..] = words else return none
  var faults = Set<Fault>()
  for word in words[6..] { faults.add(try Fault.from_name(word)) }

  Situation {
    vehicle: try Vehicle.from_name(vehicle),
    faults,
    place: try Place.from_name(place),
    roof: try RoofHeight.of(try roof.to_int()),
    facing: try Facing.from_name(facing),
    room: try Room.from_name(room),
    trip: try Trip.from_name(trip),
    cargo: try read_cargo(cargo),
  }
}

pub fn write_cargo(cargo: Cargo) -> Text {
  if cargo == Cargo {} { "" } else { "{cargo.load}.{cargo.stowage.name}.{cargo.box}" }
}

fn read_cargo(code: Str) -> Cargo? {
  if code.is_empty() { return Cargo {} }
  [load, stowage, box] = code.split('.').list() else return none
  Cargo {
    load: try Load.of(try load.to_int()),
    stowage: try Stowage.from_name(stowage),
    box: try BoxHeight.of(try box.to_int()),
  }
}

fn write_out(situation: Situation) -> Text {
  situation.trucks_out().map(truck => truck.name).join(".")
}

fn read_out(code: Str) -> Set<Truck>? {
  if code.is_empty() { return Set() }
  names = code.split('.').list()
  if names.any(name => Truck.from_name(name) is none) { return none }
  Set.of(Truck.all.filter(truck => names.has(truck.name)))
}

// The sixth row is left out while it's open, as it is in links from before there was one.
fn write_picks(picks: Picks) -> Text {
  names = [
    picks.truck?.name,
    picks.end?.name,
    picks.dollies?.name,
    picks.skates?.name,
    picks.winching?.name,
  ]
  gear = names.map(name => name else open_slot).join(".")
  if picks.handling is some(handling) { "{gear}.{handling.name}" } else { gear }
}

fn read_picks(code: Str) -> Picks? {
  words = code.split('.').list()
  [truck, end, dollies, skates, winching, ..] = words else return none
  picks = Picks {
    truck: Truck.from_name(truck),
    end: End.from_name(end),
    dollies: Dollies.from_name(dollies),
    skates: Skates.from_name(skates),
    winching: Winching.from_name(winching),
    handling: Handling.from_name(words.get(5) else open_slot),
  }

  // A misspelled choice must not pass for an open slot.
  if write_picks(picks) == code { picks } else { none }
}

// A rig leaves its cargo aboard unless it says otherwise, so older links and notes keep their rigs.
pub fn write_rig(rig: Rig) -> Text {
  picks = Picks.of(rig)
  write_picks(if rig.handling == :aboard { picks.without(:handling) } else { picks })
}

pub fn read_rig(code: Str) -> Rig? {
  Picks { truck, end, dollies, skates, winching, handling } = try read_picks(code)
  Rig {
    truck: try truck,
    end: try end,
    dollies: try dollies,
    skates: try skates,
    winching: try winching,
    handling: handling else :aboard,
  }
}

// Every step goes through the address, so a slip here would swap her equipment.
pub proof fn choices_come_back(plan: Plan, rig: Rig) {
  claim read_picks(Link.of(plan).rig) == plan.picks
  claim if Link.of(plan).plan() is some(back) { back.picks == plan.picks }
  claim read_rig(write_rig(rig)) == rig
}

// A slip here would change the cargo at each step.
pub proof fn cargo_comes_back(plan: Plan) {
  claim read_cargo(Link.of(plan).cargo) == plan.situation.cargo
  claim if Link.of(plan).plan() is some(back) { back.situation.cargo == plan.situation.cargo }
}

// A slip here would bring a truck back at her next step, or send another out.
pub proof fn ticks_come_back(plan: Plan) {
  claim read_out(Link.of(plan).out) == plan.situation.out
  claim if Link.of(plan).plan() is some(back) { back.situation.out == plan.situation.out }

  spec code = write_out(plan.situation)
  spec names = plan.situation.trucks_out().map(truck => truck.name)
  prove code.is_empty() == names.is_empty()
  prove if not code.is_empty() { code.split('.').list() == names }
}

test "a plan comes back from its link" (situation: Situation, picks: Picks, rigs: List<Rig>) {
  var plan = Plan { situation, picks }
  for rig in rigs { plan = plan.after(:compare([rig])) }
  expect Link.of(plan).plan() == plan
}

test "a damaged link isn't guessed at" {
  good = Link {
    job: "wagon.garage.84.nose_in.narrow.town.brake",
    rig: "mule.any.any.any.any",
    compare: "",
  }

  expect good.plan() is not none
  expect Link {
    ..good,
    job: each("", "wagon.garage.12.nose_in.narrow.town", "{good.job}.rust"),
  }.plan() is none

  expect Link { ..good, rig: each("mule", "mole.any.any.any.any") }.plan() is none
  expect Link { ..good, rig: each("{good.rig}.abroad", "{good.rig}.aboard.aboard") }.plan() is none
  expect Link { ..good, out: each("yak", "mule.yak", "mule.", "Mule") }.plan() is none
  expect Link { ..good, compare: good.rig }.plan() is none
}

test read_cargo {
  ""              => Cargo { load: 0, stowage: :cabin, box: 0 }
  "1200.hitch.24" => Cargo { load: 1200, stowage: :hitch, box: 24 }
  "1250.hitch.0"  => none
  "75.hitch.0"    => none
  "-50.hitch.0"   => none
  "50.hitch.25"   => none
  "50.hitch.-1"   => none
  "50.roof.0"     => none
  "50.hitch"      => none
  "50.hitch.0.0"  => none
}
