// Tells a situation in words.
import ../towing/situation { Fault, Situation }
import ../towing/vehicles { Vehicle }
import ./units { feet, inches, listed, pounds, unbroken }

pub fn story(situation: Situation) -> Text {
  vehicle = situation.vehicle
  article = if vehicle.drive == :all_wheel { "An" } else { "A" }
  subject = "{article} {vehicle.drive.label.replace(" ", "-")} {vehicle.noun}"
  room = match situation.room {
    :wide => "there is room to turn"
    :narrow => "the lane is narrow"
  }

  trip = match situation.trip {
    :town => "across town"
    :highway => "{unbroken("40 highway miles")} away"
  }

  empty = if situation.cargo.load > 0 { " empty" } else { "" }
  "{subject} sits {whereabouts(situation)} with {damage(situation)}. "
    + "It weighs {pounds(vehicle.weight())}{empty}, {room}, and the shop is {trip}."
    + what_it_carries(situation)
    + if situation.out.is_empty() { "" } else { " {who_is_out(situation)}." }
}

// As in "The Mule and Ox are out on calls". Some truck has to be out.
pub fn who_is_out(situation: Situation) -> Text {
  names = situation.trucks_out().map(truck => "{truck.label}")
  "The {listed(names)} {if names.size == 1 { "is out on a call" } else { "are out on calls" }}"
}

fn what_it_carries(situation: Situation) -> Text {
  cargo = situation.cargo
  var carried = List<Text>()
  if cargo.load > 0 { carried.push(load_in_place(situation)) }
  if cargo.box > 0 { carried.push("a roof box {inches(cargo.box)} tall") }
  if carried.is_empty() { "" } else { " It carries {listed(carried)}." }
}

// As in "600 lb in the trunk".
pub fn load_in_place(situation: Situation) -> Text {
  place = match situation.cargo.stowage {
    :cabin => "in the cabin"
    :trunk if situation.vehicle == :pickup => "in the bed"
    :trunk => "in the trunk"
    :hitch => "on a hitch carrier"
  }

  "{pounds(situation.cargo.load)} {place}"
}

fn whereabouts(situation: Situation) -> Text {
  facing = match situation.facing {
    :nose_in => "nose-in"
    :nose_out => "nose-out"
    :clear => "clear at both ends"
  }

  match situation.place {
    :street => "{facing} on the street"
    :garage => "{facing} under a garage roof of {feet(situation.roof)}"
    :bank => "{facing} at the foot of a bank"
  }
}

fn damage(situation: Situation) -> Text {
  faults = Fault.all.filter(fault => situation.has(fault))
  if not faults.is_empty() { return listed(faults.map(fault => "{fault.phrase}")) }
  if situation.vehicle == :electric { "a dead battery" } else { "a dead engine" }
}

test "only an undamaged vehicle has broken down, and by a part that it has" {
  faults = Set.of(Fault.all.filter(_ => each(false, true)))
  for vehicle in Vehicle.all {
    told = story(Situation { vehicle, faults: copy faults })
    is_electric = vehicle.label.contains("Electric")
    expect told.contains("battery") == (faults.is_empty() and is_electric)
    expect told.contains("engine") == (faults.is_empty() and not is_electric)
  }
}
