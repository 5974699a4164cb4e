// What the options are called.
import ../towing/cargo { Cargo }
import ../towing/picks { Choice, Picks, Slot }
import ../towing/rig { Rig }
import ../towing/situation { Situation }
import ../towing/vehicles { End }
import ./units { feet, listed, minutes, pounds }

pub fn name_of(choice: Choice) -> Text {
  match choice {
    :truck(truck) => "{truck.label} {truck.kind}"
    :end(end) => "{end.label} end"
    :dollies(dollies) => dollies.label
    :skates(skates) => skates.label
    :winching(winching) => winching.label
    :handling(handling) => handling.label
  }
}

pub fn quoted(choices: [Choice]) -> Text { listed(choices.map(choice => "“{name_of(choice)}”")) }

// A few words that go under an option's name.
pub fn hint_for(choice: Choice, situation: Situation, picks: Picks) -> Text {
  match choice {
    :truck(truck) => "{feet(truck.height)} tall, carries {pounds(truck.capacity)}"
    :end(end) => on_axle(end, situation, picks)
    :dollies(:without) => "None fitted"
    :dollies(dollies) => "Carry {pounds(dollies.capacity)}"
    :skates(:without) => "Nothing slides"
    :skates(:both) => "Every wheel slides"
    :skates(skates) => "The {skates.name} wheels slide"
    :winching(:without) => "Lift it where it stands"
    :winching(:deck) => "Winch it up a deck"
    :winching(:drag) => "Load it in the open"
    :winching(:turn) => "Swing the far end around"
    :handling(_) if situation.cargo.is_empty() => "There's no cargo"
    :handling(:aboard) => "Tow it as it stands"
    :handling(:unloaded) => "Takes {minutes(situation.cargo.minutes_to_unload())}"
  }
}

// A load counts until she chooses to unload it.
fn on_axle(end: End, situation: Situation, picks: Picks) -> Text {
  empty = "{pounds(situation.vehicle.weight_on(end))} on this axle"
  if situation.cargo.load == 0 { return empty }
  if picks.handling == :unloaded { return "{empty}, unloaded" }
  "{pounds(situation.as_found().weight_on(end))} on this axle, laden"
}

// The gear that a rig uses, as in "rear end first, heavy dollies".
pub fn gear_of(rig: Rig, cargo: Cargo) -> Text {
  var gear: List<Text> = ["{rig.end.name} end first"]
  if rig.dollies != :without { gear.push(rig.dollies.label) }
  if rig.skates != :without { gear.push(rig.skates.label) }
  if rig.winching != :without { gear.push(rig.winching.label) }

  // A compared rig may still unload once the cargo has gone, and needs a name of its own.
  if rig.handling == :unloaded {
    gear.push("cargo unloaded")
  } else if not cargo.is_empty() {
    gear.push("cargo aboard")
  }

  gear.join(", ").lower_ascii()
}

pub fn title_of(rig: Rig, cargo: Cargo) -> Text { "{rig.truck.label}, {gear_of(rig, cargo)}" }

expect title_of(Rig { truck: :mule, end: :rear, dollies: :heavy }, Cargo {})
  == "Mule, rear end first, heavy dollies"

test "no two rigs have the same name" (cargo: Cargo, rig: Rig, other: Rig) {
  for rival in [other, Rig { ..rig, handling: other.handling }] {
    expect (title_of(rival, cargo) == title_of(rig, cargo)) == (rival == rig)
  }
}
