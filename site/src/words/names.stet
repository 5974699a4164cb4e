// What the options are called.
import ../towing/cargo { Cargo }
import ../towing/picks { Choice }
import ../towing/rig { Rig }
import ./units { listed }

pub fn name_of(choice: Choice) -> Text {
  match choice {
    :truck(truck) => "{truck.label} {truck.kind}"
    :end(end) => "{end.label} end"
    :dollies(dollies) => dollies.label
    :skates(skates) => skates.label
    :winching(winching) => winching.label
    :handling(handling) => handling.label
  }
}

pub fn quoted(choices: [Choice]) -> Text { listed(choices.map(choice => "“{name_of(choice)}”")) }

// The gear that a rig uses, as in "rear end first, heavy dollies".
pub fn gear_of(rig: Rig, cargo: Cargo) -> Text {
  var gear: List<Text> = ["{rig.end.name} end first"]
  if rig.dollies != :without { gear.push(rig.dollies.label) }
  if rig.skates != :without { gear.push(rig.skates.label) }
  if rig.winching != :without { gear.push(rig.winching.label) }

  // A compared rig may still unload once the cargo has gone, and needs a name of its own.
  if rig.handling == :unloaded {
    gear.push("cargo unloaded")
  } else if not cargo.is_empty() {
    gear.push("cargo aboard")
  }

  gear.join(", ").lower_ascii()
}

pub fn title_of(rig: Rig, cargo: Cargo) -> Text { "{rig.truck.label}, {gear_of(rig, cargo)}" }

expect title_of(Rig { truck: :mule, end: :rear, dollies: :heavy }, Cargo {})
  == "Mule, rear end first, heavy dollies"

test "no two rigs have the same name" (cargo: Cargo, rig: Rig, other: Rig) {
  for rival in [other, Rig { ..rig, handling: other.handling }] {
    expect (title_of(rival, cargo) == title_of(rig, cargo)) == (rival == rig)
  }
}
