// What the options are called.
import ../towing/picks { Choice, Picks, Slot }
import ../towing/rig { Rig }
import ../towing/vehicles { Vehicle }
import ./units { feet, listed, pounds }

pub fn name_of(choice: Choice) -> Text {
  match choice {
    :truck(truck) => "{truck.label} {truck.kind}"
    :end(end) => "{end.label} end"
    :dollies(dollies) => dollies.label
    :skates(skates) => skates.label
    :winching(winching) => winching.label
  }
}

pub fn quoted(choices: [Choice]) -> Text { listed(choices.map(choice => "“{name_of(choice)}”")) }

// A few words that go under an option's name.
pub fn hint_for(choice: Choice, vehicle: Vehicle) -> Text {
  match choice {
    :truck(truck) => "{feet(truck.height)} tall, carries {pounds(truck.capacity)}"
    :end(end) => "{pounds(vehicle.weight_on(end))} on this axle"
    :dollies(:without) => "None fitted"
    :dollies(dollies) => "Carry {pounds(dollies.capacity)}"
    :skates(:without) => "Nothing slides"
    :skates(:both) => "Every wheel slides"
    :skates(skates) => "The {skates.name} wheels slide"
    :winching(:without) => "Lift it where it stands"
    :winching(:deck) => "Winch it up a deck"
    :winching(:drag) => "Load it in the open"
    :winching(:turn) => "Swing the far end around"
  }
}

// The gear that a rig uses, as in "rear end first, heavy dollies".
pub fn gear_of(rig: Rig) -> Text {
  var gear: List<Text> = ["{rig.end.name} end first"]
  if rig.dollies != :without { gear.push(rig.dollies.label) }
  if rig.skates != :without { gear.push(rig.skates.label) }
  if rig.winching != :without { gear.push(rig.winching.label) }
  gear.join(", ").lower_ascii()
}

pub fn title_of(rig: Rig) -> Text { "{rig.truck.label}, {gear_of(rig)}" }

expect title_of(Rig { truck: :mule, end: :rear, dollies: :heavy })
  == "Mule, rear end first, heavy dollies"
