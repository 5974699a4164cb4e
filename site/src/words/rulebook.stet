// The towing rules, as a driver would be told them.
import ../towing/fleet { Dollies }
import ../towing/rules { Rule, least_headroom, least_steering_percent }
import ./units { inches, pounds }

pub fn wording(rule: Rule) -> Text {
  match rule {
    :reach => "The lifting end has to face the truck. A turn swaps the ends."
    :firm_ground => "A vehicle that's down a bank is dragged up before it's loaded."
    :lane => "The Ox can't enter a narrow lane."
    :headroom => "Whatever goes under a roof needs {inches(least_headroom)} to spare, even once it's raised. The lift comes before the dollies, so measure both before and after they go on. A roof box counts unless it's unloaded."
    :turning_room => "A vehicle can't be turned in a narrow lane."
    :steered_turn => "A turn takes working steering and both front wheels."
    :winch_rating => "A pull up a bank counts as the vehicle's whole weight, with any load, since cargo comes off only after the pull. Any winch will do on the level."
    :skates_needed => "A locked or missing wheel is winched on skates. The parking brake locks the rear wheels, and Park locks the driven ones."
    :skates_spare =>
      "Skates never go under wheels that can roll, or under a vehicle that isn't winched."
    :deck_winch =>
      "A flatbed always needs its winch, and only a flatbed can take a vehicle straight aboard."
    :deck_dollies => "Dollies go with a wheel-lift, under the end that isn't lifted."
    :cradle => "A vehicle with a wheel off goes on a flatbed."
    :crossbar => "The Ox's crossbar won't go under the coupe."
    :lift_rating => "A wheel-lift carries the lifted axle's weight, and a deck carries it all. A load counts unless it's unloaded."
    :steering_weight => "The steering axle keeps at least {least_steering_percent}% of its empty weight. It loses the hanging load × the overhang ÷ the wheelbase."
    :driven_wheels => "Driven wheels never turn in a tow. With all-wheel drive, that's all four."
    :damaged_wheels =>
      "A locked, flat or missing wheel can't trail, and nor can a front end with broken steering."
    :dolly_rating => "Light dollies carry {pounds(Dollies.light.capacity)}, and heavy ones {pounds(Dollies.heavy.capacity)}. A load counts unless it's unloaded."
    :dolly_distance => "Dollies don't go on the highway."
    :unloading => "With no cargo, there's nothing to unload."
    :out_on_call => "A truck that's out on a call can't be sent to another."
  }
}
