// Says how a rig breaks a rule, with the figures of the case at hand.
import ../towing/cargo_blame { cargo_role }
import ../towing/headroom
import ../towing/rig { Rig }
import ../towing/rules { Rule, carried_weight, least_headroom, least_steering_percent }
import ../towing/situation { Fault, Situation }
import ../towing/vehicles { End }
import ../towing/weights
import ./story { who_is_out }
import ./units { as_clause, feet, listed, pounds }

// The rig has to break the rule.
pub fn objection(rule: Rule, situation: Situation, rig: Rig) -> Text {
  words = how_broken(rule, situation, rig)
  lead = match cargo_role(rule, situation, rig) {
    :cause => "Because of"
    :counted => "With"
    :no_part | :missed => return words
  }

  after = if rule == :winch_rating { " Cargo comes off only after the pull." } else { "" }
  "{lead} the {if rule == :headroom { "box" } else { "load" }}, {as_clause(words)}{after}"
}

fn how_broken(rule: Rule, situation: Situation, rig: Rig) -> Text {
  vehicle = situation.vehicle
  (car, truck, trailing) = (vehicle.noun, rig.truck.label, rig.end.other())
  carried = pounds(carried_weight(situation, rig))

  match rule {
    :reach if rig.winching == :turn =>
      "Turning the {car} would leave its {rig.end.name} facing away from the truck."
    :reach => "The truck can't get at the {car}'s {rig.end.name} unless the {car} is turned."
    :firm_ground => "No truck can go down the bank, so the {car} has to be dragged up."
    :lane => "The {truck} is too wide for the lane."
    :headroom => too_tall(situation, rig)
    :turning_room => "The lane leaves no room to turn the {car}."
    :steered_turn => "The {car} can't be steered, so it can't be turned on the cable."
    :winch_rating => "The bank takes a pull of {pounds(situation.as_found().weight())}, and the {truck}'s winch is rated for {pounds(rig.truck.winch)}."
    :skates_needed => would_scrape(situation)
    :skates_spare if rig.winching == :without => "Skates are no use unless the {car} is winched."
    :skates_spare => "A wheel that's free would roll off its skate."
    :deck_winch if rig.truck.has_deck() => "The {car} can't climb the deck without the winch."
    :deck_winch => "The {truck} has no deck to winch the {car} onto."
    :deck_dollies => "Dollies can't be chained down on a flatbed's deck."
    :cradle => "With a wheel off, neither a wheel-lift nor dollies can hold the front."
    :crossbar => "The {truck}'s thick crossbar won't slide under the low {car}."
    :lift_rating =>
      "The {truck} would carry {carried}, and is rated for {pounds(rig.truck.capacity)}."
    :steering_weight if weights.lifts_front_wheels(situation, rig) =>
      "The {truck} has {carried} hanging behind it, and its front wheels lift off the road."
    :steering_weight => {
      "Hanging {carried} behind the {truck} leaves its steering axle "
        + "{weights.steering_percent(situation, rig)}% of its weight, and it needs {least_steering_percent}%."
    }
    :driven_wheels =>
      "The {trailing.name} wheels are driven, and rolling them would ruin the drivetrain."
    :damaged_wheels => {
      fault = situation.unroadworthy_by(trailing) else panic("the rule isn't broken")
      "With {fault.phrase}, the {car} can't trail on its {trailing.name} wheels."
    }
    :dolly_rating => {
      "The {trailing.name} axle weighs {pounds(rig.towed(situation).weight_on(trailing))}, and "
        + "{rig.dollies.name} dollies are rated for {pounds(rig.dollies.capacity)}."
    }
    :dolly_distance => "Dolly wheels would overheat on the highway."
    :unloading => "The {car} has no cargo, so there's nothing to unload."
    :out_on_call => "{who_is_out(situation)}."
  }
}

fn too_tall(situation: Situation, rig: Rig) -> Text {
  peak = headroom.peak(situation, rig)
  "The {tallest_thing(situation, rig)} stands {tallest_height(situation, rig)}, so it needs a roof "
    + "of {feet(peak.height + least_headroom)}. This one is {feet(situation.roof)}."
}

pub fn tallest_thing(situation: Situation, rig: Rig) -> Text {
  match headroom.peak(situation, rig).what {
    :truck => rig.truck.label
    :raised_vehicle => "raised {situation.vehicle.noun}"
    :dragged_vehicle => situation.vehicle.noun
  }
}

// The drawing has the dollies on, so this says if the vehicle is taller before that.
pub fn tallest_height(situation: Situation, rig: Rig) -> Text {
  peak = headroom.peak(situation, rig)
  settles = peak.what == :raised_vehicle and peak.height > headroom.raised_height(situation, rig)
  if settles { "{feet(peak.height)} until the dollies go on" } else { feet(peak.height) }
}

fn would_scrape(situation: Situation) -> Text {
  faults = Fault.all.filter(fault => End.all.any(end => situation.seized_by(end) == fault))
  damage = listed(faults.map(fault => "{fault.phrase}"))
  "With {damage}, the {situation.vehicle.noun} needs {skates_wanted(situation)} skates to be winched."
}

// All the skates that the vehicle needs, whichever it has already.
pub fn skates_wanted(situation: Situation) -> Text {
  match End.all.filter(end => situation.seized_by(end) is not none) {
    [] => panic("the rule isn't broken")
    [end] => end.name
    else => "four"
  }
}

test "every broken rule can be put in words" (situation: Situation, rig: Rig) {
  for rule in rules.broken_rules(situation, rig) {
    expect objection(rule, situation, rig).ends_with(".")
  }
}
