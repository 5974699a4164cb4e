// The few words under an option's name, which describe it or else say what rules it out.
import ../towing/blame { blamed }
import ../towing/cargo_blame { CargoPart, cargo_to_blame }
import ../towing/citations { reasons }
import ../towing/picks { Choice, Picks }
import ../towing/rig { Rig }
import ../towing/rules { Rule }
import ../towing/situation { Situation }
import ../towing/survey { Survey }
import ../towing/truck_blame { rigs_to_wait_for }
import ../towing/vehicles { End }
import ./names { quoted }
import ./units { feet, minutes, pounds }

// The caption of an option that isn't blocked.
pub fn hint_for(choice: Choice, situation: Situation, picks: Picks) -> Text {
  match choice {
    :truck(truck) => "{feet(truck.height)} tall, carries {pounds(truck.capacity)}"
    :end(end) => on_axle(end, situation, picks)
    :dollies(:without) => "None fitted"
    :dollies(dollies) => "Carry {pounds(dollies.capacity)}"
    :skates(:without) => "Nothing slides"
    :skates(:both) => "Every wheel slides"
    :skates(skates) => "The {skates.name} wheels slide"
    :winching(:without) => "Lift it where it stands"
    :winching(:deck) => "Winch it up a deck"
    :winching(:drag) => "Load it in the open"
    :winching(:turn) => "Swing the far end around"
    :handling(_) if situation.cargo.is_empty() => "There's no cargo"
    :handling(:aboard) => "Tow it as it stands"
    :handling(:unloaded) => "Takes {minutes(situation.cargo.minutes_to_unload())}"
  }
}

// A load counts until she chooses to unload it.
fn on_axle(end: End, situation: Situation, picks: Picks) -> Text {
  empty = "{pounds(situation.vehicle.weight_on(end))} on this axle"
  if situation.cargo.load == 0 { return empty }
  if picks.handling == :unloaded { return "{empty}, unloaded" }
  "{pounds(situation.as_found().weight_on(end))} on this axle, laden"
}

// The caption of one that is.
pub fn why_blocked(survey: Survey, picks: Picks, option: Choice) -> Text {
  if option is :truck(truck) and survey.situation.is_out(truck) { return "Out on a call" }
  "Ruled out by {responsible(survey, picks, option)}"
}

// Names the first of these that's to blame: her choices, the whole situation, the cargo, a truck
// that's out, or the cause of the likeliest reason.
fn responsible(survey: Survey, picks: Picks, option: Choice) -> Text {
  (situation, alone) = (survey.situation, Picks {}.plus(option))
  if survey.can_finish(alone) { return quoted(blamed(survey, picks, option)) }

  // If no rig works, what stops the closest attempt may have nothing to do with this option.
  if survey.workable.is_empty() { return "the whole situation" }
  if cargo_to_blame(situation, option) is some(part) { return name_of_part(part) }
  if rigs_to_wait_for(situation, alone).min_by(it => survey.remoteness(it)) is some(rig) {
    return being_out(rig)
  }

  causes = reasons(survey, alone).filter_map(reason => cause(reason.rule, situation, reason.rig))
  causes.first() else panic("every option suits some situation")
}

table name_of_part(part: CargoPart) -> Str {
  :load  => "the load"
  :box   => "the roof box"
  :whole => "the cargo"
}

fn being_out(rig: Rig) -> Text { "the {rig.truck.label} being out" }

// The part of the situation that brings a rule into play, or none for a rule that always applies.
pub fn cause(rule: Rule, situation: Situation, rig: Rig) -> Text? {
  match rule {
    :reach => "{situation.facing.label.lower_ascii()} parking"
    :firm_ground => "the bank"
    :lane | :turning_room => "the narrow lane"
    :headroom => "the low roof"
    :steered_turn => "the lost steering"
    :winch_rating => "the winch's rating"
    :skates_needed => "seized wheels"
    :skates_spare if rig.winching == :without => none
    :skates_spare => "wheels that roll"
    :deck_winch | :deck_dollies => none
    :cradle => "the missing wheel"
    :crossbar => "the low bodywork"
    :lift_rating | :steering_weight | :dolly_rating => "the weight"
    :driven_wheels => situation.vehicle.drive.label
    :damaged_wheels => "the damage"
    :dolly_distance => "the highway"
    :unloading => "the lack of cargo"
    :out_on_call => being_out(rig)
  }
}
