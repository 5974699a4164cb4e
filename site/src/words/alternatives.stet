// Answers a driver who looks at a workable rig, and asks about an option that it doesn't use.
import ../towing/cargo { Cargo }
import ../towing/picks { Choice, Picks, Slot }
import ../towing/rig { Rig }
import ../towing/rules { broken_rules }
import ../towing/situation { Situation }
import ../towing/survey { Survey, displaced }
import ../towing/truck_blame { rigs_to_wait_for }
import ./names { quoted }
import ./never { why_never }
import ./objections { objection }
import ./units { listed, minutes }

// A line of the sheet, which options with the same answer share.
pub data Answer { options: List<Choice>, key words: Text }

// A sheet with no cargo doesn't mention any.
pub fn slots_on_sheet(cargo: Cargo) -> List<Slot> {
  Slot.all.filter(slot => slot != :handling or not cargo.is_empty())
}

pub fn answers(survey: Survey, rig: Rig) -> List<Answer> {
  var sharing = Map<Text, List<Choice>>()
  for option in slots_on_sheet(survey.situation.cargo).flat_map(slot => slot.options()) {
    if not option.is_in(rig) {
      sharing.get_or_insert(what_about(option, survey, rig), []).push(option)
    }
  }

  sharing.map((words, options) => Answer { options, words })
}

fn what_about(option: Choice, survey: Survey, rig: Rig) -> Text {
  if option is :truck(truck) and survey.situation.is_out(truck) { return "Out on a call." }
  alone = Picks {}.plus(option)
  swapped = survey.closest_rig(Picks.of(rig).plus(option))
  broken = broken_rules(survey.situation, swapped).first()
    else return "That works too, in {minutes(swapped.minutes(survey.situation.cargo))}."

  fixes = survey.completions(alone).map(other => displaced(Picks.of(other), swapped))
  if fixes.min_by(fix => fix.size) is some(fix) {
    return "{objection(broken, survey.situation, swapped)} It works with {quoted(fix)}."
  }

  why_not_today(option, survey.situation) else "Never here. {why_never(option, survey)}"
}

// A driver shouldn't learn "never" of an option that will work once a truck is back. It has to be
// one that no rig can use today.
fn why_not_today(option: Choice, situation: Situation) -> Text? {
  rigs = rigs_to_wait_for(situation, Picks {}.plus(option))
  trucks = situation.trucks_out().filter(truck => rigs.any(rig => rig.truck == truck))
  if trucks.is_empty() { return none }
  names = listed(trucks.map(truck => "{truck.label}"), last_word: "or")
  "Not today. It needs the {names}, which {if trucks.size == 1 { "is" } else { "are" }} out."
}
