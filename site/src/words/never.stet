// Says briefly why no rig with an option works. Nobody can press paper for more, so each sentence
// speaks for all the rigs that its rule stops, and not just for the likeliest.
import ../towing/blame { reasons }
import ../towing/fleet { Dollies, Truck }
import ../towing/picks { Choice, Picks }
import ../towing/rig { Rig, all_rigs }
import ../towing/rules { Rule }
import ../towing/situation { Situation }
import ../towing/survey { Survey }
import ../towing/vehicles { End }
import ./objections { skates_wanted }
import ./units { listed, unbroken }

pub fn why_never(option: Choice, survey: Survey) -> Text {
  barriers(option, survey)
    .map(it => "{in_brief(it, survey.situation)} {unbroken("(rule {it.rule.number()})")}.")
    .join(" ")
}

// A rule, and the rigs that it's the first to stop.
data Barrier { rule: Rule, rigs: List<Rig> }

fn barriers(option: Choice, survey: Survey) -> List<Barrier> {
  // They're the rules that the page cites when the option is pressed with nothing chosen.
  claim result.map(it => it.rule) == reasons(survey, Picks {}.plus(option)).map(it => it.rule)

  // Between them they stop every rig that has the option.
  claim every rig: Rig {
    if option.is_in(rig) and not survey.is_available(Picks {}, option) {
      any barrier in result {
        barrier.rigs.has(rig) and barrier.rule.is_broken(survey.situation, rig)
      }
    }
  }

  cited = reasons(survey, Picks {}.plus(option)).map(reason => reason.rule)
  tried = all_rigs().filter(rig => option.is_in(rig))
  found = cited.map(rule => Barrier {
    rule,
    rigs: tried.filter(rig => cited.first_where(it => it.is_broken(survey.situation, rig)) == rule),
  })

  prove every rig in tried {
    if not survey.is_available(Picks {}, option) {
      cited.find_where(it => it.is_broken(survey.situation, rig)) is some(at)
        and found[at].rigs.has(rig)
    }
  }

  found
}

fn in_brief(barrier: Barrier, situation: Situation) -> Text {
  rigs = barrier.rigs
  match barrier.rule {
    :reach if situation.is_exposed(:rear) =>
      "Only its rear is in reach, until a turn swaps the ends"
    :reach => "Only its front is in reach, until a turn swaps the ends"
    :firm_ground => "It has to be dragged up the bank"
    :lane => "The Ox is too wide for the lane"
    :headroom => "Inside, the roof is too low for {trucks_stopped(barrier, situation)}"
    :turning_room => "The lane leaves no room to turn"
    :steered_turn => "It can't be steered through a turn"
    :winch_rating => "The bank is too hard a pull for {trucks_stopped(barrier, situation)}"
    :skates_needed => "Winching it takes {skates_wanted(situation)} skates"
    :skates_spare if rigs.all(rig => rig.winching == :without) =>
      "Skates are no use without winching"
    :skates_spare => "A free wheel would roll off its skate"
    :deck_winch if rigs.all(rig => rig.truck.has_deck()) => "The Camel can't load without winching"
    :deck_winch if rigs.all(rig => rig.winching == :deck) => "Only the Camel loads straight aboard"
    :deck_winch => "Only the Camel loads straight aboard, and it has to winch"
    :deck_dollies => "Dollies can't go on the Camel's deck"
    :cradle => "With a wheel off, it needs a flatbed"
    :crossbar => "The Ox's crossbar won't go under it"
    :lift_rating => "It's too heavy for {trucks_stopped(barrier, situation)}"
    :steering_weight => "The steering would be too light on {trucks_stopped(barrier, situation)}"
    :driven_wheels => "{lift_in(rigs)} without dollies would roll driven wheels"
    :damaged_wheels => "{lift_in(rigs)} without dollies would trail damaged wheels"
    :dolly_rating => overloaded_dollies(rigs)
    :dolly_distance => "Dollies would overheat on the highway"
    :unloading => "There's nothing to unload"
  }
}

fn ends_in(rigs: [Rig]) -> List<End> { End.all.filter(end => rigs.any(rig => rig.end == end)) }

fn lift_in(rigs: [Rig]) -> Text {
  if ends_in(rigs) is [end] { "A {end.name} lift" } else { "A lift" }
}

// As in "the Mule or Ox, or the Terrier lifting the rear". A truck is named by itself only if the
// rule stops it at both ends.
fn trucks_stopped(barrier: Barrier, situation: Situation) -> Text {
  var whole = List<Text>(), partly = List<Text>()
  for truck in Truck.all {
    rigs = barrier.rigs.filter(rig => rig.truck == truck)
    if rigs.is_empty() { continue }
    if End.all.all(end => barrier.rule.is_broken(situation, Rig { truck, end })) {
      whole.push(truck.label)
      continue
    }

    lifts = ends_in(rigs).map(
      end => "lifting the {end.name}{dollies_to_blame(barrier.rule, situation, Rig { truck, end })}"
    )

    partly.push("the {truck.label} {lifts.join(", or ")}")
  }

  if not whole.is_empty() { partly.insert(0, "the {listed(whole, last_word: "or")}") }
  partly.join(", or ")
}

// Dollies can raise a vehicle the last inch or two into the roof.
fn dollies_to_blame(rule: Rule, situation: Situation, bare: Rig) -> Text {
  if rule.is_broken(situation, bare) { return "" }
  if rule.is_broken(situation, Rig { ..bare, dollies: :light }) { return " with dollies" }
  " with heavy dollies"
}

fn overloaded_dollies(rigs: [Rig]) -> Text {
  limits = Dollies.all.filter_map(
    dollies => match ends_in(rigs.filter(it => it.dollies == dollies)) {
      [] => none
      [lifted] => some("{dollies.name} dollies under the {lifted.other().name}")
      else => some("{dollies.name} dollies")
    }
  )

  "It's too heavy for {limits.join(", or ")}"
}
