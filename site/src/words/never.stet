// Says briefly why no rig with an option works. Nobody can press paper for more, so each sentence
// speaks for all the rigs that its rule stops, and not just for the likeliest.
import ../towing/cargo { Handling }
import ../towing/cargo_blame { CargoRole, cargo_role }
import ../towing/citations { reasons }
import ../towing/fleet { Dollies, Truck }
import ../towing/picks { Choice, Picks }
import ../towing/rig { Rig, all_rigs }
import ../towing/rules { Rule }
import ../towing/situation { Situation }
import ../towing/survey { Survey }
import ../towing/vehicles { End }
import ./objections { skates_wanted }
import ./story { who_is_out }
import ./units { as_clause, feet, listed, pounds, unbroken }

pub fn why_never(option: Choice, survey: Survey) -> Text {
  barriers(option, survey)
    .map(it => "{in_brief(it, survey.situation)} {unbroken("(rule {it.rule.number()})")}.")
    .join(" ")
}

// A rule, and the rigs for which it's the chief one.
data Barrier { rule: Rule, rigs: List<Rig> }

fn barriers(option: Choice, survey: Survey) -> List<Barrier> {
  // They're the rules that the page cites when the option is pressed with nothing chosen.
  claim result.map(it => it.rule) == reasons(survey, Picks {}.plus(option)).map(it => it.rule)

  // Between them they stop every rig that has the option.
  claim every rig: Rig {
    if option.is_in(rig) and not survey.is_available(Picks {}, option) {
      any barrier in result {
        barrier.rigs.has(rig) and barrier.rule.is_broken(survey.situation, rig)
      }
    }
  }

  cited = reasons(survey, Picks {}.plus(option)).map(reason => reason.rule)
  tried = all_rigs().filter(rig => option.is_in(rig))
  found = cited.map(rule => Barrier {
    rule,
    rigs: tried.filter(rig => chief_rule(cited, survey.situation, rig) == rule),
  })

  prove every rig in tried {
    if not survey.is_available(Picks {}, option) {
      chief_rule(cited, survey.situation, rig) is some(rule)
        and cited.find(rule) is some(at)
        and found[at].rigs.has(rig)
        and found[at].rule.is_broken(survey.situation, rig)
    }
  }

  prove every rig: Rig { tried.has(rig) == option.is_in(rig) }

  found
}

// The first rule that stops the rig, unless that depends on the cargo and a later one doesn't.
fn chief_rule(cited: [Rule], situation: Situation, rig: Rig) -> Rule? {
  claim (result is none) == cited.all(rule => not rule.is_broken(situation, rig))
  claim if result is some(rule) { cited.has(rule) and rule.is_broken(situation, rig) }

  regardless = cited.first_where(
    it => it.is_broken(situation, rig) and clause_for(cargo_role(it, situation, rig)) == :regardless
  )

  if regardless is not none { return regardless }
  cited.first_where(it => it.is_broken(situation, rig))
}

// A rule's sentence has up to three clauses, in this order.
type Clause = regardless | laden | unloaded

// Unlike a reason on the page, a clause doesn't mention cargo that only adds to a figure.
table clause_for(role: CargoRole) -> Clause {
  :no_part or :counted => :regardless
  :cause               => :laden
  :missed              => :unloaded
}

// Says what the rule stops whatever is done with the cargo, and then what depends on that.
fn in_brief(barrier: Barrier, situation: Situation) -> Text {
  var clauses = List<Text>()
  for clause in Clause.all {
    rigs =
      barrier.rigs.filter(rig => clause_for(cargo_role(barrier.rule, situation, rig)) == clause)
    if rigs.is_empty() { continue }
    part = Barrier { ..barrier, rigs }
    words = match clause {
      :regardless => what_it_stops(part, situation, Handling.all)
      :laden => what_cargo_stops(part, situation)
      :unloaded => "Unloaded, {as_clause(what_it_stops(part, situation, [:unloaded]))}"
    }

    clauses.push(if clauses.is_empty() { words } else { as_clause(words) })
  }

  clauses.join("; ")
}

fn what_cargo_stops(barrier: Barrier, situation: Situation) -> Text {
  (laden, rigs) = (situation.as_found(), barrier.rigs)
  if barrier.rule == :headroom {
    dragged = rigs.filter(rig => rig.winching.is_drag)
    too_tall = if dragged.is_empty() {
      "to load inside with {trucks_stopped(barrier, situation, [:aboard])}"
    } else if dragged.all(rig => rig.skates != :without) {
      "to load inside, or to drag out on skates"
    } else {
      "even to drag out"
    }

    return "With the box it stands {feet(laden.height())}, too tall {too_tall}"
  }

  axles = ends_in(rigs).map(end => if barrier.rule == :dolly_rating { end.other() } else { end })
  figures = if barrier.rule == :winch_rating {
    "it {pounds(laden.weight())}"
  } else {
    listed(axles.map(end => "its {end.name} {pounds(laden.weight_on(end))}"))
  }

  "The load makes {figures}, so {as_clause(what_it_stops(barrier, situation, [:aboard]))}"
}

// The words hold for each of `handlings`.
fn what_it_stops(barrier: Barrier, situation: Situation, handlings: [Handling]) -> Text {
  rigs = barrier.rigs
  match barrier.rule {
    :reach if situation.is_exposed(:rear) =>
      "Only its rear is in reach, until a turn swaps the ends"
    :reach => "Only its front is in reach, until a turn swaps the ends"
    :firm_ground => "It has to be dragged up the bank"
    :lane => "The Ox is too wide for the lane"
    :headroom => "Inside, the roof is too low for {trucks_stopped(barrier, situation, handlings)}"
    :turning_room => "The lane leaves no room to turn"
    :steered_turn => "It can't be steered through a turn"
    :winch_rating =>
      "The bank is too hard a pull for {trucks_stopped(barrier, situation, handlings)}"
    :skates_needed => "Winching it takes {skates_wanted(situation)} skates"
    :skates_spare if rigs.all(rig => rig.winching == :without) =>
      "Skates are no use without winching"
    :skates_spare => "A free wheel would roll off its skate"
    :deck_winch if rigs.all(rig => rig.truck.has_deck()) => "The Camel can't load without winching"
    :deck_winch if rigs.all(rig => rig.winching == :deck) => "Only the Camel loads straight aboard"
    :deck_winch => "Only the Camel loads straight aboard, and it has to winch"
    :deck_dollies => "Dollies can't go on the Camel's deck"
    :cradle => "With a wheel off, it needs a flatbed"
    :crossbar => "The Ox's crossbar won't go under it"
    :lift_rating => "It's too heavy for {trucks_stopped(barrier, situation, handlings)}"
    :steering_weight =>
      "The steering would be too light on {trucks_stopped(barrier, situation, handlings)}"
    :driven_wheels => "{lift_in(rigs)} without dollies would roll driven wheels"
    :damaged_wheels => "{lift_in(rigs)} without dollies would trail damaged wheels"
    :dolly_rating => overloaded_dollies(rigs)
    :dolly_distance => "Dollies would overheat on the highway"
    :unloading => "There's nothing to unload"
    :out_on_call => who_is_out(situation)
  }
}

fn ends_in(rigs: [Rig]) -> List<End> { End.all.filter(end => rigs.any(rig => rig.end == end)) }

fn lift_in(rigs: [Rig]) -> Text {
  if ends_in(rigs) is [end] { "A {end.name} lift" } else { "A lift" }
}

// As in "the Mule or Ox, or the Terrier lifting the rear". A truck is named by itself only if the
// rule stops it at both ends, and for the same reason.
fn trucks_stopped(barrier: Barrier, situation: Situation, handlings: [Handling]) -> Text {
  var whole = List<Text>(), partly = List<Text>()
  for truck in Truck.all {
    rigs = barrier.rigs.filter(rig => rig.truck == truck)
    if rigs.is_empty() { continue }
    is_one_sided = handlings.size == 1 and ends_in(rigs).size == 1
    if not is_one_sided
        and End.all.all(
          end => is_broken_with_each(barrier.rule, situation, Rig { truck, end }, handlings)
        ) {
      whole.push(truck.label)
      continue
    }

    lifts = ends_in(rigs).map(end => {
      dollies = dollies_to_blame(barrier.rule, situation, Rig { truck, end }, handlings)
      "lifting the {end.name}{dollies}"
    })

    partly.push("the {truck.label} {lifts.join(", or ")}")
  }

  if not whole.is_empty() { partly.insert(0, "the {listed(whole, last_word: "or")}") }
  partly.join(", or ")
}

fn is_broken_with_each(rule: Rule, situation: Situation, rig: Rig, handlings: [Handling]) -> Bool {
  handlings.all(handling => rule.is_broken(situation, Rig { ..rig, handling }))
}

// Dollies can raise a vehicle the last inch or two into the roof.
fn dollies_to_blame(rule: Rule, situation: Situation, bare: Rig, handlings: [Handling]) -> Text {
  if is_broken_with_each(rule, situation, bare, handlings) { return "" }
  if is_broken_with_each(rule, situation, Rig { ..bare, dollies: :light }, handlings) {
    return " with dollies"
  }

  " with heavy dollies"
}

fn overloaded_dollies(rigs: [Rig]) -> Text {
  limits = Dollies.all.filter_map(
    dollies => match ends_in(rigs.filter(it => it.dollies == dollies)) {
      [] => none
      [lifted] => some("{dollies.name} dollies under the {lifted.other().name}")
      else => some("{dollies.name} dollies")
    }
  )

  "It's too heavy for {limits.join(", or ")}"
}
