// What each reason is trying, so that none speaks of gear that was never named.
import ../towing/citations { Reason, reasons }
import ../towing/picks { Choice, Picks, Slot }
import ../towing/rig { Rig, all_rigs }
import ../towing/situation { Situation }
import ../towing/survey { Survey }
import ./objections { objection }

// `gear` is what the reason's lead-in names.
pub data Attempt { reason: Reason, gear: List<Choice> }

pub fn attempts(survey: Survey, picks: Picks) -> List<Attempt> {
  claim result.map(attempt => attempt.reason) == reasons(survey, picks)

  // A reason's rule is broken however a driver rigs what its lead-in doesn't name.
  claim every attempt in result {
    every rig: Rig {
      if picks.allows(rig) and attempt.gear.all(choice => choice.is_in(rig)) {
        attempt.reason.rule.is_broken(survey.situation, rig)
      }
    }
  }

  // No lead-in could be taken for another attempt's, so no two are the same.
  claim every attempt in result {
    every other in result {
      attempt.gear.all(choice => choice.is_in(other.reason.rig))
        == (other.reason.rule == attempt.reason.rule)
    }
  }

  found = reasons(survey, picks)
  first = found.first() else return []
  found.map(reason => Attempt {
    reason,
    gear: gear_tried(survey.situation, picks, reason, first.rig),
  })
}

// The gear that the reason depends on, and how it gets around the `first` attempt.
fn gear_tried(situation: Situation, picks: Picks, reason: Reason, first: Rig) -> List<Choice> {
  require picks.allows(reason.rig) and reason.rule.is_broken(situation, reason.rig)

  claim every choice in result { choice.is_in(reason.rig) and not picks.has(choice) }

  // The rule is broken however the rest is rigged.
  claim every rig: Rig {
    if picks.allows(rig) and result.all(choice => choice.is_in(rig)) {
      reason.rule.is_broken(situation, rig)
    }
  }

  var named = Picks.of(reason.rig)
  for slot in Slot.all {
    invariant named.allows(reason.rig)
    invariant every rig: Rig {
      if named.allows(rig) { reason.rule.is_broken(situation, rig) }
    }

    // The other choices often just follow from a change of truck, end or winching.
    is_workaround =
      slot is :truck | :end | :winching and not slot.choice_in(reason.rig).is_in(first)
    if is_workaround or picks.get(slot) is not none { continue }
    if always_holds(situation, named.without(slot), reason) { named = named.without(slot) }
  }

  named.choices().filter(choice => not picks.has(choice))
}

// Whether every rig with these choices meets the reason's objection, in the same words.
fn always_holds(situation: Situation, picks: Picks, reason: Reason) -> Bool {
  claim if result {
    every rig: Rig {
      if picks.allows(rig) { reason.rule.is_broken(situation, rig) }
    }
  }

  words = objection(reason.rule, situation, reason.rig)
  all_rigs().all(rig => {
    not picks.allows(rig)
      or (reason.rule.is_broken(situation, rig) and objection(reason.rule, situation, rig) == words)
  })
}
