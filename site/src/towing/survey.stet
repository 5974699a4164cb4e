// Which rigs work in a situation, and so which options are still open. There are only 768 rigs, so
// every one is tried.
import ./cargo { Cargo }
import ./picks { Choice, Picks, Slot }
import ./rig { Rig, all_rigs }
import ./rules { broken_rules, is_workable }
import ./situation { Situation }

pub type Survey { pub readonly situation: Situation, pub readonly workable: List<Rig> }
  claim every rig: Rig { @workable.has(rig) == is_workable(@situation, rig) }
  claim @workable.all_distinct(rig => rig) and is_quickest_first(@workable, @situation.cargo)

spec fn is_quickest_first(rigs: [Rig], cargo: Cargo) -> Bool {
  every later in 0..rigs.size {
    every earlier in 0..later { rigs[earlier].minutes(cargo) <= rigs[later].minutes(cargo) }
  }
}

pub fn Survey.new(situation: Situation) -> Survey {
  claim identical(result.situation, situation)

  workable = all_rigs().filter(rig => is_workable(situation, rig))
  Survey { situation, workable: workable.sorted_by(rig => rig.minutes(situation.cargo)) }
}

// The workable rigs that include all of these choices.
pub fn Survey.completions(self, picks: Picks) -> List<Rig> {
  claim every rig: Rig {
    result.has(rig) == (is_workable(@situation, rig) and picks.allows(rig))
  }

  // The table lists them, so it never offers a truck that's out.
  claim every rig in result { not @situation.out.has(rig.truck) }

  // The headline counts them, and the first is offered as the quickest.
  claim result.all_distinct(rig => rig) and is_quickest_first(result, @situation.cargo)

  @workable.filter(rig => picks.allows(rig))
}

pub fn Survey.can_finish(self, picks: Picks) -> Bool {
  claim result == any rig: Rig { is_workable(@situation, rig) and picks.allows(rig) }

  @workable.any(rig => picks.allows(rig))
}

// An option is available exactly when some complete, workable rig includes it, along with the
// choices in the other five slots.
pub fn Survey.is_available(self, picks: Picks, option: Choice) -> Bool {
  claim result == any rig: Rig {
    is_workable(@situation, rig) and option.is_in(rig) and picks.without(option.slot()).allows(rig)
  }

  @can_finish(picks.plus(option))
}

// The rig to draw for these choices. It's the quickest that works, or else the one that comes
// closest to working.
pub fn Survey.closest_rig(self, picks: Picks) -> Rig {
  claim picks.allows(result)
  claim is_workable(@situation, result) == @can_finish(picks)
  claim every rig: Rig {
    if picks.allows(rig) and is_workable(@situation, rig) {
      result.minutes(@situation.cargo) <= rig.minutes(@situation.cargo)
    }
  }

  // If none works, no sensible attempt breaks fewer rules.
  claim every rig: Rig {
    if picks.allows(rig) and not rig.is_mismatched() {
      not result.is_mismatched()
        and broken_rules(@situation, result).size <= broken_rules(@situation, rig).size
    }
  }

  claim never panics

  allowed = all_rigs().filter(rig => picks.allows(rig))
  prove allowed.has(picks.any_rig())

  closest = allowed.min_by(rig => @remoteness(rig)) else panic("any choices are part of some rig")

  // A rig that works is never further than one that doesn't, or than a slower one.
  prove every rig in allowed {
    if is_workable(@situation, rig) {
      is_workable(@situation, closest)
        and closest.minutes(@situation.cargo) <= rig.minutes(@situation.cargo)
    }
  }

  closest
}

// Orders rigs by how likely a driver is to try them, so that a mistake is shown on a sensible rig.
pub fn Survey.remoteness(self, rig: Rig) -> (Bool, Int, Int, Int) {
  claim result.0 == rig.is_mismatched() and result.1 == broken_rules(@situation, rig).size

  // So those that work come first, in order of time.
  claim if is_workable(@situation, rig) {
    result == (false, 0, 0, rig.minutes(@situation.cargo))
  } else {
    result.1 > 0
  }

  hopeless_choices = Slot.all.count(slot => not @can_finish(Picks {}.plus(slot.choice_in(rig))))
  prove if is_workable(@situation, rig) { not rig.is_mismatched() }
  prove every slot: Slot { Picks {}.plus(slot.choice_in(rig)).allows(rig) }
  prove if is_workable(@situation, rig) { hopeless_choices == 0 }

  (
    rig.is_mismatched(),
    broken_rules(@situation, rig).size,
    hopeless_choices,
    rig.minutes(@situation.cargo),
  )
}

// The choices that this rig would replace.
pub fn displaced(picks: Picks, rig: Rig) -> List<Choice> {
  claim every choice: Choice {
    result.has(choice) == (picks.has(choice) and not choice.is_in(rig))
  }

  claim result.size == swaps(picks, Picks.of(rig))

  picks.choices().filter(choice => not choice.is_in(rig))
}

// The ways to get back to a workable rig that swap the fewest choices, quickest first. A slot
// that's still open stays open.
pub fn Survey.repairs(self, picks: Picks) -> List<Picks> {
  claim result.is_empty() == @workable.is_empty()
  claim every repaired in result { @can_finish(repaired) and fill_same_slots(picks, repaired) }

  claim every repaired in result {
    every rig in @workable { swaps(picks, repaired) <= swaps(picks, Picks.of(rig)) }
  }

  fewest = @workable.map(rig => displaced(picks, rig).size).min() else return []
  var found = List<Picks>()
  for at, rig in @workable {
    invariant found.is_empty()
      == every done in @workable[..at] { swaps(picks, Picks.of(done)) > fewest }

    if displaced(picks, rig).size > fewest { continue }
    repaired = adapted(picks, rig)
    if not found.has(repaired) { found.push(repaired) }
  }

  found
}

// Swaps each choice that this rig doesn't have for the one that it does.
fn adapted(picks: Picks, rig: Rig) -> Picks {
  claim result.allows(rig) and fill_same_slots(picks, result)
  claim swaps(picks, result) == swaps(picks, Picks.of(rig))

  var swapped = picks
  for slot in Slot.all {
    if picks.get(slot) is not none { swapped = swapped.plus(slot.choice_in(rig)) }
  }

  swapped
}

spec fn fill_same_slots(a: Picks, b: Picks) -> Bool {
  every slot: Slot { (a.get(slot) is none) == (b.get(slot) is none) }
}

// How many of her choices aren't among the new ones.
spec fn swaps(picks: Picks, changed: Picks) -> Int {
  Slot.all.count(slot => picks.get(slot) is not none and changed.get(slot) != picks.get(slot))
}
