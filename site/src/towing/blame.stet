// Which of her choices are to blame when they rule an option out, or can't be finished.
import ./picks { Choice, Picks, Slot }
import ./survey { Survey }

// Whether every choice in `part` is also in `whole`.
fn is_part(part: Picks, whole: Picks) -> Bool {
  claim result == every slot: Slot { part.get(slot) is none or part.get(slot) == whole.get(slot) }

  (part.truck is none or part.truck == whole.truck)
    and (part.end is none or part.end == whole.end)
    and (part.dollies is none or part.dollies == whole.dollies)
    and (part.skates is none or part.skates == whole.skates)
    and (part.winching is none or part.winching == whole.winching)
    and (part.handling is none or part.handling == whole.handling)
}

// Every way to keep some of these choices and drop the rest, leaving alone the first `settled`
// slots.
fn parts(whole: Picks, settled: Size = 0) -> List<Picks> {
  claim every part: Picks {
    result.has(part) == (is_part(part, whole) and agree_on_first(settled, part, whole))
  }

  slot = Slot.all.get(settled) else return [whole]
  keeping = parts(whole, settled + 1)
  if whole.get(slot) is none { keeping } else { keeping + parts(whole.without(slot), settled + 1) }
}

spec fn agree_on_first(count: Int, a: Picks, b: Picks) -> Bool {
  every slot: Slot { Int(slot) >= count or a.get(slot) == b.get(slot) }
}

// The search behind both `culprits` and `clashes`. It finds each group of these choices that can't
// be finished, with the option if there is one, and that could be if any choice were dropped.
fn smallest_failing(survey: Survey, picks: Picks, option: Choice?) -> List<Picks> {
  claim every group in result {
    is_part(group, picks) and fails_with_none_to_spare(survey, group, option)
  }

  // Nothing is left out.
  claim every kept: Picks {
    if is_part(kept, picks) and not survey.can_finish(kept.trying(option)) {
      any group in result { is_part(group, kept) }
    }
  }

  claim result.is_empty() == survey.can_finish(picks.trying(option))

  found = parts(picks).filter(group => fails_with_none_to_spare(survey, group, option))

  // More choices never free an option.
  prove every group: Picks {
    if is_part(group, picks) and survey.can_finish(picks.trying(option)) {
      survey.can_finish(group.trying(option))
    }
  }

  prove every kept: Picks {
    if is_part(kept, picks) and not survey.can_finish(kept.trying(option)) {
      found.has(pared_down(survey, kept, option)) and any group in found { is_part(group, kept) }
    }
  }

  found
}

fn fails_with_none_to_spare(survey: Survey, group: Picks, option: Choice?) -> Bool {
  not survey.can_finish(group.trying(option))
    and Slot.all.all(
      slot => group.get(slot) is none or survey.can_finish(group.without(slot).trying(option))
    )
}

// Choices that fail always hold a smallest group that does, which is found by dropping what's
// spare.
spec fn pared_down(survey: Survey, kept: Picks, option: Choice?) -> Picks {
  require not survey.can_finish(kept.trying(option))
  claim is_part(result, kept) and fails_with_none_to_spare(survey, result, option)
  decreases Slot.all.count(slot => kept.get(slot) is not none)

  spare = Slot.all.first_where(slot => {
    kept.get(slot) is not none and not survey.can_finish(kept.without(slot).trying(option))
  }) else return kept

  pared_down(survey, kept.without(spare), option)
}

// A culprit is a group of choices that rules the option out, and wouldn't if any of them were
// dropped. It's empty if the situation alone does that. There may be several, each of them enough.
pub fn culprits(survey: Survey, picks: Picks, option: Choice) -> List<Picks> {
  // No choice is blamed unless she made it, and it plays a part.
  claim every group in result {
    is_part(group, picks) and not survey.is_available(group, option)
  }

  claim every group in result {
    every slot: Slot {
      group.get(slot) is none or survey.is_available(group.without(slot), option)
    }
  }

  claim every group in result { group.get(option.slot()) is none }

  // No choice is blamed for what the situation alone rules out, or the other way around.
  claim every group in result {
    (group == Picks {}) == not survey.is_available(Picks {}, option)
  }

  // Nothing is left out, so once each group has lost a choice, the option is available.
  claim every kept: Picks {
    if is_part(kept, picks) and not survey.is_available(kept, option) {
      any group in result { is_part(group, kept) }
    }
  }

  claim result.is_empty() == survey.is_available(picks, option)

  smallest_failing(survey, picks, option)
}

// The choices that are in some culprit.
pub fn blamed(survey: Survey, picks: Picks, option: Choice) -> List<Choice> {
  claim every choice: Choice {
    result.has(choice) == any group in culprits(survey, picks, option) { group.has(choice) }
  }

  // She made each of them, and none is the choice that the option would replace anyway.
  claim every choice in result { picks.has(choice) and choice.slot() != option.slot() }
  claim result.all_distinct(choice => choice)

  // Something is named just when it's her choices that rule the option out.
  claim result.is_empty()
    == (survey.is_available(picks, option) or not survey.is_available(Picks {}, option))

  // The button that insists on the option names all that it clears, and no more.
  claim every choice: Choice {
    result.has(choice) == (picks.has(choice) and not blameless(survey, picks, option).has(choice))
  }

  kept = blameless(survey, picks, option)
  named = picks.choices().filter(choice => not kept.has(choice))
  prove every slot: Slot {
    kept.get(slot) == picks.get(slot) or (picks.get(slot) is some(choice) and named.has(choice))
  }

  prove if named.is_empty() { kept == picks }
  prove every choice in named {
    any group in culprits(survey, picks, option) { group.has(choice) }
  }

  prove if not named.is_empty() {
    survey.is_available(Picks {}, option) and not survey.is_available(picks, option)
  }

  named
}

// The choices that play no part in ruling the option out.
pub fn blameless(survey: Survey, picks: Picks, option: Choice) -> Picks {
  claim every slot: Slot {
    is_blamed = any group in culprits(survey, picks, option) { group.get(slot) is not none }
    result.get(slot) == if is_blamed { none } else { picks.get(slot) }
  }

  // Clearing the others frees the option, unless the situation itself rules it out.
  claim survey.is_available(result, option) == survey.is_available(Picks {}, option)

  groups = culprits(survey, picks, option)
  var kept = picks
  for slot in Slot.all {
    if groups.any(group => group.get(slot) is not none) { kept = kept.without(slot) }
  }

  kept
}

// The smallest groups of these choices that no workable rig includes. There are some only after
// the situation has changed.
pub fn clashes(survey: Survey, picks: Picks) -> List<Picks> {
  claim every group in result { is_part(group, picks) and not survey.can_finish(group) }
  claim every group in result {
    every slot: Slot {
      group.get(slot) is none or survey.can_finish(group.without(slot))
    }
  }

  // Nothing is left out, so once each group has lost a choice, the rest can be finished.
  claim every kept: Picks {
    if is_part(kept, picks) and not survey.can_finish(kept) {
      any group in result { is_part(group, kept) }
    }
  }

  claim result.is_empty() == survey.can_finish(picks)

  smallest_failing(survey, picks, none)
}

// Whether an option's button says that it's ruled out.
pub fn is_blocked(survey: Survey, picks: Picks, option: Choice) -> Bool {
  // At a dead end none of her choices is available, and only those that clash are marked.
  claim if picks.has(option) and not survey.can_finish(picks) and survey.can_finish(Picks {}) {
    result == any group in clashes(survey, picks) { group.has(option) }
  } else {
    result == not survey.is_available(picks, option)
  }

  // Even there, an option that no workable rig includes never looks fine.
  claim result or survey.is_available(Picks {}, option)

  if not picks.has(option) { return not survey.is_available(picks, option) }
  clashes(survey, picks).any(group => group.has(option) or group == Picks {})
}

// At a dead end the page tells her to clear what's red, and that's enough.
pub proof fn unmarked_choices_work(survey: Survey, picks: Picks, kept: Picks) {
  require survey.can_finish(Picks {}) and is_part(kept, picks)
  require every slot: Slot {
    if kept.get(slot) is some(choice) {
      is_blocked(survey, picks, choice) returns _ and not is_blocked(survey, picks, choice)
    }
  }

  claim survey.can_finish(kept)
}
