// Which rules to cite when some choices can't be finished, and the rig to show each one on.
import ./picks { Picks }
import ./rig { Rig, all_rigs }
import ./rules { Rule, is_workable }
import ./situation { Situation }
import ./survey { Survey }

// A rule that stands in the way, and a rig that shows how.
pub data Reason { key rule: Rule, rig: Rig }

// A few rules that between them stop every rig that includes these choices. The rules that stop
// the most rigs are kept in preference, and none is kept that the others make needless. A rig that
// only its cargo stops isn't counted, so that cargo isn't blamed for what would fail without it.
// Nor is a truck's being out, unless it's the very truck that she asks about.
pub fn stopping_rules(situation: Situation, picks: Picks) -> List<Rule> {
  claim every rig: Rig {
    if picks.allows(rig) and not is_workable(situation, rig) {
      any rule in result { rule.is_broken(situation, rig) }
    }
  }

  // No rule is cited twice or without need: each stops some such rig that the others let by.
  claim result.all_distinct(rule => rule)
  claim every rule in result {
    any rig: Rig {
      picks.allows(rig) and breaks_only(rule, result, situation, rig)
    }
  }

  // A truck that's out gets that reason alone, even if the job would rule it out too.
  claim if picks.truck is some(truck) and situation.out.has(truck) { result == [Rule.out_on_call] }

  if picks.truck is some(truck) and situation.is_out(truck) {
    prove picks.allows(picks.any_rig())
      and breaks_only(:out_on_call, [:out_on_call], situation, picks.any_rig())
    return [:out_on_call]
  }

  rigs = failing_rigs(situation, picks)
  var kept: List<Rule> = Rule.all
  empty = situation.job().emptied()
  strengths =
    Rule.all.map(it => rigs.count(rig => it.is_broken(situation, rig) and it.is_broken(empty, rig)))
  weakest_first = Rule.all.reversed().sorted_by(it => strengths[Int(it)])
  for at, rule in weakest_first {
    invariant every rig in rigs { breaks_any(kept, situation, rig) }
    invariant every needed in kept {
      weakest_first[at..].has(needed)
        or any rig in rigs { breaks_only(needed, kept, situation, rig) }
    }

    others = kept.filter(other => other != rule)
    if rigs.all(rig => breaks_any(others, situation, rig)) { kept = others }
  }

  kept
}

// Whether this is the one cited rule that the rig breaks.
spec fn breaks_only(rule: Rule, cited: [Rule], situation: Situation, rig: Rig) -> Bool {
  rule.is_broken(situation, rig)
    and every other in cited { other == rule or not other.is_broken(situation, rig) }
}

fn failing_rigs(situation: Situation, picks: Picks) -> List<Rig> {
  claim every rig: Rig {
    result.has(rig) == (picks.allows(rig) and not is_workable(situation, rig))
  }

  all_rigs().filter(rig => picks.allows(rig) and not is_workable(situation, rig))
}

fn breaks_any(rules: [Rule], situation: Situation, rig: Rig) -> Bool {
  rules.any(rule => rule.is_broken(situation, rig))
}

// Each stopping rule, with the likeliest rig that gets past the others. The likeliest comes first.
pub fn reasons(survey: Survey, picks: Picks) -> List<Reason> {
  // Each is shown on a rig that has the choices, and breaks its rule and none of the others.
  claim every reason in result {
    picks.allows(reason.rig) and reason.rule.is_broken(survey.situation, reason.rig)
  }

  claim every reason in result {
    every other in result {
      other.rule == reason.rule or not other.rule.is_broken(survey.situation, reason.rig)
    }
  }

  claim result.all_distinct(reason => reason.rule)

  // Between them, they close off every way that doesn't work.
  claim every rig: Rig {
    if picks.allows(rig) and not is_workable(survey.situation, rig) {
      any reason in result { reason.rule.is_broken(survey.situation, rig) }
    }
  }

  claim never panics

  situation = survey.situation
  stopping = stopping_rules(situation, picks)
  failing = failing_rigs(situation, picks)
  found = stopping.map(rule => {
    others = stopping.filter(other => other != rule)
    left = failing.filter(rig => not breaks_any(others, situation, rig))
    rig = left.min_by(it => survey.remoteness(it))
      else panic("a rule is only kept if some rig gets past the others")
    Reason { rule, rig }
  })

  found.sorted_by(reason => survey.remoteness(reason.rig))
}
