import ./cargo { Cargo }
import ./fleet { Truck }
import ./puzzles { Puzzle }

const garage = Puzzle.garage.situation()

test "only the choice that's responsible is named" {
  picks = Picks { end: :rear, dollies: :without, skates: :rear }
  expect culprits(Survey(garage), picks, :truck(:terrier)) == [Picks { dollies: :without }]
  expect culprits(Survey(garage), picks, :truck(:camel)) == []
}

test "choices that are each enough are all named" {
  picks = Picks { skates: :without, winching: :without }
  expect culprits(Survey(garage), picks, :truck(:mule))
    == [Picks { skates: :without }, Picks { winching: :without }]
}

test "choices that only block together are one group" {
  survey = Survey(Situation { vehicle: :hatchback })
  picks = Picks { truck: :mule, end: :rear, skates: :without }
  expect culprits(survey, picks, :dollies(:without)) == [Picks { truck: :mule, end: :rear }]
}

test "no choice is blamed for what the situation rules out" {
  expect culprits(Survey(garage), Picks { dollies: :without }, :truck(:ox)) == [Picks {}]
}

test "the reasons close off every way out" {
  // The Mule is too tall to go in, and can't drag the wagon out without skates.
  expect reasons(Survey(garage), Picks { truck: :mule, skates: :without }) == [
    Reason { rule: :headroom, rig: Rig { truck: :mule, end: :rear, dollies: :heavy } },
    Reason {
      rule: :skates_needed,
      rig: Rig { truck: :mule, end: :rear, dollies: :heavy, winching: :drag },
    },
  ]
}

test "each reason's rig has the choices, and breaks its rule" (situation: Situation, picks: Picks) {
  for reason in reasons(Survey(situation), picks) {
    expect picks.allows(reason.rig) and reason.rule.is_broken(situation, reason.rig)
  }
}

test "there's a clash just when the choices can't be finished" (
  situation: Situation,
  picks: Picks,
) {
  survey = Survey(situation)
  expect clashes(survey, picks).is_empty() == survey.can_finish(picks)
}

test "a load isn't blamed for a truck that couldn't take the vehicle empty" {
  // With this load, the pull is too much for the Camel's winch as well.
  pickup = Situation { vehicle: :pickup, place: :bank, cargo: Cargo { load: 1200 } }
  expect stopping_rules(pickup, Picks { truck: :camel }) == [:lift_rating]
}

test "a truck that's out is stopped by that alone, even if the job would stop it too" {
  expect stopping_rules(garage, Picks { truck: :ox }) == [:lane]
  busy = Situation { ..garage, out: Set.of([Truck.ox]) }
  expect stopping_rules(busy, Picks { truck: :ox }) == [:yard]
}

test "otherwise, trucks that are out are blamed just when one of them would have done" (
  situation: Situation,
  option: Choice,
  truck: Truck,
) {
  if option == :truck(truck) { return }
  (picks, job) = (Picks {}.plus(option), situation.job())
  cited = stopping_rules(Situation { ..job, out: Set.of([truck]) }, picks)
  expect cited.has(:yard) == Survey(job).completions(picks).any(rig => rig.truck == truck)
  if not cited.has(:yard) { expect cited == stopping_rules(job, picks) }
}
