import ./cargo { Cargo }
import ./fleet { Truck }
import ./picks { Choice }
import ./puzzles { Puzzle }

const garage = Puzzle.garage.situation()

test "the reasons close off every way out" {
  // The Mule is too tall to go in, and can't drag the wagon out without skates.
  expect reasons(Survey(garage), Picks { truck: :mule, skates: :without }) == [
    Reason { rule: :headroom, rig: Rig { truck: :mule, end: :rear, dollies: :heavy } },
    Reason {
      rule: :skates_needed,
      rig: Rig { truck: :mule, end: :rear, dollies: :heavy, winching: :drag },
    },
  ]
}

test "each reason's rig has the choices, and breaks its rule" (situation: Situation, picks: Picks) {
  for reason in reasons(Survey(situation), picks) {
    expect picks.allows(reason.rig) and reason.rule.is_broken(situation, reason.rig)
  }
}

test "a load isn't blamed for a truck that couldn't take the vehicle empty" {
  // With this load, the pull is too much for the Camel's winch as well.
  pickup = Situation { vehicle: :pickup, place: :bank, cargo: Cargo { load: 1200 } }
  expect stopping_rules(pickup, Picks { truck: :camel }) == [:lift_rating]
}

test "a truck that's out is stopped by that alone, even if the job would stop it too" {
  expect stopping_rules(garage, Picks { truck: :ox }) == [:lane]
  busy = Situation { ..garage, out: Set.of([Truck.ox]) }
  expect stopping_rules(busy, Picks { truck: :ox }) == [:out_on_call]
}

test "otherwise, trucks that are out are blamed just when one of them would have done" (
  situation: Situation,
  option: Choice,
  truck: Truck,
) {
  if option == :truck(truck) { return }
  (picks, job) = (Picks {}.plus(option), situation.job())
  cited = stopping_rules(Situation { ..job, out: Set.of([truck]) }, picks)
  expect cited.has(:out_on_call) == Survey(job).completions(picks).any(rig => rig.truck == truck)
  if not cited.has(:out_on_call) { expect cited == stopping_rules(job, picks) }
}
