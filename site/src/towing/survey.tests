import ./cargo { Cargo }
import ./picks { all_options }
import ./puzzles { Puzzle }
import ./situation { Fault }

const garage = Puzzle.garage.situation()
const terrier = Rig { truck: :terrier, end: :rear, dollies: :heavy }
const flatbed = Rig { truck: :camel, end: :rear, skates: :rear, winching: :drag }

test "four rigs get the wagon out of the low garage" {
  expect Survey(garage).workable == [
    terrier,
    flatbed,
    Rig { ..terrier, skates: :rear, winching: :drag },
    Rig { ..terrier, truck: :mule, skates: :rear, winching: :drag },
  ]
}

test "without dollies, only a short drag and a flatbed are left" {
  survey = Survey(garage)
  open = all_options().filter(option => survey.is_available(Picks { dollies: :without }, option))
  expect open == [
    :truck(:camel), :end(:rear), :dollies(:without), :dollies(:heavy), :skates(:rear),
    :winching(:drag), :handling(:aboard),
  ]
}

test "every puzzle has an answer, and every option is part of one" {
  surveys = Puzzle.all.map(puzzle => Survey(puzzle.situation()))
  expect surveys.all(survey => not survey.workable.is_empty())
  unused = all_options().filter(option => not surveys.any(it => it.is_available(Picks {}, option)))
  expect unused == []
}

test "some situations beat the whole fleet" {
  survey = Survey(Situation { vehicle: :pickup, faults: Set.of([Fault.wheel]) })
  expect survey.workable.is_empty() and survey.repairs(Picks { truck: :ox }).is_empty()
}

test "a repair swaps as little as it can" {
  lower = Survey(Situation { ..garage, roof: 80 })
  expect lower.repairs(Picks { truck: :terrier, winching: :without })
    == [Picks { truck: :terrier, winching: :drag }]
}

test "repairs work, and fill no open slot" (situation: Situation, picks: Picks) {
  survey = Survey(situation)
  for repaired in survey.repairs(picks) {
    expect survey.can_finish(repaired)
    expect repaired.choices().map(it => it.slot()) == picks.choices().map(it => it.slot())
  }
}

test "the rig that's drawn is the quickest that works" (situation: Situation, picks: Picks) {
  quickest = Survey(situation).completions(picks).first() else return
  expect Survey(situation).closest_rig(picks) == quickest
}

test "rigs that are equally quick are in the order of their gear, and then aboard comes first" (
  situation: Situation,
) {
  survey = Survey(situation)
  expect survey.workable == survey.workable.reversed().sorted_by(
    rig => (
      rig.minutes(situation.cargo),
      (Int(rig.truck), Int(rig.end), Int(rig.dollies), Int(rig.skates), Int(rig.winching)),
      rig.handling == :unloaded,
    )
  )
}

test "a truck that unloads goes before a later truck that's as quick without" {
  rigs = Survey(Situation { vehicle: :hatchback, cargo: Cargo { load: 100 } }).workable
  lift = Rig { truck: :terrier, end: :front }
  expect rigs[..3] == [lift, Rig { ..lift, handling: :unloaded }, Rig { ..lift, truck: :mule }]
}

test "a truck that's out takes just its own rigs off the list, and the rest keep their order" (
  situation: Situation,
) {
  expect Survey(situation).workable
    == Survey(situation.job()).workable.filter(rig => not situation.out.has(rig.truck))
}
