import ./puzzles { Puzzle }
import ./situation { Situation }

const garage = Puzzle.garage.situation()

test "only the choice that's responsible is named" {
  picks = Picks { end: :rear, dollies: :without, skates: :rear }
  expect culprits(Survey(garage), picks, :truck(:terrier)) == [Picks { dollies: :without }]
  expect culprits(Survey(garage), picks, :truck(:camel)) == []
}

test "choices that are each enough are all named" {
  picks = Picks { skates: :without, winching: :without }
  expect culprits(Survey(garage), picks, :truck(:mule))
    == [Picks { skates: :without }, Picks { winching: :without }]
}

test "choices that only block together are one group" {
  survey = Survey(Situation { vehicle: :hatchback })
  picks = Picks { truck: :mule, end: :rear, skates: :without }
  expect culprits(survey, picks, :dollies(:without)) == [Picks { truck: :mule, end: :rear }]
}

test "no choice is blamed for what the situation rules out" {
  expect culprits(Survey(garage), Picks { dollies: :without }, :truck(:ox)) == [Picks {}]
}

test "there's a clash just when the choices can't be finished" (
  situation: Situation,
  picks: Picks,
) {
  survey = Survey(situation)
  expect clashes(survey, picks).is_empty() == survey.can_finish(picks)
}
