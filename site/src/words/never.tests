import ../helpers { as_read }
import ../towing/cargo { Cargo }
import ../towing/puzzles { Puzzle }
import ../towing/situation { Fault }
import ../towing/vehicles { Vehicle }

fn never_answer(option: Choice, situation: Situation) -> Text {
  as_read(why_never(option, Survey(situation)))
}

test "a truck that's stopped at just one end, or just with dollies, is said to be" {
  minivan = Situation { vehicle: :minivan, place: :garage, roof: 88, facing: :nose_out }
  expect never_answer(:winching(:without), minivan)
    == "The steering would be too light on the Terrier lifting the front (rule 15). "
      + "Inside, the roof is too low for the Mule, Ox or Camel (rule 4). "
      + "Only its front is in reach, until a turn swaps the ends (rule 1)."

  // Lifted by its front, the minivan stands 79 in, or 80 on light dollies and 81 on heavy ones.
  expect never_answer(:winching(:deck), Situation { ..minivan, roof: 82 }).starts_with(
    "Inside, the roof is too low for the Mule, Ox or Camel, or the Terrier lifting the front with "
      + "heavy dollies, or lifting the rear (rule 4)."
  )
}

test "a truck that's too light for either end isn't said to be for just one" {
  expect never_answer(:truck(:terrier), Situation { vehicle: :electric })
    == "The steering would be too light on the Terrier (rule 15)."
}

test "each end that can't be lifted gets its own reason" {
  flat = Situation { vehicle: :hatchback, faults: Set.of([Fault.flat]), trip: :highway }
  answer = never_answer(:truck(:mule), flat)
  expect answer.contains("A front lift without dollies would trail damaged wheels (rule 17).")
  expect answer.contains("A rear lift without dollies would roll driven wheels (rule 16).")
  expect never_answer(:dollies(:light), Situation {
    vehicle: :wagon,
    facing: :nose_in,
    room: :narrow,
  })
    == "It's too heavy for light dollies under the front (rule 18). "
      + "Only its rear is in reach, until a turn swaps the ends (rule 1). "
      + "The lane leaves no room to turn (rule 5). Dollies can't go on the Camel's deck (rule 11)."
}

test "skates are refused for a wheel that's free, or for want of winching" {
  parked = Situation { vehicle: :hatchback, faults: Set.of([Fault.park]) }
  expect never_answer(:skates(:both), parked) == "A free wheel would roll off its skate (rule 9)."
  expect never_answer(:skates(:front), Situation { ..parked, vehicle: :wagon })
    == "Winching it takes four skates (rule 8). Skates are no use without winching (rule 9)."
}

test "a sentence about trucks names just those that its rule is the chief one for" (
  situation: Situation,
  option: Choice,
) {
  about_trucks = [Rule.headroom, :winch_rating, :lift_rating, :steering_weight]
  day = each(situation, situation.job())
  for vehicle in Vehicle.all {
    survey = Survey(Situation { ..day, vehicle })
    if survey.workable.is_empty() or survey.is_available(Picks {}, option) { continue }
    for barrier in barriers(option, survey).filter(it => about_trucks.has(it.rule)) {
      words = in_brief(barrier, survey.situation)

      // A box that's too tall for a drag is too tall whatever the truck.
      stops_drags = barrier.rule == :headroom and barrier.rigs.any(rig => rig.winching.is_drag)
      expect words.contains("drag out") == stops_drags
      named = barrier.rigs.filter(
        rig => not stops_drags or barrier.rule.is_broken(survey.situation.emptied(), rig)
      )

      for truck in Truck.all {
        expect words.contains(truck.label) == named.any(rig => rig.truck == truck)
      }
    }
  }
}

fn carrying(puzzle: Puzzle, cargo: Cargo) -> Situation { Situation { ..puzzle.situation(), cargo } }

test "a box is blamed, by its height, for just what would fit without it" {
  expect never_answer(:handling(:aboard), carrying(:garage, Cargo { box: 16 }))
    == "Inside, the roof is too low for the Mule, Ox or Camel; with the box it stands 6 ft 10 in, "
      + "too tall to load inside, or to drag out on skates (rule 4). "
      + "Winching it takes rear skates (rule 8)."
  expect never_answer(:handling(:aboard), carrying(:garage, Cargo { box: 17 }))
    .ends_with("it stands 6 ft 11 in, too tall even to drag out (rule 4).")
}

test "a load is blamed, by the laden weight, for just what would work without it" {
  expect never_answer(:truck(:terrier), carrying(:over_the_edge, Cargo { load: 150 }))
    == "The load makes it 3,550 lb, so the bank is too hard a pull for the Terrier (rule 7)."

  cargo = Cargo { load: 1200, stowage: :trunk }
  expect never_answer(:handling(:aboard), Situation { vehicle: :pickup, room: :narrow, cargo })
    == "The Ox is too wide for the lane (rule 3). It's too heavy for the Terrier or Camel, or the "
      + "Mule lifting the front; the load makes its rear 4,300 lb, so it's too heavy for the Mule "
      + "lifting the rear (rule 14)."
}

test "cargo goes unmentioned where an option fails without it" {
  // Aboard, this load and box would each stop the Terrier, but the highway does that anyway.
  laden = carrying(:garage, Cargo { load: 800, stowage: :trunk, box: 3 })
  answer = never_answer(:truck(:terrier), Situation { ..laden, trip: :highway })
  expect answer == never_answer(:truck(:terrier), Situation { ..laden.emptied(), trip: :highway })
}

test "a rule that a load on the hitch gets past is said to hold only once that's unloaded" {
  cargo = Cargo { load: 450, stowage: :hitch }
  electric = Situation { vehicle: :electric, facing: :nose_in, room: :narrow, cargo }
  expect never_answer(:truck(:terrier), electric)
    == "The steering would be too light on the Terrier lifting the rear; unloaded, the steering "
      + "would be too light on the Terrier lifting the front (rule 15). "
      + "A front lift without dollies would roll driven wheels (rule 16). "
      + "It's too heavy for light dollies under the rear; the load makes its rear 3,256 lb, so it's "
      + "too heavy for heavy dollies under the rear (rule 18)."
}
