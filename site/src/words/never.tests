import ../towing/situation { Fault }
import ../towing/vehicles { Vehicle }

fn as_read(option: Choice, situation: Situation) -> Text {
  why_never(option, Survey(situation)).replace("\u{a0}", " ")
}

test "a truck that's stopped at just one end, or just with dollies, is said to be" {
  minivan = Situation { vehicle: :minivan, place: :garage, roof: 88, facing: :nose_out }
  expect as_read(:winching(:without), minivan)
    == "The steering would be too light on the Terrier lifting the front (rule 15). "
      + "Inside, the roof is too low for the Mule, Ox or Camel (rule 4). "
      + "Only its front is in reach, until a turn swaps the ends (rule 1)."

  // Lifted by its front, the minivan stands 79 in, or 80 on light dollies and 81 on heavy ones.
  expect as_read(:winching(:deck), Situation { ..minivan, roof: 82 }).starts_with(
    "Inside, the roof is too low for the Mule, Ox or Camel, or the Terrier lifting the front with "
      + "heavy dollies, or lifting the rear (rule 4)."
  )
}

test "a truck that's too light for either end isn't said to be for just one" {
  expect as_read(:truck(:terrier), Situation { vehicle: :electric })
    == "The steering would be too light on the Terrier (rule 15)."
}

test "each end that can't be lifted gets its own reason" {
  flat = Situation { vehicle: :hatchback, faults: Set.of([Fault.flat]), trip: :highway }
  said = as_read(:truck(:mule), flat)
  expect said.contains("A front lift without dollies would trail damaged wheels (rule 17).")
  expect said.contains("A rear lift without dollies would roll driven wheels (rule 16).")
  expect as_read(:dollies(:light), Situation { vehicle: :wagon, facing: :nose_in, room: :narrow })
    == "It's too heavy for light dollies under the front (rule 18). "
      + "Only its rear is in reach, until a turn swaps the ends (rule 1). "
      + "The lane leaves no room to turn (rule 5). Dollies can't go on the Camel's deck (rule 11)."
}

test "skates are refused for a wheel that's free, or for want of winching" {
  parked = Situation { vehicle: :hatchback, faults: Set.of([Fault.park]) }
  expect as_read(:skates(:both), parked) == "A free wheel would roll off its skate (rule 9)."
  expect as_read(:skates(:front), Situation { ..parked, vehicle: :wagon })
    == "Winching it takes four skates (rule 8). Skates are no use without winching (rule 9)."
}

test "a sentence about trucks names just those that its rule is the first to stop" (
  situation: Situation,
  option: Choice,
) {
  about_trucks = [Rule.headroom, :winch_rating, :lift_rating, :steering_weight]
  for vehicle in Vehicle.all {
    survey = Survey(Situation { ..situation, vehicle })
    if survey.workable.is_empty() or survey.is_available(Picks {}, option) { continue }
    for barrier in barriers(option, survey).filter(it => about_trucks.has(it.rule)) {
      words = in_brief(barrier, survey.situation)
      for truck in Truck.all {
        expect words.contains(truck.label) == barrier.rigs.any(rig => rig.truck == truck)
      }
    }
  }
}
