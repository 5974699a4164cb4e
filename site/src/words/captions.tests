import ../towing/blame { is_blocked }
import ../towing/cargo { Cargo }
import ../towing/fleet { Truck }
import ../towing/picks { Slot, all_options }
import ../towing/situation { Fault }
import ../towing/vehicles { Vehicle }

test "every blocked option has something to blame" (
  situation: Situation,
  picks: Picks,
  option: Choice,
) {
  survey = Survey(situation)
  expect survey.is_available(picks, option) or not responsible(survey, picks, option).is_empty()
}

fn chief_cause(option: Choice, situation: Situation, faults: [Fault] = []) -> Text {
  responsible(Survey(Situation { ..situation, faults: Set.of(faults) }), Picks {}, option)
}

test "an option that the situation rules out names the part that does it" {
  easy = Situation { vehicle: :hatchback }
  expect chief_cause(:winching(:without), Situation { ..easy, place: :bank }) == "the bank"
  expect chief_cause(:winching(:deck), Situation { ..easy, place: :garage }) == "the low roof"
  expect chief_cause(:winching(:turn), Situation { ..easy, room: :narrow }) == "the narrow lane"
  expect chief_cause(:dollies(:light), Situation { ..easy, trip: :highway }) == "the highway"
  expect chief_cause(:end(:rear), Situation { ..easy, facing: :nose_out, room: :narrow })
    == "nose-out parking"

  expect chief_cause(:winching(:turn), easy, [:steering]) == "the lost steering"
  expect chief_cause(:truck(:mule), easy, [:wheel]) == "the missing wheel"
  expect chief_cause(:skates(:without), easy, [:wheel]) == "seized wheels"
  expect chief_cause(:skates(:both), easy, [:brake]) == "wheels that roll"
  expect chief_cause(:truck(:mule), Situation { ..easy, facing: :nose_out, trip: :highway }, [
    :flat,
  ]) == "the damage"

  expect chief_cause(:truck(:ox), Situation { vehicle: :coupe }) == "the low bodywork"
  expect chief_cause(:truck(:camel), Situation { vehicle: :pickup }) == "the weight"
  expect chief_cause(:truck(:mule), Situation { vehicle: :wagon, trip: :highway })
    == "all-wheel drive"
  expect chief_cause(:truck(:terrier), Situation { vehicle: :wagon, place: :bank })
    == "the winch's rating"
}

test "a caption singles out a cause just when another option in its row gets past it" (
  situation: Situation,
  picks: Picks,
  slot: Slot,
) {
  for vehicle in Vehicle.all {
    survey = Survey(Situation { ..situation, vehicle })
    has_way_past = slot.options().any(other => survey.is_available(Picks {}, other))
    for option in slot.options().filter(it => is_blocked(survey, picks, it)) {
      expect (responsible(survey, picks, option) != "the whole situation") == has_way_past
    }
  }
}

test "cargo is blamed just when the option would be available without it" {
  garage = Situation { vehicle: :wagon, place: :garage, facing: :nose_in, room: :narrow }
  laden = Situation { ..garage, cargo: Cargo { load: 600, box: 17 } }
  expect chief_cause(:handling(:aboard), laden) == "the roof box"
  expect chief_cause(:dollies(:light), laden) == "the weight"
  expect chief_cause(:handling(:unloaded), garage) == "the lack of cargo"

  bank = Situation { vehicle: :coupe, place: :bank, cargo: Cargo { load: 150, box: 24 } }
  expect chief_cause(:truck(:terrier), bank) == "the load"
  expect chief_cause(:truck(:terrier), Situation { ..bank, vehicle: :wagon })
    == "the winch's rating"

  // Only the Mule can do this job, and either the load or the box would stop it.
  cargo = Cargo { load: 1200, stowage: :trunk, box: 24 }
  expect chief_cause(:handling(:aboard), Situation { ..garage, vehicle: :pickup, cargo })
    == "the cargo"
}

test "with no cargo, a caption blames a truck that's out just when a reason does, and the same one" (
  situation: Situation,
  truck: Truck,
  other: Truck,
) {
  survey = Survey(Situation { ..situation.emptied(), out: Set.of([truck, other]) })
  if survey.workable.is_empty() { return }
  for option in all_options().filter(it => not survey.is_available(Picks {}, it)) {
    words = responsible(survey, Picks {}, option)
    match reasons(survey, Picks {}.plus(option)).first_where(it => it.rule == :out_on_call) {
      some(reason) => expect words == "the {reason.rig.truck.label} being out"
      none => expect not words.ends_with("being out")
    }
  }
}
