import test_tabs { BrowserTab, css, open_tab }
import ../helpers { caption, chosen, terrier_choices }
import ../towing/situation { Fault }
import ../towing/vehicles { Vehicle }

with test_tabs

fn available(tab: BrowserTab) -> List<Text> { tab.texts(css(".option:not(.blocked) b")) }

test "each choice narrows the others, and a second press takes it back" {
  tab = open_tab("/")
  at_first = available(tab)
  expect at_first == [
    "Terrier garage wrecker", "Mule light wrecker", "Camel flatbed", "Rear end", "No dollies",
    "Heavy dollies", "No skates", "Rear skates", "No winching", "Short drag out", "Leave it aboard",
  ]
  tab.click("No dollies")
  expect available(tab) == [
    "Camel flatbed", "Rear end", "No dollies", "Heavy dollies", "Rear skates", "Short drag out",
    "Leave it aboard",
  ]
  tab.click("No dollies")
  expect available(tab) == at_first and chosen(tab) == []
}

test "a blocked option names what's responsible, and can't be chosen" {
  tab = open_tab("/")
  expect caption(tab, "Mule light wrecker") == "7 ft 8 in tall, carries 4,000 lb"
  for option in ["No winching", "Rear end", "No skates", "Mule light wrecker"] { tab.click(option) }
  expect chosen(tab) == ["Rear end", "No skates", "No winching"]
  expect caption(tab, "Mule light wrecker") == "Ruled out by “No skates” and “No winching”"
  expect caption(tab, "Ox heavy wrecker") == "Ruled out by the narrow lane"
  expect caption(tab, "Front end") == "Ruled out by nose-in parking"
  expect caption(tab, "Light dollies") == "Ruled out by the weight"
  tab.click("Clear choices")
  expect chosen(tab) == [] and tab.is_disabled("Clear choices")
}

test "no change of situation swaps the equipment" {
  tab = open_tab("/")
  for option in terrier_choices { tab.click(option) }
  tab.type("Roof height in inches", "81")
  expect tab.texts(css(".blocked[aria-pressed=true] b")) == ["No skates", "No winching"]
  for (field, setting) in [("Vehicle", "pickup"), ("Where", "bank"), ("Trip", "highway")] {
    tab.type(field, setting)
    expect chosen(tab) == terrier_choices
  }

  for button in ["Front wheel off", "The wrong end", "The low garage"] {
    tab.click(button)
    expect chosen(tab) == terrier_choices
  }

  expect tab.count(css(".blocked[aria-pressed=true]")) == 0
}

test "every blocked option has something to blame" (
  situation: Situation,
  picks: Picks,
  option: Choice,
) {
  survey = Survey(situation)
  expect survey.is_available(picks, option) or not responsible(survey, picks, option).is_empty()
}

fn chief_cause(option: Choice, situation: Situation, faults: [Fault] = []) -> Text {
  responsible(Survey(Situation { ..situation, faults: Set.of(faults) }), Picks {}, option)
}

test "an option that the situation rules out names the part that does it" {
  easy = Situation { vehicle: :hatchback }
  expect chief_cause(:winching(:without), Situation { ..easy, place: :bank }) == "the bank"
  expect chief_cause(:winching(:deck), Situation { ..easy, place: :garage }) == "the low roof"
  expect chief_cause(:winching(:turn), Situation { ..easy, room: :narrow }) == "the narrow lane"
  expect chief_cause(:dollies(:light), Situation { ..easy, trip: :highway }) == "the highway"
  expect chief_cause(:end(:rear), Situation { ..easy, facing: :nose_out, room: :narrow })
    == "nose-out parking"

  expect chief_cause(:winching(:turn), easy, [:steering]) == "the lost steering"
  expect chief_cause(:truck(:mule), easy, [:wheel]) == "the missing wheel"
  expect chief_cause(:skates(:without), easy, [:wheel]) == "seized wheels"
  expect chief_cause(:skates(:both), easy, [:brake]) == "wheels that roll"
  expect chief_cause(:truck(:mule), Situation { ..easy, facing: :nose_out, trip: :highway }, [
    :flat,
  ]) == "the damage"

  expect chief_cause(:truck(:ox), Situation { vehicle: :coupe }) == "the low bodywork"
  expect chief_cause(:truck(:camel), Situation { vehicle: :pickup }) == "the weight"
  expect chief_cause(:truck(:mule), Situation { vehicle: :wagon, trip: :highway })
    == "all-wheel drive"
  expect chief_cause(:truck(:terrier), Situation { vehicle: :wagon, place: :bank })
    == "the winch's rating"
}

test "skates aren't blamed on the roof when no rig could do the job under any roof" {
  tab = open_tab("/?job=pickup.garage.78.nose_out.narrow.town.brake&rig=any.any.any.any.any")
  expect caption(tab, "No skates") == "Ruled out by the whole situation"
}

test "a caption singles out a cause just when another option in its row gets past it" (
  situation: Situation,
  picks: Picks,
  slot: Slot,
) {
  for vehicle in Vehicle.all {
    survey = Survey(Situation { ..situation, vehicle })
    has_way_past = slot.options().any(other => survey.is_available(Picks {}, other))
    for option in slot.options().filter(it => blame.is_blocked(survey, picks, it)) {
      expect (responsible(survey, picks, option) != "the whole situation") == has_way_past
    }
  }
}

test "cargo is blamed just when the option would be available without it" {
  garage = Situation { vehicle: :wagon, place: :garage, facing: :nose_in, room: :narrow }
  laden = Situation { ..garage, cargo: Cargo { load: 600, box: 17 } }
  expect chief_cause(:handling(:aboard), laden) == "the roof box"
  expect chief_cause(:dollies(:light), laden) == "the weight"
  expect chief_cause(:handling(:unloaded), garage) == "the lack of cargo"

  bank = Situation { vehicle: :coupe, place: :bank, cargo: Cargo { load: 150, box: 24 } }
  expect chief_cause(:truck(:terrier), bank) == "the load"
  expect chief_cause(:truck(:terrier), Situation { ..bank, vehicle: :wagon })
    == "the winch's rating"

  // Only the Mule can do this job, and either the load or the box would stop it.
  cargo = Cargo { load: 1200, stowage: :trunk, box: 24 }
  expect chief_cause(:handling(:aboard), Situation { ..garage, vehicle: :pickup, cargo })
    == "the cargo"
}
