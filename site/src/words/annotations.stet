// The annotations on the diagram. Each is about one spot. It says what happens there, or else which
// rules the rig breaks there.
import ../towing/fleet { lift_height }
import ../towing/headroom
import ../towing/rig { Rig }
import ../towing/rules { Rule, broken_rules, carried_weight }
import ../towing/situation { Situation }
import ../towing/vehicles { End }
import ../towing/weights { weigh }
import ./objections { objection, tallest_height, tallest_thing }
import ./story { load_in_place }
import ./units { feet, inches, minutes, pounds }

pub type Stage = scene | road

pub table Spot   | stage: Stage {
  truck          | :scene
  hookup         | :scene
  roof           | :scene
  skates         | :scene
  cargo_found    | :scene
  steering       | :road
  drive          | :road
  raised_vehicle | :road
  trailing       | :road
  cargo_carried  | :road
}

table spot_of(rule: Rule) -> Spot {
  :lane or :firm_ground or :deck_winch or :out_on_call => :truck
  :reach or :turning_room or :steered_turn or :winch_rating or :crossbar => :hookup
  :unloading                                        => :cargo_found
  :headroom                                         => :roof
  :skates_needed or :skates_spare                   => :skates
  :steering_weight                                  => :steering
  :cradle or :lift_rating                           => :raised_vehicle
  :driven_wheels or :damaged_wheels                 => :trailing
  :deck_dollies or :dolly_rating or :dolly_distance => :trailing
}

pub data Annotation { key spot: Spot, title: Text, body: Text, is_problem: Bool }

pub fn annotations(stage: Stage, situation: Situation, rig: Rig) -> List<Annotation> {
  Spot.all.filter(spot => spot.stage == stage).filter_map(spot => annotation(spot, situation, rig))
}

fn annotation(spot: Spot, situation: Situation, rig: Rig) -> Annotation? {
  broken = broken_rules(situation, rig).filter(rule => spot_of(rule) == spot)
  if broken.first() is some(first) {
    objections = broken.map(rule => objection(rule, situation, rig)).join(" ")
    return Annotation { spot, title: "{first.title}.", body: objections, is_problem: true }
  }

  (title, body) = match spot {
    :truck => about_truck(situation, rig)
    :hookup => about_hookup(situation, rig)
    :roof => try about_roof(situation, rig)
    :skates => try about_skates(rig)
    :cargo_found => try about_cargo_found(situation, rig)
    :steering => about_steering(situation, rig)
    :drive => about_drive_axle(situation, rig)
    :raised_vehicle => about_raised_vehicle(situation, rig)
    :trailing => try about_trailing(situation, rig)
    :cargo_carried => try about_cargo_carried(situation, rig)
  }

  Annotation { spot, title, body, is_problem: false }
}

fn about_truck(situation: Situation, rig: Rig) -> (Text, Text) {
  truck = "The {rig.truck.label}"
  match situation.place {
    :garage if rig.winching.is_drag =>
      ("{truck} waits outside.", "Only its cable goes in, so its height doesn't matter.")
    :garage => ("{truck} backs in.", "It stands {feet(rig.truck.height)} to the top of its beacon.")
    :bank => ("{truck} stays up top.", "Its winch can pull {pounds(rig.truck.winch)}.")
    :street => ("{truck} backs up.", "There's nothing overhead to hit.")
  }
}

fn about_hookup(situation: Situation, rig: Rig) -> (Text, Text) {
  (car, end) = (situation.vehicle.noun, rig.end.name)
  match rig.winching {
    :without if rig.truck.has_deck() or situation.place == :bank =>
      ("No cable.", "Nothing brings the {car} to the truck.")
    :without =>
      ("Lifted where it stands.", "The cradle raises the {end} wheels {inches(lift_height)}.")
    :deck => ("Straight aboard.", "The winch pulls the {car} by its {end} end.")
    :drag => ("A short drag.", "The cable pulls the {car} into the open, where it's loaded.")
    :turn => (
      "A drag and a turn.",
      "The {car} is pulled out and steered around, until its {end} faces the truck.",
    )
  }
}

fn about_roof(situation: Situation, rig: Rig) -> (Text, Text)? {
  spare = try headroom.spare_height(situation, rig)
  (
    "{inches(spare)} of headroom.",
    "The {tallest_thing(situation, rig)} is the tallest thing inside, at {tallest_height(situation, rig)}.",
  )
}

fn about_skates(rig: Rig) -> (Text, Text)? {
  match rig.skates {
    :without if rig.winching == :without => none
    :without => ("No skates needed.", "All four wheels will roll a few feet.")
    :both => ("Four skates.", "None of the wheels will roll, so they all slide.")
    :front | :rear =>
      ("{rig.skates.label}.", "This end won't roll, so it slides. The other wheels turn.")
  }
}

fn about_cargo_found(situation: Situation, rig: Rig) -> (Text, Text)? {
  (cargo, laden) = (situation.cargo, situation.as_found())
  pull = if situation.place == :bank and cargo.load > 0 {
    " The winch bears all {pounds(laden.weight())}."
  } else {
    ""
  }

  if rig.handling == :unloaded {
    time = "That takes {minutes(cargo.minutes_to_unload())}"
    if situation.place == :bank { return ("Unloaded after the pull.", "{time}.{pull}") }
    gain = if cargo.box > 0 { ", and saves {inches(cargo.box)} of height" } else { "" }
    return ("Unloaded first.", "{time}{gain}.")
  }

  if cargo.box > 0 {
    height = "It makes the {situation.vehicle.noun} {feet(laden.height())} tall."
    return ("The box adds {inches(cargo.box)}.", "{height}{pull}")
  }

  if pull.is_empty() { none } else { ("The load comes too.", pull.trim()) }
}

fn about_cargo_carried(situation: Situation, rig: Rig) -> (Text, Text)? {
  load = situation.cargo.load
  if load == 0 { return none }
  if rig.handling == :unloaded {
    return ("{pounds(load)} rides on the truck,", "all of it on the drive axle.")
  }

  (
    "{load_in_place(situation)}.",
    "The front axle {axle_change(situation, :front)}, and the rear {axle_change(situation, :rear)}.",
  )
}

fn axle_change(situation: Situation, end: End) -> Text {
  (empty, laden) = (situation.vehicle.weight_on(end), situation.as_found().weight_on(end))
  verb = if laden > empty { "rises to" } else if laden < empty { "drops to" } else { "stays at" }
  "{verb} {pounds(laden)}"
}

// The page's word for the raised vehicle. That's "load", unless it would be taken for cargo, which
// is all that the code ever means by it.
fn vehicle_word(situation: Situation) -> Str {
  if situation.cargo.load == 0 { "load" } else { situation.vehicle.noun }
}

fn about_steering(situation: Situation, rig: Rig) -> (Text, Text) {
  change = weigh(situation, rig).steering - rig.truck.chassis().front
  if change >= 0 {
    return (
      "Steering gains {pounds(change)}.",
      "The {vehicle_word(situation)}'s middle is ahead of the rear axle.",
    )
  }

  (
    "Steering loses {pounds(-change)}.",
    "Weight behind the rear axle tips the nose up, like a seesaw.",
  )
}

fn about_drive_axle(situation: Situation, rig: Rig) -> (Text, Text) {
  gain = pounds(weigh(situation, rig).drive - rig.truck.chassis().rear)
  also = if rig.load_on_truck(situation) > 0 { " and the load" } else { "" }
  if rig.truck.has_deck() {
    return ("The drive axle gains {gain}.", "It's right under the {vehicle_word(situation)}{also}.")
  }

  hanging = if situation.cargo.load == 0 { "the hanging load" } else { "what hangs" }
  ("The pivot gains {gain}.", "That's {hanging}{also}, plus all that the steering lost.")
}

fn about_raised_vehicle(situation: Situation, rig: Rig) -> (Text, Text) {
  carried = pounds(carried_weight(situation, rig))
  if rig.truck.has_deck() {
    return ("All {carried} ride on deck.", "None of the {situation.vehicle.noun}'s wheels turn.")
  }

  (
    "{carried} hangs here,",
    "{feet(rig.truck.chassis().overhang)} behind the axle. The {rig.end.name} wheels don't turn.",
  )
}

fn about_trailing(situation: Situation, rig: Rig) -> (Text, Text)? {
  end = rig.end.other()
  if rig.support(end) == :deck { return none }
  if rig.support(end) == :road {
    return ("The {end.name} wheels turn.", "They're sound and aren't driven, so they can trail.")
  }

  why = if situation.vehicle.is_driven(end) {
    "are driven, so they ride still"
  } else if situation.unroadworthy_by(end) is not none {
    "aren't fit to trail, so they ride still"
  } else {
    "ride still, though they could trail"
  }

  ("The dollies do the rolling.", "The {end.name} wheels {why}.")
}

test "the diagram objects to every broken rule, and to nothing else" (
  situation: Situation,
  rig: Rig,
) {
  problems =
    Stage.all.flat_map(stage => annotations(stage, situation, rig)).filter(it => it.is_problem)
  broken = broken_rules(situation, rig)
  expect problems.is_empty() == broken.is_empty()
  for rule in broken {
    expect problems.any(it => it.body.contains(objection(rule, situation, rig)))
  }
}
