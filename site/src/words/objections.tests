import ../helpers { as_read }
import ../towing/cargo { Cargo }
import ../towing/fleet { Skates }
import ../towing/vehicles { Vehicle }

test "the skates that an objection asks for are the ones that the rules accept" {
  faults = Set.of(Fault.all.filter(_ => each(false, true)))
  for vehicle in Vehicle.all {
    stranded = Situation { vehicle, faults }
    drags = Skates.all.map(skates => Rig { truck: :camel, end: :front, skates, winching: :drag })
    scraping = drags.filter(rig => Rule.skates_needed.is_broken(stranded, rig))
    accepted =
      drags.filter(rig => not scraping.has(rig) and not Rule.skates_spare.is_broken(stranded, rig))
    for attempt in scraping {
      advice = objection(:skates_needed, stranded, attempt)
      expect drags.filter(rig => advice.contains(rig.skates.label.lower_ascii())) == accepted
    }
  }
}

fn objection_to(rule: Rule, situation: Situation, rig: Rig) -> Text {
  as_read(objection(rule, situation, rig))
}

test "an objection gives the figures" {
  minivan = Situation { vehicle: :minivan, place: :garage }
  rig = Rig { truck: :terrier, end: :rear, dollies: :light }
  expect objection_to(:headroom, minivan, rig)
    == "The raised minivan stands 7 ft 1 in until the dollies go on, so it needs a roof of 7 ft 3 in. This one is 7 ft."
  expect objection_to(:dolly_rating, minivan, rig)
    == "The front axle weighs 2,550 lb, and light dollies are rated for 2,000 lb."
  expect objection_to(:steering_weight, minivan, Rig { ..rig, end: :front })
    == "Hanging 2,550 lb behind the Terrier leaves its steering axle 46% of its weight, and it needs 50%."
  expect objection_to(:winch_rating, Situation { ..minivan, place: :bank }, rig)
    == "The bank takes a pull of 4,550 lb, and the Terrier's winch is rated for 3,500 lb."
  expect objection_to(:lift_rating, Situation { vehicle: :pickup }, rig)
    == "The Terrier would carry 3,100 lb, and is rated for 3,000 lb."
}

test "an objection gives the laden figures, and says when cargo is the cause" {
  cargo = Cargo { load: 750, stowage: :trunk, box: 2 }
  wagon = Situation { vehicle: :wagon, place: :garage, cargo }
  rig = Rig { truck: :terrier, end: :rear, dollies: :light }
  expect objection_to(:steering_weight, wagon, rig)
    == "Because of the load, hanging 2,450 lb behind the Terrier leaves its steering axle 49% of its weight, and it needs 50%."
  expect objection_to(:headroom, wagon, rig)
    == "Because of the box, the raised wagon stands 6 ft 11 in until the dollies go on, so it needs a roof of 7 ft 1 in. This one is 7 ft."
  expect objection_to(:dolly_rating, wagon, Rig { ..rig, end: :front })
    == "Because of the load, the rear axle weighs 2,450 lb, and light dollies are rated for 2,000 lb."
  expect objection_to(:lift_rating, Situation { ..wagon, vehicle: :pickup }, rig)
    == "With the load, the Terrier would carry 3,850 lb, and is rated for 3,000 lb."
  expect objection_to(
    :winch_rating,
    Situation { ..wagon, place: :bank },
    Rig { ..rig, handling: :unloaded },
  )
    == "With the load, the bank takes a pull of 4,650 lb, and the Terrier's winch is rated for 3,500 lb. Cargo comes off only after the pull."

  // A load in the trunk doesn't bear on the front axle, and a box doesn't make a truck taller.
  expect objection_to(:dolly_rating, wagon, rig).starts_with("The front axle weighs 2,200 lb")
  expect objection_to(:headroom, wagon, Rig { ..rig, truck: :mule }).starts_with("The Mule stands")
}

test "an objection blames cargo just when the empty vehicle would keep the rule" (
  situation: Situation,
  rig: Rig,
) {
  for rule in Rule.all.filter(it => it.is_broken(situation, rig)) {
    expect objection(rule, situation, rig).starts_with("Because of")
      == not rule.is_broken(Situation { ..situation, cargo: Cargo {} }, rig)
  }
}
