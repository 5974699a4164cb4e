import ../towing/fleet { Skates }
import ../towing/vehicles { Vehicle }

test "the skates that an objection asks for are the ones that the rules accept" {
  faults = Set.of(Fault.all.filter(_ => each(false, true)))
  for vehicle in Vehicle.all {
    stranded = Situation { vehicle, faults }
    drags = Skates.all.map(skates => Rig { truck: :camel, end: :front, skates, winching: :drag })
    scraping = drags.filter(rig => Rule.skates_needed.is_broken(stranded, rig))
    accepted =
      drags.filter(rig => not scraping.has(rig) and not Rule.skates_spare.is_broken(stranded, rig))
    for attempt in scraping {
      advice = objection(:skates_needed, stranded, attempt)
      expect drags.filter(rig => advice.contains(rig.skates.label.lower_ascii())) == accepted
    }
  }
}
