// How the figures in the tables combine. assumptions.tests follows these words, so change both.

pub table Sum | title: Str {
  whole_rig   | "The whole rig"
  hanging     | "Steering axle, with a wheel-lift"
  on_deck     | "Steering axle, with a deck"
  trailing    | "Trailing wheels"
  drive       | "Drive axle"
  kept        | "What the steering keeps"
  headroom    | "Headroom"
  lifted      | "Height on a wheel-lift"
  on_dollies  | "Height once the dollies go on"
  aboard      | "Height on a deck"
  time        | "Time on scene"
}

pub fn working(sum: Sum) -> Str {
  match sum {
    :whole_rig =>
      "The empty truck's two axles + the vehicle's two axles + any dollies. Skates weigh nothing."
    :hanging => "Its empty weight − the lifted axle × the overhang ÷ the truck's wheelbase, rounded down. The overhang is how far behind the drive axle the lifted wheels hang."
    :on_deck => "Its empty weight + (the first axle × the deck lead − the other axle × (the vehicle's wheelbase − the deck lead)) ÷ the truck's wheelbase, rounded down. The first axle is at the lifting end, and the deck lead is how far ahead of the drive axle it sits. Any dollies count with the other axle."
    :trailing => "The axle that isn't lifted + any dollies. Nothing trails behind a flatbed."
    :drive => "The whole rig − the steering axle − the trailing wheels."
    :kept => "The loaded steering axle ÷ its empty weight, as a percentage, rounded down."
    :headroom => "The garage's roof − the tallest thing that goes in. In a drag, with or without a turn, that's the vehicle's height + what any skates raise it. Otherwise it's the truck or the raised vehicle, before or after any dollies go on, whichever is tallest."
    :lifted => "The vehicle's height + what the truck raises it × the span ÷ the vehicle's wheelbase, rounded up. Where its roof starts and ends is measured back from its front axle. Lifted by the rear, the span is where the roof ends. By the front, it's the wheelbase − where the roof starts."
    :on_dollies => "The vehicle's height + what the dollies raise it + (what the truck raises it − what the dollies raise it) × the same span ÷ the vehicle's wheelbase, rounded up."
    :aboard => "The vehicle's height + what the flatbed raises it."
    :time => "The minutes for the truck + the dollies + the skates + the winching."
  }
}
