// How the figures in the tables combine. assumptions.tests follows these words, so change both.

pub table Sum | title: Str {
  whole_rig   | "The whole rig"
  hanging     | "Steering axle, with a wheel-lift"
  on_deck     | "Steering axle, with a deck"
  trailing    | "Trailing wheels"
  drive       | "Drive axle"
  kept        | "What the steering keeps"
  headroom    | "Headroom"
  lifted      | "Height on a wheel-lift"
  on_dollies  | "Height once the dollies go on"
  aboard      | "Height on a deck"
  time        | "Time on scene"
  distance    | "Where a load rides"
  laden       | "Axles, with a load aboard"
  boxed       | "Height, with a box aboard"
  unloaded    | "Once it's unloaded"
  pull        | "The pull up a bank"
  lifting     | "When the front wheels lift"
}

pub fn working(sum: Sum) -> Str {
  match sum {
    :whole_rig => "The empty truck's two axles + the empty vehicle's two axles + any dollies + any load, wherever it rides. Skates and a roof box weigh nothing."
    :hanging => "Its empty weight − the lifted axle × the overhang ÷ the truck's wheelbase, rounded down. The overhang is how far behind the drive axle the lifted wheels hang."
    :on_deck => "Its empty weight + (the first axle × the deck lead − the other axle × (the vehicle's wheelbase − the deck lead)) ÷ the truck's wheelbase, rounded down. The first axle is at the lifting end, and the deck lead is how far ahead of the drive axle it sits. Any dollies count with the other axle."
    :trailing => "The axle that isn't lifted + any dollies. Nothing trails behind a flatbed."
    :drive => "The whole rig − the steering axle − the trailing wheels."
    :kept => "The loaded steering axle ÷ its empty weight, as a percentage, rounded down."
    :headroom => "The garage's roof − the tallest thing that goes in. In a drag, with or without a turn, that's the vehicle's height + what any skates raise it. Otherwise it's the truck or the raised vehicle, before or after any dollies go on, whichever is tallest."
    :lifted => "The vehicle's height + what the truck raises it × the span ÷ the vehicle's wheelbase, rounded up. Where its roof starts and ends is measured back from its front axle. Lifted by the rear, the span is where the roof ends. By the front, it's the wheelbase − where the roof starts."
    :on_dollies => "The vehicle's height + what the dollies raise it + (what the truck raises it − what the dollies raise it) × the same span ÷ the vehicle's wheelbase, rounded up."
    :aboard => "The vehicle's height + what the flatbed raises it."
    :time => "The minutes for the truck + the dollies + the skates + the winching + any unloading, which is the minutes for the load + those for any box."
    :distance => "Its distance behind the front axle is its place's share of the vehicle's wheelbase + what its place adds."
    :laden => "The rear axle gains the load × its distance ÷ the vehicle's wheelbase, rounded up. The front axle gains the load − what the rear gained, which on a hitch is a loss. The other sums and the rules use these axles."
    :boxed => "The vehicle's height + the box's. The other sums and the rules use this height."
    :unloaded => "The vehicle has its empty axles and height. The load is wholly on the truck's drive axle, and counts against no lift, deck or dolly rating. The box counts for no headroom."
    :pull => "The empty vehicle's two axles + any load, even one that's to be unloaded."
    :lifting => "If the steering axle comes to less than nothing, it bears nothing, and the drive axle bears all that doesn't trail."
  }
}
