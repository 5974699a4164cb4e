// The trainer's choices so far, which she makes in any order.
import ./cargo { Handling }
import ./fleet { Dollies, Skates, Truck, Winching }
import ./rig { Rig }
import ./vehicles { End }

pub table Slot | label: Str {
  truck        | "Truck"
  end          | "Lifting end"
  dollies      | "Dollies"
  skates       | "Skates"
  winching     | "Winching"
  handling     | "Cargo"
}

pub type Choice =
  | truck(Truck)
  | end(End)
  | dollies(Dollies)
  | skates(Skates)
  | winching(Winching)
  | handling(Handling)

pub fn Slot.options(self) -> List<Choice> {
  claim every option: Choice { result.has(option) == (option.slot() == self) }

  match self {
    :truck => Truck.all.map(truck => Choice.truck(truck))
    :end => End.all.map(end => Choice.end(end))
    :dollies => Dollies.all.map(dollies => Choice.dollies(dollies))
    :skates => Skates.all.map(skates => Choice.skates(skates))
    :winching => Winching.all.map(winching => Choice.winching(winching))
    :handling => Handling.all.map(handling => Choice.handling(handling))
  }
}

pub fn all_options() -> List<Choice> { Slot.all.flat_map(slot => slot.options()) }

pub fn Slot.choice_in(self, rig: Rig) -> Choice {
  match self {
    :truck => :truck(rig.truck)
    :end => :end(rig.end)
    :dollies => :dollies(rig.dollies)
    :skates => :skates(rig.skates)
    :winching => :winching(rig.winching)
    :handling => :handling(rig.handling)
  }
}

pub fn Choice.slot(self) -> Slot {
  match self {
    :truck(_) => :truck
    :end(_) => :end
    :dollies(_) => :dollies
    :skates(_) => :skates
    :winching(_) => :winching
    :handling(_) => :handling
  }
}

pub fn Choice.is_in(self, rig: Rig) -> Bool {
  claim result == match self {
    :truck(truck) => rig.truck == truck
    :end(end) => rig.end == end
    :dollies(dollies) => rig.dollies == dollies
    :skates(skates) => rig.skates == skates
    :winching(winching) => rig.winching == winching
    :handling(handling) => rig.handling == handling
  }

  @slot().choice_in(rig) == self
}

pub data Picks {
  truck: Truck? = none,
  end: End? = none,
  dollies: Dollies? = none,
  skates: Skates? = none,
  winching: Winching? = none,
  handling: Handling? = none,
}

// The picks that leave just this rig.
pub fn Picks.of(rig: Rig) -> Picks {
  claim every other: Rig { result.allows(other) == (other == rig) }

  Picks {
    truck: rig.truck,
    end: rig.end,
    dollies: rig.dollies,
    skates: rig.skates,
    winching: rig.winching,
    handling: rig.handling,
  }
}

pub fn Picks.get(self, slot: Slot) -> Choice? {
  match slot {
    :truck => Choice.truck(try @truck)
    :end => Choice.end(try @end)
    :dollies => Choice.dollies(try @dollies)
    :skates => Choice.skates(try @skates)
    :winching => Choice.winching(try @winching)
    :handling => Choice.handling(try @handling)
  }
}

pub fn Picks.has(self, choice: Choice) -> Bool { @get(choice.slot()) == choice }

pub fn Picks.choices(self) -> List<Choice> {
  claim every choice: Choice { result.has(choice) == @has(choice) }
  claim result.all_distinct(choice => choice)

  Slot.all.filter_map(slot => @get(slot))
}

// The choice takes the place of any other in its slot.
pub fn Picks.plus(self, choice: Choice) -> Picks {
  claim every slot: Slot {
    result.get(slot) == if slot == choice.slot() { some(choice) } else { @get(slot) }
  }

  match choice {
    :truck(truck) => Picks { ..self, truck }
    :end(end) => Picks { ..self, end }
    :dollies(dollies) => Picks { ..self, dollies }
    :skates(skates) => Picks { ..self, skates }
    :winching(winching) => Picks { ..self, winching }
    :handling(handling) => Picks { ..self, handling }
  }
}

// These choices, with the option that she asks about, if there is one.
pub fn Picks.trying(self, option: Choice?) -> Picks {
  if option is some(choice) { @plus(choice) } else { self }
}

pub fn Picks.without(self, cleared: Slot) -> Picks {
  claim every slot: Slot {
    result.get(slot) == if slot == cleared { none } else { @get(slot) }
  }

  match cleared {
    :truck => Picks { ..self, truck: none }
    :end => Picks { ..self, end: none }
    :dollies => Picks { ..self, dollies: none }
    :skates => Picks { ..self, skates: none }
    :winching => Picks { ..self, winching: none }
    :handling => Picks { ..self, handling: none }
  }
}

// Whether the rig includes every one of these choices.
pub fn Picks.allows(self, rig: Rig) -> Bool {
  claim result == every slot: Slot {
    if @get(slot) is some(choice) { choice.is_in(rig) }
  }

  (@truck is none or @truck == rig.truck)
    and (@end is none or @end == rig.end)
    and (@dollies is none or @dollies == rig.dollies)
    and (@skates is none or @skates == rig.skates)
    and (@winching is none or @winching == rig.winching)
    and (@handling is none or @handling == rig.handling)
}

// Any choices are part of some rig, and this is one.
pub spec fn Picks.any_rig(self) -> Rig {
  Rig {
    truck: @truck else :mule,
    end: @end else :front,
    dollies: @dollies else :without,
    skates: @skates else :without,
    winching: @winching else :without,
    handling: @handling else :aboard,
  }
}

expect all_options().size == 19
