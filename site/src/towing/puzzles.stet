// Situations to teach from, each with a different lesson.
import ./cargo { Cargo }
import ./situation { Fault, Situation }

pub table Puzzle | label: Str {
  garage         | "The low garage"
  long_way       | "The long way home"
  light_steering | "Light steering"
  wrong_end      | "The wrong end"
  over_the_edge  | "Over the edge"
  heavyweight    | "The heavyweight"
  weekend        | "The weekend load"
}

pub fn Puzzle.situation(self) -> Situation {
  match self {
    :garage => Situation {
      vehicle: :wagon,
      faults: Set.of([Fault.brake]),
      place: :garage,
      facing: :nose_in,
      room: :narrow,
    }
    :long_way => Situation {
      vehicle: :electric,
      faults: Set.of([Fault.park]),
      place: :garage,
      roof: 90,
      facing: :nose_in,
      room: :narrow,
      trip: :highway,
    }
    :light_steering => Situation { vehicle: :minivan, place: :garage, roof: 88, facing: :nose_out }
    :wrong_end => Situation {
      vehicle: :hatchback,
      faults: Set.of([Fault.park]),
      facing: :nose_in,
      trip: :highway,
    }
    :over_the_edge => Situation {
      vehicle: :coupe,
      faults: Set.of([Fault.steering]),
      place: :bank,
      facing: :nose_in,
    }
    :heavyweight => Situation { vehicle: :pickup, faults: Set.of([Fault.flat]) }
    :weekend => Situation {
      vehicle: :minivan,
      place: :garage,
      roof: 96,
      facing: :nose_in,
      room: :narrow,
      cargo: Cargo { load: 600, stowage: :trunk, box: 10 },
    }
  }
}
