const hatchback = Situation { vehicle: :hatchback }
const front_lift = Rig { truck: :mule, end: :front }
const rear_lift = Rig { truck: :mule, end: :rear }
const flatbed = Rig { truck: :camel, end: :front, winching: :deck }

fn damaged(situation: Situation, fault: Fault) -> Situation {
  Situation { ..situation, faults: Set.of([fault]) }
}

test "driven wheels are lifted or put on dollies" {
  wagon = Situation { vehicle: :wagon }
  expect is_workable(hatchback, front_lift)
  expect broken_rules(hatchback, rear_lift) == [:driven_wheels]
  expect broken_rules(wagon, front_lift) == [:driven_wheels]
  expect is_workable(wagon, Rig { ..front_lift, dollies: :light })
}

test "damaged wheels don't trail" {
  coupe = Situation { vehicle: :coupe }
  expect broken_rules(damaged(hatchback, each(Fault.brake, Fault.flat)), front_lift)
    == [:damaged_wheels]
  expect is_workable(damaged(hatchback, each(Fault.park, Fault.steering)), front_lift)
  expect broken_rules(damaged(coupe, :steering), rear_lift) == [:damaged_wheels]
  expect broken_rules(damaged(hatchback, :wheel), front_lift) == [:cradle]
}

test "dollies have a rating, stay in town and stay off a deck" {
  on_dollies = Rig { ..rear_lift, dollies: :light }
  expect is_workable(hatchback, on_dollies)
  expect broken_rules(Situation { vehicle: :wagon }, on_dollies) == [:dolly_rating]
  expect broken_rules(Situation { ..hatchback, trip: :highway }, on_dollies) == [:dolly_distance]
  expect broken_rules(hatchback, Rig { ..flatbed, dollies: :light }) == [:deck_dollies]
}

test "the far end is reached only by a turn, which takes room and steering" {
  nose_in = Situation { ..hatchback, facing: :nose_in }
  turned = Rig { ..front_lift, winching: :turn }
  expect broken_rules(nose_in, front_lift) == [:reach]
  expect broken_rules(nose_in, Rig { ..front_lift, winching: :drag }) == [:reach]
  expect is_workable(nose_in, turned)
  expect broken_rules(Situation { ..hatchback, facing: :nose_out }, turned) == [:reach]
  expect broken_rules(Situation { ..nose_in, room: :narrow }, turned) == [:turning_room]
  expect broken_rules(damaged(nose_in, :steering), turned) == [:steered_turn]
}

test "a 92-inch truck needs a 94-inch roof, unless it stays outside" {
  low = Situation { ..hatchback, place: :garage, roof: 93 }
  expect broken_rules(low, front_lift) == [:headroom]
  expect is_workable(Situation { ..low, roof: 94 }, front_lift)
  expect is_workable(low, Rig { ..front_lift, winching: :drag })
}

test "a bank takes a drag, by a winch that's rated for the whole vehicle" {
  bank = Situation { vehicle: :wagon, place: :bank }
  dragged = Rig { ..front_lift, dollies: :light, winching: :drag }
  expect is_workable(bank, dragged)
  expect broken_rules(bank, flatbed) == [:firm_ground]
  expect broken_rules(bank, Rig { ..dragged, truck: :terrier }) == [:winch_rating]
}

test "skates go under just the wheels that are winched and won't roll" {
  stuck = damaged(hatchback, :brake)
  expect broken_rules(stuck, flatbed) == [:skates_needed]
  expect is_workable(stuck, Rig { ..flatbed, skates: :rear })
  expect broken_rules(stuck, Rig { ..flatbed, skates: :both }) == [:skates_spare]
  expect broken_rules(stuck, Rig { ..front_lift, dollies: :light, skates: :rear })
    == [:skates_spare]
}

test "a flatbed loads by winch, and only a flatbed has a deck" {
  expect broken_rules(hatchback, Rig { ..flatbed, winching: :without }) == [:deck_winch]
  expect broken_rules(hatchback, Rig { ..front_lift, winching: :deck }) == [:deck_winch]
}

test "each truck has its limits" {
  ox = Rig { truck: :ox, end: :rear }
  pickup = Situation { vehicle: :pickup }
  expect is_workable(pickup, ox)
  expect broken_rules(Situation { ..pickup, room: :narrow }, ox) == [:lane]
  expect broken_rules(Situation { vehicle: :coupe }, ox) == [:crossbar]
  expect broken_rules(pickup, flatbed) == [:lift_rating]
}

test "an axle that the lift can bear may still leave too little on the steering" {
  // 2,550 lb is under the Terrier's 3,000, but leaves 1,408 of 3,000 lb on its steering axle.
  terrier = Rig { truck: :terrier, end: :front }
  expect broken_rules(Situation { vehicle: :minivan }, terrier) == [:steering_weight]
}

test "a long roof needs its headroom before the dollies level it, too" {
  // The wagon stands 81 inches with its rear lifted, and 80 once its front is on heavy dollies.
  low = Situation { vehicle: :wagon, place: :garage, roof: 82 }
  on_dollies = Rig { truck: :terrier, end: :rear, dollies: :heavy }
  expect broken_rules(low, on_dollies) == [:headroom]
  expect is_workable(Situation { ..low, roof: 83 }, on_dollies)
}
