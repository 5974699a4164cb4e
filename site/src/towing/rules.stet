// The towing rules, which are invented for training. A rig is workable if it breaks none of them.
import ./headroom
import ./rig { Rig }
import ./situation { Fault, Situation }
import ./vehicles { End }
import ./weights
import ./fleet { Truck }

pub const least_headroom = 2
pub const least_steering_percent = 50

pub table Rule    | title: Str {
  reach           | "Reach the end you lift"
  firm_ground     | "Keep the truck on the road"
  lane            | "Fit the lane"
  headroom        | "Mind the roof"
  turning_room    | "Leave room to turn"
  steered_turn    | "Steer the turn"
  winch_rating    | "Stay within the winch"
  skates_needed   | "Skate what won't roll"
  skates_spare    | "Skate nothing else"
  deck_winch      | "A deck loads by winch"
  deck_dollies    | "No dollies on a deck"
  cradle          | "A cradle needs wheels"
  crossbar        | "Spare a low car"
  lift_rating     | "Stay within the lift"
  steering_weight | "Keep weight on the steering"
  driven_wheels   | "Driven wheels stay off the road"
  damaged_wheels  | "Damaged wheels stay off the road"
  dolly_rating    | "Stay within the dollies"
  dolly_distance  | "Dollies are for town"
  unloading       | "Unload only what's there"
  out_on_call     | "Send a truck that's in"
}

pub fn Rule.number(self) -> Int { Int(self) + 1 }

pub fn Rule.is_broken(self, situation: Situation, rig: Rig) -> Bool {
  vehicle = situation.vehicle
  trailing = rig.end.other()

  match self {
    :reach => not situation.is_exposed(rig.near_end())
    :firm_ground => situation.place == :bank and not rig.winching.is_drag
    :lane => situation.room == :narrow and rig.truck.is_bulky()
    :headroom => headroom.spare_height(situation, rig) is some(spare) and spare < least_headroom
    :turning_room => rig.winching == :turn and situation.room == :narrow
    :steered_turn => rig.winching == :turn and (situation.has(:steering) or situation.has(:wheel))
    :winch_rating => situation.place == :bank and situation.as_found().weight() > rig.truck.winch
    :skates_needed =>
      End.all.any(end => needs_skates(situation, rig, end) and not rig.skates.are_under(end))
    :skates_spare =>
      End.all.any(end => rig.skates.are_under(end) and not needs_skates(situation, rig, end))
    :deck_winch => rig.winching == if rig.truck.has_deck() { :without } else { :deck }
    :deck_dollies => rig.truck.has_deck() and rig.dollies != :without
    :cradle => situation.has(:wheel) and not rig.truck.has_deck()
    :crossbar => vehicle.is_low_slung() and rig.truck.is_bulky()
    :lift_rating => carried_weight(situation, rig) > rig.truck.capacity
    :steering_weight => weights.steering_percent(situation, rig) < least_steering_percent
    :driven_wheels => rig.support(trailing) == :road and vehicle.is_driven(trailing)
    :damaged_wheels =>
      rig.support(trailing) == :road and situation.unroadworthy_by(trailing) is not none
    :dolly_rating => rig.support(trailing) == :dollies
      and rig.towed(situation).weight_on(trailing) > rig.dollies.capacity
    :dolly_distance => rig.support(trailing) == :dollies and situation.trip == :highway
    :unloading => rig.handling == :unloaded and situation.cargo.is_empty()
    :out_on_call => situation.is_out(rig.truck)
  }
}

pub fn needs_skates(situation: Situation, rig: Rig, end: End) -> Bool {
  rig.winching != :without and situation.seized_by(end) is not none
}

// What the wheel-lift or the deck has to bear.
pub fn carried_weight(situation: Situation, rig: Rig) -> Int {
  towed = rig.towed(situation)
  if rig.truck.has_deck() { towed.weight() } else { towed.weight_on(rig.end) }
}

pub fn is_workable(situation: Situation, rig: Rig) -> Bool {
  claim result == every rule: Rule { not rule.is_broken(situation, rig) }

  Rule.all.all(rule => not rule.is_broken(situation, rig))
}

pub fn broken_rules(situation: Situation, rig: Rig) -> List<Rule> {
  claim every rule: Rule { result.has(rule) == rule.is_broken(situation, rig) }

  Rule.all.filter(rule => rule.is_broken(situation, rig))
}

// These are the harms that a workable rig never does, worded without the rules.
pub proof fn does_no_harm(situation: Situation, rig: Rig) {
  require is_workable(situation, rig)

  spec vehicle = situation.vehicle
  spec is_on_its_own_wheels = rig.truck != :camel and rig.dollies == :without

  // It doesn't wreck a transmission.
  claim if is_on_its_own_wheels {
    vehicle.drive == if rig.end == :front { :front_wheel } else { :rear_wheel }
  }

  // It doesn't tow on a locked, flat, wandering or missing wheel.
  claim if is_on_its_own_wheels and rig.end == :front {
    not situation.has(:brake) and not situation.has(:flat)
  }

  claim if is_on_its_own_wheels and rig.end == :rear {
    not situation.has(:steering) and not situation.has(:wheel)
  }

  // The driver can still steer.
  claim 2 * weights.weigh(situation, rig).steering >= rig.truck.chassis().front

  // Whatever goes under a roof has 2 inches to spare, whether it's driven, lifted or dragged.
  claim if situation.place == :garage { headroom.fits_within(situation.roof - 2, situation, rig) }

  // A box that wouldn't clear the roof as the vehicle stands comes off.
  claim if situation.place == :garage and rig.handling == :aboard {
    vehicle.body().height + situation.cargo.box + 2 <= situation.roof
  }

  // Nobody is sent to unload an empty vehicle.
  claim if rig.handling == :unloaded { situation.cargo.load > 0 or situation.cargo.box > 0 }

  // No truck is promised to two callers.
  claim not situation.out.has(rig.truck)

  // Nothing is overloaded.
  claim is_within_ratings(situation, rig)

  // No truck goes down a bank, or reaches for an end that's against a wall.
  claim if situation.place == :bank { rig.winching is :drag | :turn }
  claim if situation.facing == :nose_in { (rig.end == :front) == (rig.winching == :turn) }
  claim if situation.facing == :nose_out { (rig.end == :rear) == (rig.winching == :turn) }

  // Nothing gets wedged in a lane.
  claim if situation.room == :narrow { rig.truck != :ox and rig.winching != :turn }

  // Nothing swings loose on the cable, falls out of a cradle, or is crushed by a crossbar.
  claim if situation.has(:steering) { rig.winching != :turn }
  claim if situation.has(:wheel) { rig.truck == :camel and rig.winching != :turn }
  claim if vehicle == :coupe { rig.truck != :ox }

  // No dolly burns out on the highway.
  claim if situation.trip == :highway { rig.dollies == :without }

  // The winch doesn't scrape a locked wheel or a bare hub along the ground.
  spec is_front_stuck =
    situation.has(:wheel) or (situation.has(:park) and vehicle.drive != :rear_wheel)
  spec is_rear_stuck =
    situation.has(:brake) or (situation.has(:park) and vehicle.drive != :front_wheel)
  claim if rig.winching != :without and is_front_stuck { rig.skates is :front | :both }
  claim if rig.winching != :without and is_rear_stuck { rig.skates is :rear | :both }

  // No wheel rolls off its skate.
  claim if rig.skates is :front | :both { is_front_stuck }
  claim if rig.skates is :rear | :both { is_rear_stuck }
}

// Rules that refused every rig would do no harm either.
pub proof fn refuses_only_for_cause(situation: Situation, rig: Rig) {
  spec vehicle = situation.vehicle

  claim if Rule.headroom.is_broken(situation, rig) {
    situation.place == :garage and not headroom.fits_within(situation.roof - 2, situation, rig)
  }

  claim every rule in [Rule.winch_rating, :lift_rating, :dolly_rating] {
    if rule.is_broken(situation, rig) { not is_within_ratings(situation, rig) }
  }

  claim if Rule.steering_weight.is_broken(situation, rig) {
    2 * weights.weigh(situation, rig).steering < rig.truck.chassis().front
  }

  // Less damage, a higher roof, the open street, clear ends, more room, a shorter trip or a truck
  // that comes back never rules out a rig, unless its skates are no longer needed.
  claim every easier: Situation {
    if is_no_harder(easier, situation) and is_workable(situation, rig) {
      every rule: Rule { rule == :skates_spare or not rule.is_broken(easier, rig) }
    }
  }

  // An undamaged vehicle with room around it can be towed from anywhere, whatever it carries, so
  // long as the Ox and the Camel are in.
  spec fallback = Rig {
    truck: if vehicle == :pickup { :ox } else { :camel },
    end: :rear,
    winching: if situation.facing == :nose_out { :turn } else { :drag },
    handling: if situation.cargo.is_empty() { :aboard } else { :unloaded },
  }

  claim if situation.faults.is_empty() and situation.room == :wide {
    situation.out.has(fallback.truck) or is_workable(situation, fallback)
  }
}

// Unloading leaves the job as it would be with no cargo, except for the pull up a bank.
pub proof fn unloading_tows_it_empty(situation: Situation, rig: Rig) {
  require not situation.cargo.is_empty()

  claim every rule: Rule {
    rule == :winch_rating
      or rule.is_broken(situation, Rig { ..rig, handling: :unloaded })
        == rule.is_broken(situation.emptied(), Rig { ..rig, handling: :aboard })
  }
}

// A truck that's out takes its own rigs with it, and changes nothing else.
pub proof fn only_its_rigs_go(situation: Situation, rig: Rig) {
  spec all_in = Situation { ..situation, out: Set() }

  claim is_workable(situation, rig)
    == (is_workable(all_in, rig) and not situation.out.has(rig.truck))
  claim not Rule.out_on_call.is_broken(all_in, rig)
  claim weights.weigh(situation, rig) == weights.weigh(all_in, rig)
  claim headroom.spare_height(situation, rig) == headroom.spare_height(all_in, rig)
}

spec fn is_no_harder(job: Situation, other: Situation) -> Bool {
  job.vehicle == other.vehicle
    and job.cargo == other.cargo
    and every fault: Fault { other.has(fault) or not job.has(fault) }
    and (job.place == :street or (job.place == other.place and job.roof >= other.roof))
    and (job.facing == :clear or job.facing == other.facing)
    and (job.room == :wide or job.room == other.room)
    and (job.trip == :town or job.trip == other.trip)
    and every truck: Truck { other.is_out(truck) or not job.is_out(truck) }
}

// Whether the wheel-lift or the deck, the dollies and the winch each bear no more than they may.
spec fn is_within_ratings(situation: Situation, rig: Rig) -> Bool {
  (front, rear) = (rig.towed(situation).weight_on(:front), rig.towed(situation).weight_on(:rear))
  pull = situation.vehicle.front + situation.vehicle.rear + situation.cargo.load
  if situation.place == :bank and pull > rig.truck.winch { return false }
  if rig.truck == :camel { return front + rear <= rig.truck.capacity }
  (lifted, trailing) = if rig.end == :front { (front, rear) } else { (rear, front) }
  lifted <= rig.truck.capacity and (rig.dollies == :without or trailing <= rig.dollies.capacity)
}
