// Whether cargo is to blame, which is found by trying again without it. `cargo_role` asks that of
// one rule on one rig, and `cargo_to_blame` of every rig that has an option. They can differ, since
// cargo may be all that stops one rig while another with the option works anyway.
import ./cargo { Cargo }
import ./headroom
import ./picks { Choice, Picks }
import ./rig { Rig }
import ./rules { Rule, carried_weight }
import ./situation { Situation }
import ./survey { Survey }

// What cargo has to do with a rule that a rig breaks.
pub type CargoRole =
  // The figure that breaks the rule doesn't count any cargo.
  | no_part
  // Cargo changes that figure, but the empty vehicle would break the rule too.
  | counted
  // The empty vehicle would keep the rule.
  | cause
  // The cargo is unloaded, and aboard it would keep the rule. A load on the hitch can do that, by
  // lightening the front.
  | missed

// The rig has to break the rule.
pub fn cargo_role(rule: Rule, situation: Situation, rig: Rig) -> CargoRole {
  claim if rule.is_broken(situation, rig) {
    (result == :cause) == not rule.is_broken(situation.emptied(), rig)
  }

  // Only the box can be blamed for the headroom, and only the load for anything else.
  claim if result == :cause and rule == :headroom {
    situation.cargo.box > 0 and rig.handling == :aboard
  }

  claim if result == :cause and rule != :headroom {
    situation.cargo.load > 0 and (rig.handling == :aboard or rule == :winch_rating)
  }

  if situation.cargo.is_empty() { return :no_part }
  if changes_the_figure(rule, situation, rig) {
    return if rule.is_broken(situation.emptied(), rig) { :counted } else { :cause }
  }

  if rig.handling == :aboard { return :no_part }
  if rule.is_broken(situation, Rig { ..rig, handling: :aboard }) { :no_part } else { :missed }
}

// Whether cargo changes the height or the weight that the rule goes by.
fn changes_the_figure(rule: Rule, situation: Situation, rig: Rig) -> Bool {
  (towed, trailing) = (rig.towed(situation), rig.end.other())
  match rule {
    :headroom => towed.cargo.box > 0 and headroom.peak(situation, rig).what != :truck
    :winch_rating => situation.cargo.load > 0
    :lift_rating | :steering_weight =>
      carried_weight(situation, rig) != carried_weight(situation.emptied(), rig)
    :dolly_rating => towed.weight_on(trailing) != situation.vehicle.weight_on(trailing)
    else => false
  }
}

// It's `whole` if either part could go, or if both would have to.
pub type CargoPart = load | box | whole

// The part of the cargo without which an option that the situation rules out would be available.
pub fn cargo_to_blame(situation: Situation, option: Choice) -> CargoPart? {
  cargo = situation.cargo
  if cargo.is_empty() or not suits(option, situation.emptied()) { return none }
  without_load = suits(option, Situation { ..situation, cargo: Cargo { ..cargo, load: 0 } })
  without_box = suits(option, Situation { ..situation, cargo: Cargo { ..cargo, box: 0 } })
  if without_load == without_box { return :whole }
  if without_load { :load } else { :box }
}

fn suits(option: Choice, situation: Situation) -> Bool {
  Survey(situation).is_available(Picks {}, option)
}
