// Finds the drag whose height to quote when a roof box is too tall for the garage.
import ./headroom
import ./picks { Picks }
import ./rig { Rig, all_rigs }
import ./rules { Rule, is_workable, least_headroom }
import ./situation { RoofHeight, Situation }

// A drag is the lowest way out of a garage. If these choices allow one on the right skates, and
// even that's too tall, this is such a drag.
pub fn too_tall_drag(situation: Situation, picks: Picks) -> Rig? {
  claim if result is some(drag) {
    picks.allows(drag) and drag.winching.is_drag and Rule.headroom.is_broken(situation, drag)
  }

  // It's always the box that's at fault.
  claim if result is some(drag) { drag.handling == :aboard and situation.cargo.box > 0 }

  // The roof that it needs is the one to quote. Under a lower one nothing works with the box
  // aboard, and under that one the height stops no drag that has the right skates.
  claim if result is some(drag) {
    needed = headroom.peak(situation, drag).height + least_headroom
    every roof: RoofHeight {
      every rig: Rig {
        raised = Situation { ..situation, roof }
        if roof < needed {
          rig.handling != :aboard or not is_workable(raised, rig)
        } else {
          not is_proper_drag(raised, rig) or not Rule.headroom.is_broken(raised, rig)
        }
      }
    }
  }

  // None is missed.
  claim if result is none {
    every rig: Rig {
      if picks.allows(rig) and is_proper_drag(situation, rig) {
        not Rule.headroom.is_broken(situation, rig)
      }
    }
  }

  all_rigs().first_where(rig => {
    picks.allows(rig) and is_proper_drag(situation, rig) and Rule.headroom.is_broken(situation, rig)
  })
}

// Whether the rig drags the vehicle out on just the skates that it needs.
fn is_proper_drag(situation: Situation, rig: Rig) -> Bool {
  rig.winching.is_drag
    and not Rule.skates_needed.is_broken(situation, rig)
    and not Rule.skates_spare.is_broken(situation, rig)
}
