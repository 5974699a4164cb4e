// Whether a truck that's out is to blame, which is found by trying again with every truck in.
import ./picks { Picks }
import ./rig { Rig, all_rigs }
import ./rules { is_workable }
import ./situation { Situation }

// The rigs with these choices that will work once their trucks are back. Where none works today,
// the headline asks if there are any, a caption names the likeliest one's truck, and a sheet names
// all of their trucks.
pub fn rigs_to_wait_for(situation: Situation, picks: Picks) -> List<Rig> {
  claim every rig: Rig {
    result.has(rig)
      == (picks.allows(rig)
        and is_workable(situation.job(), rig)
        and not is_workable(situation, rig))
  }

  if situation.out.is_empty() { return [] }
  job = situation.job()
  all_rigs()
    .filter(rig => situation.is_out(rig.truck) and picks.allows(rig) and is_workable(job, rig))
}
