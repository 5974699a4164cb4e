test "cargo can cause a broken rule, be counted in it, be missed, or play no part" {
  lift = Rig { truck: :terrier, end: :front, dollies: :light }

  // The empty minivan's front is too heavy for the Terrier, and 450 lb on the hitch lightens it.
  minivan = Situation { vehicle: :minivan, cargo: Cargo { load: 450, stowage: :hitch } }
  expect cargo_role(:dolly_rating, minivan, lift) == :cause
  expect cargo_role(:steering_weight, minivan, Rig { ..lift, handling: :unloaded }) == :missed

  in_cabin = Situation { ..minivan, cargo: Cargo { load: 450, stowage: :cabin } }
  expect cargo_role(:steering_weight, in_cabin, lift) == :counted
  expect cargo_role(:steering_weight, in_cabin, Rig { ..lift, handling: :unloaded }) == :no_part
}
