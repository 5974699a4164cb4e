// What a list of reasons says of a roof box that's too tall even for a drag, and when it says it.
import ../towing/citations { Reason }
import ../towing/drag_roof { too_tall_drag }
import ../towing/headroom
import ../towing/picks { Picks }
import ../towing/rules { least_headroom }
import ../towing/situation { Situation }
import ./units { feet }

// `follows` is the reason that the words are added to. With none, they have the last line to
// themselves.
pub data BoxRemark { follows: Reason?, words: Text }

// The `reasons` say why no rig has the choices in `group`, which is a part of all that she has
// `tried`. A list has at most one remark, which gives the roof that a drag would need.
pub fn box_remark(
  situation: Situation,
  reasons: [Reason],
  group: Picks,
  tried: Picks,
) -> BoxRemark? {
  // A reason about a lift's height would leave her thinking that it takes a roof that high.
  lift = reasons.first_where(reason => reason.rule == :headroom and not reason.rig.winching.is_drag)
  if lift is not none {
    words = "The box is too tall for a drag as well: {try in_a_drag(situation, group)}."
    return BoxRemark { follows: lift, words }
  }

  // Other reasons can be enough, and so hide the box. That matters if she's trying to leave it
  // aboard, in a list that's about no other choice.
  if tried.handling == :aboard and group.without(:handling) == Picks {} {
    words = "The box is too tall even for a drag: {try in_a_drag(situation, group)}."
    return BoxRemark { follows: none, words }
  }

  none
}

// Returns none unless these choices allow a drag, and the box is too tall for it.
fn in_a_drag(situation: Situation, group: Picks) -> Text? {
  drag = try too_tall_drag(situation, group)
  height = headroom.peak(situation, drag).height
  footing = if drag.skates == :without { "own wheels" } else { "skates" }
  "the {situation.vehicle.noun}, dragged on its {footing}, "
    + "stands {feet(height)} and needs a roof of {feet(height + least_headroom)}"
}
