// A stall: she brakes, holds still with both strings hanging, and launches into the next pattern.
import ./body { Joint, Limb, Pose, full_turn }
import ./ease
import ./motion { Move, Timeline, extends }
import ./sweep { Sweep }

const ramp_counts = 1.5   // to brake into a stall, or to launch out of one
const stall_counts = 4.0  // give or take half a count, so that it ends on a whole count

// Whether the moves from `first` up to `end` are three, with a full stop in the middle.
pub spec fn stalls(is_after_ease: Bool, moves: [Move], first: Int, end: Int) -> Bool {
  0 <= first
    and end == first + 3
    and end <= moves.size
    and is_full_stop(moves[first + 1])
    and identical(moves[first + 1].counts, hold_counts(moves[first].start, is_after_ease))
}

spec fn is_full_stop(hold: Move) -> Bool {
  identical(hold.from, hold.to)
    and hold.sweep == Sweep {}
    and hangs_still(hold.to.left)
    and hangs_still(hold.to.right)
}

spec fn hangs_still(limb: Limb) -> Bool {
  limb.arm.rate == 0.0 and limb.string.rate == 0.0 and limb.string.angle == 0
}

pub fn play(edit timeline: Timeline, to: Pose, is_after_ease: Bool) {
  claim extends(timeline, old timeline) and identical(timeline.pose(), to)
  claim stalls(is_after_ease, timeline.moves, (old timeline).moves.size, timeline.moves.size)

  from = timeline.pose()
  still = Pose { left: still_limb(from.left, to.left), right: still_limb(from.right, to.right) }
  hold = hold_counts(timeline.counts(), is_after_ease)

  timeline.coast_to(still, ramp_counts, :longer)
  timeline.move_to(still, Sweep {}, hold)
  timeline.coast_to(to, ramp_counts, :longer)
}

// How long to hold still, so that a stall that begins at `start` ends on a whole count.
fn hold_counts(start: F64, is_after_ease: Bool) -> F64 {
  // The stop is long enough to see. Far past a billion counts, a float is too coarse to say so.
  claim if 0.0 <= start <= 1e9 { 0.499 <= result <= 1.501 }

  // If it begins on a half count, an ease's ramps mustn't tip it toward the earlier end.
  (start + stall_counts + ease.rounding_margin(is_after_ease)).round() - start - 2.0 * ramp_counts
}

// A light can only be held still if it hangs straight down. The arm stops halfway between where it
// would coast to, and where it would best start from.
fn still_limb(from: Limb, to: Limb) -> Limb {
  claim hangs_still(result)

  braking = sweep.coasted(from.arm, Joint {}, ramp_counts)
  coasted = braking + sweep.coasted(Joint {}, to.arm, ramp_counts)
  extra = sweep.way_round(from.arm, to.arm, coasted, :longer) - coasted
  Limb { arm: Joint { angle: (from.arm.angle + braking + extra / 2).floor_mod(full_turn) } }
}
