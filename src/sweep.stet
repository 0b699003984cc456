// How far each joint turns between two poses. A pose alone can't say, since it's the same after any
// number of whole turns.
import ./body { Joint, Limb, Pose, Side, full_turn, to_turns }

// Clockwise angles, with their whole turns.
pub data LimbSweep { arm: Int = 0, string: Int = 0 }
pub data Sweep { left: LimbSweep = LimbSweep {}, right: LimbSweep = LimbSweep {} }

pub fn Sweep.limb(self, side: Side) -> LimbSweep {
  match side {
    :left => @left
    :right => @right
  }
}

pub fn Sweep.plus(self, other: Sweep) -> Sweep {
  Sweep { left: @left.plus(other.left), right: @right.plus(other.right) }
}

fn LimbSweep.plus(self, other: LimbSweep) -> LimbSweep {
  LimbSweep { arm: @arm + other.arm, string: @string + other.string }
}

pub fn Sweep.minus(self, other: Sweep) -> Sweep {
  Sweep { left: @left.minus(other.left), right: @right.minus(other.right) }
}

fn LimbSweep.minus(self, other: LimbSweep) -> LimbSweep {
  LimbSweep { arm: @arm - other.arm, string: @string - other.string }
}

// Whether it takes every joint from one pose to the other.
pub spec fn Sweep.leads(self, from: Pose, to: Pose) -> Bool {
  lands(from.left.arm, @left.arm, to.left.arm)
    and lands(from.left.string, @left.string, to.left.string)
    and lands(from.right.arm, @right.arm, to.right.arm)
    and lands(from.right.string, @right.string, to.right.string)
}

pub spec fn lands(from: Joint, angle: Int, to: Joint) -> Bool {
  (from.angle + angle).floor_mod(full_turn) == to.angle
}

// Each joint goes the short way round.
pub fn shortest(from: Pose, to: Pose) -> Sweep {
  claim result.leads(from, to)

  coasting(from, to, 0.0)
}

// Each joint turns as nearly as it can by what it would cover at the average of its two rates.
pub fn coasting(from: Pose, to: Pose, counts: F64) -> Sweep {
  claim result.leads(from, to)

  Sweep {
    left: limb_coasting(from.left, to.left, counts),
    right: limb_coasting(from.right, to.right, counts),
  }
}

fn limb_coasting(from: Limb, to: Limb, counts: F64) -> LimbSweep {
  LimbSweep {
    arm: way_round(from.arm, to.arm, counts),
    string: way_round(from.string, to.string, counts),
  }
}

fn way_round(from: Joint, to: Joint, counts: F64) -> Int {
  claim lands(from, result, to)

  direct = to.angle - from.angle
  coasted = (from.rate + to.rate) / 2.0 * counts
  whole_turns = (coasted - to_turns(direct)).round().to_int() else panic("a move is finite")
  direct + whole_turns * full_turn
}
