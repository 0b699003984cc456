// How far each joint turns between two poses. A pose alone can't say, since it's the same after any
// number of whole turns.
import ./body { Joint, Limb, Pose, Side, full_turn }
import ./ranges { max_number }

// Clockwise angles, with their whole turns.
pub data LimbSweep { arm: Int = 0, string: Int = 0 }
pub data Sweep { left: LimbSweep = LimbSweep {}, right: LimbSweep = LimbSweep {} }

pub fn Sweep.limb(self, side: Side) -> LimbSweep {
  match side {
    :left => @left
    :right => @right
  }
}

pub fn Sweep.plus(self, other: Sweep) -> Sweep {
  Sweep { left: @left.plus(other.left), right: @right.plus(other.right) }
}

fn LimbSweep.plus(self, other: LimbSweep) -> LimbSweep {
  LimbSweep { arm: @arm + other.arm, string: @string + other.string }
}

pub fn Sweep.minus(self, other: Sweep) -> Sweep {
  Sweep { left: @left.minus(other.left), right: @right.minus(other.right) }
}

fn LimbSweep.minus(self, other: LimbSweep) -> LimbSweep {
  LimbSweep { arm: @arm - other.arm, string: @string - other.string }
}

// Whether it takes every joint from one pose to the other.
pub spec fn Sweep.connects(self, from: Pose, to: Pose) -> Bool {
  opaque
  lands(from.left.arm, @left.arm, to.left.arm)
    and lands(from.left.string, @left.string, to.left.string)
    and lands(from.right.arm, @right.arm, to.right.arm)
    and lands(from.right.string, @right.string, to.right.string)
}

pub spec fn lands(from: Joint, angle: Int, to: Joint) -> Bool {
  (from.angle + angle).floor_mod(full_turn) == to.angle
}

// Whether it turns each joint to within half a turn of `due`.
pub spec fn Sweep.is_near(self, due: Sweep) -> Bool { is_sum_near(self, Sweep {}, due) }

pub spec fn is_sum_near(a: Sweep, b: Sweep, due: Sweep) -> Bool {
  (a.left.arm + b.left.arm - due.left.arm).abs() <= full_turn / 2
    and (a.left.string + b.left.string - due.left.string).abs() <= full_turn / 2
    and (a.right.arm + b.right.arm - due.right.arm).abs() <= full_turn / 2
    and (a.right.string + b.right.string - due.right.string).abs() <= full_turn / 2
}

// One sweep after another connects the same poses as their sum.
pub proof fn adds_up(a: Pose, first: Sweep, b: Pose, second: Sweep, c: Pose) {
  require first.connects(a, b), second.connects(b, c)

  claim first.plus(second).connects(a, c)
}

// Taking the beginning or the end off a sweep leaves the other part.
pub proof fn splits(a: Pose, whole: Sweep, c: Pose, part: Sweep, b: Pose) {
  require whole.connects(a, c)

  claim if part.connects(a, b) { whole.minus(part).connects(b, c) }
  claim if part.connects(b, c) { whole.minus(part).connects(a, b) }
}

pub proof fn ignores_speed(from: Pose, angles: Sweep, to: Pose, share: F64) {
  claim angles.connects(from, to.at(share)) == angles.connects(from, to)
}

// Which of two equally good ways round to take.
pub type Tie = shorter | longer

// Two ways are equally good if the aim is within this angle of midway between them. A length ends a
// pattern on the nearest phase, and half a phase can move a joint this far.
const tie_width = max_number / 2

// Each joint goes the short way round.
pub fn shortest(from: Pose, to: Pose) -> Sweep {
  claim result.connects(from, to) and result.is_near(Sweep {})

  Sweep { left: limb_shortest(from.left, to.left), right: limb_shortest(from.right, to.right) }
}

fn limb_shortest(from: Limb, to: Limb) -> LimbSweep {
  LimbSweep {
    arm: way_round(from.arm, to.arm, 0, :shorter),
    string: way_round(from.string, to.string, 0, :shorter),
  }
}

// Each joint turns as nearly as it can by what it would cover at the average of its two rates.
pub fn coasting(from: Pose, to: Pose, counts: F64, tie: Tie) -> Sweep {
  claim result.connects(from, to)

  Sweep {
    left: limb_coasting(from.left, to.left, counts, tie),
    right: limb_coasting(from.right, to.right, counts, tie),
  }
}

fn limb_coasting(from: Limb, to: Limb, counts: F64, tie: Tie) -> LimbSweep {
  LimbSweep {
    arm: way_round(from.arm, to.arm, coasted(from.arm, to.arm, counts), tie),
    string: way_round(from.string, to.string, coasted(from.string, to.string, counts), tie),
  }
}

// The angle that a joint covers while it ramps evenly from one rate to the other.
pub fn coasted(from: Joint, to: Joint, counts: F64) -> Int {
  ((from.rate + to.rate) / 2.0 * counts * F64(full_turn)).to_int() else panic("a move is finite")
}

// Of all the angles that take a joint from one place to the other, the nearest to `aim`.
pub fn way_round(from: Joint, to: Joint, aim: Int, tie: Tie) -> Int {
  claim lands(from, result, to)
  claim (result - aim).abs() <= full_turn / 2 + tie_width
  claim if aim == 0 and tie == :shorter { result.abs() <= full_turn / 2 }

  // If another way is as good, this is the one that `tie` asks for.
  claim every other: Int {
    if lands(from, other, to) and (other - aim).abs() <= (result - aim).abs() {
      if tie == :shorter { result.abs() <= other.abs() } else { result.abs() >= other.abs() }
    }
  }

  lower = aim - (from.angle + aim - to.angle).floor_mod(full_turn)
  (midway, higher) = (lower + full_turn / 2, lower + full_turn)
  is_higher = if (aim - midway).abs() > tie_width {
    aim > midway
  } else if midway != 0 {
    (midway > 0) == (tie == :longer)
  } else {
    // It's half a turn either way, so the joint goes where its old rate would carry it.
    if from.rate == to.rate { from.rate > 0.0 } else { from.rate > to.rate }
  }

  if is_higher { higher } else { lower }
}

// A joint's mirror image goes just the other way round. One that's still at both ends has no way to
// favor, but it hangs down at both.
pub proof fn mirror_goes_other_way(from: Joint, to: Joint, aim: Int, tie: Tie) {
  require from.rate > to.rate or from.rate < to.rate or (from.rate == to.rate and from.rate != 0.0)
  require aim.abs() <= Int.max_value() / 2

  claim way_round(mirrored(from), mirrored(to), -aim, tie) == -way_round(from, to, aim, tie)
}

spec fn mirrored(joint: Joint) -> Joint {
  Joint { angle: (-joint.angle).floor_mod(full_turn), rate: -joint.rate }
}
