// Movement, as a chain of exact poses with a smooth curve from each to the next.
import ./body { Joint, Limb, Pose, Side, Spin, Swing, full_turn, to_turns }
import ./sweep { LimbSweep, Sweep, Tie }

// She takes this long to get going from rest, or to come back to it.
pub const wind_counts = 2

// Each joint turns through its sweep, along the cubic that has the right rate at both ends. In the
// middle of a pattern, that cubic is a straight line. `start` and `counts` are its time and length.
pub data Move { from: Pose, to: Pose, sweep: Sweep, start: F64, counts: F64 }

pub fn Move.time_at(self, progress: F64) -> F64 { @start + @counts * progress }

// `progress` runs from 0 to 1.
pub fn Move.swing(self, side: Side, progress: F64) -> Swing {
  from = @from.limb(side)
  to = @to.limb(side)
  angles = @sweep.limb(side)
  Swing {
    arm: spin_between(from.arm, to.arm, angles.arm, @counts, progress),
    string: spin_between(from.string, to.string, angles.string, @counts, progress),
  }
}

// How many equal steps to take, so that no joint has fewer than about `per_turn` to a turn. A move
// that hardly turns can still swing out and back, so it counts as a whole turn.
pub fn Move.steps(self, per_turn: Int) -> Int {
  fastest = max(@from.fastest_rate(), @to.fastest_rate())
  (max(fastest * @counts, 1.0) * F64(per_turn)).round().to_int() else panic("a move is finite")
}

fn spin_between(from: Joint, to: Joint, angle: Int, counts: F64, progress: F64) -> Spin {
  turns = to_turns(angle)
  linear = from.rate * counts
  square = 3.0 * turns - (2.0 * from.rate + to.rate) * counts
  cube = (from.rate + to.rate) * counts - 2.0 * turns
  Spin {
    angle: from.turns() + progress * (linear + progress * (square + progress * cube)),
    rate: (linear + progress * (2.0 * square + 3.0 * progress * cube)) / counts,
    acceleration: (2.0 * square + 6.0 * progress * cube) / (counts * counts),
  }
}

// An offset is the angle by which each joint is off the figure, where a flow has left a gap. This
// one runs from the pose that she's in to the one that she joins, and fades along a cubic in
// `counts`.
pub data FadingOffset { from: Pose, joined: Pose, angles: Sweep, counts: F64 }

// Where she is after `elapsed` counts, if she'd be at `due` with no offset, and what's left of the
// offset.
pub fn FadingOffset.after(self, due: Pose, elapsed: F64) -> (Pose, Sweep) {
  claim result.1.connects(result.0, due)

  (left, left_offset) = @limb(:left, due.left, elapsed)
  (right, right_offset) = @limb(:right, due.right, elapsed)
  (Pose { left, right }, Sweep { left: left_offset, right: right_offset })
}

fn FadingOffset.limb(self, side: Side, due: Limb, elapsed: F64) -> (Limb, LimbSweep) {
  (from, joined, angles) = (@from.limb(side), @joined.limb(side), @angles.limb(side))
  (arm, arm_offset) = @joint(from.arm, joined.arm, angles.arm, due.arm, elapsed)
  (string, string_offset) = @joint(from.string, joined.string, angles.string, due.string, elapsed)
  (Limb { arm, string }, LimbSweep { arm: arm_offset, string: string_offset })
}

fn FadingOffset.joint(
  self,
  from: Joint,
  joined: Joint,
  offset: Int,
  due: Joint,
  elapsed: F64,
) -> (Joint, Int) {
  extra = Joint { rate: from.rate - joined.rate }
  made_up = spin_between(extra, Joint {}, offset, @counts, elapsed / @counts)
  angle = (made_up.angle * F64(full_turn)).round().to_int() else panic("an offset is finite")
  rest = offset - angle
  (Joint { angle: (due.angle - rest).floor_mod(full_turn), rate: due.rate + made_up.rate }, rest)
}

pub type Timeline { pub readonly moves: List<Move> = [] }
  // Nothing jumps: each move begins with the very angles and rates that the last one ended with.
  claim every i in 1..@moves.size { identical(@moves[i].from, @moves[i - 1].to) }
  claim if @moves.size > 0 { identical(@moves[0].from, Pose {}) }
  claim every move in @moves { move.sweep.connects(move.from, move.to) }

  // Nor does time: each move takes some, and begins when the last one ends.
  claim every i in 0..@moves.size {
    @moves[i].counts > 0.0 and identical(@moves[i].start, counts_after(@moves, i))
  }
  claim every move in @moves { move.start >= 0.0 }

// The count on which the first `done` moves are over.
pub spec fn counts_after(moves: [Move], done: Int) -> F64 {
  if 0 < done <= moves.size { moves[done - 1].time_at(1.0) } else { 0.0 }
}

// Whether `after` begins with all the moves of `before`.
pub spec fn extends(after: Timeline, before: Timeline) -> Bool {
  before.moves.size <= after.moves.size
    and every i in 0..before.moves.size { identical(after.moves[i], before.moves[i]) }
}

pub fn Timeline.new() -> Timeline { Timeline {} }

// The pose that it has reached. It begins at rest.
pub fn Timeline.pose(self) -> Pose {
  if @moves.last() is some(move) { move.to } else { Pose {} }
}

pub fn Timeline.counts(self) -> F64 {
  claim result >= 0.0

  if @moves.last() is some(move) { move.time_at(1.0) } else { 0.0 }
}

pub fn Timeline.move_to(edit self, pose: Pose, angles: Sweep, counts: F64) {
  require counts > 0.0
  proved require angles.connects(@pose(), pose)

  @moves.push(Move { from: @pose(), to: pose, sweep: angles, start: @counts(), counts })
}

// Makes the last move take more or less time, between the same two poses.
pub fn Timeline.end_last_move_on(edit self, count: F64) {
  require @moves.last() is some(move) and count - move.start > 0.0

  edit last = @moves[@moves.size - 1]
  last.counts = count - last.start
}

// For a wind or a stall, where no pattern says how many turns to make.
pub fn Timeline.coast_to(edit self, pose: Pose, counts: F64, tie: Tie) {
  require counts > 0.0

  spec done = (old @moves).size
  claim @moves.size == done + 1 and identical(@moves[..done], (old @moves)[..])
  claim identical(@moves[done].to, pose) and identical(@moves[done].counts, counts)

  @move_to(pose, sweep.coasting(@pose(), pose, counts, tie), counts)
}
