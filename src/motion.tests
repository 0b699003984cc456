import ./body { Angle }
import ./pattern { Pattern, Phase, phases_per_repeat }

fn is_same_angle(a: F64, b: F64) -> Bool { (a - b - (a - b).round()).abs() < 1e-8 }

data Ends { from: Angle, to: Angle, whole_turns: i8, from_rate: i8, to_rate: i8, length: u8 }

fn Ends.counts(self) -> F64 { (F64(@length) + 1.0) / 16.0 }

fn Ends.spin(self, progress: F64) -> Spin {
  from = Joint { angle: @from, rate: F64(@from_rate) / 8.0 }
  to = Joint { angle: @to, rate: F64(@to_rate) / 8.0 }
  spin_between(from, to, @to - @from + Int(@whole_turns) * full_turn, @counts(), progress)
}

test "a joint leaves and arrives with the angles and rates of its two poses" (ends: Ends) {
  expect is_same_angle(ends.spin(0.0).angle, F64(ends.from) / 3.6e6)
  expect is_same_angle(ends.spin(1.0).angle, F64(ends.to) / 3.6e6)
  expect (ends.spin(0.0).rate - F64(ends.from_rate) / 8.0).abs() < 1e-9
  expect (ends.spin(1.0).rate - F64(ends.to_rate) / 8.0).abs() < 1e-9
}

test "a joint's rate and acceleration are how its angle changes" (ends: Ends, at: u8) {
  progress = F64(at) / 255.0
  (before, after) = (ends.spin(progress - 1e-5), ends.spin(progress + 1e-5))
  elapsed = 2e-5 * ends.counts()
  expect ((after.angle - before.angle) / elapsed - ends.spin(progress).rate).abs() < 1e-5
  expect ((after.rate - before.rate) / elapsed - ends.spin(progress).acceleration).abs() < 1e-5
}

test "a move between two poses of a pattern follows the pattern" (pattern: Pattern, phase: Phase) {
  counts = pattern.counts_for(2 * phases_per_repeat)
  angles = pattern.sweep(2 * phases_per_repeat)
  move = Move { from: pattern.pose(0), to: pattern.pose(0), sweep: angles, start: 0.0, counts }
  for side in Side.all {
    swing = move.swing(side, F64(phase) / F64(2 * phases_per_repeat))
    expected = pattern.pose(phase).limb(side).swing()
    expect is_same_angle(swing.arm.angle, expected.arm.angle)
    expect is_same_angle(swing.string.angle, expected.string.angle)
  }
}

test "a timeline begins at rest, and each move begins when the last one ends" {
  flower = Pattern { name: "flower", arm_turns: 1, string_turns: -3 }
  (pose, out, back) = (flower.pose(1000), flower.sweep(1000), flower.sweep(-1000))
  var timeline = Timeline.new()
  timeline.move_to(pose, out, 1.5)
  timeline.move_to(Pose {}, back, 2.0)
  expect timeline.moves == [
    Move { from: Pose {}, to: pose, sweep: out, start: 0.0, counts: 1.5 },
    Move { from: pose, to: Pose {}, sweep: back, start: 1.5, counts: 2.0 },
  ]
  expect timeline.counts() == 3.5
}
