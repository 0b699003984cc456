import ./body { Performer, Side }
import ./model

fn flower(arm_turns: Turns, string_turns: Turns, counts: Positive = 4) -> Pattern {
  Pattern { name: "flower", arm_turns, string_turns, counts }
}

test "repeat lengths are exact fractions of a count" {
  expect flower(1, -3).repeat_length().text() == "4"
  expect flower(2, -6).repeat_length().text() == "2"
  expect flower(3, 9).repeat_length().text() == "4/3"
  expect flower(0, -6).repeat_length().text() == "2/3"
  expect flower(1000, -1000, 1).repeat_length().text() == "1/1000"
}

test "a repeat ends at the first moment when arm and string have both made whole turns" {
  for arm in -6..=6 {
    for string in -6..=6 {
      if arm == 0 and string == 0 { continue }
      for counts in 1..=6 {
        // Every whole turn of these patterns ends on a sixtieth of a count.
        var ticks = 1
        while arm * ticks % (60 * counts) != 0 or string * ticks % (60 * counts) != 0 { ticks += 1 }

        length = flower(arm, string, counts).repeat_length()
        expect length.numerator * 60 == ticks * length.denominator
      }
    }
  }
}

test "well-known flowers have their usual petals" {
  expect flower(1, -3).figure().text() == "4-petal antispin"
  expect flower(-1, 2).figure().text() == "3-petal antispin"
  expect flower(2, -6).figure().text() == "4-petal antispin"
  expect flower(2, -3).figure().text() == "5-petal antispin"
  expect flower(-1, -5).figure().text() == "4-petal inspin"
  expect flower(each(0, 2), 2).figure() == :circle
  expect flower(2, 0).figure() == :circle
}

// The left arm, the left string, the right arm and the right string, in degrees.
fn degrees(pose: Pose) -> List<Int> {
  [pose.left.arm, pose.left.string, pose.right.arm, pose.right.string].map(
    joint => joint.angle / 10_000
  )
}

test "the left hand trails or mirrors the right" {
  base = flower(2, -6)
  phase = phases_per_repeat / 12
  expect degrees(base.pose(phase)) == [30, 270, 30, 270]
  expect degrees(Pattern { ..base, timing: :split }.pose(phase)) == [210, 90, 30, 270]
  expect degrees(Pattern { ..base, timing: :quarter }.pose(phase)) == [300, 180, 30, 270]
  expect degrees(Pattern { ..base, direction: :opposite }.pose(phase)) == [330, 90, 30, 270]
  expect degrees(Pattern { ..base, timing: :quarter, direction: :opposite }.pose(phase))
    == [60, 180, 30, 270]
  expect degrees(Pattern { ..flower(0, -3), timing: :quarter }.pose(phase)) == [0, 60, 0, 330]
}

test "a flower has as many petals as the times that its light is farthest out" {
  arm = each(1, 2, 3, 4)
  string = each(-6, -3, -1, 5, 6)
  pattern = flower(arm, string)
  performer = Performer {}
  reach = List.filled_by(3600, i => performer.light(pattern.pose(i * 1000).right.swing()).length())

  var tips = 0
  for i in 0..3600 {
    if reach[i] > reach[(i + 1) % 3600] and reach[i] > reach[(i + 3599) % 3600] { tips += 1 }
  }

  expect pattern.figure() == if string < 0 { Figure.antispin(tips) } else { Figure.inspin(tips) }
}

test "any pattern puts both hands and lights where a plain model does" (
  performer: Performer,
  pattern: Pattern,
  phase: Phase,
) {
  counts = model.counts_at(pattern, phase)
  expect pattern.counts_for(phase).is_near(counts, 1e-9)
  for side in Side.all {
    swing = pattern.pose(phase).limb(side).swing()
    expected = model.places(performer, pattern, side, counts)
    expect (performer.hand(swing) - expected.hand).length() < 1e-6
    expect (performer.light(swing) - expected.light).length() < 1e-6
  }
}
