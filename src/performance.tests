import ./body { Side }
import ./model
import ./samples { Small, moments_in }

test "sections follow one another, and a stall ends on a whole count" {
  played = samples.perform(samples.three_patterns + "\nLast: arm 1 cw, string 1 cw")
  expect played.sections.map(section => (section.start, section.end)) == [
    (0.0, 2.0),
    (2.0, 10.0),
    (10.0, 10.0),
    (10.0, 14.0),
    (14.0, 18.0),
    (18.0, 20.5),
    (20.5, 25.0),
    (25.0, 29.0),
    (29.0, 31.0),
  ]
}

test "a light never jumps, even from the end back to the start" (small: Small) {
  moves = perform(small.routine()).timeline.moves
  for index, move in moves {
    next = moves[(index + 1) % moves.size]
    for side in Side.all {
      (before, after) = (move.swing(side, 1.0), next.swing(side, 0.0))
      performer = small.performer
      expect (performer.hand(before) - performer.hand(after)).length() < 1e-6
      expect (performer.light(before) - performer.light(after)).length() < 1e-6
      expect (performer.light_velocity(before) - performer.light_velocity(after)).length() < 1e-6
    }
  }
}

// A jump could hide in a very fast move. At worst, under a loose limit, a joint has half a turn to
// make up, and a cubic's peak is 1.5 times its average.
test "no joint is whipped around to close a gap" (small: Small, side: Side) {
  for move in perform(small.routine()).timeline.moves {
    top_rate = max(move.from.fastest_rate(), move.to.fastest_rate())
    allowed = top_rate + max(2.25 * top_rate, 0.5) + 1e-9
    for step in 0..=20 {
      swing = move.swing(side, F64(step) / 20.0)
      expect swing.arm.rate.abs() <= allowed and swing.string.rate.abs() <= allowed
    }
  }
}

test "each pattern is played in order, for its repeats and less than one more" (small: Small) {
  listed = small.routine()
  played = perform(listed)
  expect played.sections.size == 2 * listed.patterns.size + 1
  for index, pattern in listed.patterns {
    section = played.sections[2 * index + 1]
    expect section.part is :play(passage) and passage.pattern == pattern

    repeats = (section.end - section.start) / pattern.repeat_length().to_float()
    expect F64(pattern.repeats) - 1e-9 <= repeats < F64(pattern.repeats + 1)

    // Past any blend, every joint turns steadily at the pattern's own rate.
    steady = played.moves_of(section).last() else panic("a pattern has a move")
    middle = steady.swing(:right, 0.5)
    expect middle.arm.rate.is_near(F64(pattern.arm_turns) / F64(pattern.counts), 1e-9)
    expect middle.string.rate.is_near(F64(pattern.string_turns) / F64(pattern.counts), 1e-9)
  }
}

test "past any blend, both lights are where a plain model has them on that count" (small: Small) {
  played = perform(small.routine())
  for section in played.sections {
    :play(passage) = section.part else continue
    steady = played.moves_of(section).last() else panic("a pattern has a move")
    for progress in moments_in(0.0, 1.0) {
      counts =
        model.counts_at(passage.pattern, passage.entry) + steady.time_at(progress) - section.start
      for side in Side.all {
        expected = model.places(small.performer, passage.pattern, side, counts)
        expect (small.performer.light(steady.swing(side, progress)) - expected.light).length()
          < 1e-6
      }
    }
  }
}

test "a blend lasts for a third of a turn of the fastest joint in either pattern" (small: Small) {
  listed = small.routine()
  played = perform(listed)
  for index in [1, 2] {
    moves = played.moves_of(played.sections[2 * index + 1])
    if played.sections[2 * index].part is :stall(_) {
      expect moves.size == 1
      continue
    }

    var turns = 0.0
    for pattern in listed.patterns[index - 1..index + 1] {
      most = max(pattern.arm_turns.abs(), pattern.string_turns.abs())
      turns = max(turns, F64(most) / F64(pattern.counts) * moves[0].counts)
    }

    expect moves.size == 2 and turns.is_near(1.0 / 3.0, 1e-4)
  }
}

test "a stall brakes and launches in 1.5 counts each, and ends on a whole count" (small: Small) {
  played = perform(small.routine())
  for section in played.sections {
    if section.part is not :stall(_) { continue }
    [brake, _, launch] = played.moves_of(section) else panic("a stall has three moves")
    expect brake.counts == 1.5 and launch.counts == 1.5
    expect section.end.is_near(section.end.round(), 1e-9)
  }
}

test "between two patterns, the lights flow within the limit or come to a stop" (small: Small) {
  played = perform(small.routine())
  performer = small.performer
  for index in [2, 4] {
    section = played.sections[index]
    if section.part is :stall(_) {
      hold = played.moves_of(section)[1]
      expect hold.counts >= 0.5 - 1e-9
      for side in Side.all {
        expect performer.light_velocity(hold.swing(side, 0.5)).length() == 0.0
        expect hold.swing(side, 0.5).string.angle == 0.0
      }

      continue
    }

    expect section.part is :flow(_)
    :play(next) = played.sections[index + 1].part else panic("a pattern follows a transition")
    for side in Side.all {
      left_at = played.timeline.moves[section.first_move - 1].swing(side, 1.0)
      joined_at = next.pattern.pose(next.entry).limb(side).swing()
      expect (performer.light(left_at) - performer.light(joined_at)).length()
        <= F64(small.smoothness.position) + 0.051
      expect (performer.light_velocity(left_at) - performer.light_velocity(joined_at)).length()
        <= F64(small.smoothness.velocity) + 0.051
    }
  }
}

test "the fastest pattern and the slowest can follow each other" {
  fast = "Fast: arm 1000 cw, string 1000 ccw, 1 count\n"
  slow = "Slow: arm 1 cw, string 0, 1000 counts\n"
  played =
    samples.perform("tempo = 1\narm = 1\nstring = 1\nvelocity limit = 1000\n" + fast + slow + fast)
  expect played.sections[2].part is :flow(_) and played.sections[4].part is :flow(_)
}
