import ./body { Side }
import ./model
import ./pacing { Tolerance, change_in, check_on_figure, pace_of, written_rate }
import ./samples { SmallRoutine }

test "sections follow one another, and a stall ends on a whole count" {
  played = samples.perform(samples.three_patterns + "\nLast: arm 1 cw, string 1 cw")
  expect played.sections.map(section => (section.start, section.end)) == [
    (0.0, 2.0),
    (2.0, 10.0),
    (10.0, 10.0),
    (10.0, 14.0),
    (14.0, 18.0),
    (18.0, 20.5),
    (20.5, 25.0),
    (25.0, 29.0),
    (29.0, 31.0),
  ]
}

test "a light never jumps, even from the end back to the start" (any_small: SmallRoutine) {
  small = any_small.or_easing()
  moves = perform(small.routine()).timeline.moves
  for index, move in moves {
    next = moves[(index + 1) % moves.size]
    for side in Side.all {
      (before, after) = (move.swing(side, 1.0), next.swing(side, 0.0))
      performer = small.performer
      expect (performer.hand(before) - performer.hand(after)).length() < 1e-6
      expect (performer.light(before) - performer.light(after)).length() < 1e-6
      expect (performer.light_velocity(before) - performer.light_velocity(after)).length() < 1e-6
    }
  }
}

// A jump could hide in a very fast move. At worst, under a loose limit, a joint has half a turn to
// make up, and a cubic's peak is 1.5 times its average. One that reverses has its new third of a
// turn to make as well, and peaks at just under 3.82 times the top rate.
test "no joint is whipped around to close a gap" (small: SmallRoutine, side: Side) {
  played = perform(small.in_any_style())
  for index, section in played.sections {
    moves = played.moves_of(section)
    closing_moves = if section.part is :play(_) {
      moves.size - samples.on_figure(played, section).size
    } else {
      0
    }

    for number, move in moves {
      var top_rate = max(move.from.fastest_rate(), move.to.fastest_rate())

      // After an ease, a gap is closed at the pace of the whole lead-in, and not of one move of it.
      if section.part is :play(passage) and passage.joining_speed != 100 {
        share = if number < closing_moves { max(pace_of(played, index).joining, 1.0) } else { 1.0 }
        top_rate =
          max(top_rate, max(moves[0].from.fastest_rate(), written_rate(passage.pattern) * share))
      }

      extra = if number < closing_moves { 2.82 } else { 2.25 }
      allowed = top_rate + max(extra * top_rate, 0.5) + 1e-9
      for step in 0..=20 {
        swing = move.swing(side, F64(step) / 20.0)
        expect swing.arm.rate.abs() <= allowed and swing.string.rate.abs() <= allowed
      }
    }
  }
}

test "each pattern is played in order, for its repeats and less than one more, or to make room" (
  small: SmallRoutine,
) {
  listed = small.or_easing().routine()
  played = perform(listed)
  expect played.sections.size == 2 * listed.patterns.size + 1
  for index, pattern in listed.patterns {
    section = played.sections[2 * index + 1]
    expect section.part is :play(passage) and passage.pattern == pattern

    pace = pace_of(played, 2 * index + 1)
    length = pattern.repeat_length().to_float()
    repeats = pace.written(pace.counts) / length
    expect F64(pattern.repeats) - 1e-9 <= repeats
    if pace.joining == 1.0 and pace.leaving == 1.0 {
      expect repeats < F64(pattern.repeats + 1)
      continue
    }

    // What's left between the lead-in and the ease is never negative, nor a whole added repeat.
    closed = closing_counts(played, section)
    spare = pace.counts
      - (if pace.joining == 1.0 { closed } else { max(closed, 1.0) })
      - (if pace.leaving == 1.0 { 0.0 } else { 1.0 })
    expect spare > -1e-5
    expect repeats < F64(pattern.repeats + 1) - 1e-9 or spare < length - 1e-9
  }
}

fn closing_counts(played: Performance, section: Section) -> F64 {
  moves = played.moves_of(section)
  moves[..moves.size - samples.on_figure(played, section).size].sum(move => move.counts)
}

// A ramp's end is rounded to a phase, so it's true to within one. The rest is exact.
fn check_figures(played: Performance) {
  performer = played.routine.performer
  for index, section in played.sections {
    :play(passage) = section.part else continue
    (pattern, pace) = (passage.pattern, pace_of(played, index))
    check_on_figure(played, index, move => {
      is_ramp = pace.speed(move.time_at(0.5) - section.start) != 1.0
      rounding = if is_ramp { model.counts_at(pattern, 1) * written_rate(pattern) } else { 0.0 }
      Tolerance {
        centimeters: 1e-6 + rounding * 6.3 * F64(performer.arm + performer.string),
        rate: 1e-9 + rounding,
      }
    })
  }
}

test "once any gap is closed, each light has the place and speed that a plain model gives" (
  small: SmallRoutine,
) {
  check_figures(perform(small.or_easing().routine()))
}

test "an eased routine follows the model, whichever of closing and settling ends first" {
  played = samples.perform(samples.eased)
  expect played.sections.filter(each => each.part is :flow(_)).map(change_in)
    == [-0.25, 0.15, 0.0, 0.1, -0.3]
  check_figures(played)
}

test "an ease never changes her speed by more than she allowed, or her petals' shape" (
  small: SmallRoutine,
) {
  listed = small.or_easing().routine()
  played = perform(listed)
  allowances = listed.patterns.map(each => F64(each.ease else listed.ease) / 100.0)
  for index, pattern in listed.patterns {
    section = played.sections[2 * index + 1]
    for move in samples.on_figure(played, section) {
      var allowed = 0.0
      if index > 0 and move.start < section.start + 0.999 { allowed = allowances[index - 1] }
      if index < 2 and move.start > section.end - 1.001 { allowed = allowances[index] }
      for step in 0..=10 {
        swing = move.swing(:right, F64(step) / 10.0)
        speed = max(swing.arm.rate.abs(), swing.string.rate.abs()) / written_rate(pattern)
        expect (speed - 1.0).abs() <= allowed + 1e-9
        expect (swing.arm.rate * F64(pattern.string_turns)).is_near(
          swing.string.rate * F64(pattern.arm_turns),
          1e-9,
        )
      }
    }
  }
}

test "an ease costs no time: a pattern ends when the written lengths before it say" (
  small: SmallRoutine,
) {
  played = perform(small.or_easing().routine())
  var due = 0.0
  for index, section in played.sections {
    if section.part is :play(passage) {
      due += F64(passage.phases()) * model.counts_at(passage.pattern, 1)
      if pace_of(played, index).leaving == 1.0 { expect section.end.is_near(due, 1e-9) }
    } else if section.part is not :flow(_) {
      due = section.end
    }
  }
}

test "closing a gap takes a third of a turn of the fastest joint in either pattern" (
  small: SmallRoutine,
) {
  listed = small.or_easing().routine()
  played = perform(listed)
  for index in [1, 2] {
    section = played.sections[2 * index + 1]
    pace = pace_of(played, 2 * index + 1)
    moves = played.moves_of(section)
    is_stall = played.sections[2 * index].part is :stall(_)
    if pace.joining == 1.0 and pace.leaving == 1.0 {
      expect moves.size == if is_stall { 1 } else { 2 }
    }

    if is_stall { continue }

    rate = max(
      written_rate(listed.patterns[index - 1]) * (2.0 - pace.joining),
      written_rate(listed.patterns[index]) * max(pace.joining, 1.0),
    )

    // If it would end just as she settles, it does.
    is_with_settling = pace.joining != 1.0 and (1.0 / 3.0 / rate).is_near(1.0, 0.01)
    turns = if is_with_settling { rate } else { 1.0 / 3.0 }
    expect (rate * closing_counts(played, section)).is_near(turns, 1e-4)
  }
}

// If it bent there, a string could seem to go slack.
test "a gap that's still closing when she settles goes on along the same curve" (
  small: SmallRoutine,
) {
  played = each(perform(small.easing().slowly_counted()), samples.perform(samples.eased))
  check_figures(played)
  for index, section in played.sections {
    :play(passage) = section.part else continue
    if not 0 < passage.settling_phases() < passage.closing_phases { continue }

    moves = played.moves_of(section)
    (before, after) = (moves[0].swing(:right, 1.0), moves[1].swing(:right, 0.0))
    ramp = (1.0 - pace_of(played, index).joining) / F64(passage.pattern.counts)
    expect (before.arm.acceleration - ramp * F64(passage.pattern.arm_turns)).is_near(
      after.arm.acceleration,
      0.01,
    )
    expect (before.string.acceleration - ramp * F64(passage.pattern.string_turns)).is_near(
      after.string.acceleration,
      0.01,
    )
  }
}

test "a stall brakes and launches in 1.5 counts each, and ends on a whole count" (
  small: SmallRoutine,
) {
  played = perform(small.routine())
  for section in played.sections {
    if section.part is not :stall(_) { continue }
    [brake, _, launch] = played.moves_of(section) else panic("a stall has three moves")
    expect brake.counts == 1.5 and launch.counts == 1.5
    expect section.end.is_near(section.end.round(), 1e-9)
  }
}

test "between two patterns, the lights flow within the limit or come to a stop" (
  any_small: SmallRoutine,
) {
  small = any_small.or_easing()
  played = perform(small.routine())
  performer = small.performer
  for index in [2, 4] {
    section = played.sections[index]
    if section.part is :stall(_) {
      hold = played.moves_of(section)[1]
      expect hold.counts >= 0.5 - 1e-9
      for side in Side.all {
        expect performer.light_velocity(hold.swing(side, 0.5)).length() == 0.0
        expect hold.swing(side, 0.5).string.angle == 0.0
      }

      continue
    }

    expect section.part is :flow(_)
    :play(next) = played.sections[index + 1].part else panic("a pattern follows a transition")
    for side in Side.all {
      left_at = played.timeline.moves[section.first_move - 1].swing(side, 1.0)
      joined_at =
        next.pattern.pose(next.entry).at(pace_of(played, index + 1).joining).limb(side).swing()
      expect (performer.light(left_at) - performer.light(joined_at)).length()
        <= F64(small.smoothness.position) + 0.051
      expect (performer.light_velocity(left_at) - performer.light_velocity(joined_at)).length()
        <= F64(small.smoothness.velocity) + 0.051
    }
  }
}

test "the fastest pattern and the slowest can follow each other" {
  fast = "Fast: arm 1000 cw, string 1000 ccw, 1 count\n"
  slow = "Slow: arm 1 cw, string 0, 1000 counts\n"
  played =
    samples.perform("tempo = 1\narm = 1\nstring = 1\nvelocity limit = 1000\n" + fast + slow + fast)
  expect played.sections[2].part is :flow(_) and played.sections[4].part is :flow(_)
}

// A stall that begins on a half count lasts for 4.5. Here that's after 2 + 1 + 7 + 4.5 + 3 counts.
test "a stall after an ease ends on the count that it would after a plain flow" {
  limit = each("ease = 75", "velocity limit = 1000")
  played = samples.perform("""
    tempo = 120
    {limit}
    A: arm 0, string 2 cw, 2 counts
    B: arm 0, string 2 cw, 7 counts, 2 repeats
    C: arm 0, string 2 cw, 3 counts, 3 repeats
    D: arm 0, string 1 cw, 1 count, 3 repeats
    Back: arm 0, string 1 ccw, 1 count, split
    """)
  stall = played.sections[8]
  expect stall.part is :stall(_)
    and stall.start.is_near(17.5, 1e-9)
    and stall.end.is_near(22.0, 1e-9)
}

// In floats, 2 + 3 + 14/5 + 7/10 is a hair under 8.5.
test "with no ease before it, a stall's end is rounded with no margin" {
  played = samples.perform("""
    velocity limit = 1000
    A: arm 0, string 1 cw, 1 count, 3 repeats
    B: arm 0, string 5 cw, 7 counts, 2 repeats
    C: arm 0, string 10 cw, 7 counts
    Back: arm 0, string 1 ccw, 1 count, split
    """)
  stall = played.sections[6]
  expect stall.part is :stall(_)
    and stall.start.is_near(8.5, 1e-9)
    and stall.end.is_near(12.0, 1e-9)
}
