// Left and right are treated alike, and so are the two ways round.
import ./body { Side, Spin }
import ./motion { Move }
import ./pattern { Pattern, Timing }
import ./performance { Performance, perform }
import ./routine { Routine }
import ./samples { SmallRoutine, Spare, moments_in, with_length }

fn expect_mirrored(a: Spin, b: Spin) {
  expect (a.angle + b.angle).is_near((a.angle + b.angle).round(), 1e-9)
  expect a.rate.is_near(-b.rate, 1e-9)
}

// From rest to rest, one side of a performance mirrors one side of another.
fn check_sides(played: Performance, side: Side, other: Performance, other_side: Side) {
  expect played.timeline.moves.size == other.timeline.moves.size
  for index, move in played.timeline.moves {
    twin = other.timeline.moves[index]
    expect move.start == twin.start and move.counts == twin.counts
    for progress in moments_in(0.0, 1.0) {
      (a, b) = (move.swing(side, progress), twin.swing(other_side, progress))
      expect_mirrored(a.arm, b.arm)
      expect_mirrored(a.string, b.string)
    }
  }

  for index, section in played.sections {
    expect section.slack(side) == other.sections[index].slack(other_side)
  }
}

fn mirrored_hands(listed: Routine) -> Routine {
  patterns =
    listed.patterns.map(each => Pattern { ..each, timing: :together, direction: :opposite })
  Routine { ..listed, patterns }
}

fn check_hands_mirror(listed: Routine) {
  played = perform(listed)
  check_sides(played, :left, played, :right)
}

fn check_mirror_image(listed: Routine) {
  patterns = listed.patterns.map(each => Pattern {
    ..each,
    arm_turns: -each.arm_turns,
    string_turns: -each.string_turns,
  })

  (played, image) = (perform(listed), perform(Routine { ..listed, patterns }))
  for side in Side.all { check_sides(played, side, image, side) }
  for index, section in played.sections {
    if section.part is :play(_) { continue }
    expect section.part == image.sections[index].part
  }
}

// The turns that a joint makes in some moves, and those that it would at the average of its rates.
fn turns_in(moves: [Move], spin: fn(Move, F64) -> Spin) -> (F64, F64) {
  (
    moves.sum(move => spin(move, 1.0).angle - spin(move, 0.0).angle),
    moves.sum(move => (spin(move, 0.0).rate + spin(move, 1.0).rate) / 2.0 * move.counts),
  )
}

// A stall's arms may stop anywhere, so they have one way round for all of it.
fn check_ways_round(played: Performance) {
  for section in played.sections {
    if section.part is :play(_) | :flow(_) { continue }
    moves = played.moves_of(section)
    for side in Side.all {
      var ways: List<(F64, F64)> = [turns_in(moves, (move, at) => move.swing(side, at).arm)]
      for one in moves.chunks(1) {
        ways.push(turns_in(one, (move, at) => move.swing(side, at).string))
      }

      for (made, coasted) in ways {
        expect (made - coasted).abs() < 0.5002
        if (made - coasted).abs() < 0.4999 { continue }
        other = made + (coasted - made).sign()
        longer_by = made.abs() - other.abs()
        expect if section.part is :stall(_) { longer_by > -0.001 } else { longer_by < 0.001 }
      }
    }
  }
}

// With a length, she winds down from partway through a figure.
fn with_spare_counts(listed: Routine, spare: Spare) -> Routine {
  if spare == 0 { return listed }
  counts = perform(listed).timeline.counts().ceil().to_int() else panic("a count is finite")
  with_length(listed, counts + spare)
}

test "if every pattern is together and opposite, her left side mirrors her right" (
  small: SmallRoutine,
  spare: Spare,
) {
  check_hands_mirror(with_spare_counts(mirrored_hands(small.in_any_style()), spare))
}

test "any routine's mirror image has the same counts, gaps and warnings" (
  small: SmallRoutine,
  spare: Spare,
) {
  check_mirror_image(with_spare_counts(small.in_any_style(), spare))
}

test "of two equally good ways round, a wind takes the shorter and a stall the longer" (
  small: SmallRoutine,
  spare: Spare,
) {
  check_ways_round(perform(with_spare_counts(small.routine(), spare)))
}

// Round numbers are where the ties are. A length ends a flower of 14 counts between two phases, and
// one whose arm and string make a turn each has no tension at all when they're level.
fn everyday_flower() -> Routine {
  flower = Pattern {
    name: "A",
    arm_turns: 1,
    string_turns: each(-1, -2, 5),
    counts: each(2, 4, 14),
    timing: each(Timing.all),
  }

  with_spare_counts(Routine { patterns: [flower] }, each(0, 1, 3, 6))
}

test "her left side mirrors her right in an everyday flower, wherever a length ends it" {
  check_hands_mirror(mirrored_hands(everyday_flower()))
}

test "an everyday flower's mirror image has the same counts and warnings" {
  check_mirror_image(everyday_flower())
}

test "an everyday flower winds up and down the shorter of two equally good ways" {
  check_ways_round(perform(everyday_flower()))
}

// Under the tight limits these stall, and under the loose ones a joint can be just half a turn off.
fn everyday_change() -> Routine {
  limits = each("position limit = 1\nvelocity limit = 1", "string = 15\nposition limit = 100")
  routine.parse("""
    {limits}
    A: arm {each("0", "1 cw")}, string 2 ccw, 3 counts, {each("together", "split")}
    B: arm {each("0", "1 cw", "1 ccw")}, string 2 cw, {each(1, 3)} counts
    """)
}

test "her left side mirrors her right through an everyday stall, or an offset of half a turn" {
  check_hands_mirror(mirrored_hands(everyday_change()))
}

test "an everyday change's mirror image has the same counts, gaps and warnings" {
  check_mirror_image(everyday_change())
}

test "an everyday stall takes the longer of two equally good ways, and its winds the shorter" {
  check_ways_round(perform(everyday_change()))
}

// The turns that an arm makes in each move of a section.
fn arm_turns(played: Performance, section: Size, side: Side) -> List<F64> {
  played.moves_of(played.sections[section])
    .map(move => (move.swing(side, 1.0).arm.angle - move.swing(side, 0.0).arm.angle).round_to(3))
}

test "both arms back down a quarter turn in a wind-down" {
  played = samples.perform(samples.mirrored_wind_down)
  expect arm_turns(played, 2, :left) == [0.25] and arm_turns(played, 2, :right) == [-0.25]
}

test "both arms go the longer way in a stall, and are held straight up" {
  played = samples.perform(samples.mirrored_stall)
  expect arm_turns(played, 2, :left) == [-0.5, 0.0, -0.5]
  expect arm_turns(played, 2, :right) == [0.5, 0.0, 0.5]
}
