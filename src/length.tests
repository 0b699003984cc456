// Where a length ends a routine, and what it leaves alone.
import ./model { Pace }
import ./pacing { Tolerance, check_on_figure, pace_of, written_rate }
import ./performance { Performance, Section, perform }
import ./picture
import ./ranges { Positive }
import ./routine { Length, Mistake, Routine }
import ./samples { SmallRoutine, Spare, with_length }
import ./sheet

fn too_short(needed: Int) -> Mistake {
  Mistake {
    line_number: 7,
    message: "the length is too short: these patterns need at least {needed} counts",
  }
}

fn refusal(listed: Routine, counts: Int) -> Mistake? {
  _ = perform(with_length(listed, counts)) catch e { return e }
  none
}

fn last_pattern(played: Performance) -> Section { played.sections[played.sections.size - 2] }

fn last_pace(played: Performance) -> Pace { pace_of(played, played.sections.size - 2) }

// The counts that she needs for everything but added repeats, going by a routine with no length.
fn needed_counts(free: Performance) -> F64 {
  pattern = free.routine.patterns[free.routine.patterns.size - 1]
  joining = last_pace(free).joining
  repeats = F64(pattern.repeats * pattern.counts) / F64(pattern.arm_turns.gcd(pattern.string_turns))
  playing = if joining == 1.0 { repeats } else { max(repeats - (joining - 1.0) / 2.0, 1.0) }
  last_pattern(free).start + playing + 2.0
}

fn roomy_length(free: Performance, spare: Spare) -> Int {
  (needed_counts(free).ceil().to_int() else panic("a count is finite")) + spare
}

// A move's end is rounded to a phase, and so is a ramp's.
fn check_ending(played: Performance, counts: Int) {
  (performer, section) = (played.routine.performer, last_pattern(played))
  expect section.end == F64(counts - 2) and played.timeline.counts() == F64(counts)

  :play(passage) = section.part else panic("she winds down from a pattern")
  pattern = passage.pattern
  pace = last_pace(played)
  phase = model.counts_at(pattern, 1)
  expect (F64(passage.phases()) * phase).is_near(pace.written(pace.counts), 1.001 * phase)
  expect passage.phases() >= pattern.repeats * 3_600_000

  rate = written_rate(pattern)
  tolerance = Tolerance {
    centimeters: 2.0 * phase * rate * 6.3 * F64(performer.arm + performer.string),
    rate: 1e-5 * rate,
  }

  check_on_figure(played, played.sections.size - 2, _ => tolerance)
}

test "she keeps to the last figure until two counts before the length, and ends on it exactly" (
  small: SmallRoutine,
  spare: Spare,
) {
  listed = small.or_easing().routine()
  counts = roomy_length(perform(listed), spare)
  check_ending(perform(with_length(listed, counts)), counts)
}

test "a length changes nothing before the last pattern, or how she begins it" (
  small: SmallRoutine,
  spare: Spare,
) {
  listed = small.or_easing().routine()
  free = perform(listed)
  played = perform(with_length(listed, roomy_length(free, spare)))
  expect played.sections.size == free.sections.size
  expect played.sections[..5] == free.sections[..5]
  expect sheet.entries(played)[..5] == sheet.entries(free)[..5]

  // Those moves include any that close a gap.
  section = last_pattern(free)
  kept = section.end_move - samples.on_figure(free, section).size
  expect played.timeline.moves[..kept] == free.timeline.moves[..kept]
}

test "a length is refused only if it's too short, and the mistake names the shortest" (
  small: SmallRoutine,
  counts: Positive,
) {
  listed = small.or_easing().routine()
  needed = needed_counts(perform(listed))
  mistake = refusal(listed, 1) else panic("nothing fits in one count")
  shortest = mistake.message.words().filter_map(word => word.to_int())[0]

  // No phase of a small routine is as long as 2.3 millionths of a count.
  expect F64(shortest - 1) < needed - 1e-9 and needed < F64(shortest) + 2.3e-6
  expect refusal(listed, shortest - 1) == too_short(shortest)
  expect refusal(listed, min(counts, shortest - 1)) == too_short(shortest)
  check_ending(perform(with_length(listed, shortest)), shortest)
}

test "a length that the patterns add up to gives the same picture as none" {
  listed = routine.parse("""
    tempo = 120
    ease = 50
    Big circles: arm 1 cw, string 1 cw, 2 counts, 2 repeats
    Four petals: arm 1 ccw, string 3 cw, 2 repeats
    """)
  expect picture.draw(perform(with_length(listed, 16))) == picture.draw(perform(listed))
  expect refusal(listed, 15) == too_short(16)
}

test "the slowest pattern ends on the very count, though its phases are long" {
  listed = routine.parse("tempo = 1\nSlow: arm 1 cw, string 0, 991 counts")
  counts = each(995..=1000)
  check_ending(perform(with_length(listed, counts)), counts)
  expect refusal(listed, 994) == too_short(995)
}

test "the mistake names the shortest length even if that's over 1,000" {
  listed = routine.parse("Endless: arm 1 cw, string 3 ccw, 1000 repeats")
  expect refusal(listed, 1000) == too_short(4004)
}

// She leaves the first at 80% and joins the last at 120%, on count 5.77. Settling
// covers 1.1 counts of the last, which repeats every 1/2.
test "a length has to leave time to settle, but not to finish the repeats that make room" {
  listed = routine.parse("""
    tempo = 120
    ease = 75
    velocity limit = 1
    Fast: arm 0, string 3 cw, 1 count, 11 repeats
    Last: arm 0, string 2 cw, 1 count
    """)
  free = perform(listed)
  expect sheet.entries(free)[3].notes[1] == "repeats every 1/2 count, played 3x"
  expect free.timeline.counts() > 9.0
  expect sheet.entries(perform(with_length(listed, 9)))[3].notes[1]
    == "repeats every 1/2 count, played 2.67x"
  check_ending(perform(with_length(listed, 9)), 9)
  expect refusal(listed, 8) == too_short(9)
}

// She joins at 170% on count 4, and settling isn't a whole number of phases.
test "she can wind down at the very moment that she settles" {
  listed = routine.parse("""
    tempo = 120
    ease = 75
    velocity limit = 1
    Fast: arm 0, string 20 cw, 3 counts, 11 repeats
    Last: arm 0, string 20 cw, 17 counts
    """)
  played = perform(with_length(listed, 7))
  expect last_pattern(played).start.is_near(4.0, 1e-9) and last_pace(played).joining == 1.7
  check_ending(played, 7)
  expect refusal(listed, 6) == too_short(7)
}

// Rounding that moment to a phase would jolt her arm hard enough to slacken a string.
test "a twenty-thousandth of a count between settling and winding down is as smooth as the rest" {
  listed = routine.parse("""
    tempo = 40
    arm = 30
    ease = 5
    velocity limit = 2
    First: arm 998 cw, string 0, 905 counts, 11 repeats
    Last: arm 1 cw, string 0, 1 count
    """)
  played = perform(with_length(listed, 15))
  expect last_pattern(played).start.is_near(11.99995, 1e-6)
  expect not last_pattern(played).has_slack()
  check_ending(played, 15)
}
