import ./body { Performer }
import ./gaps { Gap, gap_at }
import ./samples { HumanLength, HumanTempo, SmallRoutine, limit_above }

fn arranged(text: Str) -> List<Passage> { arrange(routine.parse(text)) }

test "a lone pattern plays just its repeats" {
  [only] = arranged("A: arm 1 cw, string 3 ccw, 3 repeats") else panic("one pattern is listed")
  expect only.phases() == 3 * phases_per_repeat
  expect only.transition is none
}

test "a pattern runs on to its smoothest exit, and a stall starts the next from the bottom" {
  passages = arranged("""
    velocity limit = 10
    Antispin: arm 1 cw, string 3 ccw
    Extension: arm 1 ccw, string 1 ccw
    Mirrored: arm 1 ccw, string 1 ccw, opposite
    """)

  // It could leave at each of its four tips, or up to two samples to either side of one.
  expect passages[0].smooth_exits.size == 20
  expect passages[0].smooth_exits.all(exit => (exit + 13_334) % 900_000 <= 26_668)
  expect passages[0].transition is some(:flow(_))
  expect passages[1].transition is some(:stall(_))
  expect passages[1].smooth_exits.is_empty()
  expect passages.map(passage => (passage.entry, passage.run_on_phases)) == [(0, 0), (0, 0), (0, 0)]
}

test "a pattern is joined where the flow from the last one lands" {
  passages = arranged("""
    Antispin: arm 1 cw, string 3 ccw
    Inspin: arm 1 ccw, string 5 ccw
    """)

  // These two only match between petals, at 450,000 and 3,150,000. Those are the nearest samples.
  expect passages.map(passage => (passage.entry, passage.run_on_phases))
    == [(0, 446_666), (3_148_000, 0)]
}

test "of equally smooth exits, a pattern that's joined partway takes the first after its repeats" {
  passages = arranged("""
    Antispin: arm 1 cw, string 3 ccw
    Inspin: arm 1 ccw, string 5 ccw
    Again: arm 1 ccw, string 5 ccw
    """)
  expect passages[1..].map(passage => (passage.entry, passage.run_on_phases))
    == [(3_148_000, 0), (3_148_000, 0)]
}

// Midway between two petals, these share every place and velocity exactly.
test "two patterns that match exactly flow, however tight the limit" {
  passages = arranged("""
    position limit = 1
    velocity limit = 5
    Antispin: arm 1 cw, string 3 ccw
    Inspin: arm 1 ccw, string 5 ccw
    """)
  some(:flow(found)) = passages[0].transition else panic("she stalls")
  expect found.gap == Gap { position_mm: 0, velocity_mm: 0 }
  expect (found.exit - 450_000).abs() <= 1 and (found.entry - 3_150_000).abs() <= 1
}

// At their closest, these are about a tenth inside the limit.
test "a flow that lasts for less than 2 degrees is found" {
  passages = arranged("""
    tempo = 120
    One: arm 1 cw, string 5 ccw, 3 counts
    Two: arm 2 cw, string 5 ccw, 3 counts
    """)
  expect passages[0].transition is some(:flow(_))
}

fn repeats_added(text: Str) -> List<Int> {
  arranged("tempo = 120\nease = 75\nvelocity limit = 1\n{text}")
    .map(each => Int(each.added_repeats))
}

fn spin(turns: Int, counts: Int, repeats: Int = 1) -> Text {
  "Spin: arm 0, string {turns} cw, {counts} counts, {repeats} repeats\n"
}

// She leaves a repeat of 3/10 at 75%, in 0.875 counts, and joins one of 1/2 at 125%, in 1.125.
test "a pattern that's too short for its ease gets the fewest repeats that make room" {
  expect repeats_added(spin(10, 3) + spin(2, 1)) == [2, 2]
  expect repeats_added(spin(10, 3, 2) + spin(2, 1, 2)) == [1, 1]
  expect repeats_added(spin(10, 3, 3) + spin(2, 1, 3)) == [0, 0]
}

// She joins a repeat of 7/4 at 75%, and leaves it at 75%. Neither ramp is a whole number of phases
// in the second case, where she joins at 70% and leaves at 80%.
test "an exact fit of settling and easing is enough" {
  expect repeats_added(spin(12, 35) + spin(4, 7) + spin(12, 35))[1] == 0
  expect repeats_added(spin(4, 13) + spin(4, 7) + spin(8, 21))[1] == 0
}

// A third of a repeat of 9/5 is 0.6 counts, and a ramp to 140% covers the other 1.2. A ramp to 145%
// is too long.
test "after a plain flow, she needs room to close the gap before she eases" {
  expect repeats_added(spin(5, 9) + spin(5, 9) + spin(35, 27))[1] == 0
  expect repeats_added(spin(5, 9) + spin(5, 9) + spin(145, 99))[1] == 1
  expect repeats_added(spin(5, 9) + spin(145, 99))[0] == 0
}

// In floats, a third of this repeat is a hair over 1,200,000 phases.
test "the time to close a gap is rounded with a margin only if she eases out" {
  sevens = "ease = 75\nvelocity limit = 1\n" + spin(1, 7) + spin(1, 7)
  expect arranged(sevens)[1].closing_phases == 1_200_001
  expect arranged(sevens + spin(3, 14))[1].closing_phases == 1_200_000
}

test "a pattern's ease is for the change out of it, and not the one into it" {
  passages = arranged("""
    A: arm 1 cw, string 1 cw, ease 20
    B: arm 1 cw, string 1 cw, 8 counts
    C: arm 1 cw, string 1 cw, ease 75
    """)
  expect passages.map(each => (Int(each.joining_speed), Int(each.leaving_speed())))
    == [(100, 80), (120, 100), (100, 100)]
  expect passages[1].transition is some(:stall(_))
}

// A small gap, found by trying ten times as many moments around the search's closest pair.
fn narrow_gap(performer: Performer, from: Pattern, to: Pattern) -> Gap {
  closest = tries.tried_matches(Search { performer, limit: Smoothness {}, from, to })
      .min_by(each => size_of(each.gap))
    else panic("some moments are tried")

  var gaps = List<Gap>()
  for exit_step in -10..=10 {
    for entry_step in -10..=10 {
      exit = closest.exit + exit_step * 2000 / from.most_turns_per_repeat()
      entry = closest.entry + entry_step * 2000 / to.most_turns_per_repeat()
      gaps.push(
        gap_at(
          performer,
          from,
          exit.floor_mod(phases_per_repeat),
          to,
          entry.floor_mod(phases_per_repeat),
        )
      )
    }
  }

  gaps.min_by(size_of) else panic("there are gaps")
}

fn size_of(gap: Gap) -> Int { max(Int(gap.position_mm) * 75, Int(gap.velocity_mm) * 10) }

// Two patterns come close if both joints differ by the same turns, so those are tried as well.
test "she never stalls if any two moments at all are within the limit, with a little to spare" (
  small: SmallRoutine,
  tempo: HumanTempo,
  length: HumanLength,
) {
  performer = each(small.performer, Performer { arm: length, string: length, tempo })
  [from, other, _] = small.routine().patterns else panic("a small routine has three patterns")
  var followers = [other].list()
  for more in [-2, -1, 1, 2] {
    (arm_turns, string_turns) = (from.arm_turns + more, from.string_turns + more)
    if arm_turns != 0 or string_turns != 0 {
      followers.push(Pattern { ..from, arm_turns, string_turns })
    }
  }

  for to in followers {
    gap = narrow_gap(performer, from, to)
    position = limit_above(gap.position_mm) else continue  // No limit is that loose.
    velocity = limit_above(gap.velocity_mm) else continue
    smoothness = Smoothness { position, velocity }
    expect arrange(Routine { performer, smoothness, patterns: [from, to] })[0].transition
      is some(:flow(_))
  }
}
