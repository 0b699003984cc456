// Routines for other modules' tests.
import ./body { Performer }
import ./pattern { Direction, Pattern, Timing }
import ./performance { Performance }
import ./ranges { Positive }
import ./routine { Routine, Smoothness }

// One flow, and then one stall.
pub const three_patterns = """
  title = Three patterns
  tempo = 120
  Antispin: arm 1 cw, string 3 ccw, 2 repeats
  Extension: arm 1 ccw, string 1 ccw
  Triquetra: arm 2 cw, string 4 ccw, 5 counts, split, opposite
  """

// Here nothing hides behind a symmetry. The hands differ, the arms and strings differ, patterns are
// left and joined at different phases, and each string goes slack at its own times.
pub const varied = """
  tempo = 120
  arm = 60
  string = 57
  Six petals: arm 1 cw, string 5 ccw, split, 6 counts
  Inspin bloom: arm 1 ccw, string 5 ccw, split
  Pentagram: arm 2 cw, string 3 ccw, split, 5 counts
  Butterfly: arm 0, string 1 ccw, quarter, opposite, 1 count, 2 repeats
  Slow clover: arm 1 cw, string 4 cw, quarter, 12 counts
  """

pub fn perform(text: Str) -> Performance { performance.perform(routine.parse(text)) }

pub fn seconds_at(played: Performance, count: F64) -> F64 {
  count / F64(played.routine.performer.tempo) * 60.0
}

// Just after one count, just before another, and in between.
pub fn moments_in(start: F64, end: F64) -> List<F64> {
  [0.0013, 0.2917, 0.5431, 0.9987].map(share => start + share * (end - start))
}

// The tightest limit, in cm or cm/s, that leaves a hundredth of itself and a millimeter to spare.
pub fn limit_above(millimeters: u32) -> Positive? {
  Positive.of(((Int(millimeters) + 1) * 10).ceil_div(99))
}

pub type HumanTempo = Int where 40 <= it <= 200
pub type HumanLength = Int where 20 <= it <= 100

type FewTurns = Int where -4 <= it <= 4
type FewCounts = Int where 1 <= it <= 8
type FewRepeats = Int where 1 <= it <= 2

// With no `hands`, a step keeps those of the one before it, so that flows are common.
pub data Step {
  arm_turns: FewTurns,
  string_turns: FewTurns,
  counts: FewCounts,
  repeats: FewRepeats,
  hands: (Timing, Direction)?,
} where arm_turns != 0 or string_turns != 0

// A routine that's small enough to generate and perform many times.
pub data Small { performer: Performer, smoothness: Smoothness, steps: [Step; 3] }

pub fn Small.routine(self) -> Routine {
  var patterns = List<Pattern>(), hands = (Timing.together, Direction.same)
  for index, step in @steps {
    hands = step.hands else hands
    patterns.push(Pattern {
      name: "Step {index}",
      arm_turns: step.arm_turns,
      string_turns: step.string_turns,
      counts: step.counts,
      timing: hands.0,
      direction: hands.1,
      repeats: step.repeats,
    })
  }

  Routine { performer: @performer, smoothness: @smoothness, patterns }
}
