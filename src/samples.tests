// Routines for other modules' tests.
import ./body { Performer }
import ./pattern { Direction, Pattern, Timing }
import ./performance { Performance }
import ./routine { Routine, Smoothness }

// One flow, and then one stall.
pub const three_patterns = """
  title = Three patterns
  tempo = 120
  Antispin: arm 1 cw, string 3 ccw, 2 repeats
  Extension: arm 1 ccw, string 1 ccw
  Triquetra: arm 2 cw, string 4 ccw, 5 counts, split, opposite
  """

pub fn perform(text: Str) -> Performance { performance.perform(routine.parse(text)) }

type FewTurns = Int where -4 <= it <= 4
type FewCounts = Int where 1 <= it <= 8
type FewRepeats = Int where 1 <= it <= 2

// With no `hands`, a step keeps those of the one before it, so that flows are common.
pub data Step {
  arm_turns: FewTurns,
  string_turns: FewTurns,
  counts: FewCounts,
  repeats: FewRepeats,
  hands: (Timing, Direction)?,
} where arm_turns != 0 or string_turns != 0

// A routine that's small enough to generate and perform many times.
pub data Small { performer: Performer, smoothness: Smoothness, steps: [Step; 3] }

pub fn Small.routine(self) -> Routine {
  var patterns = List<Pattern>(), hands = (Timing.together, Direction.same)
  for index, step in @steps {
    hands = step.hands else hands
    patterns.push(Pattern {
      name: "Step {index}",
      arm_turns: step.arm_turns,
      string_turns: step.string_turns,
      counts: step.counts,
      timing: hands.0,
      direction: hands.1,
      repeats: step.repeats,
    })
  }

  Routine { performer: @performer, smoothness: @smoothness, patterns }
}
