// Routines and helpers that other modules' tests share.
import ./body { Performer }
import ./motion { Move }
import ./pattern { Direction, Pattern, Timing }
import ./performance { Performance, Section }
import ./ranges { Allowance, Positive }
import ./routine { Length, Routine, Smoothness }
import ./stage
import ./viewer { Scene }

// One flow, and then one stall.
pub const three_patterns = """
  title = Three patterns
  tempo = 120
  Antispin: arm 1 cw, string 3 ccw, 2 repeats
  Extension: arm 1 ccw, string 1 ccw
  Triquetra: arm 2 cw, string 4 ccw, 5 counts, split, opposite
  """

// Here nothing hides behind a symmetry. The hands differ, the arms and strings differ, patterns are
// left and joined at different phases, and each string goes slack at its own times.
pub const varied = """
  tempo = 120
  arm = 60
  string = 57
  Six petals: arm 1 cw, string 5 ccw, split, 6 counts
  Inspin bloom: arm 1 ccw, string 5 ccw, split
  Pentagram: arm 2 cw, string 3 ccw, split, 5 counts
  Butterfly: arm 0, string 1 ccw, quarter, opposite, 1 count, 2 repeats
  Slow clover: arm 1 cw, string 4 cw, quarter, 12 counts
  """

// Four eased flows, a plain one and a stall. Slow circle closes its gap after it has settled, Bloom
// before, and Sevens settles between two phases.
pub const eased = """
  tempo = 120
  string = 57
  ease = 75
  Circle: arm 1 cw, string 1 cw, 3 counts, split
  Slow circle: arm 1 cw, string 1 cw, 6 counts, split
  Sevens: arm 1 ccw, string 5 cw, 7 counts, split
  Six petals: arm 1 ccw, string 5 cw, 8 counts, split
  Bloom: arm 1 cw, string 5 cw, split
  Spin: arm 0, string 1 cw, 1 count, split
  Slow spin: arm 0, string 1 cw, 2 counts, split
  """

// Each arm has two equally good ways to wind down.
pub const mirrored_wind_down = "length = 13\nA: arm 1 cw, string 2 ccw, opposite"

// Each arm has two equally good ways through the stall.
pub const mirrored_stall = """
  A: arm 1 cw, string 3 ccw, 3 counts, opposite
  B: arm 1 cw, string 5 cw, 3 counts, opposite
  """

// The strings turn back in a flow.
pub const reversing_flow = """
  string = 15
  A: arm 1 cw, string 3 ccw, 2 counts
  B: arm 0, string 3 cw, 2 counts
  """

// The title and the first name are too wide for the picture.
pub const capitals = """
  title = MIDSUMMER NIGHT SHOWCASE AT THE OLD MARKET HALL, ACT TWO
  MOONWALK WINDMILL ONE: arm 1 cw, string 3 ccw
  B: arm 1 cw, string 3 ccw
  """

pub const out_of_order = """
  title = Act 2: fire = light\r
  \r
  Four petals: 2 repeats, opposite, string 3 ccw, arm 1 cw\r
  Big circles: opposite, arm 1 ccw, string 1 ccw\r
  arm = 55\r
  string = 52\r
  tempo = 130\r

  """

pub fn perform(text: Str) -> Performance { performance.perform(routine.parse(text)) }

pub fn watch(played: Performance) -> Scene { viewer.open(stage.draw(played).markup.xml()) }

// As if the length were set on line 7.
pub fn with_length(listed: Routine, counts: Int) -> Routine {
  Routine { ..listed, length: Length { counts, line_number: 7 } }
}

// Counts that a length has to spare.
pub type Spare = Int where 0 <= it <= 12

pub fn seconds_at(played: Performance, count: F64) -> F64 {
  count / F64(played.routine.performer.tempo) * 60.0
}

// A pattern's moves from when she has closed any gap.
pub fn on_figure(played: Performance, section: Section) -> [Move] {
  :play(passage) = section.part else panic("only a pattern has a figure")
  closing_moves = if 0 < passage.settling_phases() < passage.closing_phases {
    2
  } else {
    min(passage.closing_phases, 1)
  }

  played.moves_of(section)[closing_moves..]
}

// Just after one count, just before another, and in between.
pub fn moments_in(start: F64, end: F64) -> List<F64> {
  [0.0013, 0.2917, 0.5431, 0.9987].map(share => start + share * (end - start))
}

// The tightest limit, in cm or cm/s, that leaves a hundredth of itself and a millimeter to spare.
pub fn limit_above(millimeters: u32) -> Positive? {
  Positive.of(((Int(millimeters) + 1) * 10).ceil_div(99))
}

pub type HumanTempo = Int where 40 <= it <= 200
pub type HumanLength = Int where 20 <= it <= 100

type FewTurns = Int where -4 <= it <= 4
type FewCounts = Int where 1 <= it <= 8
type FewRepeats = Int where 1 <= it <= 2

// With no `hands`, a step keeps those of the one before it, so that flows are common.
pub data Step {
  arm_turns: FewTurns,
  string_turns: FewTurns,
  counts: FewCounts,
  repeats: FewRepeats,
  hands: (Timing, Direction)?,
  ease: Allowance?,
} where arm_turns != 0 or string_turns != 0

// A routine that's small enough to generate and perform many times.
pub data SmallRoutine {
  performer: Performer,
  smoothness: Smoothness,
  ease: Allowance,
  steps: [Step; 3],
}

pub fn SmallRoutine.routine(self) -> Routine {
  var patterns = List<Pattern>(), hands = (Timing.together, Direction.same)
  for index, step in @steps {
    hands = step.hands else hands
    patterns.push(Pattern {
      name: "Step {index}",
      arm_turns: step.arm_turns,
      string_turns: step.string_turns,
      counts: step.counts,
      timing: hands.0,
      direction: hands.1,
      repeats: step.repeats,
      ease: step.ease,
    })
  }

  Routine { performer: @performer, smoothness: @smoothness, ease: @ease, patterns }
}

// Few small routines need an ease. With one timing, a loose position limit and a tight velocity
// limit, most changes do.
pub fn SmallRoutine.easing(self) -> SmallRoutine {
  var steps = @steps
  for edit step in steps { step = Step { ..step, hands: none, ease: none } }

  SmallRoutine {
    performer: Performer { tempo: 120 },
    smoothness: Smoothness { position: 10 + @smoothness.position % 200, velocity: 30 },
    ease: 75,
    steps,
  }
}

pub fn SmallRoutine.or_easing(self) -> SmallRoutine { each(self, @easing()) }

// With a short string and no limit on position, she flows with joints up to half a turn off.
fn SmallRoutine.loose(self) -> SmallRoutine {
  SmallRoutine {
    ..@easing(),
    performer: Performer { string: 1 + @performer.string % 60, tempo: 120 },
    smoothness: Smoothness { position: 1000, velocity: 1 + @smoothness.velocity % 300 },
  }
}

// With four times the counts at four times the tempo, most gaps take over a count to close.
pub fn SmallRoutine.slowly_counted(self) -> Routine {
  var listed = @routine()
  listed.performer.tempo *= 4
  for edit pattern in listed.patterns { pattern.counts *= 4 }
  listed
}

pub fn SmallRoutine.in_any_style(self) -> Routine {
  each(@routine(), @easing().routine(), @loose().routine(), @loose().slowly_counted())
}
