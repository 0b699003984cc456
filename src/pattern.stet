// A flower pattern, and what follows exactly from its whole-number turns.
import ./body { Angle, Joint, Limb, Pose, full_turn }
import ./ranges { Allowance, Positive, Turns, max_number }
import ./sweep { LimbSweep, Sweep, lands }

// How far the left hand trails the right, in quarters of a turn.
pub table Timing | lag_quarters: Int {
  together       | 0
  quarter        | 1
  split          | 2
}

// Whether the left hand turns the same way as the right.
pub type Direction = same | opposite

// The right arm and the right string make these turns in `counts` counts. A string's turns are
// measured against the room, and not against the arm.
pub data Pattern {
  name: Text,
  arm_turns: Turns,
  string_turns: Turns,
  counts: Positive = 4,
  timing: Timing = :together,
  direction: Direction = :same,
  repeats: Positive = 1,
  ease: Allowance? = none,  // replaces the routine's, for the change out of this pattern
} where arm_turns != 0 or string_turns != 0

pub data Fraction { numerator: Positive, denominator: Positive }

pub fn Fraction.text(self) -> Text {
  if @denominator == 1 { "{@numerator}" } else { "{@numerator}/{@denominator}" }
}

pub fn Fraction.to_float(self) -> F64 { F64(@numerator) / F64(@denominator) }

// How many times the figure closes during the pattern's counts.
fn Pattern.closings(self) -> Positive { @arm_turns.gcd(@string_turns) }

pub fn Pattern.arm_turns_per_repeat(self) -> Turns { @arm_turns / @closings() }

pub fn Pattern.string_turns_per_repeat(self) -> Turns { @string_turns / @closings() }

// The counts until the figure first closes, in lowest terms.
pub fn Pattern.repeat_length(self) -> Fraction {
  // In that time, the arm and the string each make a whole number of turns.
  claim @arm_turns * result.numerator == @arm_turns_per_repeat() * @counts * result.denominator
  claim @string_turns * result.numerator
    == @string_turns_per_repeat() * @counts * result.denominator
  claim result.numerator.gcd(result.denominator) == 1

  common = @counts.gcd(@closings())
  proof leaves_lowest_terms(@counts, @closings())
  Fraction { numerator: @counts / common, denominator: @closings() / common }
}

proof fn leaves_lowest_terms(a: Positive, b: Positive) {
  claim (a / a.gcd(b)).gcd(b / a.gcd(b)) == 1

  spec common = a.gcd(b)
  spec rest = (a / common).gcd(b / common)

  // A factor that was left over would make a common divisor that's greater than the greatest.
  prove a % (common * rest) == 0 and b % (common * rest) == 0
}

// If the arm and the string have both made whole turns after `ticks / per_count` counts, then at
// least one repeat length has passed.
pub proof fn no_shorter_repeat(pattern: Pattern, ticks: Int, per_count: Int) {
  require ticks > 0, per_count > 0
  require pattern.arm_turns.abs() * ticks % (pattern.counts * per_count) == 0
  require pattern.string_turns.abs() * ticks % (pattern.counts * per_count) == 0

  claim ticks * pattern.repeat_length().denominator >= pattern.repeat_length().numerator * per_count

  spec arm = pattern.arm_turns.abs()
  spec string = pattern.string_turns.abs()
  spec closings = pattern.closings()
  spec length = pattern.repeat_length()
  euclid_keeps_multiples(arm, string, ticks, pattern.counts * per_count)
  closings_are_greatest(pattern, euclid(arm, string))
  prove euclid(arm, string) * ticks >= pattern.counts * per_count
  prove length.numerator * closings == length.denominator * pattern.counts
}

proof fn closings_are_greatest(pattern: Pattern, divisor: Int) {
  require divisor > 0
  require pattern.arm_turns.abs() % divisor == 0, pattern.string_turns.abs() % divisor == 0

  claim divisor <= pattern.closings()
}

// Euclid's algorithm, whose steps give the proof something to follow by induction.
spec fn euclid(a: Int, b: Int) -> Int {
  require a >= 0, b >= 0
  decreases b
  claim if a > 0 or b > 0 { result > 0 and a % result == 0 and b % result == 0 }

  if b == 0 { a } else { euclid(b, a % b) }
}

proof fn euclid_keeps_multiples(a: Int, b: Int, factor: Int, divisor: Int) {
  require a >= 0, b >= 0, factor > 0, divisor > 0
  require a * factor % divisor == 0, b * factor % divisor == 0
  decreases b

  claim euclid(a, b) * factor % divisor == 0

  if b > 0 {
    // The remainder is a difference of two multiples of the divisor, so it's one as well.
    prove a % b * factor == (a * factor / divisor - a / b * (b * factor / divisor)) * divisor
    euclid_keeps_multiples(b, a % b, factor, divisor)
  }
}

// A moment in a pattern's repeat. A repeat has as many phases as a turn has angles, so each joint
// is at an exact angle at every phase.
pub const phases_per_repeat = full_turn
pub type Phase = Int where 0 <= it < phases_per_repeat

// How many phases it takes to get from one phase to another, going forward.
pub fn phases_until(from: Phase, to: Phase) -> Phase {
  claim (from + result) % phases_per_repeat == to

  (to - from).floor_mod(phases_per_repeat)
}

// How long the pattern takes to advance by this many phases.
pub fn Pattern.counts_for(self, phases: Int) -> F64 {
  claim if phases >= 0 { result >= 0.0 }
  claim if phases == 0 { result == 0.0 }

  F64(phases) * @repeat_length().to_float() / F64(phases_per_repeat)
}

// The turns that the faster joint makes in one repeat.
pub fn Pattern.most_turns_per_repeat(self) -> Positive {
  claim result >= @arm_turns_per_repeat().abs() and result >= @string_turns_per_repeat().abs()

  max(@arm_turns_per_repeat().abs(), @string_turns_per_repeat().abs())
}

// At phase 0, the right arm and its string hang straight down.
pub fn Pattern.pose(self, phase: Phase) -> Pose {
  // Through one repeat, the right arm and string make exactly a repeat's turns, at a steady rate.
  claim result.right.arm.angle == (@arm_turns_per_repeat() * phase).floor_mod(full_turn)
  claim result.right.string.angle == (@string_turns_per_repeat() * phase).floor_mod(full_turn)

  Pose { left: @limb(phase, @left_sign(), @lag()), right: @limb(phase, 1, 0) }
}

fn Pattern.lag(self) -> Int {
  leading_turns = if @arm_turns != 0 { @arm_turns } else { @string_turns }
  leading_turns.sign() * @timing.lag_quarters * (full_turn / 4)
}

fn Pattern.left_sign(self) -> Int {
  match @direction {
    :same => 1
    :opposite => -1
  }
}

// How far each joint turns in this many phases.
pub fn Pattern.sweep(self, phases: Int) -> Sweep {
  claim result.right.arm == @arm_turns_per_repeat() * phases
  claim result.right.string == @string_turns_per_repeat() * phases
  claim result.left.arm
    == if @direction == :opposite { -result.right.arm } else { result.right.arm }
  claim result.left.string
    == if @direction == :opposite { -result.right.string } else { result.right.string }

  Sweep { left: @limb_sweep(phases, @left_sign()), right: @limb_sweep(phases, 1) }
}

fn Pattern.limb_sweep(self, phases: Int, mirror: Int) -> LimbSweep {
  LimbSweep {
    arm: mirror * @arm_turns / @closings() * phases,
    string: mirror * @string_turns / @closings() * phases,
  }
}

// A pattern's sweep takes her from any of its poses to the one that many phases later.
pub proof fn sweep_follows_figure(pattern: Pattern, from: Phase, phases: Int, to: Phase) {
  require to == (from + phases).floor_mod(phases_per_repeat)

  claim pattern.sweep(phases).connects(pattern.pose(from), pattern.pose(to))

  spec sign = pattern.left_sign()
  joint_follows(pattern, pattern.arm_turns, 0, from, phases, to)
  joint_follows(pattern, pattern.string_turns, 0, from, phases, to)
  joint_follows(pattern, sign * pattern.arm_turns, sign * pattern.lag(), from, phases, to)
  joint_follows(pattern, sign * pattern.string_turns, sign * pattern.lag(), from, phases, to)
}

proof fn joint_follows(
  pattern: Pattern,
  turns: Turns,
  lag: Int,
  from: Phase,
  phases: Int,
  to: Phase,
) {
  require to == (from + phases).floor_mod(phases_per_repeat)

  spec per_repeat = turns / pattern.closings()
  claim lands(pattern.joint(turns, from, lag), per_repeat * phases, pattern.joint(turns, to, lag))
}

// The poses that are played and drawn don't come round any sooner than a repeat, either.
pub proof fn no_pose_comes_twice(pattern: Pattern, first: Phase, second: Phase) {
  require first < second

  claim not identical(pattern.pose(first).right, pattern.pose(second).right)

  spec arm = pattern.arm_turns_per_repeat().abs()
  spec string = pattern.string_turns_per_repeat().abs()
  if identical(pattern.pose(first).right, pattern.pose(second).right) {
    // Both joints would have made whole turns in between, though their turns share no factor.
    prove arm * (second - first) % full_turn == 0
    prove string * (second - first) % full_turn == 0
    euclid_keeps_multiples(arm, string, second - first, full_turn)
    closings_are_greatest(pattern, euclid(arm, string) * pattern.closings())
  }
}

fn Pattern.limb(self, phase: Phase, mirror: Int, lag: Int) -> Limb {
  Limb {
    arm: @joint(mirror * @arm_turns, phase, mirror * lag),
    string: @joint(mirror * @string_turns, phase, mirror * lag),
  }
}

// A joint that doesn't turn hangs down, whatever the timing.
fn Pattern.joint(self, turns: Turns, phase: Phase, lag: Int) -> Joint {
  if turns == 0 { return Joint {} }
  angle: Angle = (turns / @closings() * phase - lag).floor_mod(full_turn)
  Joint { angle, rate: F64(turns) / F64(@counts) }
}

pub type Figure = circle | inspin(petals: Int) | antispin(petals: Int)

// A petal's tip comes each time that the string lines up with the arm.
pub fn Pattern.figure(self) -> Figure {
  arm = @arm_turns_per_repeat()
  string = @string_turns_per_repeat()
  if arm == 0 or string == 0 or arm == string { return :circle }

  petals = (arm - string).abs()
  if arm.sign() == string.sign() { :inspin(petals) } else { :antispin(petals) }
}

pub fn Figure.text(self) -> Text {
  match self {
    :circle => "circle"
    :inspin(petals) => "{petals}-petal inspin"
    :antispin(petals) => "{petals}-petal antispin"
  }
}
