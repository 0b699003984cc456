import math { tau }
import ./pattern { Direction, Timing }
import ./ranges { Positive }

const antispin = Pattern { name: "antispin", arm_turns: 1, string_turns: -3 }
const extension = Pattern { name: "extension", arm_turns: -1, string_turns: -1 }

fn between(
  from: Pattern,
  to: Pattern,
  ready: Phase = 0,
  limit: Smoothness = Smoothness {},
) -> Transition {
  choose(closest_matches(Performer {}, limit, from, to), limit, ready)
}

fn exactly(exit: Phase, entry: Phase) -> Transition {
  :flow(Match { exit, entry, gap: Gap { position_mm: 0, velocity_mm: 0 } })
}

test "a pattern flows into itself as soon as it's ready" {
  ready: Phase = each(0, 900_000, 3_000_000)
  expect between(antispin, antispin, ready) == exactly(ready, ready)
}

test "an antispin flower flows into an extension at the tip of its next petal" {
  expect between(antispin, extension) == exactly(0, 0)
  expect between(antispin, extension, 1) == exactly(900_000, 2_700_000)
  expect between(antispin, extension, 2_700_001) == exactly(0, 0)
}

test "a reversal stalls, and so does a change of timing" {
  expect between(extension, Pattern { ..extension, arm_turns: 1, string_turns: 1 }) is :stall(_)
  expect between(antispin, Pattern { ..antispin, timing: :split }) is :stall(_)
}

test "a gap exactly at the limit flows, and one just over it stalls" {
  limit = Smoothness { position: 10, velocity: 75 }
  expect Gap { position_mm: 100, velocity_mm: 750 }.is_within(limit)
  expect not Gap { position_mm: 101, velocity_mm: 0 }.is_within(limit)
  expect not Gap { position_mm: 0, velocity_mm: 751 }.is_within(limit)

  // At full reach, a turn in 4 counts is 282.7 cm/s, and a turn in 5 is 56.5 cm/s slower.
  slower = Pattern { ..extension, counts: 5 }
  expect between(extension, slower, limit: Smoothness { position: 1, velocity: 57 }) is :flow(_)
  expect between(extension, slower, limit: Smoothness { position: 1, velocity: 56 })
    == :stall(Gap { position_mm: 0, velocity_mm: 565 })
}

type Few = Int where 1 <= it <= 3

data Small {
  arm: Few,
  string: Few,
  is_antispin: Bool,
  counts: Few,
  timing: Timing,
  direction: Direction,
}

fn Small.pattern(self) -> Pattern {
  Pattern {
    name: "small",
    arm_turns: @arm,
    string_turns: if @is_antispin { -@string } else { @string },
    counts: @counts + 3,
    timing: @timing,
    direction: @direction,
  }
}

// A plain model of the default performer, which shares no geometry with the code. Returns the
// places of the left hand, the left light, the right hand and the right light.
fn model_places(pattern: Pattern, phase: Phase, later_seconds: F64) -> List<Point> {
  cycles = F64(phase) / 3.6e6 / F64(pattern.arm_turns.gcd(pattern.string_turns))
    + later_seconds * 1.5 / F64(pattern.counts)
  lag = match pattern.timing {
    :together => 0.0
    :quarter => 0.25
    :split => 0.5
  }

  mirror = if pattern.direction == :same { 1.0 } else { -1.0 }

  var places = List<Point>()
  for (sign, behind) in [(mirror, lag), (1.0, 0.0)] {
    arm = sign * tau * (F64(pattern.arm_turns) * cycles - behind)
    string = sign * tau * (F64(pattern.string_turns) * cycles - behind)
    hand = Point { x: -60.0 * arm.sin(), y: 60.0 * arm.cos() }
    places.push(hand)
    places.push(hand + Point { x: -60.0 * string.sin(), y: 60.0 * string.cos() })
  }

  places
}

fn model_velocity(pattern: Pattern, phase: Phase, index: Int) -> Point {
  (model_places(pattern, phase, 1e-6)[index] - model_places(pattern, phase, -1e-6)[index]) / 2e-6
}

test "each gap is the one that a plain model measures" (first: Small, second: Small, pick: u16) {
  (from, to) = (first.pattern(), second.pattern())
  matches = closest_matches(Performer {}, Smoothness {}, from, to)
  found = matches[Int(pick) % matches.size]

  var position = 0.0, velocity = 0.0
  for index in 0..4 {
    apart = model_places(from, found.exit, 0.0)[index] - model_places(to, found.entry, 0.0)[index]
    position = max(position, apart.length())
  }

  for index in [1, 3] {
    apart = model_velocity(from, found.exit, index) - model_velocity(to, found.entry, index)
    velocity = max(velocity, apart.length())
  }

  expect (F64(found.gap.position_mm) - position * 10.0).abs() <= 0.501
  expect (F64(found.gap.velocity_mm) - velocity * 10.0).abs() <= 0.501
}

// The nearest samples are a degree away at most, which for these patterns makes up to 4.2 cm and
// 30 cm/s of difference.
test "any two moments that are clearly within the limit lead to a flow" (
  first: Small,
  second: Small,
  exit: Phase,
  entry: Phase,
) {
  gap = gap_at(Performer {}, first.pattern(), exit, second.pattern(), entry)
  position = Positive(Int(gap.position_mm) / 10 + 6)
  velocity = Positive.of(Int(gap.velocity_mm) / 10 + 32) else return  // No limit is that loose.
  expect between(first.pattern(), second.pattern(), limit: Smoothness { position, velocity })
    is :flow(_)
}
