// A plain model of where a pattern puts each hand and light, written from README.md. It shares no
// geometry with the code. Places are in centimeters from the shoulder, and y points down.
import math { tau }
import ./body { Performer, Point, Side }
import ./pattern { Pattern, Phase }

pub data Places { hand: Point, light: Point }

// The counts from the start of a repeat to this phase of it.
pub fn counts_at(pattern: Pattern, phase: Phase) -> F64 {
  F64(phase) / 3.6e6 * F64(pattern.counts) / F64(pattern.arm_turns.gcd(pattern.string_turns))
}

pub fn places(performer: Performer, pattern: Pattern, side: Side, counts: F64) -> Places {
  hand = pointing(pattern, side, pattern.arm_turns, counts) * F64(performer.arm)
  string = pointing(pattern, side, pattern.string_turns, counts) * F64(performer.string)
  Places { hand, light: hand + string }
}

// A light's velocity, in centimeters a second.
pub fn velocity(performer: Performer, pattern: Pattern, side: Side, counts: F64) -> Point {
  moved = places(performer, pattern, side, counts + 1e-6).light
    - places(performer, pattern, side, counts - 1e-6).light
  moved / (2e-6 * 60.0 / F64(performer.tempo))
}

// Whether the string would have to push the light, to keep it on its path against gravity.
pub fn is_slack(performer: Performer, pattern: Pattern, side: Side, counts: F64) -> Bool {
  now = places(performer, pattern, side, counts)
  bend = places(performer, pattern, side, counts - 1e-4).light
    + places(performer, pattern, side, counts + 1e-4).light
    - now.light * 2.0
  acceleration = bend / (1e-4 * 60.0 / F64(performer.tempo)).powi(2)
  (acceleration - Point { x: 0.0, y: 981.0 }).dot(now.hand - now.light) < 0.0
}

fn pointing(pattern: Pattern, side: Side, turns: Int, counts: F64) -> Point {
  if turns == 0 { return Point { x: 0.0, y: 1.0 } }

  var clockwise = F64(turns) * counts / F64(pattern.counts)
  if side == :left {
    behind = match pattern.timing {
      :together => 0.0
      :quarter => 0.25
      :split => 0.5
    }

    // Behind goes by the way that the arm turns, or by the string if the arm is still.
    is_clockwise = pattern.arm_turns > 0 or (pattern.arm_turns == 0 and pattern.string_turns > 0)
    clockwise += if is_clockwise { -behind } else { behind }
    if pattern.direction == :opposite { clockwise = -clockwise }
  }

  Point { x: -(tau * clockwise).sin(), y: (tau * clockwise).cos() }
}

// A pattern that lasts for `counts`, and is joined and left at these shares of its written speed.
pub data Pace { counts: F64, joining: F64, leaving: F64 }

pub fn Pace.speed(self, elapsed: F64) -> F64 {
  1.0
    + (@joining - 1.0) * max(1.0 - elapsed, 0.0)
    + (@leaving - 1.0) * max(elapsed - (@counts - 1.0), 0.0)
}

// The area under that line.
pub fn Pace.written(self, elapsed: F64) -> F64 {
  elapsed
    + (@joining - 1.0) * (1.0 - max(1.0 - elapsed, 0.0).powi(2)) / 2.0
    + (@leaving - 1.0) * max(elapsed - (@counts - 1.0), 0.0).powi(2) / 2.0
}
