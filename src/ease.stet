// Speeding up or slowing down, so that one pattern can flow into the next.
import ./ranges { Allowance, max_ease }

// A percentage of a pattern's written speed.
pub type Speed = Int where 100 - max_ease <= it <= 100 + max_ease

pub fn share(speed: Speed) -> F64 { F64(speed) / 100.0 }

// She leaves one pattern this many percent faster, and joins the next as many percent slower. The
// default keeps the written speeds.
pub data Ease { change: Change = 0 }

pub type Change = Int where -max_ease <= it <= max_ease

pub fn Ease.is_needed(self) -> Bool { @change != 0 }

pub fn Ease.leaving_speed(self) -> Speed { 100 + @change }

pub fn Ease.joining_speed(self) -> Speed { 100 - @change }

pub spec fn Ease.is_allowed(self, allowed: Allowance) -> Bool {
  @change % 5 == 0
    and (@leaving_speed() - 100).abs() <= allowed
    and (@joining_speed() - 100).abs() <= allowed
}

// Smaller changes come first, and of two that are equal, the one that leaves faster.
pub spec fn Ease.comes_before(self, other: Ease) -> Bool {
  @change.abs() < other.change.abs() or (@change == -other.change and @change > 0)
}

// What to try if the written speeds don't flow, in order.
pub fn choices(allowed: Allowance) -> List<Ease> {
  claim every each: Ease {
    result.has(each) == (each.is_needed() and each.is_allowed(allowed))
  }

  claim every i in 0..result.size {
    every j in 0..result.size { result[i].comes_before(result[j]) == (i < j) }
  }

  List.filled_by(2 * (allowed / 5), index => {
    size = 5 * (index / 2 + 1)
    Ease { change: if index % 2 == 0 { size } else { -size } }
  })
}

// A ramp is one count in which she goes evenly between 100% and `speed`. It covers this many more
// written counts than one.
pub fn gain(speed: Speed) -> F64 { (share(speed) - 1.0) / 2.0 }

// The written counts that she covers in her first `counts` after joining at `speed`.
pub fn covered(speed: Speed, counts: F64) -> F64 {
  ramp = min(counts, 1.0)
  counts + gain(speed) * ramp * (2.0 - ramp)
}

// Her share of the written speed when she has covered `written` counts of that ramp, and the time
// that they took.
pub fn partway(speed: Speed, written: F64) -> (F64, F64) {
  reached = (share(speed).powi(2) - 4.0 * gain(speed) * written).sqrt()
  (reached, written / ((share(speed) + reached) / 2.0))
}

// A float that should be just on a boundary can miss it by a hair, and then round the wrong way.
// That would break two rules about eases: that one costs no time, and that an exact fit is enough.
// So where one of those is at stake, a number is moved by this margin before it's rounded.
//
// Floats miss by a hair elsewhere too, but there either answer keeps every rule. A margin would
// only change routines that are already right, by as much as a whole count in a stall.
pub fn rounding_margin(is_at_stake: Bool) -> F64 {
  if is_at_stake { 1e-6 } else { 0.0 }
}
