// Measures the gap between a moment of one pattern and a moment of another.
import ./body { Limb, Performer, Point }
import ./ease { Ease, Speed }
import ./pattern { Pattern, Phase }
import ./routine { Smoothness }

// The largest difference between two poses, to the nearest millimeter and millimeter a second.
// The position covers both hands and both lights, and the velocity covers both lights.
pub data Gap { position_mm: u32, velocity_mm: u32 }

pub fn Gap.is_within(self, limit: Smoothness) -> Bool {
  claim result == (@position_mm <= 10 * limit.position and @velocity_mm <= 10 * limit.velocity)

  @roughness(limit) <= 10 * limit.position * limit.velocity
}

// Ranks a gap by whichever half of the limit it uses more of.
pub fn Gap.roughness(self, limit: Smoothness) -> Int {
  max(Int(@position_mm) * limit.velocity, Int(@velocity_mm) * limit.position)
}

pub fn Gap.fits_in(self, other: Gap) -> Bool {
  @position_mm <= other.position_mm and @velocity_mm <= other.velocity_mm
}

pub data Reading { hand: Point, light: Point, velocity: Point }

// Where both hands and lights are at one phase of a pattern, and how the lights are moving.
pub data Sample { phase: Phase, left: Reading, right: Reading }

fn read_limb(performer: Performer, limb: Limb) -> Reading {
  swing = limb.swing()
  Reading {
    hand: performer.hand(swing),
    light: performer.light(swing),
    velocity: performer.light_velocity(swing),
  }
}

pub fn sample(performer: Performer, pattern: Pattern, phase: Phase) -> Sample {
  pose = pattern.pose(phase)
  Sample { phase, left: read_limb(performer, pose.left), right: read_limb(performer, pose.right) }
}

// At another speed, everything passes through the same places.
pub fn Sample.at(self, speed: Speed) -> Sample {
  Sample { ..self, left: @left.at(speed), right: @right.at(speed) }
}

fn Reading.at(self, speed: Speed) -> Reading {
  Reading { ..self, velocity: @velocity * ease.share(speed) }
}

pub fn gap_between(a: Sample, b: Sample) -> Gap {
  Gap { position_mm: position_gap(a, b), velocity_mm: velocity_gap(a, b) }
}

// Hands are compared too, since a light can reach one place with the hand in either of two.
pub fn position_gap(a: Sample, b: Sample) -> u32 {
  hands = larger_square(a.left.hand - b.left.hand, a.right.hand - b.right.hand)
  lights = larger_square(a.left.light - b.left.light, a.right.light - b.right.light)
  millimeters(max(hands, lights).sqrt())
}

pub fn velocity_gap(a: Sample, b: Sample) -> u32 {
  velocities = larger_square(a.left.velocity - b.left.velocity, a.right.velocity - b.right.velocity)
  millimeters(velocities.sqrt())
}

fn larger_square(a: Point, b: Point) -> F64 { max(a.length_squared(), b.length_squared()) }

pub fn millimeters(centimeters: F64) -> u32 {
  whole = (centimeters * 10.0 + 0.5).to_int() else panic("a gap is finite")
  u32(whole)
}

pub fn gap_at(
  performer: Performer,
  from: Pattern,
  exit: Phase,
  to: Pattern,
  entry: Phase,
  eased: Ease = Ease {},
) -> Gap {
  gap_between(
    sample(performer, from, exit).at(eased.leaving_speed()),
    sample(performer, to, entry).at(eased.joining_speed()),
  )
}
