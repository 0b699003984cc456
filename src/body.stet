// The performer's poses, and where they put her hands and lights.
//
// A pose holds only angles, so nothing that changes one can stretch an arm or a string. Angles run
// clockwise from straight down, and y points down, as in an SVG.
import math { tau }
import vectors { Vec2, vec2 }
import ./ranges { Positive }

pub type Point = Vec2<F64>

pub type Side = left | right

// An exact angle, in ten-thousandths of a degree.
pub const full_turn = 3_600_000
pub type Angle = Int where 0 <= it < full_turn

pub fn to_turns(angle: Int) -> F64 { F64(angle) / F64(full_turn) }

// The rate is in turns a count.
pub data Joint { angle: Angle = 0, rate: F64 = 0.0 }
pub data Limb { arm: Joint = Joint {}, string: Joint = Joint {} }

// The default is at rest, with everything hanging straight down.
pub data Pose { left: Limb = Limb {}, right: Limb = Limb {} }

pub fn Pose.limb(self, side: Side) -> Limb {
  match side {
    :left => @left
    :right => @right
  }
}

pub fn Pose.fastest_rate(self) -> F64 { max(@left.fastest_rate(), @right.fastest_rate()) }

fn Limb.fastest_rate(self) -> F64 { max(@arm.rate.abs(), @string.rate.abs()) }

// The same pose, with every joint going at this share of its rate.
pub fn Pose.at(self, share: F64) -> Pose { Pose { left: @left.at(share), right: @right.at(share) } }

fn Limb.at(self, share: F64) -> Limb { Limb { arm: @arm.at(share), string: @string.at(share) } }

fn Joint.at(self, share: F64) -> Joint { Joint { angle: @angle, rate: @rate * share } }

// A joint and a limb at any instant, which may lie between exact poses. Units are turns and counts.
pub data Spin { angle: F64, rate: F64, acceleration: F64 = 0.0 }
pub data Swing { arm: Spin, string: Spin }

// Its angle, from half a turn back to half a turn on. A mirror image's is just the negative, so the
// two round alike, and get the same verdict where a string's tension is zero.
pub fn Joint.turns(self) -> F64 {
  is_back = @angle > full_turn / 2 or (@angle == full_turn / 2 and @rate < 0.0)
  to_turns(if is_back { @angle - full_turn } else { @angle })
}

fn Joint.spin(self) -> Spin { Spin { angle: @turns(), rate: @rate } }

pub fn Limb.swing(self) -> Swing { Swing { arm: @arm.spin(), string: @string.spin() } }

fn Spin.heading(self) -> Point { vec2(-(@angle * tau).sin(), (@angle * tau).cos()) }

// Lengths are in centimeters, and the tempo is in counts a minute.
pub data Performer { arm: Positive = 60, string: Positive = 60, tempo: Positive = 90 }

pub fn Performer.seconds(self, counts: F64) -> F64 { counts * 60.0 / F64(@tempo) }

fn Performer.radians_per_second(self, spin: Spin) -> F64 { spin.rate * tau / @seconds(1.0) }

// Places are in centimeters from the shoulder.
pub fn Performer.hand(self, swing: Swing) -> Point { swing.arm.heading() * F64(@arm) }

pub fn Performer.light(self, swing: Swing) -> Point {
  @hand(swing) + swing.string.heading() * F64(@string)
}

// In centimeters a second.
pub fn Performer.light_velocity(self, swing: Swing) -> Point {
  swing.arm.heading().perpendicular() * (F64(@arm) * @radians_per_second(swing.arm))
    + swing.string.heading().perpendicular() * (F64(@string) * @radians_per_second(swing.string))
}

// The most that a hand's or a light's place can change in a second, while both joints turn
// steadily.
pub fn Performer.top_speed(self, swing: Swing) -> F64 {
  F64(@arm) * @radians_per_second(swing.arm).abs()
    + F64(@string) * @radians_per_second(swing.string).abs()
}

// The same, for a light's velocity.
pub fn Performer.top_acceleration(self, swing: Swing) -> F64 {
  F64(@arm) * @radians_per_second(swing.arm).powi(2)
    + F64(@string) * @radians_per_second(swing.string).powi(2)
}

const gravity = 981.0  // cm/s²

// The string's pull on the light for each unit of its mass, in cm/s². A string can't push, so it
// goes slack wherever this is negative.
pub fn Performer.tension(self, swing: Swing) -> F64 {
  arm = swing.arm.heading()
  arm_acceleration = swing.arm.acceleration * tau / @seconds(1.0).powi(2)
  hand_acceleration = (
    arm.perpendicular() * arm_acceleration - arm * @radians_per_second(swing.arm).powi(2)
  ) * F64(@arm)

  outward = F64(@string) * @radians_per_second(swing.string).powi(2)
  outward + (vec2(0.0, gravity) - hand_acceleration).dot(swing.string.heading())
}
