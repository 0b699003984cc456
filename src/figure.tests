// These tests read the markup back and replay it, as a browser would.
import ./performance
import ./samples { Small }

// Each value of this attribute in the markup, in order.
fn attributes(markup: Str, name: Str) -> List<Text> {
  markup.split_text(" {name}='").list()[1..].map(rest => Text(rest.cut('\'').0))
}

fn number(text: Str) -> F64 { text.to_float() else panic("not a number: {text}") }

fn numbers(text: Str) -> List<F64> { text.split(';').map(number) }

fn rotated_down(degrees: F64, length: F64) -> Point {
  Point { x: -degrees.to_radians().sin(), y: degrees.to_radians().cos() } * length
}

test "a rigid arm and string carry the light along its trail, with no jump" (
  small: Small,
  side: Side,
) {
  played = performance.perform(small.routine())
  view = View(small.performer, Point { x: 480.0, y: 300.0 }, 290.0)
  clock = Loop { counts: played.timeline.counts(), seconds: 10.0 }
  frames = frames_of(played, view, side)
  limb_markup = limb(view, clock, side, frames, "").xml()
  trail_markup = trail(view, clock, side, frames).xml()

  // Nothing but the two rotations is animated, and the lengths are to scale.
  expect attributes(limb_markup, "type") == ["rotate", "rotate"]
  [arm, string] = attributes(limb_markup, "y2").map(text => number(text)) else panic("two lines")
  expect arm.is_near(F64(small.performer.arm) * view.pixels_per_cm, 0.006)
  expect string.is_near(F64(small.performer.string) * view.pixels_per_cm, 0.006)

  [arm_angles, string_angles] =
    attributes(limb_markup, "values").map(text => numbers(text)) else panic("two rotations")
  times = numbers(attributes(limb_markup, "keyTimes")[0])
  offsets = numbers(attributes(trail_markup, "values")[0])
  route = attributes(trail_markup, "d")[0][1..].split(' ').map(pair => {
    (x, some(y)) = pair.cut(',') else panic("a point has a comma")
    Point { x: number(x), y: number(y) }
  })

  expect times[0] == 0.0 and times.last() == 1.0 and times.is_sorted()
  expect route[0] == route[route.size - 1]
  expect offsets.last() == 0.0
  for index, place in route {
    light = view.shoulder(side)
      + rotated_down(arm_angles[index], arm)
      + rotated_down(arm_angles[index] + string_angles[index], string)
    expect (light - place).length() < 0.15
    if index == 0 { continue }

    expect (arm_angles[index] - arm_angles[index - 1]).abs() < 15.0
    expect (string_angles[index] - string_angles[index - 1]).abs() < 30.0
    expect (offsets[index - 1] - offsets[index]).is_near((place - route[index - 1]).length(), 0.011)
  }
}

test "a light is ringed during its stalls, and a string is red while it's slack" {
  played = samples.perform("""
    tempo = 60
    Slow: arm 0, string 1 cw, 2 counts
    Back: arm 0, string 1 ccw, 1 count, 10 repeats
    """)
  view = View(played.routine.performer, Point { x: 0.0, y: 0.0 }, 100.0)
  shown = alerts(played, view, Loop { counts: 20.0, seconds: 20.0 }, :right).xml()
  expect attributes(shown, "class") == ["stall-ring", "slack-string"]

  [stall, slack] = attributes(shown, "keyTimes").map(text => numbers(text)) else panic("two alerts")
  expect stall == [0.0, 0.2, 0.4] and attributes(shown, "values")[0] == "0;1;0"
  expect slack[1].is_near(2.706 / 20.0, 0.001) and slack[2].is_near(3.294 / 20.0, 0.001)
}
