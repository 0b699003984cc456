// These tests read the markup back and replay it, as a browser would.
import ./performance
import ./samples { HumanLength, SmallRoutine, moments_in, seconds_at, watch }
import ./viewer { Element, Scene, number }

fn rotated_down(degrees: F64, length: F64) -> Point {
  Point { x: -degrees.to_radians().sin(), y: degrees.to_radians().cos() } * length
}

test "a rigid arm and string carry the light along its trail, with no jump" (
  small: SmallRoutine,
  side: Side,
) {
  played = performance.perform(small.routine())
  view = View(small.performer, Point { x: 480.0, y: 300.0 }, 290.0)
  clock = Loop { counts: played.timeline.counts(), seconds: 10.0 }
  frames = frames_of(played, view, side)
  scene = viewer.open(limb(view, clock, side, frames, "").xml())
  trail_markup = trail(view, clock, side, frames).xml()

  // Nothing but the two rotations is animated, and the lengths are to scale.
  [arm_turning, string_turning] = scene.animations() else panic("two animations")
  expect arm_turning.target == "rotate" and string_turning.target == "rotate"
  [arm, string] =
    scene.elements.filter_map(each => number(try each.get("y2"))) else panic("two lines")
  expect arm.is_near(F64(small.performer.arm) * view.pixels_per_cm, 0.006)
  expect string.is_near(F64(small.performer.string) * view.pixels_per_cm, 0.006)

  (arm_angles, string_angles) = (arm_turning.values, string_turning.values)
  times = arm_turning.times
  expect times[0] == 0.0 and times.last() == 1.0 and times.is_sorted()
  for index in 1..times.size {
    expect (arm_angles[index] - arm_angles[index - 1]).abs() < 15.0
    expect (string_angles[index] - string_angles[index - 1]).abs() < 30.0
  }

  route = followed_route(trail_markup)
  expect route.size == times.size and route[0] == route[route.size - 1]
  for index, place in route {
    light = view.shoulder(side)
      + rotated_down(arm_angles[index], arm)
      + rotated_down(arm_angles[index] + string_angles[index], string)
    expect (light - place).length() < 0.15
  }
}

// Joins a trail's legs into the route of its head. On the way, it checks that each leg takes over
// when the last one ends, that its dash keeps pace with its path, and that its tail lies along
// where the head has been.
fn followed_route(trail_markup: Str) -> List<Point> {
  scene = viewer.open(trail_markup)
  var route = List<Point>(), tails = List<(Int, List<Point>)>(), time = 0.0
  for index, path in scene.elements {
    if path.name != "path" { continue }
    [shown] = scene.elements[index - 2].animations else panic("a leg is shown and hidden")
    [slide] = scene.elements[index + 1].animations else panic("a leg's dash slides")
    expect shown.values == [0.0, 1.0, 0.0] and shown.times[1] == time
    offsets = List
      .filled_by(slide.times.size, key => key)
      .filter(key => time <= slide.times[key] <= shown.times[2])
      .map(key => slide.values[key])
    expect scene.elements[index + 1].number("stroke-dashoffset") == offsets[0]
    time = shown.times[2]

    points = scene.points(path)
    start = points.size - offsets.size
    if route.is_empty() { route.push(points[start]) }
    tails.push((route.size - 1, copy points[..start + 1]))
    for key in 1..offsets.size {
      step = points[start + key] - points[start + key - 1]
      expect (offsets[key - 1] - offsets[key]).is_near(step.length(), 0.011)
      route.push(points[start + key])
    }

    // The longest dash is all on the path, and the pattern's next one never reaches it.
    [_, gap, dash, _] = scene.elements[index + 2].text("stroke-dasharray").words().map(number)
      else panic("a stroke is one dash")
    expect gap - offsets[0] > -0.02 and offsets[offsets.size - 1] > dash - 0.02
  }

  expect time == 1.0
  for (head, tail) in tails {
    for back, point in tail.reversed() {
      expect point == route[(head - back).floor_mod(route.size)]
    }
  }

  route
}

test "a light is ringed during its stalls, and a string is red while it's slack" {
  played = samples.perform("""
    tempo = 60
    Slow: arm 0, string 1 cw, 2 counts
    Back: arm 0, string 1 ccw, 1 count, 10 repeats
    """)
  view = View(played.routine.performer, Point { x: 0.0, y: 0.0 }, 100.0)
  scene = viewer.open(alerts(played, view, Loop { counts: 20.0, seconds: 20.0 }, :right).xml())
  expect scene.elements.filter_map(each => Text(try each.get("class")))
    == ["stall-ring", "slack-string"]

  [stall, slack] = scene.animations() else panic("two alerts")
  expect stall.times == [0.0, 0.2, 0.4] and stall.values == [0.0, 1.0, 0.0]
  expect slack.times[1].is_near(2.706 / 20.0, 0.001) and slack.times[2].is_near(3.294 / 20.0, 0.001)
}

// One side's arm, string and light, as they're drawn.
data Drawn { arm: Element, string: Element, light: Element }

// She's seen from behind, so her left shoulder is on the left.
fn drawn(scene: Scene, side: Side) -> Drawn {
  arms =
    scene.showing(0.0, each => each.has_class("arm")).sorted_by(arm => scene.ends(arm, 0.0).0.x)
  strings = scene
    .showing(0.0, each => each.has_class("string"))
    .sorted_by(string => scene.ends(string, 0.0).0.x)
  [light] = scene.showing(0.0, each => each.get("fill") == "url(#halo-{side})")
    else panic("a side has one light")
  expect arms.size == 2 and strings.size == 2
  Drawn { arm: arms[Int(side)], string: strings[Int(side)], light }
}

test "at any second, each light is where she has it, on an arm and a string of fixed length" (
  small: SmallRoutine,
  side: Side,
) {
  played = performance.perform(small.or_easing().routine())
  scene = watch(played)
  parts = drawn(scene, side)
  performer = played.routine.performer
  (shoulder, _) = scene.ends(parts.arm, 0.0)
  pixels_per_cm =
    (scene.center(parts.light) - shoulder).length() / F64(performer.arm + performer.string)
  expect pixels_per_cm * F64(performer.arm + performer.string) > 100.0

  for move in played.timeline.moves {
    for progress in moments_in(0.0, 1.0) {
      seconds = seconds_at(played, move.time_at(progress))
      (arm_from, hand) = scene.ends(parts.arm, seconds)
      (string_from, light) = scene.ends(parts.string, seconds)
      expect arm_from == shoulder and string_from == hand
      expect light == scene.center(parts.light, seconds)
      expect (hand - shoulder).length().is_near(F64(performer.arm) * pixels_per_cm, 0.02)
      expect (light - hand).length().is_near(F64(performer.string) * pixels_per_cm, 0.02)

      // Between frames, a browser turns each joint steadily, which is a fraction of a pixel out.
      swing = move.swing(side, progress)
      expect (hand - shoulder - performer.hand(swing) * pixels_per_cm).length() < 0.75
      expect (light - shoulder - performer.light(swing) * pixels_per_cm).length() < 0.75
      expect 0.0 < light.x < 960.0 and 0.0 < light.y < 640.0
    }
  }
}

// A browser adds up a path's length in single precision.
fn point_along(route: [Point], distance: F64) -> Point {
  var covered: F32 = 0.0
  for index in 1..route.size {
    piece = route[index] - route[index - 1]
    next = covered + F32(piece.length())
    if distance < F64(next) {
      return route[index - 1] + piece * ((distance - F64(covered)) / F64(next - covered))
    }

    covered = next
  }

  route[route.size - 1]
}

fn check_trails(played: Performance, side: Side) {
  scene = watch(played)
  light = drawn(scene, side).light
  var counts = moments_in(0.0, played.timeline.counts())
  for flow in played.sections.filter(section => section.part.is_eased()) {
    counts.append(moments_in(flow.start - 1.0, flow.start + 1.0))
  }

  for count in counts {
    seconds = seconds_at(played, count)
    strokes = scene.showing(
      seconds,
      each => each.name == "use" and scene.inherited(each, "stroke") == drawing.light_color(side),
    )
    expect strokes.size == Stroke.all.size

    path = scene.elements.first_where(each => each.get("id") == strokes[0].text("href")[1..])
      else panic("a stroke has a route")
    route = scene.points(path)
    for stroke in strokes {
      expect stroke.text("href") == strokes[0].text("href")
      expect scene.inherited(stroke, "filter") == "url(#glow)"
      [before, gap, dash, after] =
        stroke.text("stroke-dasharray").words().map(number) else panic("a stroke is one dash")
      expect before == 0.0 and after == 0.0 and 10.0 < dash < gap

      trail_group = scene.elements[stroke.parent else panic("a stroke is in a group")]
      offset = trail_group.animated("stroke-dashoffset", seconds) else panic("a trail slides")
      expect (point_along(route, gap + dash - offset) - scene.center(light, seconds)).length() < 1.0
    }
  }
}

test "a glowing trail of its own color ends at each light" {
  check_trails(samples.perform(each(samples.varied, samples.eased)), each(Side.all))
}

test "a trail is still with its light after eight minutes" {
  check_trails(
    samples.perform("tempo = 120\nA: arm 1 cw, string 2 ccw, 2 counts, 500 repeats"),
    :right,
  )
}

type ManyTurns = Int where 1 <= it <= 200

// Each pattern goes on for about `turns` turns of its faster joint.
test "in any routine, however long, each trail ends at its light" (
  small: SmallRoutine,
  lengths: (HumanLength, HumanLength),
  turns: ManyTurns,
  side: Side,
) {
  performer = Performer { ..small.performer, arm: lengths.0, string: lengths.1 }
  var listed = SmallRoutine { ..small, performer }.routine()
  for edit pattern in listed.patterns {
    pattern.repeats = turns.ceil_div(pattern.most_turns_per_repeat())
  }

  check_trails(performance.perform(listed), side)
}

fn check_alerts(played: Performance, side: Side) {
  scene = watch(played)
  parts = drawn(scene, side)
  for section in played.sections {
    if section.part is :flow(_) { continue }

    // Look while either string is slack, so that one can't pass for the other.
    var counts = moments_in(section.start, section.end)
    for span in section.left_slack + section.right_slack {
      counts.append(moments_in(span.from, span.to))
    }

    spans = section.slack(side)
    for count in counts {
      // The SVG's times are rounded, so the very instant of a change could go either way.
      edges = [section.start, section.end] + spans.flat_map(span => [span.from, span.to])
      if edges.any(edge => edge.is_near(count, 1e-4)) { continue }

      seconds = seconds_at(played, count)
      is_red = scene
        .showing(seconds, each => each.has_class("slack-string"))
        .any(red => scene.ends(red, seconds) == scene.ends(parts.string, seconds))
      expect is_red == spans.any(span => span.from < count < span.to)

      is_ringed = scene
        .showing(seconds, each => each.has_class("stall-ring"))
        .any(ring => scene.center(ring, seconds) == scene.center(parts.light, seconds))
      expect is_ringed == (section.part is :stall(_))
    }
  }
}

test "in a varied routine, only a slack string is red, and only a stalled light is ringed" {
  check_alerts(samples.perform(each(samples.varied, samples.eased)), each(Side.all))
}

test "in any routine, only a slack string is red, and only a stalled light is ringed" (
  small: SmallRoutine,
  side: Side,
) {
  check_alerts(performance.perform(small.routine()), side)
}

test "a light is a white core in a halo of its color, and the stall ring goes around the core" {
  scene = watch(samples.perform(samples.varied))
  side = each(Side.all)
  light = drawn(scene, side).light

  // This is in the first stall.
  seconds = 11.0
  [ring, _, core] = scene.showing(
    seconds,
    each => each.name == "circle"
      and each.get("cy") == light.get("cy")
      and scene.center(each, seconds) == scene.center(light, seconds),
  ) else panic("a stalled light is three circles")
  expect ring.has_class("stall-ring") and core.get("fill") == "#fff"
  expect ring.number("r") > core.number("r") > 0.0 and light.number("r") > core.number("r")

  halo = scene.elements.find_where(each => each.get("id") == "halo-{side}")
    else panic("a light has a halo")
  expect scene.rest_of_group(halo + 1)
    .all(stop => stop.get("stop-color") == drawing.light_color(side))
}

// Two frames with the same time would be a jump.
test "a quick pattern keeps every frame, even after a hundred thousand counts" {
  scene = watch(samples.perform("""
    Endless: arm 1 cw, string 1 cw, 1000 counts, 100 repeats
    Quick: arm 1 cw, string 4 ccw, 1 count
    """))
  for element in scene.elements {
    for animation in element.animations.filter(each => not each.is_discrete) {
      times = animation.times
      for index in 1..times.size { expect times[index - 1] < times[index] }
    }
  }
}
