// The performer, her lights and their trails, in motion.
//
// An arm and a string are each drawn once, and only ever rotated. So they keep their lengths even
// between frames.
import markup
import math { tau }
import ./animation { Key, Loop }
import ./body { Performer, Point, Side }
import ./drawing { View }
import ./performance { Performance }

// Angles are in turns, and add up without wrapping. The string's is measured from the arm.
data Frame { count: F64, arm: F64, string: F64, light: Point }

// A trail is these strokes on top of each other, so that it tapers and fades. Their lengths are
// shares of the whole trail's.
table Stroke | length: F64 | width: F64 | opacity: F64 {
  faintest   | 1.0         | 1.4        | 0.22
  faint      | 0.7         | 1.8        | 0.25
  middle     | 0.45        | 2.4        | 0.3
  bright     | 0.24        | 3.2        | 0.45
  brighter   | 0.11        | 4.2        | 0.6
  brightest  | 0.04        | 5.5        | 0.9
}

// A trail's length, in circles at full reach.
const trail_circles = 1.6

// How far a light goes on one leg of its route, in pixels.
const leg_length = 10_000.0

// How far below her shoulders her feet are, in arms.
const feet_depth = 2.25

// With short strings, her feet reach farther than the lights do.
pub fn view_within(performer: Performer, center: Point, radius: F64) -> View {
  view = View(performer, center, radius)
  View {
    ..view,
    pixels_per_cm: min(view.pixels_per_cm, radius / (feet_depth * F64(performer.arm))),
  }
}

pub fn draw(played: Performance, view: View, clock: Loop) -> Html {
  var trails = List<Html>(), limbs = List<Html>()
  for side in Side.all {
    frames = frames_of(played, view, side)
    trails.push(trail(view, clock, side, frames))
    limbs.push(limb(view, clock, side, frames, alerts(played, view, clock, side)))
  }

  "{body_outline(view)}<g class='line' filter='url(#glow)'>\n{trails}</g>\n{limbs}"
}

fn frames_of(played: Performance, view: View, side: Side) -> List<Frame> {
  at_rest = body.Limb {}.swing()
  var frames: List<Frame> = [
    Frame { count: 0.0, arm: 0.0, string: 0.0, light: view.light(side, at_rest) },
  ]
  for move in played.timeline.moves {
    steps = move.steps(drawing.steps_per_turn)
    for step in 1..=steps {
      progress = F64(step) / F64(steps)
      swing = move.swing(side, progress)
      previous = frames[frames.size - 1]
      frames.push(Frame {
        count: move.time_at(progress),
        arm: unwrapped(swing.arm.angle, previous.arm),
        string: unwrapped(swing.string.angle - swing.arm.angle, previous.string),
        light: view.light(side, swing),
      })
    }
  }

  frames
}

// The same direction as `angle`, but within half a turn of `near`.
fn unwrapped(angle: F64, near: F64) -> F64 { angle + (near - angle).round() }

// A trail is a dash that slides along the light's route. A browser measures a path in single
// precision, so on a long one the dash would drift from its light. So the route is cut into legs,
// which are shown in turn.
fn trail(view: View, clock: Loop, side: Side, frames: [Frame]) -> Html {
  route = frames.map(frame => frame.light)
  distances = distances_along(route)
  circle = tau * (view.arm_length() + view.string_length())
  trail_length = min(trail_circles * circle, 0.9 * distances[distances.size - 1])

  var legs = List<Html>(), first = 0
  for last in 1..frames.size {
    if last < frames.size - 1 and distances[last] - distances[first] < leg_length { continue }

    behind = route_behind(route, first, trail_length)
    legs.push(leg(clock, side, legs.size, behind, frames[first..last + 1], trail_length))
    first = last
  }

  "<g class='trail' stroke='{drawing.light_color(side)}'>\n{legs}</g>\n"
}

fn distances_along(route: [Point]) -> List<F64> {
  var distances: List<F64> = [0.0]
  for index in 1..route.size {
    distances.push(distances[index - 1] + (route[index] - route[index - 1]).length())
  }

  distances
}

// The points that lead up to `route[end]`, for at least `length`. The animation loops, so the
// route's end leads up to its start.
fn route_behind(route: [Point], end: Size, length: F64) -> List<Point> {
  var points = List<Point>(), index = end, covered = 0.0
  while covered < length {
    before = (index - 1).floor_mod(route.size)
    covered += (route[index] - route[before]).length()
    points.push(route[before])
    index = before
  }

  points.reversed()
}

// A leg's path begins `behind` its first frame, so that the trail is already whole there. Every
// stroke's dash ends where its dash pattern does, so they all share one offset.
fn leg(
  clock: Loop,
  side: Side,
  number: Int,
  behind: [Point],
  frames: [Frame],
  trail_length: F64,
) -> Html {
  path = behind + frames.map(frame => frame.light)
  distances = distances_along(path)

  // The pattern is longer than the path, so that no second dash is on it.
  period = distances[distances.size - 1] + trail_length
  offsets = List.filled_by(frames.size, index => Key {
    count: frames[index].count,
    value: period - distances[behind.size + index],
  })

  var strokes = List<Html>()
  for stroke in Stroke.all {
    dash = (stroke.length * trail_length).round_to(2)
    gap = (period - dash).round_to(2)
    strokes.push("""
      <use href='#route-{side}-{number}' stroke-dasharray='0 {gap} {dash} 0' stroke-width='{stroke.width}' stroke-opacity='{stroke.opacity}'/>

      """)
  }

  clock.during([(frames[0].count, frames[frames.size - 1].count)], """
    <defs><path id='route-{side}-{number}' d='{drawing.line_through(path)}'/></defs>
    <g stroke-dashoffset='{offsets[0].value.round_to(2)}'>
    {clock.animate(:dash_offset, clock.held(offsets))}{strokes}</g>

    """)
}

// `alerts` turn with the string, and are drawn from the hand.
fn limb(view: View, clock: Loop, side: Side, frames: [Frame], alerts: Html) -> Html {
  shoulder = view.shoulder(side)
  arm = view.arm_length().round_to(2)
  string = view.string_length().round_to(2)
  arm_keys = frames.map(frame => Key { count: frame.count, value: frame.arm * 360.0 })
  string_keys = frames.map(frame => Key { count: frame.count, value: frame.string * 360.0 })
  """
    <g transform='translate({shoulder.x.round_to(2)} {shoulder.y.round_to(2)})'><g>
    {clock.animate(:rotation, arm_keys)}<line class='arm' y2='{arm}' stroke-width='{(arm * 0.11).round_to(2)}'/>
    <g transform='translate(0 {arm})'><g>
    {clock.animate(:rotation, string_keys)}<line class='string' y2='{string}'/>
    {alerts}<circle class='hand' r='{(arm * 0.06).round_to(2)}'/>
    <circle cy='{string}' r='30' fill='url(#halo-{side})'/>
    <circle cy='{string}' r='6' fill='#fff'/>
    </g></g></g></g>
    {halo(side)}
    """
}

// A light is ringed during a stall, and its string turns red while it would be slack.
fn alerts(played: Performance, view: View, clock: Loop, side: Side) -> Html {
  var stalls = List<(F64, F64)>(), slack = List<(F64, F64)>()
  for section in played.sections {
    if section.part is :stall(_) { stalls.push((section.start, section.end)) }
    for span in section.slack(side) { slack.push((span.from, span.to)) }
  }

  string = view.string_length().round_to(2)
  ring: Html = "<circle class='stall-ring' cy='{string}' r='18'/>"
  red_string: Html = "<line class='slack-string' y2='{string}'/>"
  "{clock.during(stalls, ring)}{clock.during(slack, red_string)}"
}

fn halo(side: Side) -> Html {
  color = drawing.light_color(side)
  """
    <radialGradient id='halo-{side}'>
    <stop offset='0.2' stop-color='{color}'/>
    <stop offset='0.45' stop-color='{color}' stop-opacity='0.35'/>
    <stop offset='1' stop-color='{color}' stop-opacity='0'/>
    </radialGradient>

    """
}

// The outline is drawn for an arm of 100, from the point between her shoulders.
fn body_outline(view: View) -> Html {
  scale = (view.arm_length() / 100.0).round_to(4)
  """
    <g class='body' transform='translate({view.center.x} {view.center.y}) scale({scale})'>
    <ellipse cy='-36' rx='14' ry='17'/><circle cy='-56' r='8'/>
    <path d='M-5-22V-13Q-8-8-28-6Q-35 0-26 10Q-23 36-15 56Q-27 78-26 104L-27 160L-30 212L-38 221H-19
    L-13 160L0 106L13 160L19 221H38L30 212L27 160L26 104Q27 78 15 56Q23 36 26 10Q35 0 28-6Q8-8 5-13
    V-22Z'/>
    </g>

    """
}
