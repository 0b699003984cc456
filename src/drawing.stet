// What the parts of the picture share: colors, scale, paths and text.
import markup
import printf
import ./body { Performer, Point, Side, Swing }
import ./pattern { Pattern, Phase, phases_per_repeat }
import ./style

pub const width = 960.0

// Curves are drawn with this many straight pieces to each turn of the fastest joint.
pub const steps_per_turn = 60

pub const flow_color = style.value("text.flow", "fill")
pub const stall_color = style.value("text.stall", "fill")
pub const slack_color = style.value("text.slack", "fill")
pub const body_color = style.value(".body", "fill")
pub const arm_color = style.value(".arm", "stroke")

// The style sheet has no rule in these colors.
pub const ease_color = "#2c9c6b"

pub table light_color(side: Side) -> Str {
  :left  => "#27d3ff"
  :right => "#e45cff"
}

// Half the width of her shoulders, as a share of her arm.
const shoulder_share = 0.28

// The performer seen from behind, so that her right and her clockwise are the viewer's too.
pub data View { performer: Performer, center: Point, pixels_per_cm: F64 }

// Both lights stay within `radius` of `center`.
pub fn View.new(performer: Performer, center: Point, radius: F64) -> View {
  reach = F64(performer.arm) * (1.0 + shoulder_share) + F64(performer.string)
  View { performer, center, pixels_per_cm: radius / reach }
}

pub fn View.arm_length(self) -> F64 { F64(@performer.arm) * @pixels_per_cm }

pub fn View.string_length(self) -> F64 { F64(@performer.string) * @pixels_per_cm }

pub fn View.shoulder(self, side: Side) -> Point {
  outward = match side {
    :left => -shoulder_share
    :right => shoulder_share
  }

  @center + Point { x: outward * @arm_length(), y: 0.0 }
}

// Rounded as it's written, so that lengths measured here agree with a browser's.
pub fn View.light(self, side: Side, swing: Swing) -> Point {
  (@shoulder(side) + @performer.light(swing) * @pixels_per_cm).map(value => value.round_to(1))
}

pub fn View.light_at(self, pattern: Pattern, side: Side, phase: Phase) -> Point {
  @light(side, pattern.pose(phase).limb(side).swing())
}

// Evenly spaced phases around one repeat, ending where they began.
pub fn phases_around(pattern: Pattern) -> List<Phase> {
  steps = 2 * steps_per_turn * pattern.most_turns_per_repeat()
  List.filled_by(steps + 1, step => step * phases_per_repeat / steps % phases_per_repeat)
}

// The path data of one light's petals.
pub fn View.petals(self, pattern: Pattern, side: Side) -> Text {
  line_through(phases_around(pattern).map(phase => @light_at(pattern, side, phase)))
}

pub fn line_through(points: [Point]) -> Text {
  "M" + points.map(point => "{point.x},{point.y}").join(" ")
}

// Path data that a round line cap turns into dots.
pub fn dots(points: [Point]) -> Text { points.map(point => "M{point.x},{point.y}h0").join("") }

pub fn label(x: F64, y: F64, classes: Str, words: Str) -> Html {
  "<text x='{x}' y='{y}' class='{classes}'>{printf.replace_control_chars(words)}</text>\n"
}

pub fn panel(panel_width: F64, height: F64) -> Html {
  "<rect class='panel' width='{panel_width}' height='{height}' rx='12'/>\n"
}

// A part of the picture, drawn from its own top left corner.
pub data Block { markup: Html, height: F64 }

pub fn placed(x: F64, y: F64, content: Html) -> Html {
  "<g transform='translate({x} {y})'>\n{content}</g>\n"
}
