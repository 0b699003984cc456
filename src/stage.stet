// The animated part of the picture: the performer, captions and a progress bar.
import markup
import ./animation { Key, Loop }
import ./body { Point, Side }
import ./drawing { Block, View, label }
import ./performer_drawing
import ./lettering
import ./performance { Performance, Section }
import ./sheet

const height = 640.0
const center = Point { x: drawing.width / 2.0, y: 295.0 }
const radius = 290.0

// A caption ends before the circle that the lights can reach.
const caption_width = 300.0

// A flow is instant, so its caption stays up for this many counts.
const flow_caption_counts = 1.5

const bar_left = 24.0
const bar_top = 608.0
const bar_width = drawing.width - 2.0 * bar_left

// Where a mark lies across the bar, in pixels from its top. A flow's sticks out above and below the
// track, and slack is marked underneath.
table Lane | top: F64 | thickness: F64 {
  track    | 0.0      | 8.0
  across   | -4.0     | 16.0
  below    | 11.0     | 4.0
}

// So that an instant shows.
const narrowest_mark = 3.0

pub fn draw(played: Performance) -> Block {
  performer = played.routine.performer
  counts = played.timeline.counts()
  clock = Loop { counts, seconds: performer.seconds(counts) }
  view = performer_drawing.view_within(performer, center, radius)

  layers = [
    drawing.panel(drawing.width, height),
    Html.join(played.sections.map(section => cue(view, clock, section))),
    Html.join(eases(played).map(span => clock.during([span], label(24.0, 124.0, "flow", "ease")))),
    performer_drawing.draw(played, view, clock),
    progress_bar(played, clock),
  ]
  Block { markup: Html.join(layers), height }
}

// From the count before each eased flow to the count after it.
fn eases(played: Performance) -> List<(F64, F64)> {
  played.sections
    .filter(section => section.part.is_eased())
    .map(flow => (flow.start - 1.0, flow.start + 1.0))
}

// What's shown behind the performer during one section.
fn cue(view: View, clock: Loop, section: Section) -> Html {
  name = sheet.label(section.part)
  whole = [(section.start, section.end)]
  match section.part {
    :wind_up | :wind_down => clock.during(whole, caption(name, "quiet"))
    :stall(_) => clock.during(whole, caption(name, "stall"))
    :flow(_) => clock.during(
      [(section.start, section.start + flow_caption_counts)],
      label(24.0, 104.0, "flow", name),
    )
    :play(passage) => {
      pattern = passage.pattern
      var parts: List<Html> = [
        caption(name),
        label(24.0, 64.0, "note", pattern.figure().text()),
        label(24.0, 82.0, "note", sheet.hands_text(pattern)),
      ]
      for side in Side.all {
        petals = view.petals(pattern, side)
        parts.push("<path class='line guide' d='{petals}' stroke='{drawing.light_color(side)}'/>\n")
      }

      clock.during(whole, Html.join(parts))
    }
  }
}

fn caption(words: Str, tone: Str = "") -> Html {
  lettering.bold(24.0, 42.0, :caption, words, caption_width, tone)
}

fn progress_bar(played: Performance, clock: Loop) -> Html {
  var marks = List<Html>()
  for section in played.sections {
    color = match section.part {
      :flow(_) => continue
      :stall(_) => drawing.stall_color
      :play(_) => drawing.arm_color
      :wind_up | :wind_down => drawing.body_color
    }

    marks.push(bar_mark(clock, section.start, section.end, :track, color))
    for span in section.left_slack + section.right_slack {
      marks.push(bar_mark(clock, span.from, span.to, :below, drawing.slack_color))
    }
  }

  // Eases and then flows come last, so that they're on top.
  for (from, to) in eases(played) {
    marks.push(bar_mark(clock, from, to, :track, drawing.ease_color))
  }

  for flow in played.sections.filter(section => section.part is :flow(_)) {
    marks.push(bar_mark(clock, flow.start, flow.end, :across, drawing.flow_color))
  }

  sweep = [Key { count: 0.0, value: 0.0 }, Key { count: clock.counts, value: bar_width }]
  marks.push("<path d='M0 -2l-5 -9h10z' fill='#fff'>{clock.animate(:shift, sweep)}</path>\n")
  drawing.placed(bar_left, bar_top, Html.join(marks))
}

fn bar_mark(clock: Loop, from: F64, to: F64, lane: Lane, color: Str) -> Html {
  length = max((to - from) / clock.counts * bar_width, narrowest_mark)
  left = (from + to) / 2.0 / clock.counts * bar_width - length / 2.0
  "<rect x='{left.round_to(1)}' y='{lane.top}' width='{length.round_to(1)}' height='{lane.thickness}' fill='{color}'/>\n"
}
