// The animated part of the picture: the performer, captions and a progress bar.
import markup
import ./animation { Key, Loop }
import ./body { Point, Side }
import ./drawing { Block, View, label }
import ./performer_drawing
import ./lettering
import ./performance { Performance, Section }
import ./sheet

const height = 640.0
const center = Point { x: drawing.width / 2.0, y: 295.0 }
const radius = 290.0

// A caption ends before the circle that the lights can reach.
const caption_width = 300.0

// A flow is instant, so its caption stays up for this many counts.
const flow_caption_counts = 1.5

const bar_left = 24.0
const bar_top = 608.0
const bar_width = drawing.width - 2.0 * bar_left

pub fn draw(played: Performance) -> Block {
  performer = played.routine.performer
  counts = played.timeline.counts()
  clock = Loop { counts, seconds: performer.seconds(counts) }
  view = performer_drawing.view_within(performer, center, radius)

  layers = [
    drawing.panel(drawing.width, height),
    Html.join(played.sections.map(section => cue(view, clock, section))),
    Html.join(eases(played).map(span => clock.during([span], label(24.0, 124.0, "flow", "ease")))),
    performer_drawing.draw(played, view, clock),
    progress_bar(played, clock),
  ]
  Block { markup: Html.join(layers), height }
}

// From the count before each eased flow to the count after it.
fn eases(played: Performance) -> List<(F64, F64)> {
  played.sections
    .filter(section => section.part.is_eased())
    .map(flow => (flow.start - 1.0, flow.start + 1.0))
}

// What's shown behind the performer during one section.
fn cue(view: View, clock: Loop, section: Section) -> Html {
  name = lettering.fit(sheet.label(section.part), :caption, caption_width)
  whole = [(section.start, section.end)]
  match section.part {
    :wind_up | :wind_down => clock.during(whole, label(24.0, 42.0, "caption quiet", name))
    :stall(_) => clock.during(whole, label(24.0, 42.0, "caption stall", name))
    :flow(_) => clock.during(
      [(section.start, section.start + flow_caption_counts)],
      label(24.0, 104.0, "flow", name),
    )
    :play(passage) => {
      pattern = passage.pattern
      var parts: List<Html> = [
        label(24.0, 42.0, "caption", name),
        label(24.0, 64.0, "note", pattern.figure().text()),
        label(24.0, 82.0, "note", sheet.hands_text(pattern)),
      ]
      for side in Side.all {
        petals = view.petals(pattern, side)
        parts.push("<path class='line guide' d='{petals}' stroke='{drawing.light_color(side)}'/>\n")
      }

      clock.during(whole, Html.join(parts))
    }
  }
}

fn progress_bar(played: Performance, clock: Loop) -> Html {
  var marks = List<Html>()
  for section in played.sections {
    marks.push(match section.part {
      :flow(_) => continue
      :stall(_) => bar_mark(clock, section.start, section.end, 0.0, 8.0, drawing.stall_color)
      :play(_) => bar_mark(clock, section.start, section.end, 0.0, 8.0, "#4a528a")
      :wind_up | :wind_down => bar_mark(clock, section.start, section.end, 0.0, 8.0, "#252a4a")
    })

    for span in section.left_slack + section.right_slack {
      marks.push(bar_mark(clock, span.from, span.to, 11.0, 4.0, drawing.slack_color))
    }
  }

  // Eases and then flows come last, so that they're on top.
  for (from, to) in eases(played) {
    marks.push(bar_mark(clock, from, to, 0.0, 8.0, drawing.ease_color))
  }

  for flow in played.sections.filter(section => section.part is :flow(_)) {
    marks.push(bar_mark(clock, flow.start, flow.end, -4.0, 16.0, drawing.flow_color))
  }

  sweep = [Key { count: 0.0, value: 0.0 }, Key { count: clock.counts, value: bar_width }]
  marks.push("<path d='M0 -2l-5 -9h10z' fill='#fff'>{clock.animate(:shift, sweep)}</path>\n")
  drawing.placed(bar_left, bar_top, Html.join(marks))
}

// A mark is at least 3 pixels wide, so that an instant shows.
fn bar_mark(clock: Loop, from: F64, to: F64, top: F64, thickness: F64, color: Str) -> Html {
  length = max((to - from) / clock.counts * bar_width, 3.0)
  left = (from + to) / 2.0 / clock.counts * bar_width - length / 2.0
  "<rect x='{left.round_to(1)}' y='{top}' width='{length.round_to(1)}' height='{thickness}' fill='{color}'/>\n"
}
