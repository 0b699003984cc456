// A card for each pattern, with its petals, where it can flow on and where it goes slack.
import markup
import ./arrangement { Passage }
import ./body { Performer, Point, Side }
import ./drawing { Block, View, label }
import ./lettering
import ./pattern { Pattern }
import ./performance { Performance }
import ./sheet

const columns = 4
const spacing = 12.0
const card_width = (drawing.width - F64(columns - 1) * spacing) / F64(columns)
const card_height = 318.0
const name_width = card_width - 2.0 * 14.0

pub fn draw(played: Performance) -> Block {
  var cards = List<Html>()
  for section in played.sections {
    :play(passage) = section.part else continue
    x = F64(cards.size % columns) * (card_width + spacing)
    y = F64(cards.size / columns) * (card_height + spacing)
    cards.push(drawing.placed(x, y, card(played.routine.performer, passage)))
  }

  height = F64(cards.size.ceil_div(columns)) * (card_height + spacing)
  Block { markup: "{cards}{legend(height + 8.0)}", height: height + 14.0 }
}

fn card_view(performer: Performer) -> View {
  View(performer, Point { x: card_width / 2.0, y: 112.0 }, 104.0)
}

fn card(performer: Performer, passage: Passage) -> Html {
  view = card_view(performer)
  pattern = passage.pattern
  figure = "{pattern.figure().text()}, {sheet.hands_text(pattern)}"
  Html.join([
    drawing.panel(card_width, card_height),
    exits(view, passage),
    glowing_petals(view, pattern),
    slack_marks(view, pattern),
    lettering.bold(14.0, 232.0, :name, pattern.name, name_width),
    label(14.0, 251.0, "small", figure),
    label(14.0, 268.0, "small", sheet.turns_text(pattern)),
    label(14.0, 285.0, "small", sheet.repeat_text(pattern)),
    ending(passage),
  ])
}

fn glowing_petals(view: View, pattern: Pattern) -> Html {
  var paths = List<Html>()
  for side in Side.all {
    paths.push("<path d='{view.petals(pattern, side)}' stroke='{drawing.light_color(side)}'/>\n")
  }

  "<g class='line' stroke-width='1.8' filter='url(#glow)'>\n{paths}</g>\n"
}

// A halo lies along every stretch where she could flow on, and a ring marks where she does.
fn exits(view: View, passage: Passage) -> Html {
  some(:flow(chosen)) = passage.transition else return ""

  var marks = List<Html>()
  for side in Side.all {
    places = passage.smooth_exits.map(phase => view.light_at(passage.pattern, side, phase))
    ring = view.light_at(passage.pattern, side, chosen.exit)
    marks.push("""
      <path d='{drawing.dots(places)}' stroke-width='13' opacity='0.4'/>
      <circle cx='{ring.x}' cy='{ring.y}' r='9' stroke-width='1.5'/>

      """)
  }

  "<g class='line' stroke='{drawing.flow_color}'>\n{marks}</g>\n"
}

fn slack_marks(view: View, pattern: Pattern) -> Html {
  var places = List<Point>()
  for side in Side.all {
    for phase in drawing.phases_around(pattern) {
      swing = pattern.pose(phase).limb(side).swing()
      if view.performer.tension(swing) < 0.0 { places.push(view.light(side, swing)) }
    }
  }

  if places.is_empty() { return "" }
  "<path class='line' d='{drawing.dots(places)}' stroke='{drawing.slack_color}' stroke-width='4.5'/>\n"
}

fn ending(passage: Passage) -> Html {
  match passage.transition {
    some(:flow(found)) => {
      words = if found.ease.is_needed() { "eases into the next" } else { "flows into the next" }
      label(14.0, 305.0, "small flow", words)
    }
    some(:stall(_)) => label(14.0, 305.0, "small stall", "STALL before the next")
    none => label(14.0, 305.0, "small", "ends the routine")
  }
}

fn legend(y: F64) -> Html {
  """
    <text y='{y}' class='small'>Seen from behind:
    <tspan fill='{drawing.light_color(:left)}'>● left light</tspan>
    <tspan dx='14' fill='{drawing.light_color(:right)}'>● right light</tspan>
    <tspan dx='14' fill='{drawing.flow_color}'>● could flow on here</tspan>
    <tspan dx='14' fill='{drawing.flow_color}'>○ flows on here</tspan>
    <tspan dx='14' fill='{drawing.slack_color}'>● slack string</tspan></text>

    """
}
