// The whole SVG.
import markup
import ./cards
import ./drawing { Block, label }
import ./lettering
import ./performance { Performance }
import ./plan { Part }
import ./sheet
import ./stage
import ./style

const margin = 20.0
const label_columns = 20
const line_height = 19.0

pub fn draw(played: Performance) -> Text {
  var blocks = List<Html>(), y = margin
  for block in [heading(played), stage.draw(played), cards.draw(played), count_sheet(played)] {
    blocks.push(drawing.placed(margin, y, block.markup))
    y += block.height + margin
  }

  width = drawing.width + 2.0 * margin
  document: Html = """
    <svg xmlns='http://www.w3.org/2000/svg' width='{width}' height='{y}' viewBox='0 0 {width} {y}'>
    <title>{played.routine.title}</title>
    {style.definitions}<rect width='{width}' height='{y}' fill='#05060e'/>
    {blocks}</svg>

    """
  document.xml()
}

fn heading(played: Performance) -> Block {
  title = lettering.bold(0.0, 26.0, :title, played.routine.title, drawing.width)
  Block {
    markup: "{title}{label(0.0, 50.0, "note", sheet.settings(played.routine))}",
    height: 50.0,
  }
}

fn count_sheet(played: Performance) -> Block {
  var lines: List<Html> = [label(20.0, 32.0, "pattern", "Count sheet")]
  var y = 62.0
  lines.push(row(y, "note", "Count", "Time", "Move"))
  for index, entry in sheet.entries(played) {
    y += line_height + 6.0
    tone = tone_of(played.sections[index].part)
    lines.push(row(y, tone, entry.count, entry.time, entry.label))
    for number, note in entry.notes + entry.warnings {
      if number > 0 { y += line_height }
      style_name = if number == 0 {
        tone
      } else if number < entry.notes.size {
        "note"
      } else {
        "slack"
      }

      lines.push(label(316.0, y, style_name, note))
    }
  }

  lines.push(label(20.0, y + 36.0, "pattern", sheet.summary(played)))
  height = y + 56.0
  Block { markup: "{drawing.panel(drawing.width, height)}<g class='sheet'>\n{lines}</g>\n", height }
}

fn row(y: F64, tone: Str, count: Str, time: Str, move: Str) -> Html {
  """
    <g text-anchor='end'>{label(68.0, y, tone, count)}{label(134.0, y, tone, time)}</g>
    {label(150.0, y, tone, lettering.fit_columns(move, label_columns))}
    """
}

table tone_of(part: Part) -> Str {
  :wind_up or :wind_down => "note"
  :play(_)               => "pattern"
  :flow(_)               => "flow"
  :stall(_)              => "stall"
}
