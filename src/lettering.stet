// Shortens titles and names to fit the picture. An SVG can't measure its own text, so this goes by
// DejaVu Sans, which is wider than most fonts.
import markup
import printf
import unicode
import ./drawing
import ./style

// Each is the class of that name in style.svg, which gives its size.
pub type Bold = title | caption | name

const sizes: List<F64> = Bold.all.map(kind => style.font_size(".{kind.name}"))

// Widths are in hundredths of the font's size.
const width_table: Str = embed "widths.txt"
const widths: Map<Int, Int> = read_widths(width_table)

// What another font supplies is taken to be this wide for each column that it has in a terminal.
const column_width = 63

fn read_widths(text: Str) -> Map<Int, Int> {
  var found = Map<Int, Int>()
  for line in text.lines() {
    if line.starts_with("#") { continue }
    numbers = line.words().list()
    first = numbers[0].parse_digits(16) else panic("a line begins with a code point")
    for offset, number in numbers[1..] {
      found[Int(first) + offset] = number.to_int() else panic("a width is a number")
    }
  }

  found
}

// An emoji may come from a color font, even if DejaVu has it.
fn width_of(grapheme: Str) -> Int {
  own = grapheme.char_list()
    .sum(each => widths.get(Int(each)) else column_width * unicode.char_width(each))
  if unicode.display_width(grapheme) == 2 { max(own, 2 * column_width) } else { own }
}

// A bold line that's at most `pixels` wide. `tone` is a second class, which gives it another color.
pub fn bold(x: F64, y: F64, kind: Bold, words: Str, pixels: F64, tone: Str = "") -> Html {
  classes = "{kind.name} {tone}"
  drawing.label(x, y, classes.trim_end(), fit(words, sizes[Int(kind)], pixels))
}

// The words as they'll be drawn, cut short with an ellipsis if they're wider than `pixels`.
fn fit(words: Str, size: F64, pixels: F64) -> Text {
  shown = printf.replace_control_chars(words)
  room = pixels / size * 100.0
  var width = 0, kept = ""
  for grapheme in unicode.graphemes(shown) {
    width += width_of(grapheme)
    if F64(width) > room { return "{kept}…" }
    if F64(width + width_of("…")) <= room { kept.add(grapheme) }
  }

  shown
}

// The same, for a font whose characters all have one width.
pub fn fit_columns(words: Str, columns: Int) -> Text {
  unicode.truncate(printf.replace_control_chars(words), columns)
}
