// Titles and names in the picture, against the room that they have in DejaVu Sans.
import unicode
import ./picture
import ./samples
import ./viewer { Element, Scene }

// Some characters, and how wide Chromium sets each in DejaVu Sans Bold, in 2,048ths of its size.
const letters = "ABCDEFGHIJKLMNOPQRSTUVWXYZ,eilmorwéЖ‱…\u{fffd} "

const advances = [
  1585, 1561, 1503, 1700, 1399, 1399, 1681, 1714, 762, 762, 1587, 1305, 2038, 1714, 1741, 1501,
  1741, 1577, 1475, 1397, 1663, 1585, 2259, 1579, 1483, 1485, 778, 1389, 702, 702, 2134, 1407,
  1010, 1892, 1389, 2507, 3864, 2048, 2280, 713,
]

// Kerning narrows most pairs, and widens this one the most.
const between_two_ts = 47

fn bold_width(words: Str, size: F64) -> F64 {
  known = letters.char_list()
  var units = 0, previous: Char = ' '
  for letter in words.chars {
    units += advances[known.find(letter) else panic("{letter} wasn't measured")]
    if previous == 'T' and letter == 'T' { units += between_two_ts }
    previous = letter
  }

  F64(units) * size / 2048.0
}

// A line of text as it's drawn, and the pixels that it has to itself.
data Shown { words: Text, size: F64, width: F64, room: F64 }

fn font_size(scene: Scene, style: Str) -> F64 {
  rules =
    scene.elements.first_where(each => each.name == "style") else panic("there's a style sheet")
  (_, some(rule)) =
    rules.words.cut_text(".{style} \{ font-size: ") else panic("{style} has no size")
  rule.cut('p').0.to_float() else panic("a size is in pixels")
}

// The first line in this style while the first pattern plays, which mustn't go past `right`.
fn shown(scene: Scene, style: Str, right: F64) -> Shown {
  line = scene.showing(2.0, each => each.has_class(style))[0]
  size = font_size(scene, style)
  Shown {
    words: line.words,
    size,
    width: bold_width(line.words, size),
    room: right - scene.place(line, line.number("x"), 0.0).x,
  }
}

// The title ends at the page's margin, and a card's name as far inside its card as it begins. A
// light can come as far left as 350 at the height of a caption.
fn bold_lines(scene: Scene) -> List<Shown> {
  card = scene.showing(0.0, each => each.has_class("panel"))[1]
  [
    shown(scene, "title", scene.elements[0].number("width") - 20.0),
    shown(scene, "caption", 350.0),
    shown(scene, "name", scene.place(card, card.number("width") - 14.0, 0.0).x),
  ]
}

// Whatever has room to spare is whole, and the rest loses little more than it has to.
fn check_name(name: Str) {
  scene = viewer.open(picture.draw(samples.perform("title = {name}\n{name}: arm 0, string 1 cw")))
  whole = name.replace("\u{1}", "\u{fffd}")
  for line in bold_lines(scene) {
    expect line.width <= line.room
    if line.words == whole { continue }

    kept = line.words.strip_suffix("…") else panic("{line.words} doesn't say that it's shortened")
    expect whole.starts_with(kept)
    one_more = unicode.first_graphemes(whole, unicode.grapheme_count(kept) + 1)
    expect min(bold_width(whole, line.size), bold_width("{one_more}…", line.size))
      > 0.88 * line.room
  }

  // The count sheet's font has one width, and 21 of its characters fit before the notes.
  label = scene.showing(0.0, each => each.has_class("pattern") and each.number("x") == 150.0)[0]
  expect label.words.char_count() <= 21
}

test "any title or name fits its place, and is only shortened as that needs" (
  picks: List<u8>,
  times: u8,
) {
  known = letters.char_list()
  word = picks.map(pick => "{known[Int(pick) % known.size]}").join("")
  check_name("A{word.repeat(1 + Int(times) % 8)}Z")
}

test "so does one that's all the same character, however wide" {
  letter = each("W", "T", "i", "m", "é", "Ж", "‱", "\u{1}")
  check_name(letter.repeat(each(6, 12, 21, 31, 47, 120)))
}

test "an everyday name is whole everywhere" {
  played = samples.perform("title = Inspin bloom\nInspin bloom: arm 1 cw, string 5 cw")
  expect viewer.open(picture.draw(played)).words_at(2.0).count(words => words == "Inspin bloom")
    == 4
}

test "a title and a name in capitals are shortened to fit" {
  played = samples.perform(samples.capitals)
  for line in bold_lines(viewer.open(picture.draw(played))) {
    expect line.width <= line.room and line.words.ends_with("…")
  }
}
