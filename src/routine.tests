fn mistake_in(text: Str) -> Text {
  _ = parse(text) catch e { return "{e.line_number else 0}: {e.message}" }
  "no mistake"
}

test "settings and patterns are read, around comments and blank lines" {
  routine = parse("""
    \u{feff}# Friday's set
    title = Act 2: a = b
    tempo = 120\r
    arm=55
    string = 45
    position limit = 5
    velocity limit = 40

    Plain: arm 1 cw, string 3 ccw
    #2 is still to be learned
    Wheel : opposite, 3 repeats, string 2 cw,arm 0, split, 1 count
    """)

  expect routine.title == "Act 2: a = b"
  expect routine.performer == Performer { arm: 55, string: 45, tempo: 120 }
  expect routine.smoothness == Smoothness { position: 5, velocity: 40 }
  expect routine.patterns == [
    Pattern { name: "Plain", arm_turns: 1, string_turns: -3 },
    Pattern {
      name: "Wheel",
      arm_turns: 0,
      string_turns: 2,
      counts: 1,
      timing: :split,
      direction: :opposite,
      repeats: 3,
    },
  ]
}

fn written(turns: Turns) -> Text {
  if turns < 0 { "{-turns} ccw" } else { "{turns} cw" }
}

fn ease_clause(listed: Pattern) -> Text {
  if listed.ease is some(allowed) { ", ease {allowed}" } else { "" }
}

test "any pattern reads back as it was written" (listed: Pattern) {
  line = "P: arm {written(listed.arm_turns)}, string {written(listed.string_turns)}, "
    + "{listed.counts} counts, {listed.timing.name}, {listed.direction.name}, {listed.repeats} repeats"
  expect parse(line + ease_clause(listed)).patterns == [Pattern { ..listed, name: "P" }]
}

// Two lines can be just the same, and neither may be lost.
test "any routine reads back whole and in order, wherever its settings stand" (
  performer: Performer,
  smoothness: Smoothness,
  ease: Allowance,
  choices: [Pattern; 3],
  picks: List<u8>,
  place: u8,
) {
  patterns = ([u8(0)].list() + picks).map(pick => Pattern {
    ..choices[Int(pick) % 3],
    name: "Flower {pick % 3}, with a name that's a good deal longer than most",
  })

  var lines = patterns.map(
    each => "{each.name}: {each.repeats} repeat, {each.direction.name}, "
      + "{each.timing.name}, {each.counts} count, string {written(each.string_turns)}, "
      + "arm {written(each.arm_turns)}{ease_clause(each)}"
  )
  lines.insert(Int(place) % (lines.size + 1), """
    velocity limit = {smoothness.velocity}
    position limit = {smoothness.position}
    string = {performer.string}
    arm = {performer.arm}
    tempo = {performer.tempo}
    ease = {ease}
    """)
  expect parse(lines.join("\n")) == Routine { performer, smoothness, ease, patterns }
}

test "each mistake is named, with its line" {
  expect mistake_in("# nothing\n") == "0: the routine lists no patterns"
  expect mistake_in("\nhello").starts_with("2: expected 'setting = value'")
  expect mistake_in("speed = 3").starts_with("1: 'speed' isn't a setting")
  expect mistake_in("arm = 50\narm = 60") == "2: arm is given twice"
  expect mistake_in(": arm 1 cw, string 1 cw") == "1: a pattern needs a name before the colon"
  expect mistake_in("A: string 1 cw").starts_with("1: a pattern needs both arm and string")
  expect mistake_in("A: arm 1 cw").starts_with("1: a pattern needs both arm and string")
  expect mistake_in("A: arm 0, string 0 cw") == "1: the arm or the string has to turn"
  expect mistake_in("A: arm 1, string 1 cw").starts_with("1: turns need a number and a direction")
  expect mistake_in("A: arm 1 cw, string 1 cw, fast").starts_with("1: can't read 'fast'")
  expect mistake_in("A: arm 1 cw, string 1 cw, split, quarter") == "1: the timing is given twice"
}

test "no part of a pattern can be given twice" {
  part = each("arm 1 cw", "string 1 cw", "2 counts", "2 repeats", "split", "opposite", "ease 0")
  whole = "A: arm 1 cw, string 1 cw, 2 counts, 2 repeats, split, opposite, ease 0"
  expect mistake_in("{whole}, {part}").ends_with(" is given twice")
}

test "a number out of range is refused" {
  number = each("0", "-1", "1001", "1.5", "", "99999999999999999999")
  expect mistake_in("tempo = {number}") == "1: '{number}' isn't a whole number from 1 to 1000"
}

test "a pattern's own ease replaces the setting, whether it's more or less" {
  line = "A: arm 1 cw, string 1 cw"
  listed = parse("{line}\n{line}, ease 0\n{line}, ease 75\nease = 29")
  expect listed.patterns.map(each => Int(listed.allowance(each))) == [29, 0, 75]
  expect parse(line).ease == 0
}

test "an ease is one whole number from 0 to 75, given once" {
  number = each("-1", "76", "1.5", "20%", "lots", "99999999999999999999")
  refusal = "1: '{number}' isn't a whole number from 0 to 75"
  expect mistake_in("ease = {number}") == refusal
  expect mistake_in("A: arm 1 cw, string 1 cw, ease {number}") == refusal
  expect mistake_in("ease =") == "1: '' isn't a whole number from 0 to 75"
  expect mistake_in("A: arm 1 cw, string 1 cw, ease").starts_with("1: can't read 'ease'")
  expect mistake_in("A: arm 1 cw, string 1 cw, ease 5 5").starts_with("1: can't read 'ease 5 5'")
  expect mistake_in("ease = 0\nease = 0") == "2: ease is given twice"
}

test "a length is read with its line, wherever it stands" (counts: Positive) {
  line = "A: arm 1 cw, string 1 cw"
  expect parse("length = {counts}\n{line}").length == Length { counts, line_number: 1 }
  expect parse("{line}\n\n# The track\nlength={counts}").length == Length { counts, line_number: 4 }
  expect parse(line).length is none
}

test "a length is a whole number from 1 to 1,000" {
  number = each("0", "-1", "1001", "42.74", "", "64 counts", "99999999999999999999")
  expect mistake_in("\nlength = {number}") == "2: '{number}' isn't a whole number from 1 to 1000"
}

test "a damaged routine is read or refused, and never panics" (position: u8, byte: u8) {
  var text = copy "arm = 50\nA: arm 1 cw, string 3 ccw, split, opposite, 2 counts, 2 repeats".bytes
  text[Int(position) % text.size] = byte
  expect not mistake_in(text.utf8_lossy()).is_empty()
}
