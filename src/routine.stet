// A routine, as the performer lists it: some settings, and a line for each pattern.
import unicode
import ./body { Performer }
import ./pattern { Direction, Pattern, Timing }
import ./ranges { Allowance, Positive, Turns, max_ease, max_number }

// How far apart two patterns may be where one flows into the next, in cm and in cm/s.
pub data Smoothness { position: Positive = 10, velocity: Positive = 75 }

// How long the whole routine is to last. Its line is kept, since it may turn out to be too short.
pub data Length { counts: Positive, line_number: Int }

pub data Routine {
  title: Text = "Spinning lights",
  performer: Performer = Performer {},
  smoothness: Smoothness = Smoothness {},
  ease: Allowance = 0,
  length: Length? = none,
  patterns: List<Pattern> = [],
}

// How far she may ease the change out of a pattern.
pub fn Routine.allowance(self, from: Pattern) -> Allowance { from.ease else @ease }

pub data Mistake { line_number: Int?, message: Text }

type BadLine { message: Text }

fn bad_line(take message: Text) -> BadLine { BadLine { message } }

// One of the parts between the commas of a pattern's line.
type Clause =
  | arm(Turns)
  | string(Turns)
  | counts(Positive)
  | repeats(Positive)
  | timing(Timing)
  | direction(Direction)
  | ease(Allowance)

pub fn parse(text: Str) -> Routine {
  claim if succeeds { result.patterns.size > 0 }

  var routine = Routine {}, given = Set<Text>()
  for index, raw_line in text.trim_prefix("\u{feff}").lines() {
    line = unicode.trim(raw_line)
    if line.is_empty() or line.starts_with("#") { continue }
    line_number = index + 1
    read_line(edit routine, edit given, line, line_number) catch e {
      fail Mistake { line_number, message: e.message }
    }
  }

  if routine.patterns.is_empty() {
    fail Mistake { line_number: none, message: "the routine lists no patterns" }
  }

  routine
}

// Whichever of = and : comes first says what the line is, so a title can hold either.
fn read_line(edit routine: Routine, edit given: Set<Text>, line: Str, line_number: Int) {
  if line.cut('=') is (name, some(value)) and not name.contains(":") {
    note_once(edit given, name.trim())
    apply_setting(edit routine, name.trim(), value.trim(), line_number)
  } else if line.cut(':') is (name, some(clauses)) {
    routine.patterns.push(parse_pattern(name.trim(), clauses))
  } else {
    fail bad_line("expected 'setting = value' or 'Name: arm 1 cw, string 3 ccw'")
  }
}

fn note_once(edit given: Set<Text>, name: Str) {
  if given.has(name) { fail bad_line("{name} is given twice") }
  given.add(name)
}

fn apply_setting(edit routine: Routine, name: Str, value: Str, line_number: Int) {
  match name {
    "title" => routine.title = value
    "tempo" => routine.performer.tempo = parse_number(value)
    "arm" => routine.performer.arm = parse_number(value)
    "string" => routine.performer.string = parse_number(value)
    "position limit" => routine.smoothness.position = parse_number(value)
    "velocity limit" => routine.smoothness.velocity = parse_number(value)
    "ease" => routine.ease = parse_allowance(value)
    "length" => routine.length = Length { counts: parse_number(value), line_number }
    else => fail bad_line(
      "'{name}' isn't a setting: "
        + "try title, tempo, arm, string, position limit, velocity limit, ease or length"
    )
  }
}

fn parse_pattern(name: Str, clauses: Str) -> Pattern {
  if name.is_empty() { fail bad_line("a pattern needs a name before the colon") }

  var arm_turns: Turns = 0
  var string_turns: Turns = 0
  var counts: Positive = 4
  var repeats: Positive = 1
  var ease: Allowance? = none
  var timing = Timing.together, direction = Direction.same, given = Set<Text>()
  for text in clauses.split(',') {
    topic: Str = match parse_clause(text.trim()) {
      :arm(turns) => {
        arm_turns = turns
        "arm"
      }
      :string(turns) => {
        string_turns = turns
        "string"
      }
      :counts(number) => {
        counts = number
        "counts"
      }
      :repeats(number) => {
        repeats = number
        "repeats"
      }
      :timing(chosen) => {
        timing = chosen
        "the timing"
      }
      :direction(chosen) => {
        direction = chosen
        "the left hand's direction"
      }
      :ease(allowed) => {
        ease = allowed
        "ease"
      }
    }

    note_once(edit given, topic)
  }

  if not given.has("arm") or not given.has("string") {
    fail bad_line("a pattern needs both arm and string, as in 'arm 1 cw, string 3 ccw'")
  }

  if arm_turns == 0 and string_turns == 0 { fail bad_line("the arm or the string has to turn") }
  Pattern { name, arm_turns, string_turns, counts, timing, direction, repeats, ease }
}

fn parse_clause(text: Str) -> Clause {
  if Timing.from_name(text) is some(timing) { return :timing(timing) }
  if Direction.from_name(text) is some(direction) { return :direction(direction) }

  words = text.words().list()
  match words {
    ["arm", ..] => :arm(parse_turns(words[1..]))
    ["string", ..] => :string(parse_turns(words[1..]))
    ["ease", number] => :ease(parse_allowance(number))
    [number, "count" | "counts"] => :counts(parse_number(number))
    [number, "repeat" | "repeats"] => :repeats(parse_number(number))
    else => fail bad_line(
      "can't read '{text}': try arm, string, N counts, N repeats, ease N, "
        + "together, quarter, split, same or opposite"
    )
  }
}

fn parse_turns(words: [Str]) -> Turns {
  match words {
    ["0"] | ["0", "cw" | "ccw"] => 0
    [number, "cw"] => parse_number(number)
    [number, "ccw"] => -parse_number(number)
    else => fail bad_line("turns need a number and a direction, as in '3 cw' or '3 ccw'")
  }
}

fn parse_number(text: Str) -> Positive {
  if text.to_int() is some(number) and Positive.of(number) is some(positive) { return positive }

  fail bad_line("'{text}' isn't a whole number from 1 to {max_number}")
}

fn parse_allowance(text: Str) -> Allowance {
  if text.to_int() is some(number) and Allowance.of(number) is some(allowed) { return allowed }

  fail bad_line("'{text}' isn't a whole number from 0 to {max_ease}")
}
