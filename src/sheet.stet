// The count sheet: what to do on which count.
import printf
import unicode
import unicode/wrapping
import ./body { Angle, full_turn }
import ./ease { Ease }
import ./gaps { Gap }
import ./pattern { Pattern, phases_per_repeat }
import ./performance { Performance, Section }
import ./plan { Part }
import ./routine { Routine }
import ./slack { Span }

const warning_width = 76.0  // characters

pub data Entry { count: Text, time: Text, label: Text, notes: List<Text>, warnings: List<Text> }

pub fn entries(played: Performance) -> List<Entry> {
  // Every section is listed: a stall as a stall, a flow as a flow, and a pattern by its name.
  claim result.size == played.sections.size
  claim every i, section in played.sections {
    match section.part {
      :stall(_) => result[i].label == "STALL"
      :flow(_) => result[i].label == "flow"
      :play(passage) => result[i].label == passage.pattern.name
      :wind_up | :wind_down => true
    }
  }

  played.sections.map(section => Entry {
    count: count_text(section.start),
    time: time_text(played.routine.performer.seconds(section.start)),
    label: label(section.part),
    notes: notes(played, section),
    warnings: warnings(section),
  })
}

pub fn text(played: Performance) -> Text {
  var rows: List<List<Text>> = [["Count", "Time", "Move", "Notes"]]
  for entry in entries(played) {
    rows.push([entry.count, entry.time, entry.label, entry.notes[0]])
    for note in entry.notes[1..] + entry.warnings { rows.push(["", "", "", note]) }
  }

  title = printf.replace_control_chars(played.routine.title)
  table = unicode.format_table(rows, [:right, :right])
  "{title}\n{settings(played.routine)}\n\n{table}\n{summary(played)}\n"
}

pub fn settings(listed: Routine) -> Text {
  performer = listed.performer
  limit = listed.smoothness
  "Tempo {performer.tempo}, arms {performer.arm} cm, strings {performer.string} cm. "
    + "A flow has to be within {limit.position} cm and {limit.velocity} cm/s."
}

pub fn summary(played: Performance) -> Text {
  counts = played.timeline.counts()
  flows = played.sections.count(section => section.part is :flow(_))
  eased = played.sections.count(section => section.part.is_eased())
  eased_text = if eased > 0 { " ({eased} eased)" } else { "" }
  stalls = played.sections.count(section => section.part is :stall(_))
  verdict: Str = if played.sections.any(section => section.has_slack()) {
    "A string would go slack where marked."
  } else {
    "The strings stay taut."
  }

  "{count_text(counts)} counts in {time_text(played.routine.performer.seconds(counts))}, "
    + "with {flows.with_noun("flow", "flows")}{eased_text} "
    + "and {stalls.with_noun("stall", "stalls")}. {verdict}"
}

pub fn label(part: Part) -> Text {
  match part {
    :wind_up => "wind up"
    :play(passage) => passage.pattern.name
    :flow(_) => "flow"
    :stall(_) => "STALL"
    :wind_down => "wind down"
  }
}

fn notes(played: Performance, section: Section) -> List<Text> {
  match section.part {
    :wind_up => ["from rest"]
    :play(passage) => {
      pattern = passage.pattern
      times = F64(passage.phases()) / F64(phases_per_repeat)
      [
        "{pattern.figure().text()}: {turns_text(pattern)}, {hands_text(pattern)}",
        "{repeat_text(pattern)}, played {times.round_to(2)}x",
      ]
    }
    :flow(found) => {
      arm = played.timeline.moves[section.first_move].from.right.arm
      cue = "with the right hand at {clock_hour(arm.angle)} o'clock, off by {gap_text(found.gap)}"
      if found.ease.is_needed() { [cue, ease_text(found.ease, section.start)] } else { [cue] }
    }
    :stall(stop) => {
      [_, hold, launch] = played.moves_of(section) else panic("a stall has three moves")
      [
        "no smooth moment: the closest is off by {gap_text(stop.closest)}",
        "brake, hang still from count {count_text(hold.start)} to {count_text(launch.start)}, "
          + "and launch",
      ]
    }
    :wind_down => ["to rest"]
  }
}

// An eased flow often falls midway between two hundredths. Going by its count as that's printed
// keeps the other two exactly a count away.
fn ease_text(eased: Ease, count: F64) -> Text {
  printed = count_text(count).to_float() else panic("a count is a number")
  "ease from count {count_text(printed - 1.0)} to {eased.leaving_speed()}%, join at {eased.joining_speed()}%, "
    + "and settle by count {count_text(printed + 1.0)}"
}

fn warnings(section: Section) -> List<Text> {
  left = spans_text(section.left_slack)
  right = spans_text(section.right_slack)
  if left == right { return warning_lines("both strings", left) }
  warning_lines("left string", left) + warning_lines("right string", right)
}

fn spans_text(spans: [Span]) -> Text {
  spans.map(span => "{count_text(span.from)}-{count_text(span.to)}").join(", ")
}

fn warning_lines(strings: Str, spans: Str) -> List<Text> {
  if spans.is_empty() { return [] }
  wrapping.at_spaces("SLACK: {strings} at counts {spans}", warning_width, word => F64(word.size))
}

pub fn turns_text(pattern: Pattern) -> Text {
  "arm {signed_turns(pattern.arm_turns)}, string {signed_turns(pattern.string_turns)} "
    + "in {pattern.counts.with_noun("count", "counts")}"
}

fn signed_turns(turns: Int) -> Text {
  if turns > 0 { "{turns} cw" } else if turns < 0 { "{-turns} ccw" } else { "0" }
}

pub fn hands_text(pattern: Pattern) -> Text { "{pattern.timing.name}-{pattern.direction.name}" }

pub fn repeat_text(pattern: Pattern) -> Text {
  length = pattern.repeat_length()
  unit = if length.numerator > length.denominator { "counts" } else { "count" }
  "repeats every {length.text()} {unit}"
}

fn gap_text(gap: Gap) -> Text {
  "{tenths(Int(gap.position_mm))} cm and {tenths(Int(gap.velocity_mm))} cm/s"
}

fn tenths(number: Int) -> Text { "{number / 10}.{number % 10}" }

fn count_text(count: F64) -> Text { count.to_fixed(2) }

fn time_text(seconds: F64) -> Text {
  total = (seconds * 10.0).round().to_int() else panic("a time is finite")
  "{total / 600}:{tenths(total % 600).pad_start(4, '0')}"
}

// The nearest hour on a clock face, where straight down is 6.
fn clock_hour(angle: Angle) -> Int { ((angle * 12 + full_turn / 2) / full_turn + 5) % 12 + 1 }
