import math { tau }
import ./body { Side }
import ./model
import ./performance
import ./samples { SmallRoutine, seconds_at }

test "times carry into minutes, and angles read as a clock" {
  expect [0.0, 9.94, 59.96, 3725.5].map(time_text) == ["0:00.0", "0:09.9", "1:00.0", "62:05.5"]
  expect [0, 900_000, 1_800_000, 2_100_000, 3_599_999].map(angle => clock_hour(Angle(angle)))
    == [6, 9, 12, 1, 6]
}

test "a name can't send commands to a terminal" {
  expect not text(samples.perform("title = a\u{1b}[2J\nb\u{1b}[2J: arm 1 cw, string 3 cw"))
    .contains("\u{1b}")
}

// By hand, this wheel is slack within 0.294 counts of the top.
test "slack is listed under its pattern, for one string or for both" {
  together = samples.perform("tempo = 60\nWheel: arm 0, string 1 cw, 2 counts, 2 repeats")
  expect entries(together)[1].warnings == ["SLACK: both strings at counts 2.71-3.29, 4.71-5.29"]
  expect text(together).contains("  SLACK: both strings at counts 2.71-3.29, 4.71-5.29\n")
  expect summary(together).ends_with("A string would go slack where marked.")

  split = samples.perform("tempo = 60\nWheel: arm 0, string 1 cw, 2 counts, split")
  expect entries(split)[1].warnings == [
    "SLACK: left string at counts 2.00-2.29, 3.71-4.00",
    "SLACK: right string at counts 2.71-3.29",
  ]
}

// The first wheel needs 90% of its speed to be taut at the top, and its left light gets there at
// 80%, on count 4.10. By hand, it's slack from 30 degrees before that, at 84%.
test "slack that only an ease brings is listed under the pattern where it happens" {
  wheels = "A: arm 0, string 1 cw, 2 counts, split\nB: arm 0, string 1 cw, 3 counts, split"
  listed = entries(samples.perform("tempo = 86\nvelocity limit = 20\n{wheels}"))
  eased = entries(samples.perform("tempo = 86\nvelocity limit = 20\nease = 20\n{wheels}"))
  expect listed[1].warnings.is_empty()
  expect eased[1].warnings == ["SLACK: left string at counts 3.90-4.10"]
}

// In split time the left hand is across the clock from the right, at 1 and then at 7.
test "a flow is cued by the right hand, and slack is listed in a stall too" {
  listed = entries(samples.perform(samples.varied))
  expect listed[2].notes == ["with the right hand at 7 o'clock, off by 5.0 cm and 33.0 cm/s"]
  expect listed[4].notes == ["with the right hand at 1 o'clock, off by 3.4 cm and 19.9 cm/s"]

  stall = entries(
    samples.perform("A: arm 0, string 1 cw, 1 count\nB: arm 0, string 2 cw, 5 counts, split")
  )[2]
  expect stall.label == "STALL"
  expect stall.warnings == ["SLACK: left string at counts 6.90-7.00"]
}

// The numbers in a line, in order.
fn numbers_in(line: Str) -> List<F64> {
  line.split_in(ascii_set(" :-,x%")).filter_map(word => word.to_float())
}

// Counts are printed to two decimal places.
fn expect_counts(printed: [F64], exact: [F64]) {
  expect printed.size == exact.size
  for index, count in printed { expect count.is_near(exact[index], 0.00501) }
}

fn check_entry(played: Performance, index: Size, entry: Entry) {
  section = played.sections[index]
  expect_counts(numbers_in(entry.count), [section.start])
  [minutes, seconds] = numbers_in(entry.time) else panic("a time has two parts")
  expect seconds < 60.0
  expect (minutes * 60.0 + seconds).is_near(seconds_at(played, section.start), 0.0501)

  match section.part {
    :play(passage) => {
      repeat = model.counts_at(passage.pattern, 1) * 3.6e6
      times = numbers_in(entry.notes[1]).last_items(1)
      var counts = section.end - section.start
      if played.sections[index - 1].part is :flow(found) {
        counts -= F64(found.ease.change) / 200.0
      }

      if played.sections[index + 1].part is :flow(found) {
        counts += F64(found.ease.change) / 200.0
      }

      expect_counts(times, [counts / repeat])
    }
    :flow(found) => {
      gap = found.gap
      :play(before) = played.sections[index - 1].part else panic("a flow follows a pattern")
      counts = model.counts_at(before.pattern, before.exit())
      hand = model.places(played.routine.performer, before.pattern, :right, counts).hand
      [hour, position, velocity] = numbers_in(entry.notes[0]) else panic("a flow has three numbers")
      turns_off = hour / 12.0 - hand.x.atan2(-hand.y) / tau
      expect 1.0 <= hour <= 12.0 and (turns_off - turns_off.round()).abs() * 12.0 <= 0.501
      expect [position, velocity] == [F64(gap.position_mm) / 10.0, F64(gap.velocity_mm) / 10.0]

      change = F64(found.ease.change)
      expect entry.notes.size == if change == 0.0 { 1 } else { 2 }
      if change != 0.0 {
        count = numbers_in(entry.count)[0]
        expect_counts(numbers_in(entry.notes[1]), [
          count - 1.0,
          100.0 + change,
          100.0 - change,
          count + 1.0,
        ])
      }
    }
    :stall(stop) => {
      expect numbers_in(entry.notes[0])
        == [F64(stop.closest.position_mm) / 10.0, F64(stop.closest.velocity_mm) / 10.0]
      expect_counts(numbers_in(entry.notes[1]), [section.start + 1.5, section.end - 1.5])
    }
    :wind_up | :wind_down => {}
  }

  // A warning may be wrapped over several lines.
  warnings = entry.warnings.join(" ").split_text("SLACK: ").list()
  for side in Side.all {
    own = warnings.filter(each => each.starts_with(side.name) or each.starts_with("both"))
    expect_counts(
      own.flat_map(each => numbers_in(each)),
      section.slack(side).flat_map(span => [span.from, span.to]),
    )
  }
}

test "each entry of any sheet reads back as what she does" (small: SmallRoutine) {
  played = performance.perform(small.or_easing().routine())
  for index, entry in entries(played) { check_entry(played, index, entry) }
}

fn squeezed(line: Str) -> Text { line.words().list().join(" ") }

test "any sheet prints all of its entries, and sums them up" (small: SmallRoutine) {
  played = performance.perform(small.or_easing().routine())
  listed = entries(played)
  lines = text(played).lines()
  expect squeezed(lines[4..lines.size - 1].join(" ")) == squeezed(
    listed
      .flat_map(each => [each.count, each.time, each.label] + each.notes + each.warnings)
      .join(" ")
  )

  last = lines[lines.size - 1]
  eased = listed.count(each => each.label == "flow" and each.notes.size == 2)
  expect last.count("eased") == min(eased, 1)
  [counts, minutes, seconds, flows, stalls] = numbers_in(
    last.replace(" ({eased} eased) and", " and")
  ) else panic("a summary has five numbers")
  expect_counts([counts], [played.timeline.counts()])
  expect (minutes * 60.0 + seconds).is_near(seconds_at(played, played.timeline.counts()), 0.0501)
  expect flows == F64(listed.count(each => each.label == "flow"))
  expect stalls == F64(listed.count(each => each.label == "STALL"))
  expect last.ends_with("stay taut.") == listed.all(each => each.warnings.is_empty())
}

test "the verdict warns even if only one of the strings goes slack" {
  (line, warning) = each(
    ("A: arm 0, string 2 ccw, 3 counts, split", "SLACK: left"),
    ("A: arm 2 cw, string 3 ccw, 3 counts, split", "SLACK: right"),
  )
  printed = text(samples.perform("tempo = 60\n{line}"))
  expect printed.count("SLACK") > 0 and printed.count(warning) == printed.count("SLACK")
  expect printed.ends_with("A string would go slack where marked.\n")
}

test "a long warning is wrapped to fit the picture" {
  played = samples.perform("tempo = 60\nWheel: arm 0, string 1 cw, 2 counts, 20 repeats")
  lines = entries(played)[1].warnings
  expect lines.size > 1 and lines.all(line => line.size <= 76)
}

test "the settings and a pattern's turns are listed as they were given" {
  played = samples.perform("arm = 55\nstring = 45\nWheel: arm 0, string 1 ccw, 1 count")
  expect text(played).lines()[..2] == [
    "Spinning lights",
    "Tempo 90, arms 55 cm, strings 45 cm. A flow has to be within 10 cm and 75 cm/s.",
  ]
  expect entries(played)[1].notes
    == ["circle: arm 0, string 1 ccw in 1 count, together-same", "repeats every 1 count, played 1x"]
}
