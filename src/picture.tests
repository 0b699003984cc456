import ./performance
import ./samples { Small }

test "a stall is on the stage, on its pattern's card and on the count sheet" {
  svg = draw(samples.perform(samples.three_patterns))
  expect svg.count("class='caption stall'>STALL<") == 1
  expect svg.count(">flows into the next<") == 1
  expect svg.count(">STALL before the next<") == 1
  expect svg.count("class='stall'>STALL<") == 1
  expect svg.contains(">repeats every 5/2 counts<")
}

test "slack is drawn and listed only where there is some" {
  mark = "stroke='{drawing.slack_color}' stroke-width='4.5'"
  slow = draw(samples.perform("tempo = 60\nWheel: arm 0, string 1 cw, 2 counts"))
  expect slow.contains(mark)
  expect slow.contains("class='slack'>SLACK: both strings at counts 2.71-3.29<")

  taut = draw(samples.perform(samples.three_patterns))
  expect not taut.contains(mark) and not taut.contains("SLACK")
}

test "a name can't add markup" {
  svg = draw(samples.perform("title = </title><b>\n<b>&\u{1}: arm 1 cw, string 3 cw"))
  expect not svg.contains("<b>") and not svg.contains("\u{1}")
  expect svg.contains("&lt;b&gt;&amp;")
}

// A browser drops an animation whose times are out of order or out of range.
test "every animation is valid, and every stall is shown" (small: Small) {
  played = performance.perform(small.routine())
  svg = draw(played)
  for rest in svg.split_text("keyTimes='").list()[1..] {
    parts = rest.split('\'').list()
    times = parts[0].split(';').map(time => time.to_float() else panic("not a number: {time}"))
    expect times[0] == 0.0 and times.is_sorted() and times[times.size - 1] <= 1.0
    expect parts[2].split(';').count() == times.size
  }

  stalls = played.sections.count(section => section.part is :stall(_))
  expect svg.count(">STALL<") == 2 * stalls
  expect not svg.contains("NaN") and not svg.contains("Infinity")
}
