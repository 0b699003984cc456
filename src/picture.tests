import ./samples

test "a stall is on its pattern's card and on the count sheet" {
  svg = draw(samples.perform(samples.three_patterns))
  expect svg.count(">flows into the next<") == 1
  expect svg.count(">STALL before the next<") == 1
  expect svg.count("class='stall'>STALL<") == 1
  expect svg.contains(">repeats every 5/2 counts<")
}

test "slack is drawn and listed only where there is some" {
  mark = "stroke='{drawing.slack_color}' stroke-width='4.5'"
  slow = draw(samples.perform("tempo = 60\nWheel: arm 0, string 1 cw, 2 counts"))
  expect slow.contains(mark)
  expect slow.contains("class='slack'>SLACK: both strings at counts 2.71-3.29<")

  taut = draw(samples.perform(samples.three_patterns))
  expect not taut.contains(mark) and not taut.contains("SLACK")
}

test "a name can't add markup" {
  svg = draw(samples.perform("title = </title><b>\n<b>&\u{1}: arm 1 cw, string 3 cw"))
  expect not svg.contains("<b>") and not svg.contains("\u{1}")
  expect svg.contains("&lt;b&gt;&amp;")
}
