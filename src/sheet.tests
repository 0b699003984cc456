import ./samples

test "the sheet lists each pattern, flow and stall on its count" {
  expect text(samples.perform(samples.three_patterns)) == """
    Three patterns
    Tempo 120, arms 60 cm, strings 60 cm. A flow has to be within 10 cm and 75 cm/s.

    Count    Time  Move       Notes
     0.00  0:00.0  wind up    from rest
     2.00  0:01.0  Antispin   4-petal antispin: arm 1 cw, string 3 ccw in 4 counts, together-same
                              repeats every 4 counts, played 2x
    10.00  0:05.0  flow       with the right hand at 6 o'clock, off by 0.0 cm and 0.0 cm/s
    10.00  0:05.0  Extension  circle: arm 1 ccw, string 1 ccw in 4 counts, together-same
                              repeats every 4 counts, played 1x
    14.00  0:07.0  STALL      no smooth moment: the closest is off by 77.1 cm and 583.2 cm/s
                              brake, hang still from count 15.50 to 16.50, and launch
    18.00  0:09.0  Triquetra  3-petal antispin: arm 2 cw, string 4 ccw in 5 counts, split-opposite
                              repeats every 5/2 counts, played 1x
    20.50  0:10.3  wind down  to rest

    22.50 counts in 0:11.3, with 1 flow and 1 stall. The strings stay taut.

    """
}

test "times carry into minutes, and angles read as a clock" {
  expect [0.0, 9.94, 59.96, 3725.5].map(time_text) == ["0:00.0", "0:09.9", "1:00.0", "62:05.5"]
  expect [0, 900_000, 1_800_000, 2_100_000, 3_599_999].map(angle => clock_hour(Angle(angle)))
    == [6, 9, 12, 1, 6]
}

test "a name can't send commands to a terminal" {
  expect not text(samples.perform("title = a\u{1b}[2J\nb\u{1b}[2J: arm 1 cw, string 3 cw"))
    .contains("\u{1b}")
}

// By hand, this wheel is slack within 0.294 counts of the top.
test "slack is listed under its pattern, for one string or for both" {
  together = samples.perform("tempo = 60\nWheel: arm 0, string 1 cw, 2 counts, 2 repeats")
  expect entries(together)[1].warnings == ["SLACK: both strings at counts 2.71-3.29, 4.71-5.29"]
  expect text(together).contains("  SLACK: both strings at counts 2.71-3.29, 4.71-5.29\n")
  expect summary(together).ends_with("A string would go slack where marked.")

  split = samples.perform("tempo = 60\nWheel: arm 0, string 1 cw, 2 counts, split")
  expect entries(split)[1].warnings == [
    "SLACK: left string at counts 2.00-2.29, 3.71-4.00",
    "SLACK: right string at counts 2.71-3.29",
  ]
}
