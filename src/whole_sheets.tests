// Whole routines, and the sheets that they print.
import ./samples
import ./sheet

fn sheet_for(text: Str) -> Text { sheet.text(samples.perform(text)) }

// Patterns, flows and stalls.

test "the sheet lists each pattern, flow and stall on its count" {
  expect sheet_for(samples.three_patterns) == """
    Three patterns
    Tempo 120, arms 60 cm, strings 60 cm. A flow has to be within 10 cm and 75 cm/s.

    Count    Time  Move       Notes
     0.00  0:00.0  wind up    from rest
     2.00  0:01.0  Antispin   4-petal antispin: arm 1 cw, string 3 ccw in 4 counts, together-same
                              repeats every 4 counts, played 2x
    10.00  0:05.0  flow       with the right hand at 6 o'clock, off by 0.0 cm and 0.0 cm/s
    10.00  0:05.0  Extension  circle: arm 1 ccw, string 1 ccw in 4 counts, together-same
                              repeats every 4 counts, played 1x
    14.00  0:07.0  STALL      no smooth moment: the closest is off by 77.1 cm and 583.2 cm/s
                              brake, hang still from count 15.50 to 16.50, and launch
    18.00  0:09.0  Triquetra  3-petal antispin: arm 2 cw, string 4 ccw in 5 counts, split-opposite
                              repeats every 5/2 counts, played 1x
    20.50  0:10.3  wind down  to rest

    22.50 counts in 0:11.3, with 1 flow and 1 stall. The strings stay taut.

    """
}

test "settings and a pattern's parts can come in any order, with Windows line endings" {
  expect sheet_for(samples.out_of_order) == """
    Act 2: fire = light
    Tempo 130, arms 55 cm, strings 52 cm. A flow has to be within 10 cm and 75 cm/s.

    Count    Time  Move         Notes
     0.00  0:00.0  wind up      from rest
     2.00  0:00.9  Four petals  4-petal antispin: arm 1 cw, string 3 ccw in 4 counts, together-opposite
                                repeats every 4 counts, played 2x
    10.00  0:04.6  flow         with the right hand at 6 o'clock, off by 0.0 cm and 20.4 cm/s
    10.00  0:04.6  Big circles  circle: arm 1 ccw, string 1 ccw in 4 counts, together-opposite
                                repeats every 4 counts, played 1x
    14.00  0:06.5  wind down    to rest

    16.00 counts in 0:07.4, with 1 flow and 0 stalls. The strings stay taut.

    """
}

test "a title and a name that are too wide for the picture are printed whole" {
  expect sheet_for(samples.capitals) == """
    MIDSUMMER NIGHT SHOWCASE AT THE OLD MARKET HALL, ACT TWO
    Tempo 90, arms 60 cm, strings 60 cm. A flow has to be within 10 cm and 75 cm/s.

    Count    Time  Move                   Notes
     0.00  0:00.0  wind up                from rest
     2.00  0:01.3  MOONWALK WINDMILL ONE  4-petal antispin: arm 1 cw, string 3 ccw in 4 counts, together-same
                                          repeats every 4 counts, played 1x
     6.00  0:04.0  flow                   with the right hand at 6 o'clock, off by 0.0 cm and 0.0 cm/s
     6.00  0:04.0  B                      4-petal antispin: arm 1 cw, string 3 ccw in 4 counts, together-same
                                          repeats every 4 counts, played 1x
    10.00  0:06.7  wind down              to rest

    12.00 counts in 0:08.0, with 1 flow and 0 stalls. The strings stay taut.

    """
}

// Ways round, and slack.

test "each string of a slow wheel goes slack at its own counts" {
  printed = sheet_for("""
    tempo = 60
    Wheel: arm 0, string 1 cw, 2 counts, 2 repeats, quarter
    """)
  expect printed == """
    Spinning lights
    Tempo 60, arms 60 cm, strings 60 cm. A flow has to be within 10 cm and 75 cm/s.

    Count    Time  Move       Notes
     0.00  0:00.0  wind up    from rest
                              SLACK: left string at counts 1.20-1.78
     2.00  0:02.0  Wheel      circle: arm 0, string 1 cw in 2 counts, quarter-same
                              repeats every 2 counts, played 2x
                              SLACK: left string at counts 3.21-3.79, 5.21-5.79
                              SLACK: right string at counts 2.71-3.29, 4.71-5.29
     6.00  0:06.0  wind down  to rest

    8.00 counts in 0:08.0, with 0 flows and 0 stalls. A string would go slack where marked.

    """
}

test "a quarter-time flower winds up taut, whichever way it turns" {
  turns = each("arm 1 ccw, string 2 cw", "arm 1 cw, string 2 ccw")
  expect sheet_for("A: {turns}, quarter") == """
    Spinning lights
    Tempo 90, arms 60 cm, strings 60 cm. A flow has to be within 10 cm and 75 cm/s.

    Count    Time  Move       Notes
     0.00  0:00.0  wind up    from rest
     2.00  0:01.3  A          3-petal antispin: {turns} in 4 counts, quarter-same
                              repeats every 4 counts, played 1x
     6.00  0:04.0  wind down  to rest

    8.00 counts in 0:05.3, with 0 flows and 0 stalls. The strings stay taut.

    """
}

test "a mirrored flower that winds down partway through a repeat stays taut" {
  expect sheet_for(samples.mirrored_wind_down) == """
    Spinning lights
    Tempo 90, arms 60 cm, strings 60 cm. A flow has to be within 10 cm and 75 cm/s.

    Count    Time  Move       Notes
     0.00  0:00.0  wind up    from rest
     2.00  0:01.3  A          3-petal antispin: arm 1 cw, string 2 ccw in 4 counts, together-opposite
                              repeats every 4 counts, played 2.25x
    11.00  0:07.3  wind down  to rest

    13.00 counts in 0:08.7, with 0 flows and 0 stalls. The strings stay taut.

    """
}

test "a stall between two mirrored flowers stays taut" {
  expect sheet_for(samples.mirrored_stall) == """
    Spinning lights
    Tempo 90, arms 60 cm, strings 60 cm. A flow has to be within 10 cm and 75 cm/s.

    Count    Time  Move       Notes
     0.00  0:00.0  wind up    from rest
     2.00  0:01.3  A          4-petal antispin: arm 1 cw, string 3 ccw in 3 counts, together-opposite
                              repeats every 3 counts, played 1x
     5.00  0:03.3  STALL      no smooth moment: the closest is off by 69.9 cm and 508.9 cm/s
                              brake, hang still from count 6.50 to 7.50, and launch
     9.00  0:06.0  B          4-petal inspin: arm 1 cw, string 5 cw in 3 counts, together-opposite
                              repeats every 3 counts, played 1x
    12.00  0:08.0  wind down  to rest

    14.00 counts in 0:09.3, with 0 flows and 1 stall. The strings stay taut.

    """
}

test "a flow that reverses a string slackens it for a moment" {
  expect sheet_for(samples.reversing_flow) == """
    Spinning lights
    Tempo 90, arms 60 cm, strings 15 cm. A flow has to be within 10 cm and 75 cm/s.

    Count    Time  Move       Notes
     0.00  0:00.0  wind up    from rest
     2.00  0:01.3  A          4-petal antispin: arm 1 cw, string 3 ccw in 2 counts, together-same
                              repeats every 2 counts, played 1.02x
     4.04  0:02.7  flow       with the right hand at 6 o'clock, off by 9.0 cm and 66.7 cm/s
     4.04  0:02.7  B          circle: arm 0, string 3 cw in 2 counts, together-same
                              repeats every 2/3 count, played 1x
                              SLACK: both strings at counts 4.04-4.09
     4.71  0:03.1  wind down  to rest

    6.71 counts in 0:04.5, with 1 flow and 0 stalls. A string would go slack where marked.

    """
}

test "a wide gap that's closed the short way round leaves the strings taut" {
  printed = sheet_for("""
    tempo = 75
    position limit = 100
    velocity limit = 300
    A: arm 1 cw, string 3 cw, 3 counts
    B: arm 0, string 3 ccw
    """)
  expect printed == """
    Spinning lights
    Tempo 75, arms 60 cm, strings 60 cm. A flow has to be within 100 cm and 300 cm/s.

    Count    Time  Move       Notes
     0.00  0:00.0  wind up    from rest
     2.00  0:01.6  A          2-petal inspin: arm 1 cw, string 3 cw in 3 counts, together-same
                              repeats every 3 counts, played 1.23x
     5.70  0:04.6  flow       with the right hand at 9 o'clock, off by 80.3 cm and 231.6 cm/s
     5.70  0:04.6  B          circle: arm 0, string 3 ccw in 4 counts, together-same
                              repeats every 4/3 counts, played 1x
     7.03  0:05.6  wind down  to rest

    9.03 counts in 0:07.2, with 1 flow and 0 stalls. The strings stay taut.

    """
}

// Eases.

test "big circles ease into four petals" {
  printed = sheet_for("""
    tempo = 120
    ease = 50
    Big circles: arm 1 cw, string 1 cw, 2 counts, 2 repeats
    Four petals: arm 1 ccw, string 3 cw, 2 repeats
    """)
  expect printed == """
    Spinning lights
    Tempo 120, arms 60 cm, strings 60 cm. A flow has to be within 10 cm and 75 cm/s.

    Count    Time  Move         Notes
     0.00  0:00.0  wind up      from rest
     2.00  0:01.0  Big circles  circle: arm 1 cw, string 1 cw in 2 counts, together-same
                                repeats every 2 counts, played 2x
     6.15  0:03.1  flow         with the right hand at 6 o'clock, off by 0.0 cm and 37.7 cm/s
                                ease from count 5.15 to 70%, join at 130%, and settle by count 7.15
     6.15  0:03.1  Four petals  4-petal antispin: arm 1 ccw, string 3 cw in 4 counts, together-same
                                repeats every 4 counts, played 2x
    14.00  0:07.0  wind down    to rest

    16.00 counts in 0:08.0, with 1 flow (1 eased) and 0 stalls. The strings stay taut.

    """
}

test "an ease of 29 stops at 25%, so she stalls" {
  printed = sheet_for("""
    tempo = 120
    ease = 29
    Big circles: arm 1 cw, string 1 cw, 2 counts, 2 repeats
    Four petals: arm 1 ccw, string 3 cw, 2 repeats
    """)
  expect printed == """
    Spinning lights
    Tempo 120, arms 60 cm, strings 60 cm. A flow has to be within 10 cm and 75 cm/s.

    Count    Time  Move         Notes
     0.00  0:00.0  wind up      from rest
     2.00  0:01.0  Big circles  circle: arm 1 cw, string 1 cw in 2 counts, together-same
                                repeats every 2 counts, played 2x
     6.00  0:03.0  STALL        no smooth moment: the closest is off by 45.1 cm and 344.9 cm/s
                                brake, hang still from count 7.50 to 8.50, and launch
    10.00  0:05.0  Four petals  4-petal antispin: arm 1 ccw, string 3 cw in 4 counts, together-same
                                repeats every 4 counts, played 2x
    18.00  0:09.0  wind down    to rest

    20.00 counts in 0:10.0, with 0 flows and 1 stall. The strings stay taut.

    """
}

test "a pattern's own ease lets it flow, after running on" {
  printed = sheet_for("""
    tempo = 120
    Four petals: arm 1 cw, string 3 ccw, split, opposite, ease 10
    Five petals: arm 1 cw, string 4 ccw, split, opposite, 2 repeats
    """)
  expect printed == """
    Spinning lights
    Tempo 120, arms 60 cm, strings 60 cm. A flow has to be within 10 cm and 75 cm/s.

    Count    Time  Move         Notes
     0.00  0:00.0  wind up      from rest
     2.00  0:01.0  Four petals  4-petal antispin: arm 1 cw, string 3 ccw in 4 counts, split-opposite
                                repeats every 4 counts, played 1.06x
     6.20  0:03.1  flow         with the right hand at 7 o'clock, off by 5.8 cm and 42.9 cm/s
                                ease from count 5.20 to 110%, join at 90%, and settle by count 7.20
     6.20  0:03.1  Five petals  5-petal antispin: arm 1 cw, string 4 ccw in 4 counts, split-opposite
                                repeats every 4 counts, played 2x
    14.25  0:07.1  wind down    to rest

    16.25 counts in 0:08.1, with 1 flow (1 eased) and 0 stalls. The strings stay taut.

    """
}

test "one routine has plain flows, eased flows and stalls" {
  printed = sheet_for("""
    tempo = 125
    Big circles: ease 0, arm 1 ccw, string 1 ccw, 2 counts
    Triquetra: arm 1 cw, string 2 ccw, 2 counts, 2 repeats
    Four petals: arm 1 cw, string 3 ccw
    Quick petals: arm 1 cw, string 3 ccw, 2 counts, 2 repeats
    Bloom: arm 1 ccw, string 5 ccw, ease 75
    Split bloom: arm 1 ccw, string 5 ccw, split, ease 40
    ease = 30
    """)
  expect printed == """
    Spinning lights
    Tempo 125, arms 60 cm, strings 60 cm. A flow has to be within 10 cm and 75 cm/s.

    Count    Time  Move          Notes
     0.00  0:00.0  wind up       from rest
     2.00  0:01.0  Big circles   circle: arm 1 ccw, string 1 ccw in 2 counts, together-same
                                 repeats every 2 counts, played 1x
     4.00  0:01.9  STALL         no smooth moment: the closest is off by 45.4 cm and 347.6 cm/s
                                 brake, hang still from count 5.50 to 6.50, and launch
     8.00  0:03.8  Triquetra     3-petal antispin: arm 1 cw, string 2 ccw in 2 counts, together-same
                                 repeats every 2 counts, played 2x
    12.00  0:05.8  flow          with the right hand at 6 o'clock, off by 0.0 cm and 0.0 cm/s
    12.00  0:05.8  Four petals   4-petal antispin: arm 1 cw, string 3 ccw in 4 counts, together-same
                                 repeats every 4 counts, played 1x
    15.85  0:07.6  flow          with the right hand at 6 o'clock, off by 0.0 cm and 39.3 cm/s
                                 ease from count 14.85 to 130%, join at 70%, and settle by count 16.85
    15.85  0:07.6  Quick petals  4-petal antispin: arm 1 cw, string 3 ccw in 2 counts, together-same
                                 repeats every 2 counts, played 2x
    19.90  0:09.6  flow          with the right hand at 6 o'clock, off by 0.0 cm and 0.0 cm/s
                                 ease from count 18.90 to 120%, join at 80%, and settle by count 20.90
    19.90  0:09.6  Bloom         4-petal inspin: arm 1 ccw, string 5 ccw in 4 counts, together-same
                                 repeats every 4 counts, played 1x
    24.00  0:11.5  STALL         no smooth moment: the closest is off by 84.9 cm and 1110.8 cm/s
                                 brake, hang still from count 25.50 to 26.50, and launch
    28.00  0:13.4  Split bloom   4-petal inspin: arm 1 ccw, string 5 ccw in 4 counts, split-same
                                 repeats every 4 counts, played 1x
    32.00  0:15.4  wind down     to rest

    34.00 counts in 0:16.3, with 3 flows (2 eased) and 2 stalls. The strings stay taut.

    """
}

test "a one-count spin gets a second repeat, to ease or to settle" {
  printed = sheet_for("""
    tempo = 130
    ease = 75
    Spin: arm 0, string 1 cw, 1 count
    Bloom: arm 1 cw, string 5 cw
    Spin again: arm 0, string 1 cw, 1 count
    """)
  expect printed == """
    Spinning lights
    Tempo 130, arms 60 cm, strings 60 cm. A flow has to be within 10 cm and 75 cm/s.

    Count    Time  Move        Notes
     0.00  0:00.0  wind up     from rest
     2.00  0:00.9  Spin        circle: arm 0, string 1 cw in 1 count, together-same
                               repeats every 1 count, played 2x
     3.90  0:01.8  flow        with the right hand at 6 o'clock, off by 0.0 cm and 0.0 cm/s
                               ease from count 2.90 to 120%, join at 80%, and settle by count 4.90
     3.90  0:01.8  Bloom       4-petal inspin: arm 1 cw, string 5 cw in 4 counts, together-same
                               repeats every 4 counts, played 1x
     8.10  0:03.7  flow        with the right hand at 6 o'clock, off by 0.0 cm and 0.0 cm/s
                               ease from count 7.10 to 80%, join at 120%, and settle by count 9.10
     8.10  0:03.7  Spin again  circle: arm 0, string 1 cw in 1 count, together-same
                               repeats every 1 count, played 2x
    10.00  0:04.6  wind down   to rest

    12.00 counts in 0:05.5, with 2 flows (2 eased) and 0 stalls. The strings stay taut.

    """
}

test "settling and easing fit exactly into two counts" {
  printed = sheet_for("""
    tempo = 120
    ease = 10
    Clover: arm 1 cw, string 4 cw
    Big circles: arm 1 cw, string 1 cw, 2 counts
    Five petals: arm 1 ccw, string 4 cw
    """)
  expect printed == """
    Spinning lights
    Tempo 120, arms 60 cm, strings 60 cm. A flow has to be within 10 cm and 75 cm/s.

    Count    Time  Move         Notes
     0.00  0:00.0  wind up      from rest
     2.00  0:01.0  Clover       3-petal inspin: arm 1 cw, string 4 cw in 4 counts, together-same
                                repeats every 4 counts, played 1x
     6.05  0:03.0  flow         with the right hand at 6 o'clock, off by 0.0 cm and 18.8 cm/s
                                ease from count 5.05 to 90%, join at 110%, and settle by count 7.05
     6.05  0:03.0  Big circles  circle: arm 1 cw, string 1 cw in 2 counts, together-same
                                repeats every 2 counts, played 1x
     8.05  0:04.0  flow         with the right hand at 6 o'clock, off by 0.0 cm and 56.5 cm/s
                                ease from count 7.05 to 90%, join at 110%, and settle by count 9.05
     8.05  0:04.0  Five petals  5-petal antispin: arm 1 ccw, string 4 cw in 4 counts, together-same
                                repeats every 4 counts, played 1x
    12.00  0:06.0  wind down    to rest

    14.00 counts in 0:07.0, with 2 flows (2 eased) and 0 stalls. The strings stay taut.

    """
}

test "a stall after an ease begins on a half count, and holds for the longest" {
  printed = sheet_for("""
    tempo = 245
    ease = 75
    A: arm 0, string 1 cw, 5 counts, 3 repeats
    B: arm 0, string 2 cw, 5 counts
    Back: arm 0, string 1 ccw, 1 count
    """)
  expect printed == """
    Spinning lights
    Tempo 245, arms 60 cm, strings 60 cm. A flow has to be within 10 cm and 75 cm/s.

    Count    Time  Move       Notes
     0.00  0:00.0  wind up    from rest
     2.00  0:00.5  A          circle: arm 0, string 1 cw in 5 counts, together-same
                              repeats every 5 counts, played 3x
    16.85  0:04.1  flow       with the right hand at 6 o'clock, off by 0.0 cm and 30.8 cm/s
                              ease from count 15.85 to 130%, join at 70%, and settle by count 17.85
    16.85  0:04.1  B          circle: arm 0, string 2 cw in 5 counts, together-same
                              repeats every 5/2 counts, played 1x
    19.50  0:04.8  STALL      no smooth moment: the closest is off by 120.0 cm and 923.6 cm/s
                              brake, hang still from count 21.00 to 22.50, and launch
    24.00  0:05.9  Back       circle: arm 0, string 1 ccw in 1 count, together-same
                              repeats every 1 count, played 1x
    25.00  0:06.1  wind down  to rest

    27.00 counts in 0:06.6, with 1 flow (1 eased) and 1 stall. The strings stay taut.

    """
}

test "closing a gap and easing fit exactly into one repeat" {
  printed = sheet_for("""
    tempo = 135
    ease = 75
    velocity limit = 1
    A: arm 0, string 5 cw, 9 counts
    B: arm 0, string 5 cw, 9 counts
    C: arm 0, string 35 cw, 27 counts
    """)
  expect printed == """
    Spinning lights
    Tempo 135, arms 60 cm, strings 60 cm. A flow has to be within 10 cm and 1 cm/s.

    Count    Time  Move       Notes
     0.00  0:00.0  wind up    from rest
     2.00  0:00.9  A          circle: arm 0, string 5 cw in 9 counts, together-same
                              repeats every 9/5 counts, played 1x
     3.80  0:01.7  flow       with the right hand at 6 o'clock, off by 0.0 cm and 0.0 cm/s
     3.80  0:01.7  B          circle: arm 0, string 5 cw in 9 counts, together-same
                              repeats every 9/5 counts, played 1x
     5.40  0:02.4  flow       with the right hand at 6 o'clock, off by 0.0 cm and 0.0 cm/s
                              ease from count 4.40 to 140%, join at 60%, and settle by count 6.40
     5.40  0:02.4  C          circle: arm 0, string 35 cw in 27 counts, together-same
                              repeats every 27/35 count, played 2x
     7.14  0:03.2  wind down  to rest

    9.14 counts in 0:04.1, with 2 flows (1 eased) and 0 stalls. The strings stay taut.

    """
}

// Lengths.

test "one flower is played 2.75x to fill 15 counts" {
  printed = sheet_for("""
    tempo = 120
    length = 15
    Four petals: arm 1 cw, string 3 ccw
    """)
  expect printed == """
    Spinning lights
    Tempo 120, arms 60 cm, strings 60 cm. A flow has to be within 10 cm and 75 cm/s.

    Count    Time  Move         Notes
     0.00  0:00.0  wind up      from rest
     2.00  0:01.0  Four petals  4-petal antispin: arm 1 cw, string 3 ccw in 4 counts, together-same
                                repeats every 4 counts, played 2.75x
    13.00  0:06.5  wind down    to rest

    15.00 counts in 0:07.5, with 0 flows and 0 stalls. The strings stay taut.

    """
}

test "the last pattern gets more repeats after an ease" {
  printed = sheet_for("""
    tempo = 120
    ease = 50
    length = 24
    Big circles: arm 1 cw, string 1 cw, 2 counts, 2 repeats
    Four petals: arm 1 ccw, string 3 cw, 2 repeats
    """)
  expect printed == """
    Spinning lights
    Tempo 120, arms 60 cm, strings 60 cm. A flow has to be within 10 cm and 75 cm/s.

    Count    Time  Move         Notes
     0.00  0:00.0  wind up      from rest
     2.00  0:01.0  Big circles  circle: arm 1 cw, string 1 cw in 2 counts, together-same
                                repeats every 2 counts, played 2x
     6.15  0:03.1  flow         with the right hand at 6 o'clock, off by 0.0 cm and 37.7 cm/s
                                ease from count 5.15 to 70%, join at 130%, and settle by count 7.15
     6.15  0:03.1  Four petals  4-petal antispin: arm 1 ccw, string 3 cw in 4 counts, together-same
                                repeats every 4 counts, played 4x
    22.00  0:11.0  wind down    to rest

    24.00 counts in 0:12.0, with 1 flow (1 eased) and 0 stalls. The strings stay taut.

    """
}

test "a length that the patterns already add up to changes nothing" {
  printed = sheet_for("""
    tempo = 120
    ease = 50
    length = 16
    Big circles: arm 1 cw, string 1 cw, 2 counts, 2 repeats
    Four petals: arm 1 ccw, string 3 cw, 2 repeats
    """)
  expect printed == """
    Spinning lights
    Tempo 120, arms 60 cm, strings 60 cm. A flow has to be within 10 cm and 75 cm/s.

    Count    Time  Move         Notes
     0.00  0:00.0  wind up      from rest
     2.00  0:01.0  Big circles  circle: arm 1 cw, string 1 cw in 2 counts, together-same
                                repeats every 2 counts, played 2x
     6.15  0:03.1  flow         with the right hand at 6 o'clock, off by 0.0 cm and 37.7 cm/s
                                ease from count 5.15 to 70%, join at 130%, and settle by count 7.15
     6.15  0:03.1  Four petals  4-petal antispin: arm 1 ccw, string 3 cw in 4 counts, together-same
                                repeats every 4 counts, played 2x
    14.00  0:07.0  wind down    to rest

    16.00 counts in 0:08.0, with 1 flow (1 eased) and 0 stalls. The strings stay taut.

    """
}

test "the longest length is filled after a stall" {
  printed = sheet_for("""
    tempo = 125
    Four petals: arm 1 cw, string 3 ccw
    Clover: arm 2 ccw, string 8 ccw, 7 counts, opposite, 2 repeats
    length = 1000
    """)
  expect printed == """
    Spinning lights
    Tempo 125, arms 60 cm, strings 60 cm. A flow has to be within 10 cm and 75 cm/s.

     Count    Time  Move         Notes
      0.00  0:00.0  wind up      from rest
      2.00  0:01.0  Four petals  4-petal antispin: arm 1 cw, string 3 ccw in 4 counts, together-same
                                 repeats every 4 counts, played 1x
      6.00  0:02.9  STALL        no smooth moment: the closest is off by 59.2 cm and 441.3 cm/s
                                 brake, hang still from count 7.50 to 8.50, and launch
     10.00  0:04.8  Clover       3-petal inspin: arm 2 ccw, string 8 ccw in 7 counts, together-opposite
                                 repeats every 7/2 counts, played 282.29x
    998.00  7:59.0  wind down    to rest

    1000.00 counts in 8:00.0, with 0 flows and 1 stall. The strings stay taut.

    """
}

test "the last pattern's own ease does nothing to its ending" {
  printed = sheet_for("""
    tempo = 120
    ease = 30
    length = 32
    Four petals: arm 1 ccw, string 3 cw, 2 repeats
    Five petals: arm 1 ccw, string 4 cw, 3 repeats, ease 75
    """)
  expect printed == """
    Spinning lights
    Tempo 120, arms 60 cm, strings 60 cm. A flow has to be within 10 cm and 75 cm/s.

    Count    Time  Move         Notes
     0.00  0:00.0  wind up      from rest
     2.00  0:01.0  Four petals  4-petal antispin: arm 1 ccw, string 3 cw in 4 counts, together-same
                                repeats every 4 counts, played 2.06x
    10.20  0:05.1  flow         with the right hand at 5 o'clock, off by 5.8 cm and 42.9 cm/s
                                ease from count 9.20 to 110%, join at 90%, and settle by count 11.20
    10.20  0:05.1  Five petals  5-petal antispin: arm 1 ccw, string 4 cw in 4 counts, together-same
                                repeats every 4 counts, played 4.94x
    30.00  0:15.0  wind down    to rest

    32.00 counts in 0:16.0, with 1 flow (1 eased) and 0 stalls. The strings stay taut.

    """
}

test "she winds down partway through a repeat that she joined at 80%" {
  printed = sheet_for("""
    tempo = 240
    position limit = 3
    velocity limit = 5
    ease = 20
    length = 20
    Bloom: arm 1 cw, string 5 cw, 6 counts
    Four petals: arm 1 ccw, string 3 cw
    """)
  expect printed == """
    Spinning lights
    Tempo 240, arms 60 cm, strings 60 cm. A flow has to be within 3 cm and 5 cm/s.

    Count    Time  Move         Notes
     0.00  0:00.0  wind up      from rest
     2.00  0:00.5  Bloom        4-petal inspin: arm 1 cw, string 5 cw in 6 counts, together-same
                                repeats every 6 counts, played 1.13x
     8.65  0:02.2  flow         with the right hand at 8 o'clock, off by 0.0 cm and 0.0 cm/s
                                ease from count 7.65 to 120%, join at 80%, and settle by count 9.65
     8.65  0:02.2  Four petals  4-petal antispin: arm 1 ccw, string 3 cw in 4 counts, together-same
                                repeats every 4 counts, played 2.31x
    18.00  0:04.5  wind down    to rest

    20.00 counts in 0:05.0, with 1 flow (1 eased) and 0 stalls. The strings stay taut.

    """
}

test "a length is filled by a pattern that's still closing its gap when she settles" {
  printed = sheet_for("""
    tempo = 230
    ease = 50
    velocity limit = 20
    length = 25
    Circles: arm 1 cw, string 1 cw, 4 counts, 2 repeats
    Slow circles: arm 1 cw, string 1 cw, 6 counts
    """)
  expect printed == """
    Spinning lights
    Tempo 230, arms 60 cm, strings 60 cm. A flow has to be within 10 cm and 20 cm/s.

    Count    Time  Move          Notes
     0.00  0:00.0  wind up       from rest
     2.00  0:00.5  Circles       circle: arm 1 cw, string 1 cw in 4 counts, together-same
                                 repeats every 4 counts, played 2x
    10.10  0:02.6  flow          with the right hand at 6 o'clock, off by 0.0 cm and 0.0 cm/s
                                 ease from count 9.10 to 80%, join at 120%, and settle by count 11.10
    10.10  0:02.6  Slow circles  circle: arm 1 cw, string 1 cw in 6 counts, together-same
                                 repeats every 6 counts, played 2.17x
    23.00  0:06.0  wind down     to rest

    25.00 counts in 0:06.5, with 1 flow (1 eased) and 0 stalls. The strings stay taut.

    """
}

test "the shortest length leaves time to settle, and cuts an added repeat short" {
  printed = sheet_for("""
    tempo = 120
    ease = 75
    velocity limit = 1
    length = 8
    Fast: arm 0, string 3 cw, 1 count, 8 repeats
    Last: arm 0, string 2 cw, 1 count
    """)
  expect printed == """
    Spinning lights
    Tempo 120, arms 60 cm, strings 60 cm. A flow has to be within 10 cm and 1 cm/s.

    Count    Time  Move       Notes
     0.00  0:00.0  wind up    from rest
     2.00  0:01.0  Fast       circle: arm 0, string 3 cw in 1 count, together-same
                              repeats every 1/3 count, played 8x
     4.77  0:02.4  flow       with the right hand at 6 o'clock, off by 0.0 cm and 0.0 cm/s
                              ease from count 3.77 to 80%, join at 120%, and settle by count 5.77
     4.77  0:02.4  Last       circle: arm 0, string 2 cw in 1 count, together-same
                              repeats every 1/2 count, played 2.67x
     6.00  0:03.0  wind down  to rest

    8.00 counts in 0:04.0, with 1 flow (1 eased) and 0 stalls. The strings stay taut.

    """
}
