// Whole routines with a length, and the sheets that they print.
import ./samples
import ./sheet

fn sheet_for(text: Str) -> Text { sheet.text(samples.perform(text)) }

test "one flower is played 2.75x to fill 15 counts" {
  printed = sheet_for("""
    tempo = 120
    length = 15
    Four petals: arm 1 cw, string 3 ccw
    """)
  expect printed == """
    Spinning lights
    Tempo 120, arms 60 cm, strings 60 cm. A flow has to be within 10 cm and 75 cm/s.

    Count    Time  Move         Notes
     0.00  0:00.0  wind up      from rest
     2.00  0:01.0  Four petals  4-petal antispin: arm 1 cw, string 3 ccw in 4 counts, together-same
                                repeats every 4 counts, played 2.75x
    13.00  0:06.5  wind down    to rest

    15.00 counts in 0:07.5, with 0 flows and 0 stalls. The strings stay taut.

    """
}

test "the last pattern gets more repeats after an ease" {
  printed = sheet_for("""
    tempo = 120
    ease = 50
    length = 24
    Big circles: arm 1 cw, string 1 cw, 2 counts, 2 repeats
    Four petals: arm 1 ccw, string 3 cw, 2 repeats
    """)
  expect printed == """
    Spinning lights
    Tempo 120, arms 60 cm, strings 60 cm. A flow has to be within 10 cm and 75 cm/s.

    Count    Time  Move         Notes
     0.00  0:00.0  wind up      from rest
     2.00  0:01.0  Big circles  circle: arm 1 cw, string 1 cw in 2 counts, together-same
                                repeats every 2 counts, played 2x
     6.15  0:03.1  flow         with the right hand at 6 o'clock, off by 0.0 cm and 37.7 cm/s
                                ease from count 5.15 to 70%, join at 130%, and settle by count 7.15
     6.15  0:03.1  Four petals  4-petal antispin: arm 1 ccw, string 3 cw in 4 counts, together-same
                                repeats every 4 counts, played 4x
    22.00  0:11.0  wind down    to rest

    24.00 counts in 0:12.0, with 1 flow (1 eased) and 0 stalls. The strings stay taut.

    """
}

test "a length that the patterns already add up to changes nothing" {
  printed = sheet_for("""
    tempo = 120
    ease = 50
    length = 16
    Big circles: arm 1 cw, string 1 cw, 2 counts, 2 repeats
    Four petals: arm 1 ccw, string 3 cw, 2 repeats
    """)
  expect printed == """
    Spinning lights
    Tempo 120, arms 60 cm, strings 60 cm. A flow has to be within 10 cm and 75 cm/s.

    Count    Time  Move         Notes
     0.00  0:00.0  wind up      from rest
     2.00  0:01.0  Big circles  circle: arm 1 cw, string 1 cw in 2 counts, together-same
                                repeats every 2 counts, played 2x
     6.15  0:03.1  flow         with the right hand at 6 o'clock, off by 0.0 cm and 37.7 cm/s
                                ease from count 5.15 to 70%, join at 130%, and settle by count 7.15
     6.15  0:03.1  Four petals  4-petal antispin: arm 1 ccw, string 3 cw in 4 counts, together-same
                                repeats every 4 counts, played 2x
    14.00  0:07.0  wind down    to rest

    16.00 counts in 0:08.0, with 1 flow (1 eased) and 0 stalls. The strings stay taut.

    """
}

test "the longest length is filled after a stall" {
  printed = sheet_for("""
    tempo = 125
    Four petals: arm 1 cw, string 3 ccw
    Clover: arm 2 ccw, string 8 ccw, 7 counts, opposite, 2 repeats
    length = 1000
    """)
  expect printed == """
    Spinning lights
    Tempo 125, arms 60 cm, strings 60 cm. A flow has to be within 10 cm and 75 cm/s.

     Count    Time  Move         Notes
      0.00  0:00.0  wind up      from rest
      2.00  0:01.0  Four petals  4-petal antispin: arm 1 cw, string 3 ccw in 4 counts, together-same
                                 repeats every 4 counts, played 1x
      6.00  0:02.9  STALL        no smooth moment: the closest is off by 59.2 cm and 441.3 cm/s
                                 brake, hang still from count 7.50 to 8.50, and launch
     10.00  0:04.8  Clover       3-petal inspin: arm 2 ccw, string 8 ccw in 7 counts, together-opposite
                                 repeats every 7/2 counts, played 282.29x
    998.00  7:59.0  wind down    to rest

    1000.00 counts in 8:00.0, with 0 flows and 1 stall. The strings stay taut.

    """
}

test "the last pattern's own ease does nothing to its ending" {
  printed = sheet_for("""
    tempo = 120
    ease = 30
    length = 32
    Four petals: arm 1 ccw, string 3 cw, 2 repeats
    Five petals: arm 1 ccw, string 4 cw, 3 repeats, ease 75
    """)
  expect printed == """
    Spinning lights
    Tempo 120, arms 60 cm, strings 60 cm. A flow has to be within 10 cm and 75 cm/s.

    Count    Time  Move         Notes
     0.00  0:00.0  wind up      from rest
     2.00  0:01.0  Four petals  4-petal antispin: arm 1 ccw, string 3 cw in 4 counts, together-same
                                repeats every 4 counts, played 2.06x
    10.20  0:05.1  flow         with the right hand at 5 o'clock, off by 5.8 cm and 42.9 cm/s
                                ease from count 9.20 to 110%, join at 90%, and settle by count 11.20
    10.20  0:05.1  Five petals  5-petal antispin: arm 1 ccw, string 4 cw in 4 counts, together-same
                                repeats every 4 counts, played 4.94x
    30.00  0:15.0  wind down    to rest

    32.00 counts in 0:16.0, with 1 flow (1 eased) and 0 stalls. The strings stay taut.

    """
}

test "she winds down partway through a repeat that she joined at 80%" {
  printed = sheet_for("""
    tempo = 240
    position limit = 3
    velocity limit = 5
    ease = 20
    length = 20
    Bloom: arm 1 cw, string 5 cw, 6 counts
    Four petals: arm 1 ccw, string 3 cw
    """)
  expect printed == """
    Spinning lights
    Tempo 240, arms 60 cm, strings 60 cm. A flow has to be within 3 cm and 5 cm/s.

    Count    Time  Move         Notes
     0.00  0:00.0  wind up      from rest
     2.00  0:00.5  Bloom        4-petal inspin: arm 1 cw, string 5 cw in 6 counts, together-same
                                repeats every 6 counts, played 1.13x
     8.65  0:02.2  flow         with the right hand at 8 o'clock, off by 0.0 cm and 0.0 cm/s
                                ease from count 7.65 to 120%, join at 80%, and settle by count 9.65
     8.65  0:02.2  Four petals  4-petal antispin: arm 1 ccw, string 3 cw in 4 counts, together-same
                                repeats every 4 counts, played 2.31x
    18.00  0:04.5  wind down    to rest

    20.00 counts in 0:05.0, with 1 flow (1 eased) and 0 stalls. The strings stay taut.

    """
}
