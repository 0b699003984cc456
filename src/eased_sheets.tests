// Whole routines that ease, and the sheets that they print.
import ./samples
import ./sheet

fn sheet_for(text: Str) -> Text { sheet.text(samples.perform(text)) }

test "big circles ease into four petals" {
  printed = sheet_for("""
    tempo = 120
    ease = 50
    Big circles: arm 1 cw, string 1 cw, 2 counts, 2 repeats
    Four petals: arm 1 ccw, string 3 cw, 2 repeats
    """)
  expect printed == """
    Spinning lights
    Tempo 120, arms 60 cm, strings 60 cm. A flow has to be within 10 cm and 75 cm/s.

    Count    Time  Move         Notes
     0.00  0:00.0  wind up      from rest
     2.00  0:01.0  Big circles  circle: arm 1 cw, string 1 cw in 2 counts, together-same
                                repeats every 2 counts, played 2x
     6.15  0:03.1  flow         with the right hand at 6 o'clock, off by 0.0 cm and 37.7 cm/s
                                ease from count 5.15 to 70%, join at 130%, and settle by count 7.15
     6.15  0:03.1  Four petals  4-petal antispin: arm 1 ccw, string 3 cw in 4 counts, together-same
                                repeats every 4 counts, played 2x
    14.00  0:07.0  wind down    to rest

    16.00 counts in 0:08.0, with 1 flow (1 eased) and 0 stalls. The strings stay taut.

    """
}

test "an ease of 29 stops at 25%, so she stalls as before" {
  printed = sheet_for("""
    tempo = 120
    ease = 29
    Big circles: arm 1 cw, string 1 cw, 2 counts, 2 repeats
    Four petals: arm 1 ccw, string 3 cw, 2 repeats
    """)
  expect printed == """
    Spinning lights
    Tempo 120, arms 60 cm, strings 60 cm. A flow has to be within 10 cm and 75 cm/s.

    Count    Time  Move         Notes
     0.00  0:00.0  wind up      from rest
     2.00  0:01.0  Big circles  circle: arm 1 cw, string 1 cw in 2 counts, together-same
                                repeats every 2 counts, played 2x
     6.00  0:03.0  STALL        no smooth moment: the closest is off by 45.1 cm and 344.9 cm/s
                                brake, hang still from count 7.50 to 8.50, and launch
    10.00  0:05.0  Four petals  4-petal antispin: arm 1 ccw, string 3 cw in 4 counts, together-same
                                repeats every 4 counts, played 2x
    18.00  0:09.0  wind down    to rest

    20.00 counts in 0:10.0, with 0 flows and 1 stall. The strings stay taut.

    """
}

test "a pattern's own ease lets it flow, after running on" {
  printed = sheet_for("""
    tempo = 120
    Four petals: arm 1 cw, string 3 ccw, split, opposite, ease 10
    Five petals: arm 1 cw, string 4 ccw, split, opposite, 2 repeats
    """)
  expect printed == """
    Spinning lights
    Tempo 120, arms 60 cm, strings 60 cm. A flow has to be within 10 cm and 75 cm/s.

    Count    Time  Move         Notes
     0.00  0:00.0  wind up      from rest
     2.00  0:01.0  Four petals  4-petal antispin: arm 1 cw, string 3 ccw in 4 counts, split-opposite
                                repeats every 4 counts, played 1.06x
     6.20  0:03.1  flow         with the right hand at 7 o'clock, off by 5.8 cm and 42.9 cm/s
                                ease from count 5.20 to 110%, join at 90%, and settle by count 7.20
     6.20  0:03.1  Five petals  5-petal antispin: arm 1 cw, string 4 ccw in 4 counts, split-opposite
                                repeats every 4 counts, played 2x
    14.25  0:07.1  wind down    to rest

    16.25 counts in 0:08.1, with 1 flow (1 eased) and 0 stalls. The strings stay taut.

    """
}

test "one routine has plain flows, eased flows and stalls" {
  printed = sheet_for("""
    tempo = 125
    Big circles: ease 0, arm 1 ccw, string 1 ccw, 2 counts
    Triquetra: arm 1 cw, string 2 ccw, 2 counts, 2 repeats
    Four petals: arm 1 cw, string 3 ccw
    Quick petals: arm 1 cw, string 3 ccw, 2 counts, 2 repeats
    Bloom: arm 1 ccw, string 5 ccw, ease 75
    Split bloom: arm 1 ccw, string 5 ccw, split, ease 40
    ease = 30
    """)
  expect printed == """
    Spinning lights
    Tempo 125, arms 60 cm, strings 60 cm. A flow has to be within 10 cm and 75 cm/s.

    Count    Time  Move          Notes
     0.00  0:00.0  wind up       from rest
     2.00  0:01.0  Big circles   circle: arm 1 ccw, string 1 ccw in 2 counts, together-same
                                 repeats every 2 counts, played 1x
     4.00  0:01.9  STALL         no smooth moment: the closest is off by 45.4 cm and 347.6 cm/s
                                 brake, hang still from count 5.50 to 6.50, and launch
     8.00  0:03.8  Triquetra     3-petal antispin: arm 1 cw, string 2 ccw in 2 counts, together-same
                                 repeats every 2 counts, played 2x
    12.00  0:05.8  flow          with the right hand at 6 o'clock, off by 0.0 cm and 0.0 cm/s
    12.00  0:05.8  Four petals   4-petal antispin: arm 1 cw, string 3 ccw in 4 counts, together-same
                                 repeats every 4 counts, played 1x
    15.85  0:07.6  flow          with the right hand at 6 o'clock, off by 0.0 cm and 39.3 cm/s
                                 ease from count 14.85 to 130%, join at 70%, and settle by count 16.85
    15.85  0:07.6  Quick petals  4-petal antispin: arm 1 cw, string 3 ccw in 2 counts, together-same
                                 repeats every 2 counts, played 2x
    19.90  0:09.6  flow          with the right hand at 6 o'clock, off by 0.0 cm and 0.0 cm/s
                                 ease from count 18.90 to 120%, join at 80%, and settle by count 20.90
    19.90  0:09.6  Bloom         4-petal inspin: arm 1 ccw, string 5 ccw in 4 counts, together-same
                                 repeats every 4 counts, played 1x
    24.00  0:11.5  STALL         no smooth moment: the closest is off by 84.9 cm and 1110.8 cm/s
                                 brake, hang still from count 25.50 to 26.50, and launch
    28.00  0:13.4  Split bloom   4-petal inspin: arm 1 ccw, string 5 ccw in 4 counts, split-same
                                 repeats every 4 counts, played 1x
    32.00  0:15.4  wind down     to rest

    34.00 counts in 0:16.3, with 3 flows (2 eased) and 2 stalls. The strings stay taut.

    """
}

test "a one-count spin gets a second repeat, to ease or to settle" {
  printed = sheet_for("""
    tempo = 130
    ease = 75
    Spin: arm 0, string 1 cw, 1 count
    Bloom: arm 1 cw, string 5 cw
    Spin again: arm 0, string 1 cw, 1 count
    """)
  expect printed == """
    Spinning lights
    Tempo 130, arms 60 cm, strings 60 cm. A flow has to be within 10 cm and 75 cm/s.

    Count    Time  Move        Notes
     0.00  0:00.0  wind up     from rest
     2.00  0:00.9  Spin        circle: arm 0, string 1 cw in 1 count, together-same
                               repeats every 1 count, played 2x
     3.90  0:01.8  flow        with the right hand at 6 o'clock, off by 0.0 cm and 0.0 cm/s
                               ease from count 2.90 to 120%, join at 80%, and settle by count 4.90
     3.90  0:01.8  Bloom       4-petal inspin: arm 1 cw, string 5 cw in 4 counts, together-same
                               repeats every 4 counts, played 1x
     8.10  0:03.7  flow        with the right hand at 6 o'clock, off by 0.0 cm and 0.0 cm/s
                               ease from count 7.10 to 80%, join at 120%, and settle by count 9.10
     8.10  0:03.7  Spin again  circle: arm 0, string 1 cw in 1 count, together-same
                               repeats every 1 count, played 2x
    10.00  0:04.6  wind down   to rest

    12.00 counts in 0:05.5, with 2 flows (2 eased) and 0 stalls. The strings stay taut.

    """
}

test "settling and easing fit exactly into two counts" {
  printed = sheet_for("""
    tempo = 120
    ease = 10
    Clover: arm 1 cw, string 4 cw
    Big circles: arm 1 cw, string 1 cw, 2 counts
    Five petals: arm 1 ccw, string 4 cw
    """)
  expect printed == """
    Spinning lights
    Tempo 120, arms 60 cm, strings 60 cm. A flow has to be within 10 cm and 75 cm/s.

    Count    Time  Move         Notes
     0.00  0:00.0  wind up      from rest
     2.00  0:01.0  Clover       3-petal inspin: arm 1 cw, string 4 cw in 4 counts, together-same
                                repeats every 4 counts, played 1x
     6.05  0:03.0  flow         with the right hand at 6 o'clock, off by 0.0 cm and 18.8 cm/s
                                ease from count 5.05 to 90%, join at 110%, and settle by count 7.05
     6.05  0:03.0  Big circles  circle: arm 1 cw, string 1 cw in 2 counts, together-same
                                repeats every 2 counts, played 1x
     8.05  0:04.0  flow         with the right hand at 6 o'clock, off by 0.0 cm and 56.5 cm/s
                                ease from count 7.05 to 90%, join at 110%, and settle by count 9.05
     8.05  0:04.0  Five petals  5-petal antispin: arm 1 ccw, string 4 cw in 4 counts, together-same
                                repeats every 4 counts, played 1x
    12.00  0:06.0  wind down    to rest

    14.00 counts in 0:07.0, with 2 flows (2 eased) and 0 stalls. The strings stay taut.

    """
}
