// Whole routines, and the sheets that they print.
import ./samples
import ./sheet

fn sheet_for(text: Str) -> Text { sheet.text(samples.perform(text)) }

test "settings and a pattern's parts can come in any order, with Windows line endings" {
  expect sheet_for(samples.out_of_order) == """
    Act 2: fire = light
    Tempo 130, arms 55 cm, strings 52 cm. A flow has to be within 10 cm and 75 cm/s.

    Count    Time  Move         Notes
     0.00  0:00.0  wind up      from rest
     2.00  0:00.9  Four petals  4-petal antispin: arm 1 cw, string 3 ccw in 4 counts, together-opposite
                                repeats every 4 counts, played 2x
    10.00  0:04.6  flow         with the right hand at 6 o'clock, off by 0.0 cm and 20.4 cm/s
    10.00  0:04.6  Big circles  circle: arm 1 ccw, string 1 ccw in 4 counts, together-opposite
                                repeats every 4 counts, played 1x
    14.00  0:06.5  wind down    to rest

    16.00 counts in 0:07.4, with 1 flow and 0 stalls. The strings stay taut.

    """
}

test "each string of a slow wheel goes slack at its own counts" {
  printed = sheet_for("""
    tempo = 60
    Wheel: arm 0, string 1 cw, 2 counts, 2 repeats, quarter
    """)
  expect printed == """
    Spinning lights
    Tempo 60, arms 60 cm, strings 60 cm. A flow has to be within 10 cm and 75 cm/s.

    Count    Time  Move       Notes
     0.00  0:00.0  wind up    from rest
                              SLACK: left string at counts 1.20-1.78
     2.00  0:02.0  Wheel      circle: arm 0, string 1 cw in 2 counts, quarter-same
                              repeats every 2 counts, played 2x
                              SLACK: left string at counts 3.21-3.79, 5.21-5.79
                              SLACK: right string at counts 2.71-3.29, 4.71-5.29
     6.00  0:06.0  wind down  to rest

    8.00 counts in 0:08.0, with 0 flows and 0 stalls. A string would go slack where marked.

    """
}

test "a stall after an ease begins on a half count, and holds for the longest" {
  printed = sheet_for("""
    tempo = 245
    ease = 75
    A: arm 0, string 1 cw, 5 counts, 3 repeats
    B: arm 0, string 2 cw, 5 counts
    Back: arm 0, string 1 ccw, 1 count
    """)
  expect printed == """
    Spinning lights
    Tempo 245, arms 60 cm, strings 60 cm. A flow has to be within 10 cm and 75 cm/s.

    Count    Time  Move       Notes
     0.00  0:00.0  wind up    from rest
     2.00  0:00.5  A          circle: arm 0, string 1 cw in 5 counts, together-same
                              repeats every 5 counts, played 3x
    16.85  0:04.1  flow       with the right hand at 6 o'clock, off by 0.0 cm and 30.8 cm/s
                              ease from count 15.85 to 130%, join at 70%, and settle by count 17.85
    16.85  0:04.1  B          circle: arm 0, string 2 cw in 5 counts, together-same
                              repeats every 5/2 counts, played 1x
    19.50  0:04.8  STALL      no smooth moment: the closest is off by 120.0 cm and 923.6 cm/s
                              brake, hang still from count 21.00 to 22.50, and launch
    24.00  0:05.9  Back       circle: arm 0, string 1 ccw in 1 count, together-same
                              repeats every 1 count, played 1x
    25.00  0:06.1  wind down  to rest

    27.00 counts in 0:06.6, with 1 flow (1 eased) and 1 stall. The strings stay taut.

    """
}

test "closing a gap and easing fit exactly into one repeat" {
  printed = sheet_for("""
    tempo = 135
    ease = 75
    velocity limit = 1
    A: arm 0, string 5 cw, 9 counts
    B: arm 0, string 5 cw, 9 counts
    C: arm 0, string 35 cw, 27 counts
    """)
  expect printed == """
    Spinning lights
    Tempo 135, arms 60 cm, strings 60 cm. A flow has to be within 10 cm and 1 cm/s.

    Count    Time  Move       Notes
     0.00  0:00.0  wind up    from rest
     2.00  0:00.9  A          circle: arm 0, string 5 cw in 9 counts, together-same
                              repeats every 9/5 counts, played 1x
     3.80  0:01.7  flow       with the right hand at 6 o'clock, off by 0.0 cm and 0.0 cm/s
     3.80  0:01.7  B          circle: arm 0, string 5 cw in 9 counts, together-same
                              repeats every 9/5 counts, played 1x
     5.40  0:02.4  flow       with the right hand at 6 o'clock, off by 0.0 cm and 0.0 cm/s
                              ease from count 4.40 to 140%, join at 60%, and settle by count 6.40
     5.40  0:02.4  C          circle: arm 0, string 35 cw in 27 counts, together-same
                              repeats every 27/35 count, played 2x
     7.14  0:03.2  wind down  to rest

    9.14 counts in 0:04.1, with 2 flows (1 eased) and 0 stalls. The strings stay taut.

    """
}

test "a length is filled by a pattern that's still closing its gap when she settles" {
  printed = sheet_for("""
    tempo = 230
    ease = 50
    velocity limit = 20
    length = 25
    Circles: arm 1 cw, string 1 cw, 4 counts, 2 repeats
    Slow circles: arm 1 cw, string 1 cw, 6 counts
    """)
  expect printed == """
    Spinning lights
    Tempo 230, arms 60 cm, strings 60 cm. A flow has to be within 10 cm and 20 cm/s.

    Count    Time  Move          Notes
     0.00  0:00.0  wind up       from rest
     2.00  0:00.5  Circles       circle: arm 1 cw, string 1 cw in 4 counts, together-same
                                 repeats every 4 counts, played 2x
    10.10  0:02.6  flow          with the right hand at 6 o'clock, off by 0.0 cm and 0.0 cm/s
                                 ease from count 9.10 to 80%, join at 120%, and settle by count 11.10
    10.10  0:02.6  Slow circles  circle: arm 1 cw, string 1 cw in 6 counts, together-same
                                 repeats every 6 counts, played 2.17x
    23.00  0:06.0  wind down     to rest

    25.00 counts in 0:06.5, with 1 flow (1 eased) and 0 stalls. The strings stay taut.

    """
}

test "the shortest length leaves time to settle, and cuts an added repeat short" {
  printed = sheet_for("""
    tempo = 120
    ease = 75
    velocity limit = 1
    length = 8
    Fast: arm 0, string 3 cw, 1 count, 8 repeats
    Last: arm 0, string 2 cw, 1 count
    """)
  expect printed == """
    Spinning lights
    Tempo 120, arms 60 cm, strings 60 cm. A flow has to be within 10 cm and 1 cm/s.

    Count    Time  Move       Notes
     0.00  0:00.0  wind up    from rest
     2.00  0:01.0  Fast       circle: arm 0, string 3 cw in 1 count, together-same
                              repeats every 1/3 count, played 8x
     4.77  0:02.4  flow       with the right hand at 6 o'clock, off by 0.0 cm and 0.0 cm/s
                              ease from count 3.77 to 80%, join at 120%, and settle by count 5.77
     4.77  0:02.4  Last       circle: arm 0, string 2 cw in 1 count, together-same
                              repeats every 1/2 count, played 2.67x
     6.00  0:03.0  wind down  to rest

    8.00 counts in 0:04.0, with 1 flow (1 eased) and 0 stalls. The strings stay taut.

    """
}
