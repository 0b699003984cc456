// Left and right are treated alike, and so are the two ways round.
import ./body { Side }
import ./performance { Performance }
import ./samples
import ./sheet

// The turns that an arm makes in each move of a section.
fn arm_turns(played: Performance, section: Size, side: Side) -> List<F64> {
  played.moves_of(played.sections[section])
    .map(move => (move.swing(side, 1.0).arm.angle - move.swing(side, 0.0).arm.angle).round_to(3))
}

test "both arms back down a quarter turn in a wind-down, and stay taut" {
  played = samples.perform("length = 13\nA: arm 1 cw, string 2 ccw, opposite")
  expect arm_turns(played, 2, :left) == [0.25] and arm_turns(played, 2, :right) == [-0.25]
  expect sheet.text(played) == """
    Spinning lights
    Tempo 90, arms 60 cm, strings 60 cm. A flow has to be within 10 cm and 75 cm/s.

    Count    Time  Move       Notes
     0.00  0:00.0  wind up    from rest
     2.00  0:01.3  A          3-petal antispin: arm 1 cw, string 2 ccw in 4 counts, together-opposite
                              repeats every 4 counts, played 2.25x
    11.00  0:07.3  wind down  to rest

    13.00 counts in 0:08.7, with 0 flows and 0 stalls. The strings stay taut.

    """
}

test "both arms go the longer way in a stall, and are held straight up" {
  played = samples.perform("""
    A: arm 1 cw, string 3 ccw, 3 counts, opposite
    B: arm 1 cw, string 5 cw, 3 counts, opposite
    """)
  expect arm_turns(played, 2, :left) == [-0.5, 0.0, -0.5]
  expect arm_turns(played, 2, :right) == [0.5, 0.0, 0.5]
  expect sheet.text(played) == """
    Spinning lights
    Tempo 90, arms 60 cm, strings 60 cm. A flow has to be within 10 cm and 75 cm/s.

    Count    Time  Move       Notes
     0.00  0:00.0  wind up    from rest
     2.00  0:01.3  A          4-petal antispin: arm 1 cw, string 3 ccw in 3 counts, together-opposite
                              repeats every 3 counts, played 1x
     5.00  0:03.3  STALL      no smooth moment: the closest is off by 69.9 cm and 508.9 cm/s
                              brake, hang still from count 6.50 to 7.50, and launch
     9.00  0:06.0  B          4-petal inspin: arm 1 cw, string 5 cw in 3 counts, together-opposite
                              repeats every 3 counts, played 1x
    12.00  0:08.0  wind down  to rest

    14.00 counts in 0:09.3, with 0 flows and 1 stall. The strings stay taut.

    """
}

test "a quarter-time flower winds up taut, whichever way it turns" {
  turns = each("arm 1 ccw, string 2 cw", "arm 1 cw, string 2 ccw")
  expect sheet.text(samples.perform("A: {turns}, quarter")) == """
    Spinning lights
    Tempo 90, arms 60 cm, strings 60 cm. A flow has to be within 10 cm and 75 cm/s.

    Count    Time  Move       Notes
     0.00  0:00.0  wind up    from rest
     2.00  0:01.3  A          3-petal antispin: {turns} in 4 counts, quarter-same
                              repeats every 4 counts, played 1x
     6.00  0:04.0  wind down  to rest

    8.00 counts in 0:05.3, with 0 flows and 0 stalls. The strings stay taut.

    """
}
