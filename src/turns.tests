// How many turns each arm and string makes in the animation, against what the sheet lists.
import ./body { Side }
import ./performance { Performance, Section }
import ./samples { SmallRoutine, seconds_at, watch }
import ./sheet
import ./viewer { Scene }

// Clockwise, and measured against the room.
data Made { arm: F64, string: F64 }

// The left side is drawn first. A string's rotation is drawn from its arm's.
fn made_in(scene: Scene, played: Performance, section: Section, side: Side) -> Made {
  (start, end) = (seconds_at(played, section.start), seconds_at(played, section.end))
  turns = scene.elements.filter_map(
    each => (try each.animated("rotate", end) - try each.animated("rotate", start)) / 360.0
  )
  expect turns.size == 4
  arm = turns[2 * Int(side)]
  Made { arm, string: arm + turns[2 * Int(side) + 1] }
}

// A joint ends on its figure, so being within half a turn means that it went the short way round.
fn check_turns(played: Performance) {
  scene = watch(played)
  for index, section in played.sections {
    :play(passage) = section.part else continue
    pattern = passage.pattern
    gap = if played.sections[index - 1].part is :flow(_) { 0.5 } else { 0.0 }
    times = F64(passage.phases()) / 3.6e6 / F64(pattern.arm_turns.gcd(pattern.string_turns))
    for side in Side.all {
      listed = if side == :left and pattern.direction == :opposite { -times } else { times }
      made = made_in(scene, played, section, side)
      expect made.arm.is_near(F64(pattern.arm_turns) * listed, gap + 0.001)
      expect made.string.is_near(F64(pattern.string_turns) * listed, gap + 0.001)
    }
  }
}

test "every arm and string makes the turns that are listed, give or take a flow's gap" (
  small: SmallRoutine,
) {
  check_turns(performance.perform(small.in_any_style()))
}

// At 24 counts, a gap is still closing when she has settled from an ease.
test "so they do in everyday flows with a wide gap, eased or not" {
  limits = each("velocity limit = 75", "velocity limit = 20\nease = 75")
  counts = each(2, 24)
  check_turns(samples.perform("""
    tempo = {30 * counts}
    string = 15
    position limit = 100
    {limits}
    A: arm 1 cw, string {each("3 cw", "3 ccw")}, {counts} counts
    B: arm {each("0", "1 cw", "1 ccw")}, string {each("2 ccw", "3 cw")}, {counts} counts
    """))
}

test "a flow that reverses a string draws the next pattern's whole circle" {
  played = samples.perform("""
    string = 15
    A: arm 1 cw, string 3 ccw, 2 counts
    B: arm 0, string 3 cw, 2 counts
    """)
  expect made_in(watch(played), played, played.sections[3], each(Side.all)).string
    .is_near(1.19, 0.005)
  expect sheet.text(played) == """
    Spinning lights
    Tempo 90, arms 60 cm, strings 15 cm. A flow has to be within 10 cm and 75 cm/s.

    Count    Time  Move       Notes
     0.00  0:00.0  wind up    from rest
     2.00  0:01.3  A          4-petal antispin: arm 1 cw, string 3 ccw in 2 counts, together-same
                              repeats every 2 counts, played 1.02x
     4.04  0:02.7  flow       with the right hand at 6 o'clock, off by 9.0 cm and 66.7 cm/s
     4.04  0:02.7  B          circle: arm 0, string 3 cw in 2 counts, together-same
                              repeats every 2/3 count, played 1x
                              SLACK: both strings at counts 4.04-4.09
     4.71  0:03.1  wind down  to rest

    6.71 counts in 0:04.5, with 1 flow and 0 stalls. A string would go slack where marked.

    """
}

test "a wide gap that's closed the short way round leaves the strings taut" {
  played = samples.perform("""
    tempo = 75
    position limit = 100
    velocity limit = 300
    A: arm 1 cw, string 3 cw, 3 counts
    B: arm 0, string 3 ccw
    """)
  expect sheet.text(played) == """
    Spinning lights
    Tempo 75, arms 60 cm, strings 60 cm. A flow has to be within 100 cm and 300 cm/s.

    Count    Time  Move       Notes
     0.00  0:00.0  wind up    from rest
     2.00  0:01.6  A          2-petal inspin: arm 1 cw, string 3 cw in 3 counts, together-same
                              repeats every 3 counts, played 1.23x
     5.70  0:04.6  flow       with the right hand at 9 o'clock, off by 80.3 cm and 231.6 cm/s
     5.70  0:04.6  B          circle: arm 0, string 3 ccw in 4 counts, together-same
                              repeats every 4/3 counts, played 1x
     7.03  0:05.6  wind down  to rest

    9.03 counts in 0:07.2, with 1 flow and 0 stalls. The strings stay taut.

    """
}
