// How many turns each arm and string makes in the animation, against what the sheet lists.
import ./body { Side }
import ./performance { Performance, Section }
import ./samples { SmallRoutine, seconds_at, watch }
import ./viewer { Scene }

// Clockwise, and measured against the room.
data Made { arm: F64, string: F64 }

// The left side is drawn first. A string's rotation is drawn from its arm's.
fn made_in(scene: Scene, played: Performance, section: Section, side: Side) -> Made {
  (start, end) = (seconds_at(played, section.start), seconds_at(played, section.end))
  turns = scene.elements.filter_map(
    each => (try each.animated("rotate", end) - try each.animated("rotate", start)) / 360.0
  )
  expect turns.size == 4
  arm = turns[2 * Int(side)]
  Made { arm, string: arm + turns[2 * Int(side) + 1] }
}

// A joint ends on its figure, so being within half a turn means that it went the short way round.
fn check_turns(played: Performance) {
  scene = watch(played)
  for index, section in played.sections {
    :play(passage) = section.part else continue
    pattern = passage.pattern
    gap = if played.sections[index - 1].part is :flow(_) { 0.5 } else { 0.0 }
    times = F64(passage.phases()) / 3.6e6 / F64(pattern.arm_turns.gcd(pattern.string_turns))
    for side in Side.all {
      listed = if side == :left and pattern.direction == :opposite { -times } else { times }
      made = made_in(scene, played, section, side)
      expect made.arm.is_near(F64(pattern.arm_turns) * listed, gap + 0.001)
      expect made.string.is_near(F64(pattern.string_turns) * listed, gap + 0.001)
    }
  }
}

test "every arm and string makes the turns that are listed, give or take a flow's gap" (
  small: SmallRoutine,
) {
  check_turns(performance.perform(small.in_any_style()))
}

// At 24 counts, a gap is still closing when she has settled from an ease.
test "so they do in everyday flows with a wide gap, eased or not" {
  limits = each("velocity limit = 75", "velocity limit = 20\nease = 75")
  counts = each(2, 24)
  check_turns(samples.perform("""
    tempo = {30 * counts}
    string = 15
    position limit = 100
    {limits}
    A: arm 1 cw, string {each("3 cw", "3 ccw")}, {counts} counts
    B: arm {each("0", "1 cw", "1 ccw")}, string {each("2 ccw", "3 cw")}, {counts} counts
    """))
}

test "a flow that reverses a string draws the next pattern's whole circle" {
  played = samples.perform(samples.reversing_flow)
  expect made_in(watch(played), played, played.sections[3], each(Side.all)).string
    .is_near(1.19, 0.005)
}
