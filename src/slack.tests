import vectors { vec2 }
import ./body { Joint, Limb, Pose }
import ./pattern { Pattern }
import ./performance
import ./ranges { Positive }
import ./samples { HumanLength, HumanTempo, SmallRoutine }

fn wheel_slack(tempo: Int) -> List<Span> {
  played = samples.perform("tempo = {tempo}\nWheel: arm 0, string 1 cw, 2 counts, 2 repeats")
  played.sections[1].right_slack
}

// From a still hand, a 60 cm string is taut at the top if it makes over 38.6 turns a minute.
test "a wheel goes slack at the top just below the textbook speed" {
  expect wheel_slack(78).is_empty()

  [first, second] = wheel_slack(77) else panic("there are two turns")
  expect first.from < 3.0 < first.to and first.to - first.from < 0.1
  expect second.from < 5.0 < second.to and second.to - second.from < 0.1
}

test "a very slow wheel is slack for its whole upper half" {
  span = wheel_slack(1)[0]
  expect (span.from - 2.5).abs() < 0.01 and (span.to - 3.5).abs() < 0.01
}

// Newton's second law, from the light's places alone.
fn measured_tension(performer: Performer, move: Move, side: Side, progress: F64) -> F64 {
  nudge = 0.01 / F64(move.steps(steps_per_turn))
  swing = move.swing(side, progress)
  light = performer.light(swing)
  bend = performer.light(move.swing(side, progress - nudge))
    + performer.light(move.swing(side, progress + nudge))
    - light * 2.0
  acceleration = bend / performer.seconds(move.counts * nudge).powi(2)
  toward_hand = (performer.hand(swing) - light) / F64(performer.string)
  (acceleration - vec2(0.0, 981.0)).dot(toward_hand)
}

test "a span covers each moment when a string would have to push, and little more" (
  small: SmallRoutine,
  tempo: HumanTempo,
  lengths: (HumanLength, HumanLength),
  side: Side,
) {
  performer = Performer { arm: lengths.0, string: lengths.1, tempo }
  played = performance.perform(SmallRoutine { ..small.or_easing(), performer }.routine())
  for section in played.sections {
    for move in played.moves_of(section) {
      steps = F64(move.steps(steps_per_turn))
      for sample in 0..97 {
        progress = (F64(sample) + 0.4) / 97.0
        time = move.time_at(progress)
        is_warned = section.slack(side).any(span => span.from <= time <= span.to)

        // A pull of 1 cm/s² is a thousandth of the light's weight.
        if measured_tension(performer, move, side, progress) < -1.0 { expect is_warned }
        if is_warned {
          // A sample that falls just where two steps meet belongs to both.
          at = progress * steps
          (first, last) = ((at - 1e-6).floor(), (at + 1e-6).ceil())
          var places: List<F64> = [first, at.round(), last]
          for part in 1..100 { places.push(first + (last - first) * F64(part) / 100.0) }
          expect places.any(place => measured_tension(performer, move, side, place / steps) < 1.0)
        }
      }
    }
  }
}

test "a section's spans are in order and apart, and lie within it" (
  small: SmallRoutine,
  side: Side,
) {
  for section in performance.perform(small.routine()).sections {
    spans = section.slack(side)
    for index, span in spans {
      expect section.start <= span.from < span.to <= section.end
      if index > 0 { expect spans[index - 1].to < span.from }
    }
  }
}

// Both ends are at rest, so the move's rates give no hint that anything happens between them.
test "slack is found in the middle of a move that starts and ends still" {
  var timeline = motion.Timeline.new()
  timeline.coast_to(Pose { right: Limb { arm: Joint { angle: 900_000 } } }, 0.1, :shorter)
  expect timeline.moves[0].steps(steps_per_turn) == 360
  expect spans(Performer {}, timeline.moves, :right).size == 1
  expect spans(Performer {}, timeline.moves, :left).is_empty()
}

// Its tension is below zero for less than a degree, and above it at the checks on either side.
test "a string that's slack only between two checks is warned about" {
  played = samples.perform("tempo = 82\narm = 96\nstring = 96\nA: arm 2 ccw, string 2 cw, 1 count")
  [first, second] = played.sections[1].right_slack else panic("it dips twice")
  expect first.from < 2.1257 < first.to and first.to - first.from < 0.0014
  expect second.from < 2.3743 < second.to and second.to - second.from < 0.0014
}

// As the tempo rises, this flower's slack narrows toward nothing, and slides across the checks.
test "however brief the slack is, it's found, and none is made up" {
  flower = Pattern { name: "flower", arm_turns: -2, string_turns: 2, counts: 1 }
  repeat = flower.sweep(3_600_000)
  move = Move { from: flower.pose(0), to: flower.pose(0), sweep: repeat, start: 0.0, counts: 0.5 }
  string: Positive = each(96, 97)
  for tempo in 60..=200 {
    performer = Performer { arm: 96, string, tempo }
    found = spans(performer, [move], :right)
    var is_ever_slack = false
    for part in 0..3600 {
      progress = F64(part) / 3600.0
      if performer.tension(move.swing(:right, progress)) >= 0.0 { continue }
      is_ever_slack = true
      expect found.any(span => span.from <= move.time_at(progress) <= span.to)
    }

    expect is_ever_slack or found.is_empty()
  }
}
