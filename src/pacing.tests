// Compares how a pattern is played with the plain model's places and speeds.
import ./body { Side }
import ./model { Pace }
import ./motion { Move }
import ./pattern { Pattern }
import ./performance { Performance, Section }
import ./samples { moments_in }

// The speeds of a pattern's section, from the flows on either side of it.
pub fn pace_of(played: Performance, index: Size) -> Pace {
  section = played.sections[index]
  Pace {
    counts: section.end - section.start,
    joining: 1.0 - change_in(played.sections[index - 1]),
    leaving: 1.0 + change_in(played.sections[index + 1]),
  }
}

pub fn change_in(section: Section) -> F64 {
  if section.part is :flow(found) { F64(found.ease.change) / 100.0 } else { 0.0 }
}

pub fn written_rate(pattern: Pattern) -> F64 {
  F64(max(pattern.arm_turns.abs(), pattern.string_turns.abs())) / F64(pattern.counts)
}

// How far a light may be from the model's, and a joint's rate in turns a count.
pub data Tolerance { centimeters: F64, rate: F64 }

// Checks the pattern in the section at `index`, from when she has closed any gap.
pub fn check_on_figure(played: Performance, index: Size, tolerance_for: fn(Move) -> Tolerance) {
  (performer, section) = (played.routine.performer, played.sections[index])
  :play(passage) = section.part else panic("only a pattern has a figure")
  (pattern, pace) = (passage.pattern, pace_of(played, index))
  for move in samples.on_figure(played, section) {
    tolerance = tolerance_for(move)
    for progress in moments_in(0.0, 1.0) {
      elapsed = move.time_at(progress) - section.start
      counts = model.counts_at(pattern, passage.entry) + pace.written(elapsed)
      for side in Side.all {
        expected = model.places(performer, pattern, side, counts)
        expect (performer.light(move.swing(side, progress)) - expected.light).length()
          < tolerance.centimeters
      }

      swing = move.swing(:right, progress)
      per_count = pace.speed(elapsed) / F64(pattern.counts)
      expect swing.arm.rate.is_near(F64(pattern.arm_turns) * per_count, tolerance.rate)
      expect swing.string.rate.is_near(F64(pattern.string_turns) * per_count, tolerance.rate)
    }
  }
}
