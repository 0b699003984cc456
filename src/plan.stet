// The parts of a performance, and what each one calls for. performance.stet is proved against this.
import ./arrangement { Passage }
import ./body { Pose }
import ./gaps { Gap }
import ./length { plays_until }
import ./motion { Move }
import ./playing
import ./routine { Routine }
import ./search { Match }
import ./stall

// A flow takes no time of its own, since the next pattern begins at once.
pub type Part = wind_up | play(Passage) | flow(Match) | stall(Stall) | wind_down

pub data Stall { closest: Gap, is_after_ease: Bool }

pub fn Part.is_eased(self) -> Bool { self is :flow(found) and found.ease.is_needed() }

// Whether the moves from `first` up to `end` are what `part` calls for.
pub spec fn carries_out(routine: Routine, part: Part, moves: [Move], first: Int, end: Int) -> Bool {
  if not (0 <= first <= end <= moves.size) { return false }

  match part {
    :wind_up => end == first + 1
    :play(passage) => if passage.transition is none and routine.length is some(length) {
      plays_until(passage, length, moves, first, end)
    } else {
      playing.plays(passage, moves, first, end)
    }
    :flow(_) => end == first
    :stall(stop) => stall.stalls(stop.is_after_ease, moves, first, end)
    :wind_down => end == first + 1 and identical(moves[first].to, Pose {})
  }
}

// Whether `played` is what was arranged. A length changes only how long the last pattern goes on.
pub spec fn is_as_arranged(routine: Routine, played: Passage, arranged: Passage) -> Bool {
  if routine.length is none or arranged.transition is not none { return played == arranged }
  played == Passage { ..arranged, added_repeats: 0, fill_phases: played.fill_phases }
}

// Whether `part` is the flow or the stall that was arranged to follow a passage.
pub spec fn follows(part: Part, passage: Passage) -> Bool {
  match passage.transition {
    none => part is :wind_down
    some(:flow(found)) => part is :flow(taken) and taken == found
    some(:stall(closest)) => part is :stall(stop)
      and stop.closest == closest
      and stop.is_after_ease == passage.is_after_ease
  }
}
