// How a length ends a routine. `fill` says how long the last pattern goes on, to the nearest phase,
// and `play_until` plays it so that the wind-down begins on the very count.
import ./arrangement { Passage }
import ./ease
import ./lead_in
import ./motion { Move, Timeline, extends, wind_counts }
import ./pattern { phases_per_repeat }
import ./playing
import ./ranges { Positive }
import ./routine { Length, Mistake }

// The last pattern, which begins on `start`, going on until it's time to wind down. It needn't
// finish any repeats that were added to make room, so the fill takes their place.
pub fn fill(length: Length, last: Passage, start: F64) -> Passage {
  proved require last.run_on_phases == 0

  claim if succeeds {
    result == Passage { ..last, added_repeats: 0, fill_phases: result.fill_phases }
      and result.phases() >= max(last.pattern.repeats * phases_per_repeat, result.lead_in_phases())
  }

  shortest = earliest_end(last, start) + wind_counts
  if length.counts < shortest {
    fail Mistake {
      line_number: length.line_number,
      message: "the length is too short: these patterns need at least {shortest} counts",
    }
  }

  end_count: Positive = length.counts - wind_counts
  written = F64(end_count) - start + ease.gain(last.joining_speed)
  nearest = (written / last.pattern.counts_for(1)).round().to_int() else panic("a count is finite")
  fill_phases = max(nearest, fewest_phases(last)) - last.pattern.repeats * phases_per_repeat
  Passage { ..last, added_repeats: 0, fill_phases }
}

// The last pattern can't end before she has played its own repeats, closed any gap and settled.
fn fewest_phases(last: Passage) -> Int {
  max(last.pattern.repeats * phases_per_repeat, last.lead_in_phases())
}

// The first whole count on which it can end, if it begins on `start`. Less than a phase is put down
// to rounding, so that an exact fit still fits.
fn earliest_end(last: Passage, start: F64) -> Int {
  too_soon = start + last.counts_until(fewest_phases(last) - 1)
  (too_soon.floor().to_int() else panic("a count is finite")) + 1
}

// The count can fall between two phases, and the longer of the lead-in and the steady part makes up
// the difference. The other may be so brief that even that would jolt a string.
pub fn play_until(edit timeline: Timeline, filled: Passage, length: Length) {
  proved require filled.transition is none and filled.has_room() and length.counts > 2
  proved require filled.lead_in_phases() > 0 or identical(timeline.pose(), filled.pose_after(0))

  spec first = (old timeline).moves.size
  claim extends(timeline, old timeline)
  claim plays_until(filled, length, timeline.moves, first, timeline.moves.size)
  claim is_on(timeline.counts(), length.counts - 2, 1e-11)

  end_count: Positive = length.counts - wind_counts
  lead_in.play(edit timeline, filled)
  steady_phases = filled.phases() - filled.lead_in_phases()
  if filled.lead_in_phases() > steady_phases {
    steady_counts = filled.pattern.counts_for(steady_phases)
    proof lands_on(end_count, timeline.moves[timeline.moves.size - 1].start, steady_counts)
    timeline.end_last_move_on(F64(end_count) - steady_counts)
    playing.go_steadily(edit timeline, filled)
  } else {
    proof lands_on(end_count, timeline.counts(), 0.0)
    playing.go_steadily(edit timeline, filled)
    timeline.end_last_move_on(F64(end_count))
  }
}

// Whether the moves from `first` up to `end` play the last pattern. The shorter of its two parts
// takes its written time, and the longer is timed for the pattern to end two counts before the
// length.
pub spec fn plays_until(
  filled: Passage,
  length: Length,
  moves: [Move],
  first: Int,
  end: Int,
) -> Bool {
  if not (0 <= first < end <= moves.size and length.counts > 2) { return false }

  steady_phases = filled.phases() - filled.lead_in_phases()
  if not (0 <= steady_phases <= Int.max_value()) { return false }

  (settled, end_count) = (first + lead_in.move_count(filled), length.counts - 2)
  steady_counts = filled.pattern.counts_for(steady_phases)
  playing.has_every_part(filled, moves, first, end)
    and if 2 * filled.lead_in_phases() > filled.phases() {
      is_timed_for(moves[settled - 1], F64(end_count) - steady_counts)
        and playing.is_steady_on_time(filled, moves, settled)
    } else {
      lead_in.is_on_time(filled, moves, first) and is_timed_for(moves[end - 1], F64(end_count))
    }
}

spec fn is_timed_for(move: Move, end: F64) -> Bool { identical(move.counts, end - move.start) }

// Proofs allow for the worst that floats could round.
pub spec fn is_on(time: F64, count: Positive, error: F64) -> Bool {
  (time - F64(count)).abs() <= error
}

// A move that's timed to leave just `rest` before a count does so, but for rounding.
proof fn lands_on(count: Positive, start: F64, rest: F64) {
  spec counts = F64(count) - rest - start
  claim if start >= 0.0 and rest >= 0.0 and counts > 0.0 {
    is_on(start + counts * 1.0 + rest * 1.0, count, 1e-11)
  }

  claim if start >= 0.0 and rest == 0.0 and counts > 0.0 {
    is_on(start + counts * 1.0, count, 1e-11)
  }
}

pub proof fn winds_down_on(count: Positive, start: F64) {
  claim if count > 2 and is_on(start, count - 2, 1e-11) { is_on(start + 2.0, count, 1e-9) }
}
