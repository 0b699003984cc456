// The moves of one pattern: its lead-in, its steady part and its ease, for those that it has.
import ./arrangement { Passage }
import ./ease
import ./lead_in
import ./motion { Move, Timeline, extends }
import ./sweep

// Whether the moves from `first` up to `end` play a passage, in the time that it takes.
pub spec fn plays(passage: Passage, moves: [Move], first: Int, end: Int) -> Bool {
  has_every_part(passage, moves, first, end)
    and lead_in.is_on_time(passage, moves, first)
    and is_steady_on_time(passage, moves, first + lead_in.move_count(passage))
}

// The same, leaving aside how long its lead-in and its steady part take.
pub spec fn has_every_part(passage: Passage, moves: [Move], first: Int, end: Int) -> Bool {
  settled = first + lead_in.move_count(passage)
  steady_end = passage.phases() - passage.easing_phases()
  eased = if passage.lead_in_phases() < steady_end { settled + 1 } else { settled }
  0 <= first
    and end == (if passage.leaving_speed() == 100 { eased } else { eased + 1 })
    and end <= moves.size
    and (settled == first or lead_in.reaches_figure(passage, moves, first))
    and (eased == settled or is_steady(passage, moves[settled], steady_end))
    and (end == eased or eases_out(passage, moves[eased], steady_end))
}

// Whether a move plays the phases from the lead-in to `last`.
spec fn is_steady(passage: Passage, move: Move, last: Int) -> Bool {
  identical(move.from, passage.pose_after(passage.lead_in_phases()))
    and identical(move.to, passage.pose_after(last))
    and move.sweep == passage.pattern.sweep(last - passage.lead_in_phases())
}

// Whether the steady part, which is move `at` if there is one, takes its written time.
pub spec fn is_steady_on_time(passage: Passage, moves: [Move], at: Int) -> Bool {
  phases = passage.phases() - passage.easing_phases() - passage.lead_in_phases()
  if phases <= 0 { return true }
  if not (0 <= at < moves.size and phases <= Int.max_value()) { return false }

  identical(moves[at].counts, passage.pattern.counts_for(phases))
}

// Whether a move goes from the written speed after `done` phases to the leaving speed at the exit.
spec fn eases_out(passage: Passage, move: Move, done: Int) -> Bool {
  (pattern, speed) = (passage.pattern, passage.leaving_speed())
  identical(move.from, passage.pose_after(done))
    and identical(move.to, pattern.pose(passage.exit()).at(ease.share(speed)))
    and move.sweep == pattern.sweep(passage.phases() - done)
    and identical(move.counts, pattern.counts_for(passage.easing_phases()) - ease.gain(speed))
}

pub fn play(edit timeline: Timeline, passage: Passage) {
  proved require passage.has_room()
  proved require passage.lead_in_phases() > 0 or identical(timeline.pose(), passage.pose_after(0))

  claim extends(timeline, old timeline)
  claim plays(passage, timeline.moves, (old timeline).moves.size, timeline.moves.size)

  lead_in.play(edit timeline, passage)
  go_steadily(edit timeline, passage)
  ease_out(edit timeline, passage)
}

pub fn go_steadily(edit timeline: Timeline, passage: Passage) {
  proved require identical(timeline.pose(), passage.pose_after(passage.lead_in_phases()))

  (first, last) = (passage.lead_in_phases(), passage.phases() - passage.easing_phases())
  if first >= last { return }

  counts = passage.pattern.counts_for(last - first)
  timeline.move_to(passage.pose_after(last), passage.sweep(first, last), counts)
}

// Between two poses of the figure whose rates differ, a move's cubic is an even ramp.
fn ease_out(edit timeline: Timeline, passage: Passage) {
  spec steady_end = passage.phases() - passage.easing_phases()
  proved require identical(timeline.pose(), passage.pose_after(steady_end))

  (speed, end) = (passage.leaving_speed(), passage.phases())
  if speed == 100 { return }

  exit = passage.pattern.pose(passage.exit()).at(ease.share(speed))
  angles = passage.sweep(end - passage.easing_phases(), end)
  counts = passage.pattern.counts_for(passage.easing_phases()) - ease.gain(speed)
  proof sweep.ignores_speed(timeline.pose(), angles, passage.pose_after(end), ease.share(speed))
  timeline.move_to(exit, angles, counts)
}
