// The lead-in, which takes her from a flow onto the next pattern's figure.
//
// A flow leaves a small gap. So the pattern's first move starts from where the last pattern really
// ended, and closes the gap smoothly, on top of the pattern's own turns. After an ease she settles
// too, and a move ends with each.
import ./arrangement { Passage }
import ./body { Pose }
import ./ease
import ./motion { FadingOffset, Move, Timeline, extends }
import ./sweep { Sweep }

pub spec fn move_count(passage: Passage) -> Int {
  if passage.lead_in_phases() == 0 { return 0 }
  settling = passage.settling_phases()
  if settling == 0 or settling == passage.closing_phases { 1 } else { 2 }
}

// Whether the moves from `first` take her onto the figure. They make the figure's turns, give or
// take an offset that's made up the short way round.
pub spec fn reaches_figure(passage: Passage, moves: [Move], first: Int) -> Bool {
  (phases, last) = (passage.lead_in_phases(), first + move_count(passage) - 1)
  if not (0 <= first <= last < moves.size) { return false }

  turns = passage.pattern.sweep(phases)
  identical(moves[last].to, passage.pose_after(phases))
    and if last == first {
      moves[last].sweep.is_near(turns)
    } else {
      sweep.is_sum_near(moves[first].sweep, moves[last].sweep, turns)
    }
}

// Whether those moves, if there are any, take the lead-in's time between them.
pub spec fn is_on_time(passage: Passage, moves: [Move], first: Int) -> Bool {
  last = first + move_count(passage) - 1
  if last < first { return true }
  if not (0 <= first and last < moves.size) { return false }

  counts = passage.counts_until(passage.lead_in_phases())
  identical(moves[last].counts, if last == first { counts } else { counts - moves[first].counts })
}

pub fn play(edit timeline: Timeline, passage: Passage) {
  spec first = (old timeline).moves.size
  claim extends(timeline, old timeline) and timeline.moves.size == first + move_count(passage)
  claim passage.lead_in_phases() == 0 or reaches_figure(passage, timeline.moves, first)
  claim is_on_time(passage, timeline.moves, first)

  if passage.lead_in_phases() == 0 { return }

  from = timeline.pose()
  whole = on_figure_after(passage, from, passage.lead_in_phases())
  if first_of_two(passage, from) is some(step) {
    proof sweep.splits(from, whole.sweep, whole.to, step.sweep, step.to)
    timeline.move_to(step.to, step.sweep, step.counts)
    timeline.move_to(whole.to, whole.sweep.minus(step.sweep), whole.counts - step.counts)
  } else {
    timeline.move_to(whole.to, whole.sweep, whole.counts)
  }
}

// A move that's still to be made.
data Step { to: Pose, sweep: Sweep, counts: F64 }

// One step to the figure's pose after `phases`, by when she has to have settled.
fn on_figure_after(passage: Passage, from: Pose, phases: Int) -> Step {
  claim result.sweep.connects(from, result.to)

  Step {
    to: passage.pose_after(phases),
    sweep: passage.sweep_from(from, phases),
    counts: passage.counts_until(phases),
  }
}

// If closing the gap and settling end at different moments, the step to the earlier one.
fn first_of_two(passage: Passage, from: Pose) -> Step? {
  claim if result is some(step) { step.sweep.connects(from, step.to) }

  (closing, settling) = (passage.closing_phases, passage.settling_phases())
  if closing < settling { return until_closed(passage, from) }
  if 0 < settling < closing { return until_settled(passage, from) }
  none
}

// She ends on the figure, but not yet at its written speed.
fn until_closed(passage: Passage, from: Pose) -> Step {
  claim result.sweep.connects(from, result.to)

  phases = passage.closing_phases
  (closed, angles) = (passage.pose_after(phases), passage.sweep_from(from, phases))
  (reached, counts) = ease.partway(passage.joining_speed, passage.pattern.counts_for(phases))
  Step { to: closed.at(reached), sweep: angles, counts }
}

// She ends settled, but still off the figure by what's left of the offset.
fn until_settled(passage: Passage, from: Pose) -> Step {
  claim result.sweep.connects(from, result.to)

  offset = FadingOffset {
    from,
    joined: passage.joined(),
    angles: passage.offset_from(from),
    counts: passage.counts_until(passage.closing_phases),
  }

  due = on_figure_after(passage, from, passage.settling_phases())
  (settled, remaining) = offset.after(due.to, due.counts)
  Step { to: settled, sweep: due.sweep.minus(remaining), counts: due.counts }
}
