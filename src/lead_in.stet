// The lead-in, which takes her from a flow onto the next pattern's figure.
//
// A flow leaves a small gap. So the pattern's first move starts from where the last pattern really
// ended, and closes the gap smoothly, on top of the pattern's own turns. After an ease she settles
// too, and a move ends with each.
import ./arrangement { Passage }
import ./body { Pose }
import ./ease
import ./motion { FadingOffset, Move, Timeline }
import ./performance { is_on, lands_on, takes }
import ./sweep { Sweep }

pub spec fn move_count(passage: Passage) -> Int {
  if passage.lead_in_phases() == 0 { return 0 }
  settling = passage.settling_phases()
  if settling == 0 or settling == passage.closing_phases { 1 } else { 2 }
}

// Whether the moves from `first` take her onto the figure, in the lead-in's time. They make the
// figure's turns, give or take an offset that's made up the short way round.
pub spec fn reaches_figure(passage: Passage, moves: [Move], first: Int) -> Bool {
  (phases, last) = (passage.lead_in_phases(), first + move_count(passage) - 1)
  if not (0 <= first <= last < moves.size) { return false }

  (turns, counts) = (passage.pattern.sweep(phases), passage.counts_until(phases))
  identical(moves[last].to, passage.pose_after(phases))
    and if last == first {
      takes(passage, moves[last], phases, counts) and moves[last].sweep.is_near(turns)
    } else {
      takes(passage, moves[last], phases, counts - moves[first].counts)
        and sweep.is_sum_near(moves[first].sweep, moves[last].sweep, turns)
    }
}

pub fn play(edit timeline: Timeline, passage: Passage) {
  proved require passage.lead_in_phases() > 0

  spec first = (old timeline).moves.size
  claim timeline.moves.size == first + move_count(passage)
  claim every i in 0..first { identical(timeline.moves[i], (old timeline).moves[i]) }
  claim reaches_figure(passage, timeline.moves, first)

  spec steady = passage.phases() - passage.lead_in_phases()
  claim if 0 <= steady < passage.lead_in_phases() and passage.end_count is some(count) {
    if steady == 0 {
      is_on(timeline.counts(), count, 1e-11)
    } else {
      is_on(timeline.counts() + passage.pattern.counts_for(steady) * 1.0, count, 1e-11)
    }
  }

  from = timeline.pose()
  var rest = on_figure_after(passage, from, passage.lead_in_phases())
  if first_of_two(passage, from) is some(step) {
    proof sweep.splits(from, rest.sweep, rest.to, step.sweep, step.to)
    timeline.move_to(step.to, step.sweep, step.counts)
    rest = Step {
      to: rest.to,
      sweep: rest.sweep.minus(step.sweep),
      counts: rest.counts - step.counts,
    }
  }

  proof {
    if 0 <= steady < passage.lead_in_phases() and passage.end_count is some(count) {
      lands_on(count, timeline.counts(), passage.pattern.counts_for(steady))
    }
  }

  counts = passage.timed(timeline.counts(), passage.lead_in_phases(), rest.counts)
  timeline.move_to(rest.to, rest.sweep, counts)
}

// A move that's still to be made.
data Step { to: Pose, sweep: Sweep, counts: F64 }

// One step to the figure's pose after `phases`, by when she has to have settled.
fn on_figure_after(passage: Passage, from: Pose, phases: Int) -> Step {
  claim result.sweep.connects(from, result.to)

  Step {
    to: passage.pose_after(phases),
    sweep: passage.sweep_from(from, phases),
    counts: passage.counts_until(phases),
  }
}

// If closing the gap and settling end at different moments, the step to the earlier one.
fn first_of_two(passage: Passage, from: Pose) -> Step? {
  claim if result is some(step) { step.sweep.connects(from, step.to) }

  (closing, settling) = (passage.closing_phases, passage.settling_phases())
  if closing < settling { return until_closed(passage, from) }
  if 0 < settling < closing { return until_settled(passage, from) }
  none
}

// She ends on the figure, but not yet at its written speed.
fn until_closed(passage: Passage, from: Pose) -> Step {
  claim result.sweep.connects(from, result.to)

  phases = passage.closing_phases
  (closed, angles) = (passage.pose_after(phases), passage.sweep_from(from, phases))
  (reached, counts) = ease.partway(passage.joining_speed, passage.pattern.counts_for(phases))
  proof sweep.ignores_speed(from, angles, closed, reached)
  Step { to: closed.at(reached), sweep: angles, counts }
}

// She ends settled, but still off the figure by what's left of the offset.
fn until_settled(passage: Passage, from: Pose) -> Step {
  claim result.sweep.connects(from, result.to)

  offset = FadingOffset {
    from,
    joined: passage.joined(),
    angles: passage.offset_from(from),
    counts: passage.counts_until(passage.closing_phases),
  }

  due = on_figure_after(passage, from, passage.settling_phases())
  (settled, remaining) = offset.after(due.to, due.counts)
  proof sweep.splits(from, due.sweep, due.to, remaining, settled)
  Step { to: settled, sweep: due.sweep.minus(remaining), counts: due.counts }
}
