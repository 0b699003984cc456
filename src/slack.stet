// Finds where a string would go slack.
import ./body { Performer, Side }
import ./motion { Move }

const steps_per_turn = 360

// These narrow a dip down to about a three-thousandth of a step.
const search_rounds = 20

// A stretch of time, in counts.
pub data Span { from: F64, to: F64 }

// A step counts as slack if any moment of it is, so a span errs on the long side.
pub fn spans(performer: Performer, moves: [Move], side: Side) -> List<Span> {
  var found = List<Span>(), is_in_span = false
  for move in moves {
    steps = move.steps(steps_per_turn)
    var earlier = tension(performer, move, side, -1.0 / F64(steps))
    var at_begin = tension(performer, move, side, 0.0)
    for step in 0..steps {
      (begin, end) = (F64(step) / F64(steps), F64(step + 1) / F64(steps))
      at_end = tension(performer, move, side, end)

      // Between two taut ends, the tension can still dip below zero. It sags by about an eighth of
      // its bend, so it's only worth a search where an end is nearer to zero than the whole bend.
      lower = min(at_begin, at_end)
      bend = (earlier - 2.0 * at_begin + at_end).abs()
      is_slack_step =
        lower < 0.0 or (lower < bend and lowest_tension(performer, move, side, begin, end) < 0.0)
      if is_slack_step and is_in_span {
        found[found.size - 1].to = move.time_at(end)
      } else if is_slack_step {
        found.push(Span { from: move.time_at(begin), to: move.time_at(end) })
      }

      is_in_span = is_slack_step
      earlier = at_begin
      at_begin = at_end
    }
  }

  found
}

// A ternary search, since a step is too short to hold more than one dip.
fn lowest_tension(performer: Performer, move: Move, side: Side, begin: F64, end: F64) -> F64 {
  var low = begin, high = end
  for _ in 0..search_rounds {
    third = (high - low) / 3.0
    if tension(performer, move, side, low + third) < tension(performer, move, side, high - third) {
      high -= third
    } else {
      low += third
    }
  }

  tension(performer, move, side, (low + high) / 2.0)
}

fn tension(performer: Performer, move: Move, side: Side, progress: F64) -> F64 {
  performer.tension(move.swing(side, progress))
}
