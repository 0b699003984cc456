// Finds where a string would go slack.
import ./body { Performer, Side }
import ./motion { Move }

const steps_per_turn = 360

// A stretch of time, in counts.
pub data Span { from: F64, to: F64 }

// A step counts as slack if either of its ends is, so a span errs on the long side.
pub fn spans(performer: Performer, moves: [Move], side: Side) -> List<Span> {
  var found = List<Span>(), is_in_span = false
  for move in moves {
    steps = move.steps(steps_per_turn)
    var began_slack = is_slack(performer, move, side, 0.0)
    for step in 0..steps {
      (begin, end) = (F64(step) / F64(steps), F64(step + 1) / F64(steps))
      ends_slack = is_slack(performer, move, side, end)
      is_slack_step = began_slack or ends_slack
      if is_slack_step and is_in_span {
        found[found.size - 1].to = move.time_at(end)
      } else if is_slack_step {
        found.push(Span { from: move.time_at(begin), to: move.time_at(end) })
      }

      is_in_span = is_slack_step
      began_slack = ends_slack
    }
  }

  found
}

fn is_slack(performer: Performer, move: Move, side: Side, progress: F64) -> Bool {
  performer.tension(move.swing(side, progress)) < 0.0
}
