// What every stage of the search for a flow is given, and what it finds.
import ./body { Performer }
import ./ease { Ease }
import ./gaps { Gap }
import ./pattern { Pattern, Phase }
import ./routine { Smoothness }

// A change from one pattern to the next, at one pair of speeds.
pub data Search {
  performer: Performer,
  limit: Smoothness,
  from: Pattern,
  to: Pattern,
  ease: Ease = Ease {},
}

// A moment to leave one pattern, and the moment at which to join the next. The gap is at the ease's
// speeds.
pub data Match { exit: Phase, entry: Phase, gap: Gap, ease: Ease = Ease {} }

pub fn Search.gap_at(self, exit: Phase, entry: Phase) -> Gap {
  claim result == gaps.gap_at(@performer, @from, exit, @to, entry, @ease)

  gaps.gap_at(@performer, @from, exit, @to, entry, @ease)
}

pub fn Search.match_at(self, exit: Phase, entry: Phase) -> Match {
  Match { exit, entry, gap: @gap_at(exit, entry), ease: @ease }
}
