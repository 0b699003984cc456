// The first stage of the search for a flow, which tries evenly spaced moments of both patterns.
import ./body { Performer }
import ./gaps { Sample, gap_between, sample }
import ./pattern { Pattern, Phase, phases_per_repeat, phases_until }
import ./routine { Smoothness }
import ./search { Match, Search }

// The search tries every two degrees of each pattern's faster joint.
const samples_per_turn = 180

// How many moments of a pattern the search tries.
pub fn try_count(pattern: Pattern) -> Int {
  claim result * 2 == 360 * pattern.most_turns_per_repeat()

  samples_per_turn * pattern.most_turns_per_repeat()
}

pub fn tried_phase(pattern: Pattern, index: Int) -> Phase {
  require 0 <= index < try_count(pattern)

  // It's the last phase at which the faster joint has turned no more than 2 degrees for each try.
  claim result * pattern.most_turns_per_repeat() <= index * 20_000
  claim index * 20_000 < (result + 1) * pattern.most_turns_per_repeat()

  index * phases_per_repeat / try_count(pattern)
}

pub fn tried_samples(performer: Performer, pattern: Pattern) -> List<Sample> {
  claim result.size == try_count(pattern)
  claim every i, each in result {
    identical(each, sample(performer, pattern, tried_phase(pattern, i)))
  }

  List.filled_by(
    try_count(pattern),
    index => sample(performer, pattern, tried_phase(pattern, index)),
  )
}

fn closest_tried_entry(exit: Sample, entries: [Sample], limit: Smoothness) -> Phase {
  closest = entries.min_by(entry => gap_between(exit, entry).roughness(limit))
    else panic("every pattern has samples")
  closest.phase
}

// Whether any two moments that the search tries, one from each pattern, are within the limit.
pub spec fn can_flow(search: Search) -> Bool {
  any i in 0..try_count(search.from) { can_leave(search, i) }
}

// The same, for just one of the tries of `from`. A gap that's too large to measure isn't within it.
pub spec fn can_leave(search: Search, i: Int) -> Bool {
  0 <= i < try_count(search.from) and any j in 0..try_count(search.to) {
    (exit, entry) = (tried_phase(search.from, i), tried_phase(search.to, j))
    search.gap_at(exit, entry) returns _ and search.gap_at(exit, entry).is_within(search.limit)
  }
}

// Whether no two moments that the search tries are smoother than `found`, and none that are as
// smooth come sooner after the phase `ready`.
pub spec fn is_best(search: Search, ready: Phase, found: Match) -> Bool {
  every i in 0..try_count(search.from) {
    every j in 0..try_count(search.to) {
      (exit, entry) = (tried_phase(search.from, i), tried_phase(search.to, j))
      (found.gap.roughness(search.limit), phases_until(ready, found.exit))
        <= (search.gap_at(exit, entry).roughness(search.limit), phases_until(ready, exit))
    }
  }
}

// For each moment of `from` that's tried, the tried moment of `to` that comes closest to it.
pub fn tried_matches(search: Search) -> List<Match> {
  claim result.size == try_count(search.from)
  claim every i, each in result {
    each.exit == tried_phase(search.from, i)
      and any j in 0..try_count(search.to) { each.entry == tried_phase(search.to, j) }
  }

  claim every each in result {
    each.ease == search.ease and each.gap == search.gap_at(each.exit, each.entry)
  }

  claim every each in result {
    every j in 0..try_count(search.to) {
      each.gap.roughness(search.limit)
        <= search.gap_at(each.exit, tried_phase(search.to, j)).roughness(search.limit)
    }
  }

  claim result.any(each => each.gap.is_within(search.limit)) == can_flow(search)

  (leaving, joining) = (search.ease.leaving_speed(), search.ease.joining_speed())
  entries = tried_samples(search.performer, search.to).map(entry => entry.at(joining))
  tried_samples(search.performer, search.from).map(exit => {
    entry = closest_tried_entry(exit.at(leaving), entries, search.limit)
    search.match_at(exit.phase, entry)
  })
}
