// Chooses how one pattern changes into the next: with how much of an ease, and at which moment.
import ./between_tries { leeway_of_tries, matches_between_tries }
import ./ease { Ease }
import ./gaps { Gap, position_gap, velocity_gap }
import ./pattern { Phase, phases_until }
import ./ranges { Allowance }
import ./routine { Smoothness }
import ./search { Match, Search }
import ./tries { can_flow, can_leave, tried_matches, tried_phase, tried_samples, try_count }

pub type Transition = flow(Match) | stall(closest: Gap)

// The matches at the search's speeds. Those between the tries are only needed if no try flows.
fn matches_at_one_ease(search: Search) -> List<Match> {
  claim result.size >= try_count(search.from)
  claim result[..try_count(search.from)] == tried_matches(search)
  claim if can_flow(search) { result.any(each => each.gap.is_within(search.limit)) }
  claim every each in result {
    each.ease == search.ease and each.gap == search.gap_at(each.exit, each.entry)
  }

  tried = tried_matches(search)
  if tried.any(each => each.gap.is_within(search.limit)) { return tried }

  tried + matches_between_tries(search, tried)
}

// The matches to choose from: those at the first speeds that flow, or else at the written ones.
pub fn matches_at_smallest_ease(written: Search, allowed: Allowance) -> List<Match> {
  require not written.ease.is_needed()

  claim result.size > 0
  claim result == matches_at_one_ease(Search { ..written, ease: result[0].ease })
  claim result[0].ease.is_allowed(allowed)

  spec flows = result.any(each => each.gap.is_within(written.limit))
  claim flows or not result[0].ease.is_needed()
  claim every other: Ease {
    if other.is_allowed(allowed) and can_flow(Search { ..written, ease: other }) {
      flows and not other.comes_before(result[0].ease)
    }
  }

  plain = matches_at_one_ease(written)
  if plain.any(each => each.gap.is_within(written.limit)) { return plain }

  choices = ease.choices(allowed)
  if choices.is_empty() { return plain }

  is_promising = promising(written, choices)
  for index, eased in choices {
    invariant every k in 0..index { not can_flow(Search { ..written, ease: choices[k] }) }

    if not is_promising[index] { continue }
    matches = matches_at_one_ease(Search { ..written, ease: eased })
    if matches.any(each => each.gap.is_within(written.limit)) { return matches }
  }

  plain
}

// Whether each ease brings two tries near enough to be worth a search. Places don't depend on
// speed, so one pass finds the few tries that meet, and only those are compared at each pair of
// speeds.
fn promising(written: Search, choices: [Ease]) -> List<Bool> {
  claim result.size == choices.size
  claim every k, eased in choices {
    if can_flow(Search { ..written, ease: eased }) { result[k] }
  }

  (performer, limit) = (written.performer, written.limit)
  position = max(leeway_of_tries(written).position_mm, u32(10 * limit.position))
  velocities = choices.map(eased => {
    leeway = leeway_of_tries(Search { ..written, ease: eased })
    max(leeway.velocity_mm, u32(10 * limit.velocity))
  })

  entries = tried_samples(performer, written.to)
  var found = List.filled(choices.size, false)
  for i, exit in tried_samples(performer, written.from) {
    invariant every k in 0..choices.size {
      found[k] or every done in 0..i { not can_leave(Search { ..written, ease: choices[k] }, done) }
    }

    nearby = entries.filter(entry => position_gap(exit, entry) <= position)
    for k, eased in choices {
      invariant every other in 0..choices.size {
        found[other] or every done in 0..i {
          not can_leave(Search { ..written, ease: choices[other] }, done)
        }
      }

      invariant every other in 0..k {
        found[other] or not can_leave(Search { ..written, ease: choices[other] }, i)
      }

      if found[k] { continue }
      (leaving, joining) = (exit.at(eased.leaving_speed()), eased.joining_speed())
      found[k] = nearby.any(entry => velocity_gap(leaving, entry.at(joining)) <= velocities[k])

      // Any try that's within the limit was among those that were compared.
      spec search = Search { ..written, ease: eased }
      prove every j in 0..try_count(search.to) {
        if search.gap_at(tried_phase(search.from, i), tried_phase(search.to, j)) returns gap {
          if gap.is_within(limit) {
            position_gap(exit, entries[j]) <= position
              and velocity_gap(leaving, entries[j].at(joining)) <= velocities[k]
          }
        }
      }

      prove velocities[k] >= 10 * limit.velocity
      prove found[k] or not can_leave(search, i)
    }
  }

  found
}

// Takes the smoothest match. Of equally smooth ones, it takes the first from the phase `ready` on.
pub fn choose(matches: [Match], limit: Smoothness, ready: Phase) -> Transition {
  require matches.size > 0

  // It flows whenever one of the matches is smooth enough, and only by such a match.
  claim (result is :flow(_)) == matches.any(each => each.gap.is_within(limit))
  claim if result is :flow(chosen) { matches.has(chosen) and chosen.gap.is_within(limit) }
  claim if result is :flow(chosen) {
    every other in matches {
      (chosen.gap.roughness(limit), phases_until(ready, chosen.exit))
        <= (other.gap.roughness(limit), phases_until(ready, other.exit))
    }
  }

  // A stall reports the gap that came closest.
  claim if result is :stall(closest) {
    matches.any(each => each.gap == closest)
      and every other in matches { closest.roughness(limit) <= other.gap.roughness(limit) }
  }

  best = matches.min_by(each => (each.gap.roughness(limit), phases_until(ready, each.exit)))
    else panic("there's a match")
  if best.gap.is_within(limit) { :flow(best) } else { :stall(best.gap) }
}
