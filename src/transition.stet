// Finds the moments where one pattern can flow into the next.
import ./body { Performer }
import ./ease { Ease, Speed }
import ./gaps { Gap, Sample, gap_at, gap_between, millimeters, position_gap, sample, velocity_gap }
import ./pattern { Pattern, Phase, phases_per_repeat }
import ./ranges { Allowance }
import ./routine { Smoothness }

// The search tries every two degrees of each pattern's faster joint. If none of those flows, it
// looks between them.
const samples_per_turn = 180

// It looks until it has ruled out any gap within this share of the limit. Going on to the very
// limit would take far longer, for two circles that just miss it all the way around.
const sure_share = 0.99

// A moment to leave one pattern, and the moment at which to join the next. The gap is at the ease's
// speeds.
pub data Match { exit: Phase, entry: Phase, gap: Gap, ease: Ease = Ease {} }

// A change from one pattern to the next, at one pair of speeds.
pub data Search {
  performer: Performer,
  limit: Smoothness,
  from: Pattern,
  to: Pattern,
  ease: Ease = Ease {},
}

pub fn Search.gap_at(self, exit: Phase, entry: Phase) -> Gap {
  gap_at(@performer, @from, exit, @to, entry, @ease)
}

pub fn Search.match_at(self, exit: Phase, entry: Phase) -> Match {
  Match { exit, entry, gap: @gap_at(exit, entry), ease: @ease }
}

pub type Transition = flow(Match) | stall(closest: Gap)

// How many moments of a pattern the search tries.
fn tries(pattern: Pattern) -> Int {
  claim result * 2 == 360 * pattern.most_turns_per_repeat()

  samples_per_turn * pattern.most_turns_per_repeat()
}

fn tried_phase(pattern: Pattern, index: Int) -> Phase {
  require 0 <= index < tries(pattern)

  // It's the last phase at which the faster joint has turned no more than 2 degrees for each try.
  claim result * pattern.most_turns_per_repeat() <= index * 20_000
  claim index * 20_000 < (result + 1) * pattern.most_turns_per_repeat()

  index * phases_per_repeat / tries(pattern)
}

fn samples(performer: Performer, pattern: Pattern) -> List<Sample> {
  claim result.size == tries(pattern)
  claim every i, each in result {
    identical(each, sample(performer, pattern, tried_phase(pattern, i)))
  }

  List.filled_by(tries(pattern), index => sample(performer, pattern, tried_phase(pattern, index)))
}

fn closest_tried_entry(exit: Sample, entries: [Sample], limit: Smoothness) -> Phase {
  closest = entries.min_by(entry => gap_between(exit, entry).roughness(limit))
    else panic("every pattern has samples")
  closest.phase
}

// Whether any two moments that the search tries, one from each pattern, are within the limit.
pub spec fn can_flow(search: Search) -> Bool {
  any i in 0..tries(search.from) { can_leave(search, i) }
}

// The same, for just one of the tries of `from`. A gap that's too large to measure isn't within it.
spec fn can_leave(search: Search, i: Int) -> Bool {
  0 <= i < tries(search.from) and any j in 0..tries(search.to) {
    (exit, entry) = (tried_phase(search.from, i), tried_phase(search.to, j))
    search.gap_at(exit, entry) returns _ and search.gap_at(exit, entry).is_within(search.limit)
  }
}

// Whether no two moments that the search tries are smoother than `found`, and none that are as
// smooth come sooner after the phase `ready`.
pub spec fn is_best(search: Search, ready: Phase, found: Match) -> Bool {
  every i in 0..tries(search.from) {
    every j in 0..tries(search.to) {
      (exit, entry) = (tried_phase(search.from, i), tried_phase(search.to, j))
      (found.gap.roughness(search.limit), phases_until(ready, found.exit))
        <= (search.gap_at(exit, entry).roughness(search.limit), phases_until(ready, exit))
    }
  }
}

// For each moment of `from` that's tried, the tried moment of `to` that comes closest to it.
pub fn tried_matches(search: Search) -> List<Match> {
  claim result.size == tries(search.from)
  claim every i, each in result {
    each.exit == tried_phase(search.from, i)
      and any j in 0..tries(search.to) { each.entry == tried_phase(search.to, j) }
  }

  claim every each in result {
    each.ease == search.ease and each.gap == search.gap_at(each.exit, each.entry)
  }

  claim every each in result {
    every j in 0..tries(search.to) {
      each.gap.roughness(search.limit)
        <= search.gap_at(each.exit, tried_phase(search.to, j)).roughness(search.limit)
    }
  }

  claim result.any(each => each.gap.is_within(search.limit)) == can_flow(search)

  (leaving, joining) = (search.ease.leaving_speed(), search.ease.joining_speed())
  entries = samples(search.performer, search.to).map(entry => entry.at(joining))
  samples(search.performer, search.from).map(exit => {
    entry = closest_tried_entry(exit.at(leaving), entries, search.limit)
    search.match_at(exit.phase, entry)
  })
}

// The matches at the search's speeds. Those between the tries are only needed if no try flows.
fn matches_at_one_ease(search: Search) -> List<Match> {
  claim result.size >= tries(search.from)
  claim result[..tries(search.from)] == tried_matches(search)
  claim if can_flow(search) { result.any(each => each.gap.is_within(search.limit)) }
  claim every each in result {
    each.ease == search.ease and each.gap == search.gap_at(each.exit, each.entry)
  }

  tried = tried_matches(search)
  if tried.any(each => each.gap.is_within(search.limit)) { return tried }

  tried + near_misses(search, tried).map(miss => closest_between_tries(search, miss.0, miss.1))
}

// The matches to choose from: those at the first speeds that flow, or else at the written ones.
pub fn matches_at_smallest_ease(written: Search, allowed: Allowance) -> List<Match> {
  require not written.ease.is_needed()

  claim result.size > 0
  claim result == matches_at_one_ease(Search { ..written, ease: result[0].ease })
  claim result[0].ease.is_allowed(allowed)

  spec flows = result.any(each => each.gap.is_within(written.limit))
  claim flows or not result[0].ease.is_needed()
  claim every other: Ease {
    if other.is_allowed(allowed) and can_flow(Search { ..written, ease: other }) {
      flows and not other.comes_before(result[0].ease)
    }
  }

  plain = matches_at_one_ease(written)
  if plain.any(each => each.gap.is_within(written.limit)) { return plain }

  choices = ease.choices(allowed)
  if choices.is_empty() { return plain }

  is_promising = promising(written, choices)
  for index, eased in choices {
    invariant every k in 0..index { not can_flow(Search { ..written, ease: choices[k] }) }

    if not is_promising[index] { continue }
    matches = matches_at_one_ease(Search { ..written, ease: eased })
    if matches.any(each => each.gap.is_within(written.limit)) { return matches }
  }

  plain
}

// Whether each ease brings two tries near enough to be worth a search. Places don't depend on
// speed, so one pass finds the few tries that meet, and only those are compared at each pair of
// speeds.
fn promising(written: Search, choices: [Ease]) -> List<Bool> {
  claim result.size == choices.size
  claim every k, eased in choices {
    if can_flow(Search { ..written, ease: eased }) { result[k] }
  }

  (performer, limit) = (written.performer, written.limit)
  position = max(leeway_of_tries(written).position_mm, u32(10 * limit.position))
  velocities = choices.map(eased => {
    leeway = leeway_of_tries(Search { ..written, ease: eased })
    max(leeway.velocity_mm, u32(10 * limit.velocity))
  })

  entries = samples(performer, written.to)
  var found = List.filled(choices.size, false)
  for i, exit in samples(performer, written.from) {
    invariant every k in 0..choices.size {
      found[k] or every done in 0..i { not can_leave(Search { ..written, ease: choices[k] }, done) }
    }

    nearby = entries.filter(entry => position_gap(exit, entry) <= position)
    for k, eased in choices {
      invariant every other in 0..choices.size {
        found[other] or every done in 0..i {
          not can_leave(Search { ..written, ease: choices[other] }, done)
        }
      }

      invariant every other in 0..k {
        found[other] or not can_leave(Search { ..written, ease: choices[other] }, i)
      }

      if found[k] { continue }
      (leaving, joining) = (exit.at(eased.leaving_speed()), eased.joining_speed())
      found[k] = nearby.any(entry => velocity_gap(leaving, entry.at(joining)) <= velocities[k])

      // Any try that's within the limit was among those that were compared.
      spec search = Search { ..written, ease: eased }
      prove every j in 0..tries(search.to) {
        if search.gap_at(tried_phase(search.from, i), tried_phase(search.to, j)) returns gap {
          if gap.is_within(limit) {
            position_gap(exit, entries[j]) <= position
              and velocity_gap(leaving, entries[j].at(joining)) <= velocities[k]
          }
        }
      }

      prove velocities[k] >= 10 * limit.velocity
      prove found[k] or not can_leave(search, i)
    }
  }

  found
}

// The phases from `first` to `last`, including both.
data Stretch { first: Phase, last: Phase }

// From one try up to the next.
fn tried_stretch(pattern: Pattern, index: Int) -> Stretch {
  is_last = index == tries(pattern) - 1
  end = if is_last { phases_per_repeat } else { tried_phase(pattern, index + 1) }
  Stretch { first: tried_phase(pattern, index), last: end - 1 }
}

fn Stretch.halves(self) -> List<Stretch> {
  if @first == @last { return [self] }
  middle = (@first + @last + 1) / 2
  [Stretch { first: @first, last: middle - 1 }, Stretch { first: middle, last: @last }]
}

// The most that any place and any velocity can change in this many phases, in cm and cm/s.
fn drift(performer: Performer, pattern: Pattern, speed: Speed, phases: Int) -> (F64, F64) {
  swing = pattern.pose(0).right.swing()
  seconds = performer.seconds(pattern.counts_for(phases))
  (
    performer.top_speed(swing) * seconds,
    performer.top_acceleration(swing) * seconds * ease.share(speed),
  )
}

// The widest gap that could still lead to a flow, if the exit and the entry may be this much later.
fn leeway(search: Search, exit_phases: Int, entry_phases: Int) -> Gap {
  (performer, limit) = (search.performer, search.limit)
  (exit_place, exit_velocity) =
    drift(performer, search.from, search.ease.leaving_speed(), exit_phases)
  (entry_place, entry_velocity) =
    drift(performer, search.to, search.ease.joining_speed(), entry_phases)
  Gap {
    position_mm: millimeters(sure_share * F64(limit.position) + exit_place + entry_place),
    velocity_mm: millimeters(sure_share * F64(limit.velocity) + exit_velocity + entry_velocity),
  }
}

// The same, from one try up to the next.
fn leeway_of_tries(search: Search) -> Gap {
  leeway(search, phases_per_repeat / tries(search.from), phases_per_repeat / tries(search.to))
}

// The stretches of exits and of entries that could hold a flow. `tried` has each exit's closest
// match, which rules out most exits at once.
fn near_misses(search: Search, tried: [Match]) -> List<(Stretch, Stretch)> {
  (leaving, joining) = (search.ease.leaving_speed(), search.ease.joining_speed())
  widest = leeway_of_tries(search)
  entries = samples(search.performer, search.to).map(entry => entry.at(joining))
  var misses = List<(Stretch, Stretch)>()
  for i, closest in tried {
    if closest.gap.roughness(search.limit) > widest.roughness(search.limit) { continue }

    exit = sample(search.performer, search.from, closest.exit).at(leaving)
    for j, entry in entries {
      if gap_between(exit, entry).fits_in(widest) {
        misses.push((tried_stretch(search.from, i), tried_stretch(search.to, j)))
      }
    }
  }

  misses
}

// Halves both stretches again and again, until each pair of parts flows or is ruled out. That
// ends, since two single phases have no leeway beyond the limit.
fn closest_between_tries(search: Search, exits: Stretch, entries: Stretch) -> Match {
  claim result.gap == search.gap_at(result.exit, result.entry)
  claim result.ease == search.ease

  var closest = search.match_at(exits.first, entries.first)
  widest = leeway(search, exits.last - exits.first, entries.last - entries.first)
  if closest.gap.is_within(search.limit) or not closest.gap.fits_in(widest) { return closest }

  for exit_half in exits.halves() {
    for entry_half in entries.halves() {
      found = closest_between_tries(search, exit_half, entry_half)
      if found.gap.roughness(search.limit) < closest.gap.roughness(search.limit) { closest = found }
    }
  }

  closest
}

// How many phases it takes to get from one phase to another, going forward.
pub fn phases_until(from: Phase, to: Phase) -> Phase {
  claim (from + result) % phases_per_repeat == to

  (to - from).floor_mod(phases_per_repeat)
}

// Takes the smoothest match. Of equally smooth ones, it takes the first from the phase `ready` on.
pub fn choose(matches: [Match], limit: Smoothness, ready: Phase) -> Transition {
  require matches.size > 0

  // It flows whenever one of the matches is smooth enough, and only by such a match.
  claim (result is :flow(_)) == matches.any(each => each.gap.is_within(limit))
  claim if result is :flow(chosen) { matches.has(chosen) and chosen.gap.is_within(limit) }
  claim if result is :flow(chosen) {
    every other in matches {
      (chosen.gap.roughness(limit), phases_until(ready, chosen.exit))
        <= (other.gap.roughness(limit), phases_until(ready, other.exit))
    }
  }

  // A stall reports the gap that came closest.
  claim if result is :stall(closest) {
    matches.any(each => each.gap == closest)
      and every other in matches { closest.roughness(limit) <= other.gap.roughness(limit) }
  }

  best = matches.min_by(each => (each.gap.roughness(limit), phases_until(ready, each.exit)))
    else panic("there's a match")
  if best.gap.is_within(limit) { :flow(best) } else { :stall(best.gap) }
}
