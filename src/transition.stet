// Finds the moments where one pattern can flow into the next.
import ./body { Performer }
import ./ease { Ease, Speed }
import ./gaps { Gap, Sample, gap_at, gap_between, millimeters, position_gap, sample, velocity_gap }
import ./pattern { Pattern, Phase, phases_per_repeat }
import ./ranges { Allowance }
import ./routine { Smoothness }

// The search tries every two degrees of each pattern's faster joint. If none of those flows, it
// looks between them.
const samples_per_turn = 180

// It looks until it has ruled out any gap within this share of the limit. Going on to the very
// limit would take far longer, for two circles that just miss it all the way around.
const sure_share = 0.99

// A moment to leave one pattern, and the moment at which to join the next. The gap is at the ease's
// speeds.
pub data Match { exit: Phase, entry: Phase, gap: Gap, ease: Ease = Ease {} }

pub type Transition = flow(Match) | stall(closest: Gap)

// How many moments of a pattern the search tries.
fn tries(pattern: Pattern) -> Int {
  claim result * 2 == 360 * pattern.most_turns_per_repeat()

  samples_per_turn * pattern.most_turns_per_repeat()
}

fn tried_phase(pattern: Pattern, index: Int) -> Phase {
  require 0 <= index < tries(pattern)

  // It's the last phase at which the faster joint has turned no more than 2 degrees for each try.
  claim result * pattern.most_turns_per_repeat() <= index * 20_000
  claim index * 20_000 < (result + 1) * pattern.most_turns_per_repeat()

  index * phases_per_repeat / tries(pattern)
}

fn samples(performer: Performer, pattern: Pattern) -> List<Sample> {
  claim result.size == tries(pattern)
  claim every i, each in result {
    identical(each, sample(performer, pattern, tried_phase(pattern, i)))
  }

  List.filled_by(tries(pattern), index => sample(performer, pattern, tried_phase(pattern, index)))
}

fn closest_entry(exit: Sample, entries: [Sample], limit: Smoothness) -> Phase {
  closest = entries.min_by(entry => gap_between(exit, entry).roughness(limit))
    else panic("every pattern has samples")
  closest.phase
}

// Whether any two moments that the search tries, one from each pattern, are within the limit.
pub spec fn can_flow(
  performer: Performer,
  limit: Smoothness,
  from: Pattern,
  to: Pattern,
  eased: Ease,
) -> Bool {
  any i in 0..tries(from) { can_leave(performer, limit, from, i, to, eased) }
}

// The same, for just one of the tries of `from`. A gap that's too large to measure isn't within it.
spec fn can_leave(
  performer: Performer,
  limit: Smoothness,
  from: Pattern,
  i: Int,
  to: Pattern,
  eased: Ease,
) -> Bool {
  0 <= i < tries(from) and any j in 0..tries(to) {
    (exit, entry) = (tried_phase(from, i), tried_phase(to, j))
    gap_at(performer, from, exit, to, entry, eased) returns _
      and gap_at(performer, from, exit, to, entry, eased).is_within(limit)
  }
}

// Whether no two moments that the search tries are smoother than `found` at its speeds, and none
// that are as smooth come sooner after the phase `ready`.
pub spec fn is_best(
  performer: Performer,
  limit: Smoothness,
  from: Pattern,
  to: Pattern,
  ready: Phase,
  found: Match,
) -> Bool {
  every i in 0..tries(from) {
    every j in 0..tries(to) {
      other = gap_at(performer, from, tried_phase(from, i), to, tried_phase(to, j), found.ease)
      (found.gap.roughness(limit), phases_until(ready, found.exit))
        <= (other.roughness(limit), phases_until(ready, tried_phase(from, i)))
    }
  }
}

// For each moment of `from` that's tried, the moment of `to` that comes closest to it.
pub fn closest_matches(
  performer: Performer,
  limit: Smoothness,
  from: Pattern,
  to: Pattern,
  eased: Ease = Ease {},
) -> List<Match> {
  claim result.size == tries(from)
  claim every i, each in result {
    each.exit == tried_phase(from, i) and any j in 0..tries(to) { each.entry == tried_phase(to, j) }
  }

  claim every each in result {
    each.ease == eased and each.gap == gap_at(performer, from, each.exit, to, each.entry, eased)
  }

  claim every each in result {
    every j in 0..tries(to) {
      each.gap.roughness(limit)
        <= gap_at(performer, from, each.exit, to, tried_phase(to, j), eased).roughness(limit)
    }
  }

  claim result.any(each => each.gap.is_within(limit)) == can_flow(performer, limit, from, to, eased)

  entries = samples(performer, to).map(entry => entry.at(eased.joining_speed()))
  samples(performer, from).map(exit => {
    entry = closest_entry(exit.at(eased.leaving_speed()), entries, limit)
    gap = gap_at(performer, from, exit.phase, to, entry, eased)
    Match { exit: exit.phase, entry, gap, ease: eased }
  })
}

// The matches at one pair of speeds. Those between the tries are only needed if no try flows.
fn matches_at(
  performer: Performer,
  limit: Smoothness,
  from: Pattern,
  to: Pattern,
  eased: Ease,
) -> List<Match> {
  claim result.size >= tries(from)
  claim result[..tries(from)] == closest_matches(performer, limit, from, to, eased)
  claim if can_flow(performer, limit, from, to, eased) {
    result.any(each => each.gap.is_within(limit))
  }

  claim every each in result {
    each.ease == eased and each.gap == gap_at(performer, from, each.exit, to, each.entry, eased)
  }

  tried = closest_matches(performer, limit, from, to, eased)
  if tried.any(each => each.gap.is_within(limit)) { return tried }

  search = Search { performer, limit, from, to, ease: eased }
  tried + search.near_misses(tried).map(miss => search.closest_in(miss.0, miss.1))
}

// The matches to choose from: those at the first speeds that flow, or else at the written ones.
pub fn find_matches(
  performer: Performer,
  limit: Smoothness,
  from: Pattern,
  to: Pattern,
  allowed: Allowance = 0,
) -> List<Match> {
  claim result.size > 0
  claim result == matches_at(performer, limit, from, to, result[0].ease)
  claim result[0].ease.is_allowed(allowed)

  spec flows = result.any(each => each.gap.is_within(limit))
  claim flows or not result[0].ease.is_needed()
  claim every other: Ease {
    if other.is_allowed(allowed) and can_flow(performer, limit, from, to, other) {
      flows and not other.comes_before(result[0].ease)
    }
  }

  written = matches_at(performer, limit, from, to, Ease {})
  if written.any(each => each.gap.is_within(limit)) { return written }

  choices = ease.choices(allowed)
  if choices.is_empty() { return written }

  is_promising = promising(performer, limit, from, to, choices)
  for index, eased in choices {
    invariant every k in 0..index { not can_flow(performer, limit, from, to, choices[k]) }

    if not is_promising[index] { continue }
    matches = matches_at(performer, limit, from, to, eased)
    if matches.any(each => each.gap.is_within(limit)) { return matches }
  }

  written
}

// Whether each ease brings two tries near enough to be worth a search. Places don't depend on
// speed, so one pass finds the few tries that meet, and only those are compared at each pair of
// speeds.
fn promising(
  performer: Performer,
  limit: Smoothness,
  from: Pattern,
  to: Pattern,
  choices: [Ease],
) -> List<Bool> {
  claim result.size == choices.size
  claim every k, eased in choices {
    if can_flow(performer, limit, from, to, eased) { result[k] }
  }

  written = Search { performer, limit, from, to, ease: Ease {} }
  position = max(written.leeway_of_tries().position_mm, u32(10 * limit.position))
  velocities = choices.map(
    eased => max(
      Search { ..written, ease: eased }.leeway_of_tries().velocity_mm,
      u32(10 * limit.velocity),
    )
  )

  entries = samples(performer, to)
  var found = List.filled(choices.size, false)
  for i, exit in samples(performer, from) {
    invariant every k in 0..choices.size {
      found[k] or every done in 0..i { not can_leave(performer, limit, from, done, to, choices[k]) }
    }

    nearby = entries.filter(entry => position_gap(exit, entry) <= position)
    for k, eased in choices {
      invariant every other in 0..choices.size {
        found[other] or every done in 0..i {
          not can_leave(performer, limit, from, done, to, choices[other])
        }
      }

      invariant every other in 0..k {
        found[other] or not can_leave(performer, limit, from, i, to, choices[other])
      }

      if found[k] { continue }
      leaving = exit.at(eased.leaving_speed())
      found[k] =
        nearby.any(entry => velocity_gap(leaving, entry.at(eased.joining_speed())) <= velocities[k])

      // Any try that's within the limit was among those that were compared.
      prove every j in 0..tries(to) {
        entry = tried_phase(to, j)
        if gap_at(performer, from, tried_phase(from, i), to, entry, eased) returns gap {
          if gap.is_within(limit) {
            position_gap(exit, entries[j]) <= position
              and velocity_gap(leaving, entries[j].at(eased.joining_speed())) <= velocities[k]
          }
        }
      }

      prove velocities[k] >= 10 * limit.velocity
      prove found[k] or not can_leave(performer, limit, from, i, to, eased)
    }
  }

  found
}

// A search between the tries.
data Search { performer: Performer, limit: Smoothness, from: Pattern, to: Pattern, ease: Ease }

// The phases from `first` to `last`, including both.
data Stretch { first: Phase, last: Phase }

// From one try up to the next.
fn tried_stretch(pattern: Pattern, index: Int) -> Stretch {
  is_last = index == tries(pattern) - 1
  end = if is_last { phases_per_repeat } else { tried_phase(pattern, index + 1) }
  Stretch { first: tried_phase(pattern, index), last: end - 1 }
}

fn Stretch.halves(self) -> List<Stretch> {
  if @first == @last { return [self] }
  middle = (@first + @last + 1) / 2
  [Stretch { first: @first, last: middle - 1 }, Stretch { first: middle, last: @last }]
}

// The most that any place and any velocity can change in this many phases, in cm and cm/s.
fn drift(performer: Performer, pattern: Pattern, speed: Speed, phases: Int) -> (F64, F64) {
  swing = pattern.pose(0).right.swing()
  seconds = performer.seconds(pattern.counts_for(phases))
  (
    performer.top_speed(swing) * seconds,
    performer.top_acceleration(swing) * seconds * ease.share(speed),
  )
}

// The widest gap that could still lead to a flow, if the exit and the entry may be this much later.
fn Search.leeway(self, exit_phases: Int, entry_phases: Int) -> Gap {
  (exit_place, exit_velocity) = drift(@performer, @from, @ease.leaving_speed(), exit_phases)
  (entry_place, entry_velocity) = drift(@performer, @to, @ease.joining_speed(), entry_phases)
  Gap {
    position_mm: millimeters(sure_share * F64(@limit.position) + exit_place + entry_place),
    velocity_mm: millimeters(sure_share * F64(@limit.velocity) + exit_velocity + entry_velocity),
  }
}

// The same, from one try up to the next.
fn Search.leeway_of_tries(self) -> Gap {
  @leeway(phases_per_repeat / tries(@from), phases_per_repeat / tries(@to))
}

// The stretches of exits and of entries that could hold a flow. `tried` has each exit's closest
// match, which rules out most exits at once.
fn Search.near_misses(self, tried: [Match]) -> List<(Stretch, Stretch)> {
  leeway = @leeway_of_tries()
  entries = samples(@performer, @to).map(entry => entry.at(@ease.joining_speed()))
  var misses = List<(Stretch, Stretch)>()
  for i, closest in tried {
    if closest.gap.roughness(@limit) > leeway.roughness(@limit) { continue }

    exit = sample(@performer, @from, closest.exit).at(@ease.leaving_speed())
    for j, entry in entries {
      if gap_between(exit, entry).fits_in(leeway) {
        misses.push((tried_stretch(@from, i), tried_stretch(@to, j)))
      }
    }
  }

  misses
}

// Halves both stretches again and again, until each pair of parts flows or is ruled out. That
// ends, since two single phases have no leeway beyond the limit.
fn Search.closest_in(self, exits: Stretch, entries: Stretch) -> Match {
  claim result.gap == gap_at(@performer, @from, result.exit, @to, result.entry, @ease)
  claim result.ease == @ease

  gap = gap_at(@performer, @from, exits.first, @to, entries.first, @ease)
  var closest = Match { exit: exits.first, entry: entries.first, gap, ease: @ease }
  leeway = @leeway(exits.last - exits.first, entries.last - entries.first)
  if gap.is_within(@limit) or not gap.fits_in(leeway) { return closest }

  for exit_half in exits.halves() {
    for entry_half in entries.halves() {
      found = @closest_in(exit_half, entry_half)
      if found.gap.roughness(@limit) < closest.gap.roughness(@limit) { closest = found }
    }
  }

  closest
}

// How many phases it takes to get from one phase to another, going forward.
pub fn phases_until(from: Phase, to: Phase) -> Phase {
  claim (from + result) % phases_per_repeat == to

  (to - from).floor_mod(phases_per_repeat)
}

// Takes the smoothest match. Of equally smooth ones, it takes the first from the phase `ready` on.
pub fn choose(matches: [Match], limit: Smoothness, ready: Phase) -> Transition {
  require matches.size > 0

  // It flows whenever one of the matches is smooth enough, and only by such a match.
  claim (result is :flow(_)) == matches.any(each => each.gap.is_within(limit))
  claim if result is :flow(chosen) { matches.has(chosen) and chosen.gap.is_within(limit) }
  claim if result is :flow(chosen) {
    every other in matches {
      (chosen.gap.roughness(limit), phases_until(ready, chosen.exit))
        <= (other.gap.roughness(limit), phases_until(ready, other.exit))
    }
  }

  // A stall reports the gap that came closest.
  claim if result is :stall(closest) {
    matches.any(each => each.gap == closest)
      and every other in matches { closest.roughness(limit) <= other.gap.roughness(limit) }
  }

  best = matches.min_by(each => (each.gap.roughness(limit), phases_until(ready, each.exit)))
    else panic("there's a match")
  if best.gap.is_within(limit) { :flow(best) } else { :stall(best.gap) }
}
