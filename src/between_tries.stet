// The second stage of the search for a flow, which looks between the tries if none of them flows.
import ./body { Performer }
import ./ease { Speed }
import ./gaps { Gap, gap_between, millimeters, sample }
import ./pattern { Pattern, Phase, phases_per_repeat }
import ./search { Match, Search }
import ./tries { tried_phase, tried_samples, try_count }

// It looks until it has ruled out any gap within this share of the limit. Going on to the very
// limit would take far longer, for two circles that just miss it all the way around.
const sure_share = 0.99

// The closest match wherever the tries came near enough that a flow could lie between them.
pub fn matches_between_tries(search: Search, tried: [Match]) -> List<Match> {
  claim every each in result {
    each.ease == search.ease and each.gap == search.gap_at(each.exit, each.entry)
  }

  near_misses(search, tried).map(miss => closest_between_tries(search, miss.0, miss.1))
}

// The phases from `first` to `last`, including both.
data Stretch { first: Phase, last: Phase }

// From one try up to the next.
fn tried_stretch(pattern: Pattern, index: Int) -> Stretch {
  is_last = index == try_count(pattern) - 1
  end = if is_last { phases_per_repeat } else { tried_phase(pattern, index + 1) }
  Stretch { first: tried_phase(pattern, index), last: end - 1 }
}

fn Stretch.halves(self) -> List<Stretch> {
  if @first == @last { return [self] }
  middle = (@first + @last + 1) / 2
  [Stretch { first: @first, last: middle - 1 }, Stretch { first: middle, last: @last }]
}

// The most that any place and any velocity can change in this many phases, in cm and cm/s.
fn drift(performer: Performer, pattern: Pattern, speed: Speed, phases: Int) -> (F64, F64) {
  swing = pattern.pose(0).right.swing()
  seconds = performer.seconds(pattern.counts_for(phases))
  (
    performer.top_speed(swing) * seconds,
    performer.top_acceleration(swing) * seconds * ease.share(speed),
  )
}

// The widest gap that could still lead to a flow, if the exit and the entry may be this much later.
fn leeway(search: Search, exit_phases: Int, entry_phases: Int) -> Gap {
  (performer, limit) = (search.performer, search.limit)
  (exit_place, exit_velocity) =
    drift(performer, search.from, search.ease.leaving_speed(), exit_phases)
  (entry_place, entry_velocity) =
    drift(performer, search.to, search.ease.joining_speed(), entry_phases)
  Gap {
    position_mm: millimeters(sure_share * F64(limit.position) + exit_place + entry_place),
    velocity_mm: millimeters(sure_share * F64(limit.velocity) + exit_velocity + entry_velocity),
  }
}

// The same, from one try up to the next.
pub fn leeway_of_tries(search: Search) -> Gap {
  leeway(
    search,
    phases_per_repeat / try_count(search.from),
    phases_per_repeat / try_count(search.to),
  )
}

// The stretches of exits and of entries that could hold a flow. `tried` has each exit's closest
// match, which rules out most exits at once.
fn near_misses(search: Search, tried: [Match]) -> List<(Stretch, Stretch)> {
  (leaving, joining) = (search.ease.leaving_speed(), search.ease.joining_speed())
  widest = leeway_of_tries(search)
  entries = tried_samples(search.performer, search.to).map(entry => entry.at(joining))
  var misses = List<(Stretch, Stretch)>()
  for i, closest in tried {
    if closest.gap.roughness(search.limit) > widest.roughness(search.limit) { continue }

    exit = sample(search.performer, search.from, closest.exit).at(leaving)
    for j, entry in entries {
      if gap_between(exit, entry).fits_in(widest) {
        misses.push((tried_stretch(search.from, i), tried_stretch(search.to, j)))
      }
    }
  }

  misses
}

// Halves both stretches again and again, until each pair of parts flows or is ruled out. That
// ends, since two single phases have no leeway beyond the limit.
fn closest_between_tries(search: Search, exits: Stretch, entries: Stretch) -> Match {
  claim result.gap == search.gap_at(result.exit, result.entry)
  claim result.ease == search.ease

  var closest = search.match_at(exits.first, entries.first)
  widest = leeway(search, exits.last - exits.first, entries.last - entries.first)
  if closest.gap.is_within(search.limit) or not closest.gap.fits_in(widest) { return closest }

  for exit_half in exits.halves() {
    for entry_half in entries.halves() {
      found = closest_between_tries(search, exit_half, entry_half)
      if found.gap.roughness(search.limit) < closest.gap.roughness(search.limit) { closest = found }
    }
  }

  closest
}
