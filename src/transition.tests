import ./body { Performer, Side }
import ./gaps { gap_at }
import ./model
import ./pattern { Direction, Pattern, Timing }
import ./samples { HumanLength, HumanTempo, limit_above }

const antispin = Pattern { name: "antispin", arm_turns: 1, string_turns: -3 }
const extension = Pattern { name: "extension", arm_turns: -1, string_turns: -1 }

fn search_for(from: Pattern, to: Pattern, limit: Smoothness, eased: Ease = Ease {}) -> Search {
  Search { performer: Performer {}, limit, from, to, ease: eased }
}

fn between(
  from: Pattern,
  to: Pattern,
  ready: Phase = 0,
  limit: Smoothness = Smoothness {},
  allowed: Allowance = 0,
) -> Transition {
  choose(matches_at_smallest_ease(search_for(from, to, limit), allowed), limit, ready)
}

fn exactly(exit: Phase, entry: Phase) -> Transition {
  :flow(Match { exit, entry, gap: Gap { position_mm: 0, velocity_mm: 0 } })
}

test "a pattern flows into itself as soon as it's ready" {
  ready: Phase = each(0, 900_000, 3_000_000)
  expect between(antispin, antispin, ready) == exactly(ready, ready)
}

test "an antispin flower flows into an extension at the tip of its next petal" {
  expect between(antispin, extension) == exactly(0, 0)
  expect between(antispin, extension, 1) == exactly(900_000, 2_700_000)
  expect between(antispin, extension, 2_700_001) == exactly(0, 0)
}

test "a reversal stalls, and so does a change of timing" {
  expect between(extension, Pattern { ..extension, arm_turns: 1, string_turns: 1 }) is :stall(_)
  expect between(antispin, Pattern { ..antispin, timing: :split }) is :stall(_)
}

test "a gap exactly at the limit flows, and one just over it stalls" {
  limit = Smoothness { position: 10, velocity: 75 }
  expect Gap { position_mm: 100, velocity_mm: 750 }.is_within(limit)
  expect not Gap { position_mm: 101, velocity_mm: 0 }.is_within(limit)
  expect not Gap { position_mm: 0, velocity_mm: 751 }.is_within(limit)

  // At full reach, a turn in 4 counts is 282.7 cm/s, and a turn in 5 is 56.5 cm/s slower.
  slower = Pattern { ..extension, counts: 5 }
  expect between(extension, slower, limit: Smoothness { position: 1, velocity: 57 }) is :flow(_)
  expect between(extension, slower, limit: Smoothness { position: 1, velocity: 56 })
    == :stall(Gap { position_mm: 0, velocity_mm: 565 })
}

// These go at 282.7 and 141.4 cm/s, so each step of 5% takes 21.2 cm/s off the gap.
test "she eases as little as will flow, and stalls as before if that's more than allowed" {
  slower = Pattern { ..extension, counts: 8 }
  gap = Gap { position_mm: 0, velocity_mm: 565 }
  allowed: Allowance = each(20, 75)
  expect between(extension, slower, allowed: allowed)
    == :flow(Match { exit: 0, entry: 0, gap, ease: Ease { change: -20 } })
  expect between(slower, extension, allowed: allowed)
    == :flow(Match { exit: 0, entry: 0, gap, ease: Ease { change: 20 } })
  expect between(extension, slower, allowed: 19)
    == :stall(Gap { position_mm: 0, velocity_mm: 1414 })
}

test "a flow at the written speeds isn't eased, though that would be smoother" {
  slower = Pattern { ..extension, counts: 5 }
  expect between(extension, slower, allowed: 75) == between(extension, slower)
}

// At 125% and 75% these are the same speed, and they match exactly midway between two petals.
test "an eased flow between two of the tries is found" {
  from = Pattern { ..antispin, counts: 5 }
  to = Pattern { name: "inspin", arm_turns: -1, string_turns: -5, counts: 3 }
  limit = Smoothness { position: 1, velocity: 3 }
  tried = tried_matches(search_for(from, to, limit, Ease { change: 25 }))
  expect not tried.any(each => each.gap.is_within(limit))
  expect between(from, to, limit: limit, allowed: 75) is :flow(found) and found.ease.change == 25
}

type Few = Int where 1 <= it <= 3

data SmallPattern {
  arm: Few,
  string: Few,
  is_antispin: Bool,
  counts: Few,
  timing: Timing,
  direction: Direction,
}

fn SmallPattern.pattern(self) -> Pattern {
  Pattern {
    name: "small",
    arm_turns: @arm,
    string_turns: if @is_antispin { -@string } else { @string },
    counts: @counts + 3,
    timing: @timing,
    direction: @direction,
  }
}

test "each gap is the one that a plain model measures" (
  first: SmallPattern,
  second: SmallPattern,
  pick: u16,
  any_change: ease.Change,
  tempo: HumanTempo,
  lengths: (HumanLength, HumanLength),
) {
  change: ease.Change = each(0, any_change)
  performer = each(Performer {}, Performer { arm: lengths.0, string: lengths.1, tempo })
  (from, to) = (first.pattern(), second.pattern())
  matches =
    tried_matches(Search { performer, limit: Smoothness {}, from, to, ease: Ease { change } })
  found = matches[Int(pick) % matches.size]
  (exit, entry) = (model.counts_at(from, found.exit), model.counts_at(to, found.entry))

  var position = 0.0, velocity = 0.0
  for side in Side.all {
    left_at = model.places(performer, from, side, exit)
    joined_at = model.places(performer, to, side, entry)
    position = max(position, (left_at.hand - joined_at.hand).length())
    position = max(position, (left_at.light - joined_at.light).length())

    jolt = model.velocity(performer, from, side, exit) * (1.0 + F64(change) / 100.0)
      - model.velocity(performer, to, side, entry) * (1.0 - F64(change) / 100.0)
    velocity = max(velocity, jolt.length())
  }

  expect (F64(found.gap.position_mm) - position * 10.0).abs() <= 0.501
  expect (F64(found.gap.velocity_mm) - velocity * 10.0).abs() <= 0.501
}

test "any two moments that are clearly within the limit lead to a flow" (
  first: SmallPattern,
  second: SmallPattern,
  exit: Phase,
  entry: Phase,
) {
  gap = gap_at(Performer {}, first.pattern(), exit, second.pattern(), entry)
  position = limit_above(gap.position_mm) else panic("a gap is at most 240 cm")
  velocity = limit_above(gap.velocity_mm) else return  // No limit is that loose.
  expect between(first.pattern(), second.pattern(), limit: Smoothness { position, velocity })
    is :flow(_)
}

test "so do any two that are clearly within it at allowed speeds, with no more of an ease" (
  first: SmallPattern,
  second: SmallPattern,
  exit: Phase,
  entry: Phase,
  change: ease.Change,
) {
  eased = Ease { change: change / 5 * 5 }
  gap = gap_at(Performer {}, first.pattern(), exit, second.pattern(), entry, eased)
  position = limit_above(gap.position_mm) else panic("a gap is at most 240 cm")
  velocity = limit_above(gap.velocity_mm) else return  // No limit is that loose.
  limit = Smoothness { position, velocity }
  :flow(found) = between(first.pattern(), second.pattern(), limit: limit, allowed: change.abs())
    else panic("she stalls")
  expect (found.ease.change.abs(), -found.ease.change) <= (eased.change.abs(), -eased.change)
}

// The limit is set around the closest try at one pair of speeds, where a flow is easiest to lose.
test "skipping the speeds that aren't promising changes nothing" (
  first: SmallPattern,
  second: SmallPattern,
  change: ease.Change,
  is_between_tries: Bool,
) {
  (from, to) = (
    first.pattern(),
    SmallPattern { ..second, timing: first.timing, direction: first.direction }.pattern(),
  )
  eased = Ease { change: change / 5 * 5 }
  closest = tried_matches(search_for(from, to, Smoothness {}, eased))
      .min_by(each => each.gap.roughness(Smoothness {}))
    else panic("some moments are tried")
  spare = if is_between_tries { 0 } else { 1 }
  limit = Smoothness {
    position: max(Int(closest.gap.position_mm) / 10 + spare, 1),
    velocity: (Int(closest.gap.velocity_mm) / 10 + spare).clamp(1, 1000),
  }

  var expected = choose(matches_at_one_ease(search_for(from, to, limit)), limit, 0)
  for other in ease.choices(change.abs()) {
    if expected is :flow(_) { break }
    found = choose(matches_at_one_ease(search_for(from, to, limit, other)), limit, 0)
    if found is :flow(_) { expected = found }
  }

  expect between(from, to, limit: limit, allowed: change.abs()) == expected
}
