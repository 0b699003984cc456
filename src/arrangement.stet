// Decides where each pattern of a routine is joined and left.
import ./body { Pose }
import ./ease { Ease, Speed }
import ./pattern { Pattern, Phase, phases_per_repeat, phases_until }
import ./routine { Routine, Smoothness }
import ./search { Match, Search }
import ./sweep { Sweep }
import ./transition { Transition }
import ./tries { can_flow, is_best }

// If she'd close a gap within this many counts of settling, she does both at once. A move between
// the two would be too short to be smooth.
const shortest_move = 0.01

// One pattern, as it's played. She closes any gap and settles, goes on steadily, and then eases.
pub data Passage {
  pattern: Pattern,
  entry: Phase,
  joining_speed: Speed = 100,
  is_after_ease: Bool = false,     // whether any flow before it was eased
  closing_phases: Phase = 0,       // how long she takes to close the gap, if she flows in
  added_repeats: Size = 0,         // to make room for an ease
  run_on_phases: Phase = 0,        // after its repeats, to reach its exit
  fill_phases: Size = 0,           // after its repeats, to fill the routine's length
  transition: Transition? = none,  // none for the last pattern
  smooth_exits: List<Phase> = [],  // every moment that was found at which it could flow on
}

pub fn Passage.phases(self) -> Int {
  spec repeats = @pattern.repeats + @added_repeats
  claim repeats * phases_per_repeat <= result - @fill_phases < (repeats + 1) * phases_per_repeat

  (@pattern.repeats + @added_repeats) * phases_per_repeat + @run_on_phases + @fill_phases
}

pub fn Passage.exit(self) -> Phase {
  claim result == (@entry + @run_on_phases + @fill_phases) % phases_per_repeat

  (@entry + @phases()) % phases_per_repeat
}

fn Passage.phase_after(self, phases: Int) -> Phase {
  (@entry + phases.floor_mod(phases_per_repeat)) % phases_per_repeat
}

// Her pose on the figure after this many phases, at the written speed.
pub fn Passage.pose_after(self, phases: Int) -> Pose { @pattern.pose(@phase_after(phases)) }

// The figure's own turns, from after `first` phases to after `last`.
pub fn Passage.sweep(self, first: Int, last: Int) -> Sweep {
  claim result.connects(@pose_after(first), @pose_after(last)) by {
    pattern.sweep_follows_figure(@pattern, @phase_after(first), last - first, @phase_after(last))
  }

  @pattern.sweep(last - first)
}

// Her pose on the figure as she joins it.
pub fn Passage.joined(self) -> Pose { @pose_after(0).at(ease.share(@joining_speed)) }

// How far each joint is off the figure in the pose that a flow leaves her in, the short way round.
pub fn Passage.offset_from(self, from: Pose) -> Sweep {
  claim result.connects(from, @pose_after(0))
  claim result.is_near(Sweep {})

  sweep.shortest(from, @joined())
}

// That offset, on top of the figure's own turns in its first `phases`.
pub fn Passage.sweep_from(self, from: Pose, phases: Int) -> Sweep {
  claim result.connects(from, @pose_after(phases)) by {
    sweep.adds_up(from, @offset_from(from), @pose_after(0), @sweep(0, phases), @pose_after(phases))
  }

  claim result.is_near(@pattern.sweep(phases))

  @offset_from(from).plus(@sweep(0, phases))
}

pub fn Passage.leaving_speed(self) -> Speed {
  if @transition is some(:flow(found)) { found.ease.leaving_speed() } else { 100 }
}

// The phases of the count in which she settles, and of the one in which she eases. One is rounded
// up and the other down, so that an exact fit still fits.
pub fn Passage.settling_phases(self) -> Int {
  ramp_phases(@pattern, @joining_speed).ceil_div(@pattern.repeat_length().numerator)
}

pub fn Passage.easing_phases(self) -> Int {
  ramp_phases(@pattern, @leaving_speed()) / @pattern.repeat_length().numerator
}

// The phases that a ramp covers, times the numerator of the repeat length.
fn ramp_phases(pattern: Pattern, speed: Speed) -> Int {
  if speed == 100 { return 0 }
  (100 + speed) * (phases_per_repeat / 200) * pattern.repeat_length().denominator
}

// The phases until she has both closed the gap and settled.
pub fn Passage.lead_in_phases(self) -> Int { max(@closing_phases, @settling_phases()) }

// The time that its first `phases` take, if they end after she has settled and before she eases.
pub fn Passage.counts_until(self, phases: Int) -> F64 {
  @pattern.counts_for(phases) - ease.gain(@joining_speed)
}

pub spec fn Passage.has_room(self) -> Bool { @lead_in_phases() + @easing_phases() <= @phases() }

// Repeats are added only for an ease, and with one fewer there'd be no room.
spec fn Passage.adds_no_spare_repeat(self) -> Bool {
  @added_repeats == 0
    or ((@joining_speed != 100 or @leaving_speed() != 100)
      and @lead_in_phases() + @easing_phases() > @phases() - phases_per_repeat)
}

// Whether a passage flows into `next` at the first allowed speeds that will do, at the best moment,
// and within the limit, as measured at the very phase where it ends. Or else it stalls straight
// after its repeats, and no moments that are tried would do at any allowed speeds.
spec fn exits_as_allowed(routine: Routine, passage: Passage, next: Pattern) -> Bool {
  (performer, limit, from) = (routine.performer, routine.smoothness, passage.pattern)
  written = Search { performer, limit, from, to: next }
  allowed = from.ease else routine.ease
  match passage.transition {
    none => false
    some(:stall(_)) => passage.run_on_phases == 0 and every other: Ease {
      not (other.is_allowed(allowed) and can_flow(Search { ..written, ease: other }))
    }
    some(:flow(found)) => found.exit == passage.exit()
      and found.gap == Search { ..written, ease: found.ease }.gap_at(found.exit, found.entry)
      and found.gap.is_within(limit)
      and is_best(Search { ..written, ease: found.ease }, passage.entry, found)
      and found.ease.is_allowed(allowed)
      and every other: Ease {
        not (other.is_allowed(allowed)
          and other.comes_before(found.ease)
          and can_flow(Search { ..written, ease: other }))
      }
  }
}

// Whether `next` is joined at the speed that was found, with time to close the gap of any flow.
spec fn Passage.is_joined_by(self, next: Passage) -> Bool {
  if @transition is some(:flow(found)) {
    next.joining_speed == found.ease.joining_speed() and next.closing_phases > 0
  } else {
    next.joining_speed == 100 and next.closing_phases == 0
  }
}

// After a stall, the next pattern begins from the bottom.
fn Passage.next_entry(self) -> Phase {
  claim result == if @transition is some(:flow(found)) { found.entry } else { 0 }

  if @transition is some(:flow(found)) { found.entry } else { 0 }
}

pub fn arrange(routine: Routine) -> List<Passage> {
  claim result.size == routine.patterns.size
  claim every i, passage in result { passage.pattern == routine.patterns[i] }
  claim every i in 1..result.size {
    exits_as_allowed(routine, result[i - 1], routine.patterns[i])
  }

  claim every i in 1..result.size { result[i].entry == result[i - 1].next_entry() }
  claim every i in 1..result.size { result[i - 1].is_joined_by(result[i]) }
  claim if result.first() is some(first) {
    first.entry == 0 and first.joining_speed == 100 and first.closing_phases == 0
  }

  claim if result.last() is some(last) { last.transition is none and last.run_on_phases == 0 }
  claim every passage in result { passage.has_room() and passage.adds_no_spare_repeat() }
  claim every passage in result { passage.fill_phases == 0 }

  // She never goes faster or slower than she allowed, and what one ramp gains, the other loses.
  claim every i in 1..result.size {
    (result[i].joining_speed - 100).abs() <= (routine.patterns[i - 1].ease else routine.ease)
      and result[i - 1].leaving_speed() + result[i].joining_speed == 200
  }

  // Once she has eased, every later pattern is after an ease.
  claim every i, passage in result {
    passage.is_after_ease
      == (passage.joining_speed != 100 or (i > 0 and result[i - 1].is_after_ease))
  }

  var passages = List<Passage>()
  for index, pattern in routine.patterns {
    invariant every i in 0..passages.size {
      if i + 1 < routine.patterns.size {
        exits_as_allowed(routine, passages[i], routine.patterns[i + 1])
      } else {
        passages[i].transition is none and passages[i].run_on_phases == 0
      }
    }

    entry = if passages.last() is some(previous) { previous.next_entry() } else { 0 }
    var passage = match routine.patterns.get(index + 1) {
      some(next) => plan_exit(routine, pattern, entry, next)
      none => Passage { pattern, entry }
    }

    if passages.last() is some(previous) and previous.transition is some(:flow(found)) {
      passage.joining_speed = found.ease.joining_speed()
      passage.closing_phases = passage.closing_phases_after(previous)
    }

    passage.is_after_ease = passage.joining_speed != 100 or passages.last()?.is_after_ease == true

    missing = passage.lead_in_phases() + passage.easing_phases() - passage.phases()
    if missing > 0 { passage.added_repeats = missing.ceil_div(phases_per_repeat) }
    passages.push(passage)
  }

  passages
}

// A gap is closed in a third of a turn of the fastest joint in either pattern, at the fastest that
// it goes meanwhile.
fn Passage.closing_phases_after(self, previous: Passage) -> Phase {
  claim result > 0

  old_rate = previous.pattern.pose(0).fastest_rate() * ease.share(previous.leaving_speed())
  new_rate = @pattern.pose(0).fastest_rate() * max(ease.share(@joining_speed), 1.0)
  counts = 1.0 / 3.0 / max(old_rate, new_rate)
  if @joining_speed != 100 and (counts - 1.0).abs() < shortest_move { return @settling_phases() }

  // If she eases out too, a phase too many could spoil an exact fit, and add a repeat.
  margin = ease.rounding_margin(@leaving_speed() != 100)
  phases = ease.covered(@joining_speed, counts) / @pattern.counts_for(1) - margin
  phases.ceil().to_int(1, phases_per_repeat - 1)
    else panic("a third of a turn is less than a repeat")
}

fn plan_exit(routine: Routine, pattern: Pattern, entry: Phase, next: Pattern) -> Passage {
  claim result.pattern == pattern and result.entry == entry
  claim result.joining_speed == 100 and result.closing_phases == 0 and result.added_repeats == 0
  claim result.fill_phases == 0
  claim exits_as_allowed(routine, result, next)
  claim if result.transition is some(:flow(found)) {
    result.smooth_exits.has(found.exit)
  } else {
    result.smooth_exits.is_empty()
  }

  limit = routine.smoothness
  written = Search { performer: routine.performer, limit, from: pattern, to: next }
  matches = transition.matches_at_smallest_ease(written, routine.allowance(pattern))
  chosen = transition.choose(matches, limit, entry)
  run_on_phases = match chosen {
    :flow(found) => phases_until(entry, found.exit)
    :stall(_) => 0
  }

  Passage {
    pattern,
    entry,
    run_on_phases,
    transition: chosen,
    smooth_exits: exits_within(matches, limit),
  }
}

fn exits_within(matches: [Match], limit: Smoothness) -> List<Phase> {
  claim every each in matches {
    if each.gap.is_within(limit) { result.has(each.exit) }
  }

  claim every exit in result {
    matches.any(each => each.exit == exit and each.gap.is_within(limit))
  }

  claim result.is_empty() == not matches.any(each => each.gap.is_within(limit))

  matches.filter(each => each.gap.is_within(limit)).map(each => each.exit)
}
