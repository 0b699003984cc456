// Decides where each pattern of a routine is joined and left.
import ./pattern { Pattern, Phase, phases_per_repeat }
import ./routine { Routine, Smoothness }
import ./transition { Match, Transition, can_flow, gap_at, is_best }

// One pattern, as it's played.
pub data Passage {
  pattern: Pattern,
  entry: Phase,
  run_on: Phase = 0,               // how long it goes on after its repeats, to reach its exit
  leaving: Transition? = none,     // none for the last pattern
  smooth_exits: List<Phase> = [],  // every moment that was found at which it could flow on
}

pub fn Passage.phases(self) -> Int {
  claim @pattern.repeats * phases_per_repeat <= result < (@pattern.repeats + 1) * phases_per_repeat

  @pattern.repeats * phases_per_repeat + @run_on
}

pub fn Passage.exit(self) -> Phase {
  claim result == (@entry + @run_on) % phases_per_repeat

  (@entry + @phases()) % phases_per_repeat
}

// Whether a passage flows into `next` at the best moment, and within the limit, as measured at the
// very phase where it ends. Or else it stalls straight after its repeats, and no moments that are
// tried would do.
spec fn leads_into(routine: Routine, passage: Passage, next: Pattern) -> Bool {
  match passage.leaving {
    none => false
    some(:stall(_)) => passage.run_on == 0
      and not can_flow(routine.performer, routine.smoothness, passage.pattern, next)
    some(:flow(found)) => found.exit == passage.exit()
      and found.gap == gap_at(routine.performer, passage.pattern, found.exit, next, found.entry)
      and found.gap.is_within(routine.smoothness)
      and is_best(
        routine.performer, routine.smoothness, passage.pattern, next, passage.entry, found,
      )
  }
}

// After a stall, the next pattern begins from the bottom.
fn Passage.next_entry(self) -> Phase {
  claim result == if @leaving is some(:flow(found)) { found.entry } else { 0 }

  if @leaving is some(:flow(found)) { found.entry } else { 0 }
}

pub fn arrange(routine: Routine) -> List<Passage> {
  claim result.size == routine.patterns.size
  claim every i, passage in result { passage.pattern == routine.patterns[i] }
  claim every i in 1..result.size { leads_into(routine, result[i - 1], routine.patterns[i]) }
  claim every i in 1..result.size { result[i].entry == result[i - 1].next_entry() }
  claim if result.first() is some(first) { first.entry == 0 }
  claim if result.last() is some(last) { last.leaving is none and last.run_on == 0 }

  var passages = List<Passage>()
  for index, pattern in routine.patterns {
    invariant every i in 0..passages.size {
      if i + 1 < routine.patterns.size {
        leads_into(routine, passages[i], routine.patterns[i + 1])
      } else {
        passages[i].leaving is none and passages[i].run_on == 0
      }
    }

    entry = if passages.last() is some(previous) { previous.next_entry() } else { 0 }
    passages.push(match routine.patterns.get(index + 1) {
      some(next) => lead_into(routine, pattern, entry, next)
      none => Passage { pattern, entry }
    })
  }

  passages
}

fn lead_into(routine: Routine, pattern: Pattern, entry: Phase, next: Pattern) -> Passage {
  claim result.pattern == pattern and result.entry == entry
  claim leads_into(routine, result, next)
  claim if result.leaving is some(:flow(found)) {
    result.smooth_exits.has(found.exit)
  } else {
    result.smooth_exits.is_empty()
  }

  limit = routine.smoothness
  matches = transition.find_matches(routine.performer, limit, pattern, next)
  leaving = transition.choose(matches, limit, entry)
  run_on = match leaving {
    :flow(found) => transition.phases_until(entry, found.exit)
    :stall(_) => 0
  }

  Passage { pattern, entry, run_on, leaving, smooth_exits: exits_within(matches, limit) }
}

fn exits_within(matches: [Match], limit: Smoothness) -> List<Phase> {
  claim every each in matches {
    if each.gap.is_within(limit) { result.has(each.exit) }
  }

  claim every exit in result {
    matches.any(each => each.exit == exit and each.gap.is_within(limit))
  }

  claim result.is_empty() == not matches.any(each => each.gap.is_within(limit))

  matches.filter(each => each.gap.is_within(limit)).map(each => each.exit)
}
