// Turns an arranged routine into movement, from rest to rest, so that it can loop.
import ./arrangement { Passage, arrange }
import ./body { Joint, Limb, Pose, Side, full_turn }
import ./gaps { Gap }
import ./length { fill, is_on, play_until, plays_until, winds_down_on }
import ./motion { Move, Timeline, counts_after, wind_counts }
import ./playing
import ./routine { Length, Routine }
import ./search { Match }
import ./slack { Span }
import ./sweep { Sweep }

const ramp_counts = 1.5   // to brake into a stall, or to launch out of one
const stall_counts = 4.0  // give or take half a count, so that it ends on a whole count

// A flow takes no time of its own, since the next pattern begins at once.
pub type Part = wind_up | play(Passage) | flow(Match) | stall(closest: Gap) | wind_down

pub fn Part.is_eased(self) -> Bool { self is :flow(found) and found.ease.is_needed() }

// A line of the count sheet. Its moves are those from `first_move` up to `end_move`.
pub data Section {
  part: Part,
  start: F64,
  end: F64,
  first_move: Size,
  end_move: Size,
  left_slack: List<Span>,
  right_slack: List<Span>,
}

pub fn Section.slack(self, side: Side) -> [Span] {
  match side {
    :left => @left_slack
    :right => @right_slack
  }
}

pub fn Section.has_slack(self) -> Bool { @left_slack.size > 0 or @right_slack.size > 0 }

pub type Performance {
  pub readonly routine: Routine,
  pub readonly timeline: Timeline = Timeline.new(),
  pub readonly sections: List<Section> = [],
}
  // The sections share out the moves in order, and each is timed by its own.
  claim every i in 0..@sections.size {
    @sections[i].first_move == (if i == 0 { 0 } else { @sections[i - 1].end_move })
  }
  claim every section in @sections {
    section.first_move <= section.end_move <= @timeline.moves.size
      and identical(section.start, counts_after(@timeline.moves, section.first_move))
      and identical(section.end, counts_after(@timeline.moves, section.end_move))
  }

  // She does what each section says.
  claim every section in @sections {
    carries_out(@routine, section.part, @timeline.moves, section.first_move, section.end_move)
  }

// Whether the moves from `first` up to `end` are what `part` calls for.
spec fn carries_out(routine: Routine, part: Part, moves: [Move], first: Int, end: Int) -> Bool {
  if not (0 <= first <= end <= moves.size) { return false }

  match part {
    :wind_up => end == first + 1
    :play(passage) => if passage.transition is none and routine.length is some(length) {
      plays_until(passage, length.counts - 2, moves, first, end)
    } else {
      playing.plays(passage, moves, first, end)
    }
    :flow(_) => end == first
    :stall(_) => end == first + 3 and is_full_stop(moves[first + 1]) and any has_eased: Bool {
      identical(moves[first + 1].counts, hold_counts(moves[first].start, has_eased))
    }
    :wind_down => end == first + 1 and identical(moves[first].to, Pose {})
  }
}

spec fn is_full_stop(hold: Move) -> Bool {
  identical(hold.from, hold.to)
    and hold.sweep == Sweep {}
    and hangs_still(hold.to.left)
    and hangs_still(hold.to.right)
}

spec fn hangs_still(limb: Limb) -> Bool {
  limb.arm.rate == 0.0 and limb.string.rate == 0.0 and limb.string.angle == 0
}

// Whether `played` is what was arranged. A length changes only how long the last pattern goes on.
spec fn is_as_arranged(routine: Routine, played: Passage, arranged: Passage) -> Bool {
  if routine.length is none or arranged.transition is not none { return played == arranged }
  played == Passage { ..arranged, added_repeats: 0, fill_phases: played.fill_phases }
}

// Whether `part` is the flow or the stall that was arranged to follow a passage.
spec fn follows(part: Part, passage: Passage) -> Bool {
  match passage.transition {
    none => part is :wind_down
    some(:flow(found)) => part is :flow(taken) and taken == found
    some(:stall(closest)) => part is :stall(gap) and gap == closest
  }
}

pub fn Performance.moves_of(self, section: Section) -> [Move] {
  @timeline.moves[section.first_move..section.end_move]
}

// Fails if the routine's length is too short for it.
pub fn perform(routine: Routine) -> Performance {
  require routine.patterns.size > 0

  // After winding up, she plays each pattern in order, and then flows, stalls or winds down, just
  // as was arranged. No move is left out of the sections.
  claim if succeeds {
    result.routine == routine
      and result.sections.size == 2 * routine.patterns.size + 1
      and result.sections[0].part is :wind_up
      and result.sections[result.sections.size - 1].end_move == result.timeline.moves.size
  }

  claim if succeeds {
    every i, passage in arrange(routine) {
      result.sections[2 * i + 1].part is :play(played)
        and is_as_arranged(routine, played, passage)
        and follows(result.sections[2 * i + 2].part, passage)
    }
  }

  // So the animation can loop without a jump.
  claim if succeeds {
    identical(result.timeline.pose(), result.timeline.moves[0].from)
  }

  // Only a length can be refused. With one, she winds down two counts before it, and ends on it.
  claim succeeds or routine.length is not none
  claim if succeeds and routine.length is some(length) {
    is_on(result.sections[result.sections.size - 1].start + 2.0, length.counts, 1e-9)
      and is_on(result.timeline.counts(), length.counts, 1e-9)
  }

  var performance = Performance { routine }
  passages = arrange(routine)
  for index, passage in passages {
    invariant performance.sections.size == 2 * index
    invariant if index > 0 { performance.sections[0].part is :wind_up }
    invariant every i in 0..index {
      performance.sections[2 * i + 1].part is :play(played)
        and is_as_arranged(routine, played, passages[i])
    }

    // The latest pattern's flow or stall is still to come, since it needs this pattern's pose.
    invariant every i in 1..index { follows(performance.sections[2 * i].part, passages[i - 1]) }

    invariant if index == passages.size and routine.length is some(length) {
      length.counts > 2 and is_on(performance.timeline.counts(), length.counts - 2, 1e-11)
    }

    first_pose = passage.pattern.pose(passage.entry)
    arrival = if index == 0 { none } else { passages[index - 1].transition }
    match arrival {
      none => performance.wind(:wind_up, first_pose)
      some(:flow(found)) => performance.end_section(:flow(found))
      some(:stall(closest)) => performance.stall(closest, first_pose)
    }

    if passage.transition is none and routine.length is some(length) {
      performance.play_to_length(fill(length, passage, performance.timeline.counts()), length)
    } else {
      performance.play(passage)
    }
  }

  if routine.length is some(length) {
    proof winds_down_on(length.counts, performance.timeline.counts())
  }

  performance.wind(:wind_down, Pose {})
  performance
}

// How many of the moves belong to a section.
spec fn Performance.named_moves(self) -> Int {
  if @sections.last() is some(last) { last.end_move } else { 0 }
}

// Whether `after` is `before` with one more section, for `part`, which takes in all its moves.
spec fn adds_section(before: Performance, part: Part, after: Performance) -> Bool {
  after.routine == before.routine
    and after.sections.size == before.sections.size + 1
    and (every i, section in before.sections { after.sections[i].part == section.part })
    and after.sections[before.sections.size].part == part
    and after.named_moves() == after.timeline.moves.size
}

// Gives a name to the moves that were made since the last section.
fn Performance.end_section(edit self, take part: Part) {
  proved require carries_out(@routine, part, @timeline.moves, @named_moves(), @timeline.moves.size)

  claim adds_section(old self, old part, self) and identical(@timeline, old @timeline)

  (start, first_move) = if @sections.last() is some(last) {
    (last.end, last.end_move)
  } else {
    (0.0, 0)
  }

  moves = @timeline.moves[first_move..]
  @sections.push(Section {
    part,
    start,
    end: @timeline.counts(),
    first_move,
    end_move: @timeline.moves.size,
    left_slack: slack.spans(@routine.performer, moves, :left),
    right_slack: slack.spans(@routine.performer, moves, :right),
  })
}

fn Performance.wind(edit self, take part: Part, to: Pose) {
  proved require @named_moves() == @timeline.moves.size
  proved require part is :wind_up or (part is :wind_down and identical(to, Pose {}))

  claim adds_section(old self, old part, self) and identical(@timeline.pose(), to)
  claim identical(@sections[@sections.size - 1].start, (old @timeline).counts())
  claim identical(@timeline.counts(), (old @timeline).counts() + 2.0)

  @timeline.coast_to(to, F64(wind_counts), :shorter)
  @end_section(part)
}

fn Performance.play(edit self, passage: Passage) {
  proved require @named_moves() == @timeline.moves.size and passage.has_room()
  proved require passage.lead_in_phases() > 0 or identical(@timeline.pose(), passage.pose_after(0))
  proved require passage.transition is not none or @routine.length is none

  claim adds_section(old self, :play(passage), self)

  playing.play(edit @timeline, passage)
  @end_section(:play(passage))
}

fn Performance.play_to_length(edit self, filled: Passage, length: Length) {
  proved require @named_moves() == @timeline.moves.size and filled.has_room()
  proved require filled.lead_in_phases() > 0 or identical(@timeline.pose(), filled.pose_after(0))
  proved require filled.transition is none and @routine.length == length and length.counts > 2

  claim adds_section(old self, :play(filled), self)
  claim is_on(@timeline.counts(), length.counts - 2, 1e-11)

  play_until(edit @timeline, filled, length.counts - wind_counts)
  @end_section(:play(filled))
}

fn Performance.stall(edit self, closest: Gap, to: Pose) {
  proved require @named_moves() == @timeline.moves.size

  claim adds_section(old self, :stall(closest), self) and identical(@timeline.pose(), to)

  from = @timeline.pose()
  still = Pose { left: still_limb(from.left, to.left), right: still_limb(from.right, to.right) }
  hold = hold_counts(@timeline.counts(), @sections.any(section => section.part.is_eased()))

  @timeline.coast_to(still, ramp_counts, :longer)
  @timeline.move_to(still, Sweep {}, hold)
  @timeline.coast_to(to, ramp_counts, :longer)
  @end_section(:stall(closest))
}

// How long to hold still, so that a stall that begins at `start` ends on a whole count.
fn hold_counts(start: F64, has_eased: Bool) -> F64 {
  // The stop is long enough to see. Far past a billion counts, a float is too coarse to say so.
  claim if 0.0 <= start <= 1e9 { 0.499 <= result <= 1.501 }

  // An ease's ramps can add up to a hair under a half count, which mustn't move the stall's end.
  hair = if has_eased { 1e-6 } else { 0.0 }
  (start + stall_counts + hair).round() - start - 2.0 * ramp_counts
}

// A light can only be held still if it hangs straight down. The arm stops halfway between where it
// would coast to, and where it would best start from.
fn still_limb(from: Limb, to: Limb) -> Limb {
  claim hangs_still(result)

  braking = sweep.coasted(from.arm, Joint {}, ramp_counts)
  coasted = braking + sweep.coasted(Joint {}, to.arm, ramp_counts)
  extra = sweep.way_round(from.arm, to.arm, coasted, :longer) - coasted
  Limb { arm: Joint { angle: (from.arm.angle + braking + extra / 2).floor_mod(full_turn) } }
}
