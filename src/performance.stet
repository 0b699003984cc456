// Turns an arranged routine into movement, from rest to rest, so that it can loop.
import ./arrangement { Passage, arrange }
import ./body { Pose, Side }
import ./length { fill, is_on, play_until, winds_down_on }
import ./motion { Move, Timeline, counts_after, wind_counts }
import ./plan { Part, Stall, carries_out, follows, is_as_arranged }
import ./playing
import ./routine { Length, Routine }
import ./slack { Span }
import ./stall

// A line of the count sheet. Its moves are those from `first_move` up to `end_move`.
pub data Section {
  part: Part,
  start: F64,
  end: F64,
  first_move: Size,
  end_move: Size,
  left_slack: List<Span>,
  right_slack: List<Span>,
}

pub fn Section.slack(self, side: Side) -> [Span] {
  match side {
    :left => @left_slack
    :right => @right_slack
  }
}

pub fn Section.has_slack(self) -> Bool { @left_slack.size > 0 or @right_slack.size > 0 }

pub type Performance {
  pub readonly routine: Routine,
  pub readonly timeline: Timeline = Timeline.new(),
  pub readonly sections: List<Section> = [],
}
  // The sections share out the moves in order, and each is timed by its own.
  claim every i in 0..@sections.size {
    @sections[i].first_move == (if i == 0 { 0 } else { @sections[i - 1].end_move })
  }
  claim every section in @sections {
    section.first_move <= section.end_move <= @timeline.moves.size
      and identical(section.start, counts_after(@timeline.moves, section.first_move))
      and identical(section.end, counts_after(@timeline.moves, section.end_move))
  }

  // She does what each section says.
  claim every section in @sections {
    carries_out(@routine, section.part, @timeline.moves, section.first_move, section.end_move)
  }

pub fn Performance.moves_of(self, section: Section) -> [Move] {
  @timeline.moves[section.first_move..section.end_move]
}

// Fails if the routine's length is too short for it.
pub fn perform(routine: Routine) -> Performance {
  require routine.patterns.size > 0

  // After winding up, she plays each pattern in order, and then flows, stalls or winds down, just
  // as was arranged. No move is left out of the sections.
  claim if succeeds {
    result.routine == routine
      and result.sections.size == 2 * routine.patterns.size + 1
      and result.sections[0].part is :wind_up
      and result.sections[result.sections.size - 1].end_move == result.timeline.moves.size
  }

  claim if succeeds {
    every i, passage in arrange(routine) {
      result.sections[2 * i + 1].part is :play(played)
        and is_as_arranged(routine, played, passage)
        and follows(result.sections[2 * i + 2].part, passage)
    }
  }

  // So the animation can loop without a jump.
  claim if succeeds {
    identical(result.timeline.pose(), result.timeline.moves[0].from)
  }

  // Only a length can be refused. With one, she winds down two counts before it, and ends on it.
  claim succeeds or routine.length is not none
  claim if succeeds and routine.length is some(length) {
    is_on(result.sections[result.sections.size - 1].start + 2.0, length.counts, 1e-9)
      and is_on(result.timeline.counts(), length.counts, 1e-9)
  }

  var performance = Performance { routine }
  passages = arrange(routine)
  for index, passage in passages {
    invariant performance.sections.size == 2 * index
    invariant if index > 0 { performance.sections[0].part is :wind_up }
    invariant every i in 0..index {
      performance.sections[2 * i + 1].part is :play(played)
        and is_as_arranged(routine, played, passages[i])
    }

    // The latest pattern's flow or stall is still to come, since it needs this pattern's pose.
    invariant every i in 1..index { follows(performance.sections[2 * i].part, passages[i - 1]) }

    invariant if index == passages.size and routine.length is some(length) {
      length.counts > 2 and is_on(performance.timeline.counts(), length.counts - 2, 1e-11)
    }

    first_pose = passage.pattern.pose(passage.entry)
    arrival = if index == 0 { none } else { passages[index - 1].transition }
    match arrival {
      none => performance.wind(:wind_up, first_pose)
      some(:flow(found)) => performance.end_section(:flow(found))
      some(:stall(closest)) => {
        stop = Stall { closest, is_after_ease: passages[index - 1].is_after_ease }
        performance.stall(stop, first_pose)
      }
    }

    if passage.transition is none and routine.length is some(length) {
      performance.play_to_length(fill(length, passage, performance.timeline.counts()), length)
    } else {
      performance.play(passage)
    }
  }

  if routine.length is some(length) {
    proof winds_down_on(length.counts, performance.timeline.counts())
  }

  performance.wind(:wind_down, Pose {})
  performance
}

// How many of the moves belong to a section.
spec fn Performance.named_moves(self) -> Int {
  if @sections.last() is some(last) { last.end_move } else { 0 }
}

// Whether `after` is `before` with one more section, for `part`, which takes in all its moves.
spec fn adds_section(before: Performance, part: Part, after: Performance) -> Bool {
  after.routine == before.routine
    and after.sections.size == before.sections.size + 1
    and (every i, section in before.sections { after.sections[i].part == section.part })
    and after.sections[before.sections.size].part == part
    and after.named_moves() == after.timeline.moves.size
}

// Gives a name to the moves that were made since the last section.
fn Performance.end_section(edit self, take part: Part) {
  proved require carries_out(@routine, part, @timeline.moves, @named_moves(), @timeline.moves.size)

  claim adds_section(old self, old part, self) and identical(@timeline, old @timeline)

  (start, first_move) = if @sections.last() is some(last) {
    (last.end, last.end_move)
  } else {
    (0.0, 0)
  }

  moves = @timeline.moves[first_move..]
  @sections.push(Section {
    part,
    start,
    end: @timeline.counts(),
    first_move,
    end_move: @timeline.moves.size,
    left_slack: slack.spans(@routine.performer, moves, :left),
    right_slack: slack.spans(@routine.performer, moves, :right),
  })
}

fn Performance.wind(edit self, take part: Part, to: Pose) {
  proved require @named_moves() == @timeline.moves.size
  proved require part is :wind_up or (part is :wind_down and identical(to, Pose {}))

  claim adds_section(old self, old part, self) and identical(@timeline.pose(), to)
  claim identical(@sections[@sections.size - 1].start, (old @timeline).counts())
  claim identical(@timeline.counts(), (old @timeline).counts() + 2.0)

  @timeline.coast_to(to, F64(wind_counts), :shorter)
  @end_section(part)
}

fn Performance.play(edit self, passage: Passage) {
  proved require @named_moves() == @timeline.moves.size and passage.has_room()
  proved require passage.lead_in_phases() > 0 or identical(@timeline.pose(), passage.pose_after(0))
  proved require passage.transition is not none or @routine.length is none

  claim adds_section(old self, :play(passage), self)

  playing.play(edit @timeline, passage)
  @end_section(:play(passage))
}

fn Performance.play_to_length(edit self, filled: Passage, length: Length) {
  proved require @named_moves() == @timeline.moves.size and filled.has_room()
  proved require filled.lead_in_phases() > 0 or identical(@timeline.pose(), filled.pose_after(0))
  proved require filled.transition is none and @routine.length == length and length.counts > 2

  claim adds_section(old self, :play(filled), self)
  claim is_on(@timeline.counts(), length.counts - 2, 1e-11)

  play_until(edit @timeline, filled, length)
  @end_section(:play(filled))
}

fn Performance.stall(edit self, stop: Stall, to: Pose) {
  proved require @named_moves() == @timeline.moves.size

  claim adds_section(old self, :stall(stop), self) and identical(@timeline.pose(), to)

  stall.play(edit @timeline, to, stop.is_after_ease)
  @end_section(:stall(stop))
}
