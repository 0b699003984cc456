// Turns an arranged routine into movement, from rest to rest, so that it can loop.
import ./arrangement { Passage }
import ./body { Joint, Limb, Pose, Side, full_turn }
import ./motion { Move, Timeline }
import ./pattern { Pattern, phases_per_repeat }
import ./routine { Routine }
import ./slack { Span }
import ./transition { Gap }

const wind_counts = 2.0   // to get going from rest, or to come back to it
const ramp_counts = 1.5   // to brake into a stall, or to launch out of one
const stall_counts = 4.0  // give or take half a count, so that it ends on a whole count

// A flow takes no time of its own, since the next pattern begins at once.
pub type Part = wind_up | play(Passage) | flow(Gap) | stall(closest: Gap) | wind_down

// A line of the count sheet. Its moves are those from `first_move` up to `end_move`.
pub data Section {
  part: Part,
  start: F64,
  end: F64,
  first_move: Size,
  end_move: Size,
  left_slack: List<Span>,
  right_slack: List<Span>,
}

pub fn Section.slack(self, side: Side) -> [Span] {
  match side {
    :left => @left_slack
    :right => @right_slack
  }
}

pub fn Section.has_slack(self) -> Bool { @left_slack.size > 0 or @right_slack.size > 0 }

pub type Performance {
  pub readonly routine: Routine,
  pub readonly timeline: Timeline = Timeline.new(),
  pub readonly sections: List<Section> = [],
}

pub fn Performance.moves_of(self, section: Section) -> [Move] {
  @timeline.moves[section.first_move..section.end_move]
}

pub fn perform(routine: Routine) -> Performance {
  require routine.patterns.size > 0

  var performance = Performance { routine }
  passages = arrangement.arrange(routine)
  for index, passage in passages {
    first_pose = passage.pattern.pose(passage.entry)
    arrival = if index == 0 { none } else { passages[index - 1].leaving }
    match arrival {
      none => performance.wind(:wind_up, first_pose)
      some(:flow(found)) => performance.end_section(:flow(found.gap))
      some(:stall(closest)) => performance.stall(closest, first_pose)
    }

    performance.play(passage, arrival is some(:flow(_)))
  }

  performance.wind(:wind_down, Pose {})
  performance
}

// Gives a name to the moves that were made since the last section.
fn Performance.end_section(edit self, take part: Part) {
  (start, first_move) = if @sections.last() is some(last) {
    (last.end, last.end_move)
  } else {
    (0.0, 0)
  }

  moves = @timeline.moves[first_move..]
  @sections.push(Section {
    part,
    start,
    end: @timeline.counts(),
    first_move,
    end_move: @timeline.moves.size,
    left_slack: slack.spans(@routine.performer, moves, :left),
    right_slack: slack.spans(@routine.performer, moves, :right),
  })
}

fn Performance.wind(edit self, take part: Part, to: Pose) {
  @timeline.move_to(to, wind_counts)
  @end_section(part)
}

// A flow leaves a small gap. So the pattern's first move starts from where the last pattern really
// ended, and closes the gap smoothly.
fn Performance.play(edit self, passage: Passage, is_flowing_in: Bool) {
  pattern = passage.pattern
  var phases_left = passage.phases()
  if is_flowing_in {
    blend = blend_phases(@timeline.pose(), pattern)
    on_track = pattern.pose((passage.entry + blend) % phases_per_repeat)
    @timeline.move_to(on_track, pattern.counts_for(blend))
    phases_left -= blend
  }

  @timeline.move_to(pattern.pose(passage.exit()), pattern.counts_for(phases_left))
  @end_section(:play(passage))
}

// A blend lasts for a third of a turn of the fastest joint in either pattern. At half a turn, a
// joint that reverses could take the wrong way around.
fn blend_phases(from: Pose, pattern: Pattern) -> Int {
  counts = 1.0 / 3.0 / max(from.fastest_rate(), pattern.pose(0).fastest_rate())
  (counts / pattern.counts_for(1)).ceil().to_int(1, phases_per_repeat - 1)
    else panic("a third of a turn is less than a repeat")
}

fn Performance.stall(edit self, closest: Gap, to: Pose) {
  from = @timeline.pose()
  still = Pose { left: still_limb(from.left, to.left), right: still_limb(from.right, to.right) }
  start = @timeline.counts()
  hold_counts = (start + stall_counts).round() - start - 2.0 * ramp_counts

  @timeline.move_to(still, ramp_counts)
  @timeline.move_to(still, hold_counts)
  @timeline.move_to(to, ramp_counts)
  @end_section(:stall(closest))
}

// A light can only be held still if it hangs straight down. The arm stops halfway between where it
// would coast to, and where it would best start from.
fn still_limb(from: Limb, to: Limb) -> Limb {
  coasts_to = from.arm.angle + ramp_sweep(from.arm)
  starts_from = to.arm.angle - ramp_sweep(to.arm)
  shortest_way = (starts_from - coasts_to + full_turn / 2).floor_mod(full_turn) - full_turn / 2
  Limb { arm: Joint { angle: (coasts_to + shortest_way / 2).floor_mod(full_turn) } }
}

// The angle that a joint covers while it ramps evenly between its rate and rest.
fn ramp_sweep(joint: Joint) -> Int {
  (joint.rate * ramp_counts / 2.0 * F64(full_turn)).to_int() else panic("a rate is finite")
}
