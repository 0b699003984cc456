import ./pattern { Pattern }

// Her old speed is between the joining speed and the written one, so they'd settle the tie
// differently.
test "an offset of just half a turn is made up the same way before and after she settles" {
  pattern = Pattern { name: "wheel", arm_turns: 0, string_turns: 1, counts: 12 }
  var timeline = Timeline.new()
  timeline.coast_to(pattern.pose(1_800_000).at(0.9), 2.0, :shorter)
  play(edit timeline, Passage { pattern, entry: 0, joining_speed: 80, closing_phases: 1_200_000 })

  [_, settling, rest] = timeline.moves else panic("she settles before the gap is closed")
  expect settling.sweep.right.string > 0 and rest.sweep.right.string > 0
  expect settling.sweep.right.string + rest.sweep.right.string == 1_200_000 + 1_800_000
}
