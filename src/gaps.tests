// Each light goes at 2,000 cm x 1,000 turns x 2 pi x 1,000 counts a minute, in opposite directions.
test "the largest gap that a routine can have is measured" {
  performer = Performer { arm: 1000, string: 1000, tempo: 1000 }
  fastest = Pattern { name: "fastest", arm_turns: 1000, string_turns: 1000, counts: 1 }
  back = Pattern { ..fastest, arm_turns: -1000, string_turns: -1000 }
  expect gap_at(performer, fastest, 0, back, 0, Ease { change: each(0, 75, -75) })
    == Gap { position_mm: 0, velocity_mm: 4_188_790_205 }
}
