fn steady(arm: Angle, string: Angle, arm_rate: i8, string_rate: i8, counts: F64) -> Swing {
  Swing {
    arm: Spin { angle: to_turns(arm) + F64(arm_rate) * counts, rate: F64(arm_rate) },
    string: Spin { angle: to_turns(string) + F64(string_rate) * counts, rate: F64(string_rate) },
  }
}

test "a quarter turn clockwise from hanging points left" {
  light = Performer { arm: 60, string: 40 }.light(steady(full_turn / 4, 0, 0, 0, 0.0))
  expect (light - vec2(-60.0, 40.0)).length() < 1e-9
}

test "no angle changes the length of an arm or a string" (
  performer: Performer,
  arm: Angle,
  string: Angle,
) {
  swing = steady(arm, string, 0, 0, 0.0)
  expect (performer.hand(swing).length() - F64(performer.arm)).abs() < 1e-9
  expect ((performer.light(swing) - performer.hand(swing)).length() - F64(performer.string)).abs()
    < 1e-9
}

test "a light's velocity is how fast its place changes" (
  performer: Performer,
  arm: Angle,
  string: Angle,
  arm_rate: i8,
  string_rate: i8,
) {
  moved = performer.light(steady(arm, string, arm_rate, string_rate, 1e-6))
    - performer.light(steady(arm, string, arm_rate, string_rate, -1e-6))
  measured = moved / (2e-6 * 60.0 / F64(performer.tempo))
  velocity = performer.light_velocity(steady(arm, string, arm_rate, string_rate, 0.0))

  // The two joints' speeds can cancel, so the error is judged against their sum.
  top_speed = F64(
    (Int(arm_rate).abs() * performer.arm + Int(string_rate).abs() * performer.string)
      * performer.tempo
  ) * tau / 60.0
  expect (measured - velocity).length() <= 1e-6 * top_speed
}
