import ./gaps { gap_at }

// The search rules out whole stretches by this, so a drift that's too small would lose flows.
test "no place or velocity changes by more than a pattern's drift" (
  performer: Performer,
  pattern: Pattern,
  phase: Phase,
  later: u16,
  eased: Speed,
) {
  next: Phase = (phase + Int(later)) % phases_per_repeat
  gap = gap_at(performer, pattern, phase, pattern, next)
  (place, velocity) = drift(performer, pattern, 100, Int(later))
  expect F64(gap.position_mm) <= place * 10.0 + 0.501
  expect F64(gap.velocity_mm) <= velocity * 10.0 + 0.501

  // Two moments that are both sped up may differ by more than a Gap holds, so this uses floats.
  before = sample(performer, pattern, phase).at(eased).right
  after = sample(performer, pattern, next).at(eased).right
  (eased_place, eased_velocity) = drift(performer, pattern, eased, Int(later))
  expect (after.light - before.light).length() <= eased_place + 0.001
  expect (after.velocity - before.velocity).length() <= eased_velocity + 0.001
}
