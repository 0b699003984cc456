fn speeds(allowed: Allowance) -> List<(Int, Int)> {
  choices(allowed).map(each => (Int(each.leaving_speed()), Int(each.joining_speed())))
}

test "she tries speeds in fives, leaving faster first, as far as she's allowed" {
  expect speeds(each(0, 4)).is_empty()
  expect speeds(each(10, 14)) == [(105, 95), (95, 105), (110, 90), (90, 110)]
  expect speeds(75).size == 30 and speeds(75).last() == (25, 175)
}

test "a count that rises to 130% covers 1.15 written counts, and one from 70% covers 0.85" {
  expect (1.0 + gain(130)).is_near(1.15, 1e-12)
  expect covered(70, 1.0).is_near(0.85, 1e-12) and covered(70, 3.0).is_near(2.85, 1e-12)
}

test "partway through a ramp, her speed has changed in step with the time" (speed: Speed, at: u8) {
  counts = F64(at) / 255.0
  (reached, taken) = partway(speed, covered(speed, counts))
  expect taken.is_near(counts, 1e-12)
  expect (100.0 * reached).is_near(F64(speed) + (100.0 - F64(speed)) * counts, 1e-9)
}
