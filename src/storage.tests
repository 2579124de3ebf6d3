fn speed(temperature: Celsius, moisture: MoisturePercent) -> F64 {
  Conditions { temperature, moisture }.speed(Conditions { temperature: -20.0, moisture: 5.0 }, 5.0)
}

expect speed(-20.0, 5.0) == 1.0
expect speed(-20.0, 10.0).is_near(32.0, 1e-9)
expect speed(20.0, 5.0).is_near(20.70, 0.01)
expect speed(-196.0, 5.0) == 1.0
expect speed(-20.0, 1.0) == speed(-20.0, 3.0)

test "warmer or damper storage never slows ageing" (a: Conditions, b: Conditions) {
  harsher = speed(max(a.temperature, b.temperature), max(a.moisture, b.moisture))
  expect 0.0 < speed(a.temperature, a.moisture) <= harsher * (1.0 + 1e-12)
}

test "for any species, twice the moisture ages seeds at least twice as fast" (
  cw: MoistureConstant,
  temperature: Celsius,
) {
  dry = Conditions { temperature, moisture: each(3.0, 5.0, 50.0) }
  expect Conditions { ..dry, moisture: 2.0 * dry.moisture }.speed(dry, cw) >= 2.0 - 1e-12
}
