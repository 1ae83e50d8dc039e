test "the cautious yield is the lower end of Wilson's interval" {
  (good, batches, expected) =
    each((1.0, 1.0, 0.206543), (5.0, 10.0, 0.236590), (1000.0, 1000.0, 0.996173))
  expect cautious_yield(good, batches).is_near(expected, 1e-6)
}

test "the cautious yield is 1.96 of its own standard deviations under the yield" (
  good: u16,
  bad: u16,
) {
  batches = F64(good) + F64(bad) + 1.0
  low = cautious_yield(F64(good), batches)
  expect (low + 1.96 * (low * (1.0 - low) / batches).sqrt()).is_near(F64(good) / batches, 1e-12)
  expect cautious_yield(0.0, batches) == 0.0
}
