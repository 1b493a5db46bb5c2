test "finds the greatest number that fits, and stays under the limit" {
  (limit, most) = (each(1..10), each(-1..12))
  expect greatest(limit, number => number <= most) == most.clamp(0, limit - 1)
}
