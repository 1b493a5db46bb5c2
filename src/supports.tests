test "a section gets as few supports as its span allows, evenly spaced" {
  expect under_section(1200, 1200) == []
  expect under_section(1201, 1200) == [600]
  expect under_section(2400, 1200) == [1200]
  expect under_section(2500, 1200) == [833, 1666]
}

test "a bench has a support at each joint, as well as its sections' own" {
  expect under_bench([1000], 1200) == []
  expect under_bench([500, 500], 1200) == [500]
  expect under_bench([2000, 1000, 2000], 1200) == [1000, 2000, 3000, 4000]
}
