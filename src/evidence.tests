fn against(expected: F64, counts: [F64]) -> List<Comparison> {
  counts.map(observed => Comparison { observed, expected, variance: expected })
}

test "a change that's large and sure departs" {
  expect departure(against(100.0, [60.0, 70.0, 65.0]), Noise {}) == :low
  expect departure(against(100.0, [140.0, 150.0, 135.0]), Noise {}) == :high
}

test "a change that's sure but small, or large but unsure, doesn't" {
  expect departure(against(1e6, [9e5, 9e5, 9e5]), Noise {}) is none
  expect departure(against(2.0, [0.0, 0.0, 0.0]), Noise {}) is none
  expect departure(against(1.0, [4.0, 4.0, 3.0]), Noise {}) is none
}

test "one cell is never a pattern" {
  expect departure(against(1000.0, [0.0]), Noise {}) is none
  expect departure(against(1000.0, [990.0, 0.0, 1000.0]), Noise {}) is none
}

test "shared users or an unsure baseline call for more evidence" {
  cells = against(100.0, [75.0, 75.0, 75.0, 75.0])
  expect departure(cells, Noise {}) == :low
  expect departure(cells, Noise { has_same_users: true }) is none
  expect departure(cells, Noise { baseline: 0.01 }) is none
}

expect departure([], Noise {}) is none
expect departure(against(0.0, [5.0, 5.0]), Noise {}) is none
