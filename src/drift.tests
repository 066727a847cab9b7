// Twelve weeks that drift down by 2% each, with these offsets in the last of them.
fn drift_of(last_offsets: [F64], noise: F64) -> Drift {
  offsets = List.filled(12 - last_offsets.size, 0.0) + last_offsets
  points = List.filled_by(12, diagonal => {
    Point { diagonal, effect: offsets[diagonal] - 0.02 * F64(diagonal), weight: 1000.0 }
  })

  find(points, noise) else panic("there are enough weeks")
}

test "a slump is told from the drift, whether it's flat, deepens or has an outage in it" {
  slumps = [[-0.2, -0.2, -0.2, -0.2], [-0.1, -0.2, -0.3, -0.4], [-0.2, -1.5, -0.2, -0.2]]
  found = drift_of(slumps[each(0..3)], noise: 0.1)
  expect found.departures.map(point => point.diagonal) == [8, 9, 10, 11]
  expect (found.line.slope + 0.02).abs() < 1e-9
}

test "a slump that's too faint to find leaves the slope in doubt" {
  faint = drift_of([-0.06, -0.06, -0.06, -0.06], noise: 1.0)
  expect faint.departures.is_empty()
  expect faint.doubt > drift_of([], noise: 1.0).doubt
}

expect find([Point { diagonal: 0, effect: 0.0, weight: 1.0 }], 1.0) is none

// Thirty weeks whose effects climb and then fall back, by a standard error of a step each week.
fn wandering(depth: F64) -> List<Point> {
  List.filled_by(30, diagonal => {
    offset = if 8 <= diagonal < 11 { depth } else { 0.0 }
    Point { diagonal, effect: offset - 0.04 * F64((diagonal - 15).abs()), weight: 1250.0 }
  })
}

test "steps that are no more than chance make no spell, however far they lead" {
  found = wander(wandering(0.0), 1.0) else panic("there are enough weeks")
  expect found.path == wandering(0.0) and found.is_evident and found.doubt > 0.0
}

test "a spell in the wander is told by its steps" {
  found = wander(wandering(each(-0.5, 0.5)), 1.0) else panic("there are enough weeks")
  expect wandering(0.0).all(point => (found.at(point.diagonal) - point.effect).abs() < 1e-9)
}
