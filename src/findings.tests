import ./sample

fn reason_at(ratio: F64) -> Text {
  split = weeks.week_of(sample.start)
  verdict(Trend { split, ratio, direction: none, older: [], newer: [] }).reason
}

test "a gap that rounds to 0% is put as no gap" {
  expect reason_at(each(0.996, 1.0, 1.004))
    == "Cohorts since 2025-01-06 are as active as older ones at the same age."
  expect reason_at(0.994)
    == "Cohorts since 2025-01-06 are 1% less active than older ones at the same age, which is too close to call."
}
