import ./planted { activity_of }

test "a week isn't finished until the log reaches the next Monday" {
  until_sunday = activity_of(40, [("a", :signup, 4), ("a", :visit, 17)])
  expect build(until_sunday, Settings {}).triangle.cohorts[0].finished.is_empty()
  expect build(until_sunday, Settings { as_of: 17 }).triangle.cohorts[0].finished.is_empty()
  expect build(until_sunday, Settings { as_of: 18 }).triangle.cohorts[0].finished == [1]
}

test "an event in the far future doesn't finish a week" {
  report = build(
    activity_of(40, [("a", :signup, 4), ("a", :visit, 11), ("a", :visit, 2_000_000)]),
    Settings {},
  )
  expect report.as_of == 11
  expect report.triangle.cohorts[0].finished.is_empty()
  expect report.caveats == ["Left out: 1 event dated after 1970-02-10."]
}

test "whatever is left out is counted" {
  activity = activity_of(40, [
    ("old", :signup, 3),
    ("early", :visit, 4),
    ("early", :signup, 11),
    ("x", :visit, 11),
    ("y", :visit, 12),
  ])
  expect build(activity, Settings { as_of: 25, since: 6 }).caveats == [
    "Left out: 2 visitors with no sign-up.",
    "Left out: 1 user who signed up before 1970-01-05.",
    "Left out: visits by 1 user from before their sign-up week.",
    "The log has nothing after 1970-01-13, so later weeks count as empty.",
  ]
}

expect build(activity_of(40, []), Settings {}) fails NoSignups {}
expect build(activity_of(40, [("a", :visit, 4)]), Settings {}) fails NoSignups {}
expect build(activity_of(40, [("a", :signup, 4)]), Settings { since: 11 }) fails NoSignups {}
