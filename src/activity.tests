import ./planted { activity_of }

test "visits in one week are one visit" {
  activity =
    activity_of(30, [("a", :visit, 4), ("a", :visit, 10), ("a", :visit, 11), ("a", :visit, 4)])
  expect activity.users["a"] == User { visits: Set.of([1, 2]) }
  expect activity.latest == 11
}

test "the earliest sign-up counts, and a later one isn't a visit" {
  activity = activity_of(30, [("a", :signup, 11), ("a", :signup, 4), ("a", :signup, 18)])
  expect activity.users["a"] == User { signup: 1 }
}

test "an event after the cutoff is only counted" {
  activity = activity_of(30, [("a", :signup, 30), ("b", :signup, 31), ("a", :visit, 9000)])
  expect activity.users.keys() == ["a"]
  expect activity.users["a"].visits.is_empty()
  expect (activity.latest, activity.late_events) == (30, 2)
}

fn label_of(signups: [(Day, Str)]) -> Text? {
  var activity = Activity(30)
  activity.record(Event { user: "a", kind: :visit, day: 0, label: "A visit" })
  for (day, label) in signups {
    activity.record(Event { user: "a", kind: :signup, day, label })
  }

  (try activity.origins.get("a")).label
}

test "the earliest day's first label counts, in any order" {
  (signups, label): (List<(Day, Str)>, Text?) = match each(0..5) {
    0 => ([(5, "ads"), (4, "search")], "search")
    1 => ([(4, "search"), (4, ""), (4, "ads"), (4, "émail")], "ads")
    2 => ([(4, "ads"), (4, "Search")], "Search")
    3 => ([(4, ""), (5, "ads")], "")
    else => ([(31, "ads")], none)
  }

  expect label_of(signups) == label and label_of(signups.reversed()) == label
}
