import ./activity { Event }

// So many events on each of these days. Day 4 is a Monday, and today is day 40.
fn log_of(days: [(Day, Int)]) -> Activity {
  var log = Activity(40)
  for (day, events) in days {
    for _ in 0..events { log.record(Event { user: "a", kind: :visit, day }) }
  }

  log
}

test "later events are misdated if they're fewer than 1 in 100" {
  expect check(log_of([(6, 201), (11, 1), (30, 1)])) fails Misdated { end: 6, later_events: 2 }
  check(log_of([(6, 200), (13, 2)]))
}

test "they're measured against the seven days up to the end" {
  expect check(log_of([(7, 51), (13, 50), (20, 1)])) fails Misdated { end: 13, later_events: 1 }
  check(log_of([(6, 51), (13, 50), (20, 1)]))
}

test "they may be in the week of the day after the end" {
  check(log_of([(9, 500), (10, 1)]))
  check(log_of([(10, 500), (each(11, 17), 1)]))
  expect check(log_of([(9, 500), (11, 1)])) fails Misdated { end: 9, later_events: 1 }
  expect check(log_of([(10, 500), (18, 1)])) fails Misdated { end: 10, later_events: 1 }
}

test "events after today count for nothing" {
  check(log_of([(6, 500), (41, 1)]))
  expect check(log_of([(41, 50), (20, 1), (6, 500)])) fails Misdated { end: 6, later_events: 1 }
}

test "a log may be empty, or begin in the year 1" {
  check(log_of([]))
  check(log_of([(weeks.earliest_day, 1), (40, 500)]))
}
