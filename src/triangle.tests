fn user(signup: Week?, visits: [Week]) -> User { User { signup, visits: Set.of(visits) } }

fn example() -> Triangle {
  users = [
    user(10, [9, 10, 11, 12, 13]),
    user(10, [12]),
    user(10, []),
    user(11, [12, 13]),
    user(13, [13]),
    user(none, [11]),
    user(9, [11]),
  ]
  count(users, since: 10, current: 13)
}

test "cells count later weeks, and the unfinished one is kept apart" {
  expect example().cohorts == [
    Cohort { week: 10, size: 3, finished: [1, 2], so_far: 1 },
    Cohort { week: 11, size: 1, finished: [1], so_far: 1 },
    Cohort { week: 13, size: 1, finished: [], so_far: none },
  ]
  expect example().oldest_age() == 3
}

test "an average weighs users equally, and leaves out the unfinished week" {
  expect example().average(1) == Share { active: 2, users: 4 }
  expect example().average(2) == Share { active: 2, users: 3 }
  expect example().average(3).fraction() is none
}

expect count([], since: 0, current: 5).cohorts.is_empty()
expect Share { active: 1, users: 8 }.percent() == "13%"
expect Share { active: 1, users: 3 }.percent() == "33%"
expect Share {}.percent() == ""
