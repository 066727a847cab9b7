// The retention table: for each sign-up week, how many of its users visited in each later week.
// A cell's *age* is the number of weeks since its cohort's, so the first cell has age 1.
import ./activity { User }
import ./weeks { Week }

pub data Cohort {
  week: Week,
  size: Int,
  finished: List<Int>,  // Active users at ages 1, 2, …, in weeks that are over.
  so_far: Int?,         // Active users in the unfinished week, unless that's the cohort's own.
}

pub data Triangle {
  current: Week,          // The unfinished week.
  cohorts: List<Cohort>,  // Oldest first. A week without sign-ups has none.
}

// The number of users who signed up in one week and visited in another.
pub spec fn returned(users: [User], signup: Week, visit: Int) -> Int {
  users.count(user => user.signup == signup and user.visited(visit))
}

// The number who signed up from one week until just before another.
pub spec fn signed_up(users: [User], from: Int, until: Int) -> Int {
  users.count(user => user.signup is some(week) and from <= week < until)
}

// Each of the cohort's cells counts its users who visited in that week, and the finished cells are
// exactly those before the current week.
pub spec fn is_counted(cohort: Cohort, users: [User], current: Week) -> Bool {
  cohort.size == users.count(user => user.signup == cohort.week)
    and cohort.finished.size == max(current - cohort.week - 1, 0)
    and (every at, active in cohort.finished {
      active == returned(users, cohort.week, cohort.week + at + 1)
    })
    and match cohort.so_far {
      some(active) => cohort.week < current and active == returned(users, cohort.week, current)
      none => cohort.week == current
    }
}

// Adds one to each cell in whose week the user visited.
fn mark_visits(edit active: [Int], signup: Week, user: User) {
  claim every at in 0..active.size {
    active[at] == (old active)[at] + if user.visited(signup + at + 1) { 1 } else { 0 }
  }

  for visit in user.visits {
    invariant every at in 0..active.size {
      active[at]
        == (old active)[at]
          + if Week.of(signup + at + 1) is some(week)
              and user.visits.has(week)
              and not _rest.has(week) {
                1
              } else {
                0
              }
    }

    if signup < visit <= signup + active.size { active[visit - signup - 1] += 1 }
  }
}

fn count_cohort(users: [User], week: Week, current: Week) -> Cohort {
  require week <= current
  claim result.week == week and is_counted(result, users, current)
  claim every active in result.finished { 0 <= active <= result.size }

  var size = 0, active = List.filled(current - week, 0)
  for user in users {
    if user.signup != week { continue }
    size += 1
    mark_visits(edit active, week, user)
  }

  so_far = active.pop()
  Cohort { week, size, finished: active, so_far }
}

// There's one row for each week from `since` on in which anyone signed up, oldest first.
pub spec fn Triangle.is_table_of(self, users: [User], since: Week) -> Bool {
  (every cohort in @cohorts {
    since <= cohort.week <= @current and cohort.size > 0 and is_counted(cohort, users, @current)
  })
    and (every user in users {
      if user.signup is some(week) and since <= week <= @current {
        @cohorts.any(cohort => cohort.week == week)
      }
    })
    and every at in 1..@cohorts.size { @cohorts[at - 1].week < @cohorts[at].week }
}

// The cell for these two weeks is there, and has someone in it.
pub spec fn Triangle.shows_visit(self, signup: Week, visit: Week) -> Bool {
  any cohort in @cohorts {
    cohort.week == signup
      and (cohort.finished.get(visit - signup - 1) else cohort.so_far else 0) > 0
  }
}

pub proof fn visit_is_shown(counts: Triangle, users: [User], since: Week, user: User, visit: Week) {
  require counts.is_table_of(users, since)
  require any other in users { identical(other, user) }
  require user.visits.has(visit) and visit <= counts.current
  claim if user.signup is some(week) and since <= week < visit { counts.shows_visit(week, visit) }
}

// Who belongs in the cell for two weeks. If they're the same, that's the cohort's size.
pub spec fn is_in_cell(user: User, signup: Week, visit: Week) -> Bool {
  user.signup == signup and (visit == signup or user.visited(visit))
}

// The count in that cell, which is 0 if there's no such row.
pub spec fn Triangle.count_at(self, signup: Week, visit: Week) -> Int {
  cohort = @cohorts.first_where(row => row.week == signup) else return 0
  if visit == signup { return cohort.size }
  cohort.finished.get(visit - signup - 1) else cohort.so_far else 0
}

pub proof fn cell_is_counted(
  counts: Triangle,
  users: [User],
  since: Week,
  signup: Week,
  visit: Week,
) {
  require counts.is_table_of(users, since) and since <= signup <= visit <= counts.current
  claim counts.count_at(signup, visit) == users.count(user => is_in_cell(user, signup, visit))
}

// Counts the cohorts from the week `since` to the unfinished week `current`.
pub fn count(users: [User], since: Week, current: Week) -> Triangle {
  claim result.current == current and result.is_table_of(users, since)

  // No share is above 100%.
  claim every cohort in result.cohorts {
    every active in cohort.finished { 0 <= active <= cohort.size }
  }

  // The rows add up to everyone who signed up in those weeks.
  claim result.cohorts.sum(cohort => cohort.size) == signed_up(users, since, until: current + 1)

  signups = Set.of(users.filter_map(user => user.signup))
  var cohorts = List<Cohort>()
  for week in since..current + 1 {
    invariant cohorts.sum(cohort => cohort.size) == signed_up(users, since, until: week)

    prove signed_up(users, since, week + 1)
      == signed_up(users, since, week) + users.count(user => user.signup == week)

    if signups.has(week) { cohorts.push(count_cohort(users, week, current)) }
  }

  Triangle { current, cohorts }
}

// Active users out of those who could have been.
pub data Share { active: Int = 0, users: Int = 0 }

// This is none if there's nobody to take a share of.
pub fn Share.fraction(self) -> F64? {
  if @users == 0 { none } else { F64(@active) / F64(@users) }
}

// This is exact, so both have to have users.
pub fn Share.is_at_most(self, other: Share) -> Bool {
  @active * other.users <= other.active * @users
}

fn nearest_percent(part: Int, whole: Int) -> Int {
  // It's within half a point, and a half rounds up.
  claim if part >= 0 and whole > 0 { -whole < 2 * (result * whole - 100 * part) <= whole }

  (part * 200 + whole) / (whole * 2)
}

// As in "42%", or nothing if there's nobody to take a share of.
pub fn Share.percent(self) -> Text {
  claim if @users > 0 { result == "{nearest_percent(@active, @users)}%" }

  if @users == 0 { "" } else { "{nearest_percent(@active, @users)}%" }
}

pub fn Cohort.share(self, active: Int) -> Share { Share { active, users: @size } }

pub fn Triangle.users(self) -> Int { @cohorts.sum(cohort => cohort.size) }

pub fn Triangle.users_in(self, signups: [Week]) -> Int {
  @cohorts.sum(cohort => if signups.has(cohort.week) { cohort.size } else { 0 })
}

// The most weeks that any cohort has been followed for, including the unfinished one.
pub fn Triangle.oldest_age(self) -> Int { @current - (@cohorts.first()?.week else @current) }

pub fn Cohort.finished_part(self) -> Cohort { Cohort { ..self, so_far: none } }

// The table without its unfinished week: neither that week's visits nor its cohort. Each row keeps
// its number.
pub fn Triangle.finished_part(self) -> Triangle {
  claim result.cohorts.size <= @cohorts.size and result.current == @current
  claim every row, kept in result.cohorts {
    kept.week < @current and kept == Cohort { ..@cohorts[row], so_far: none }
  }

  // No finished cohort is dropped with it.
  claim if @cohorts.get(result.cohorts.size) is some(next) { next.week >= @current }

  over = @cohorts.find_where(cohort => cohort.week >= @current) else @cohorts.size
  Triangle { current: @current, cohorts: @cohorts[..over].map(cohort => cohort.finished_part()) }
}

// Pools the finished cells of one age, so that each user has the same weight.
pub fn Triangle.average(self, age: Int) -> Share {
  require age >= 1
  claim result.users
    == @cohorts.sum(cohort => if age <= cohort.finished.size { cohort.size } else { 0 })
  claim result.active == @cohorts.sum(cohort => cohort.finished.get(age - 1) else 0)

  var share = Share {}
  for cohort in @cohorts {
    active = cohort.finished.get(age - 1) else continue
    share.active += active
    share.users += cohort.size
  }

  share
}

// The Average row, for ages 1, 2, … No cohort has finished the table's last column.
pub fn Triangle.averages(self) -> List<Share> {
  List.filled_by(max(@oldest_age() - 1, 0), at => @average(at + 1))
}

// An average is taken over just the cohorts whose week at that age is over.
pub proof fn averages_leave_out_unfinished_weeks(
  users: [User],
  since: Week,
  current: Week,
  age: Int,
) {
  require age >= 1
  claim count(users, since, current).average(age).users
    == count(users, since, current).cohorts
      .sum(cohort => if cohort.week + age < current { cohort.size } else { 0 })
  claim count(users, since, current).average(age).active
    == count(users, since, current).cohorts.sum(cohort => if cohort.week + age < current {
      returned(users, cohort.week, cohort.week + age)
    } else {
      0
    })
}
