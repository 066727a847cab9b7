// Logs with chance in them, whose users or weeks are unlike the sample's. Unless a fall is planted,
// every cohort is alike, so whatever is said of them is a false alarm.
import random
import ./patterns { Patterns }
import ./planted
import ./sample
import ./side_by_side
import ./trend { Trend }
import ./triangle { Cohort, Triangle }
import ./weeks

data Habit {
  weeks: Int,                    // Those that are finished.
  leaving: F64 = 0.0,            // The chance each week of leaving for good.
  loyal: F64 = 0.0,              // The share of users who never do.
  visiting: F64 = 1.0,           // The chance that a user who's still around visits.
  trial: Int? = none,            // Nobody visits after this age.
  newer_half: F64 = 1.0,         // The share of its users who aren't lost at once.
  pause: (Int, Int) = (0, 0),    // Nobody signs up from one week until just before another.
  silence: (Int, Int) = (0, 0),  // Likewise, nobody visits.
}

fn is_during(week: Int, span: (Int, Int)) -> Bool { span.0 <= week < span.1 }

// The log's 500 users a week are split evenly between two segments.
const segment_users = 250

fn Habit.cohort(self, start: Int, kept: F64, edit rng: random.Rng) -> Cohort {
  var finished = List.filled(@weeks - start - 1, 0)
  for _ in 0..segment_users {
    if not rng.chance(kept) { continue }
    leaving = if rng.chance(@loyal) { 0.0 } else { @leaving }
    for at in 0..min(@trial else @weeks, finished.size) {
      if rng.chance(leaving) { break }
      if not is_during(start + at + 1, @silence) and rng.chance(@visiting) { finished[at] += 1 }
    }
  }

  Cohort { week: weeks.week_of(sample.start) + start, size: segment_users, finished, so_far: 0 }
}

fn Habit.segment(self, edit rng: random.Rng) -> Triangle {
  starts = List.filled_by(@weeks - 1, start => start).filter(start => not is_during(start, @pause))
  cohorts = List.filled_by(starts.size, row => {
    @cohort(starts[row], if row >= starts.size / 2 { @newer_half } else { 1.0 }, edit rng)
  })

  Triangle { current: weeks.week_of(sample.start) + @weeks, cohorts }
}

// What's found in the whole log, and its verdict like for like.
fn Habit.judged(self, seed: Int) -> (Patterns, Trend?) {
  var rng = random.new(seed)
  side_by_side.judged([@segment(edit rng), @segment(edit rng)])
}

// The end of a trial is a real drop, and a silent week a real bad one.
fn Habit.has_false_finding(self, found: Patterns) -> Bool {
  found.cohorts.any(effect => effect.flag is not none or effect.too_early?.is_told == true)
    or found.weeks.any(effect => {
      effect.flag is not none and not is_during(planted.number(effect.week), @silence)
    })
    or found.ages.any(effect => effect.age - 1 != @trial)
}

fn Habit.expect_few_false_alarms(self) {
  logs = List.filled_by(60, seed => @judged(seed))
  expect logs.count(((whole, _)) => whole.trend?.direction is not none) <= 3
  expect logs.count(((_, fair)) => fair?.direction is not none) <= 3
  expect logs.count(((whole, _)) => @has_false_finding(whole)) <= 3
}

// If users leave very fast, the rate is near enough to the limit that it takes more logs to tell.
fn Habit.expect_fall_is_called(self) {
  tens = if @leaving > 0.5 { 20 } else { 2 }
  logs = List.filled_by(10 * tens, seed => Habit { ..self, newer_half: 0.6 }.judged(seed))
  expect logs.count(((whole, _)) => whole.trend?.direction == :low) >= 9 * tens
  expect logs.count(((_, fair)) => fair?.direction == :low) >= 9 * tens
}

const users_who_leave = [
  Habit { weeks: 52, leaving: 0.5 },
  Habit { weeks: 52, leaving: 0.2 },
  Habit { weeks: 26, leaving: 0.7 },
  Habit { weeks: 26, leaving: 0.3, visiting: 0.6 },
  Habit { weeks: 26, leaving: 0.4, loyal: 0.01 },
  Habit { weeks: 52, leaving: 0.5, loyal: 0.02 },
  Habit { weeks: 26, visiting: 0.5, trial: 2 },
  Habit { weeks: 6, visiting: 0.5, trial: 2 },
]

test "if nearly all users leave, chance gives each verdict, or a finding, in one log in twenty at most" {
  set_time_limit(120s)
  users_who_leave[each(0..users_who_leave.size)].expect_few_false_alarms()
}

test "if nearly all users leave, a lasting fall of 40% is called in nine logs of ten" {
  set_time_limit(120s)
  users_who_leave[each(0..users_who_leave.size)].expect_fall_is_called()
}

const pauses = [
  Habit { weeks: 16, visiting: 0.4, pause: (2, 9) },
  Habit { weeks: 26, visiting: 0.4, pause: (3, 16) },
  Habit { weeks: 16, leaving: 0.2, pause: (2, 9) },
  Habit { weeks: 16, visiting: 0.4, pause: (2, 9), silence: (10, 12) },
]

test "if sign-ups pause, chance gives each verdict, or a finding, in one log in twenty at most" {
  set_time_limit(120s)
  pauses[each(0..pauses.size)].expect_few_false_alarms()
}

test "if sign-ups pause, a lasting fall of 40% is called in nine logs of ten" {
  set_time_limit(120s)
  pauses[each(0..pauses.size)].expect_fall_is_called()
}

const recent_visits = [
  Habit { weeks: 26, visiting: 0.4, silence: (0, 22) },
  Habit { weeks: 26, visiting: 0.15, silence: (0, 20) },
  Habit { weeks: 26, leaving: 0.05, visiting: 0.7, silence: (0, 22) },
  Habit { weeks: 52, visiting: 0.4, silence: (0, 48) },
  Habit { weeks: 52, visiting: 0.4, silence: (0, 44) },
]

test "with only recent visits, chance gives each verdict, or a finding, in one log in twenty at most" {
  set_time_limit(120s)
  recent_visits[each(0..recent_visits.size)].expect_few_false_alarms()
}

test "with only recent visits, a lasting fall of 40% is called in nine logs of ten" {
  set_time_limit(120s)
  recent_visits[each(0..recent_visits.size)].expect_fall_is_called()
}
