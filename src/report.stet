// All that's known about a log, ready to be printed or drawn.
part proofs/unfinished_week

import ./activity { Activity, Event, User }
import ./log_end
import ./omissions { Omissions }
import ./patterns { Patterns }
import ./segments
import ./triangle { Cohort, Triangle, returned }
import ./weeks { Day, Week, week_of }

pub const default_min_size = 30

pub data Settings {
  min_size: Int = default_min_size,
  as_of: Day? = none,  // By default, the day of the latest event.
  since: Day? = none,  // Cohorts from before this day's week are left out.
}

fn Settings.first_week(self) -> Week {
  claim match @since {
    some(day) => weeks.first_day(result) <= day <= weeks.last_day(result)
    none => every week: Week { result <= week }
  }

  week_of(@since else weeks.earliest_day)
}

// The one segment that a report is about.
pub data Scope { column: Text, segment: Text }

pub type Report {
  pub readonly as_of: Day,
  pub readonly since: Week,
  pub readonly scope: Scope? = none,
  pub readonly min_size: Int,
  pub readonly triangle: Triangle,
  pub readonly patterns: Patterns,
  pub readonly left_out: Omissions,
  pub readonly caveats: List<Text>,
}
  claim @left_out.is_told_in(@caveats)
  claim @triangle.current == week_of(@as_of)
  claim @patterns.spares_small_cohorts(@triangle, @min_size)

  // A cell is among the finished ones exactly if its Sunday was over before the report's day.
  claim every cohort in @triangle.cohorts, age: Int {
    if age >= 1 {
      (age <= cohort.finished.size) == (weeks.last_day(cohort.week + age) < @as_of)
    }
  }

pub type NoSignups {}

pub fn build(activity: Activity, settings: Settings) -> Report {
  // Otherwise, events between the two days would be neither shown nor counted as late.
  proved require if settings.as_of is some(day) and activity.latest is some(last) { last <= day }

  claim if succeeds {
    result.min_size == settings.min_size and result.as_of == (settings.as_of else activity.latest)
  }

  // Whichever day the log was really exported on, a few events that are dated later don't finish a
  // week whose Sunday hadn't come by then.
  claim if succeeds and settings.as_of is none {
    every exported: Day {
      if activity.trails_off_after(exported) {
        weeks.last_day(result.triangle.current - 1) <= exported
      }
    }
  }

  // Each row is counted right, and everyone who signed up in the weeks shown has exactly one.
  claim if succeeds {
    result.triangle.is_table_of(activity.users.values(), settings.first_week())
      and result.triangle.current == week_of(result.as_of)
      and result.since == settings.first_week()
  }

  // A log is only refused if nobody did, or if its day isn't given and it has misdated events.
  claim succeeds
    == (activity.users.values()
        .any(user => user.signup is some(week) and week >= settings.first_week())
      and not (settings.as_of is none and log_end.is_misdated(activity)))

  claim if succeeds {
    identical(result.patterns, patterns.find(result.triangle, settings.min_size))
  }

  claim if succeeds { result.left_out.is_counted(activity, settings.first_week()) }

  // Nobody vanishes, or is in two places: each user is in a row, or counted as left out.
  claim if succeeds {
    result.triangle.cohorts.sum(cohort => cohort.size)
        + result.left_out.strangers
        + result.left_out.older_users
      == activity.users.size
  }

  if settings.as_of is none { log_end.check(activity) }
  latest = activity.latest else fail NoSignups {}
  as_of = settings.as_of else latest
  since = settings.first_week()
  users = activity.users.values()
  counts = triangle.count(users, since, current: week_of(as_of))
  if counts.cohorts.is_empty() { fail NoSignups {} }

  // A row has someone in it. Saying so keeps the proof of when a log is refused quick.
  prove users.count(user => user.signup == counts.cohorts[0].week) > 0
  prove users.any(user => user.signup is some(week) and week >= since)

  left_out = omissions.count(activity.late_events, users, since)
  var caveats = left_out.sentences(activity.cutoff, since)
  if week_of(latest) < counts.current - 1 {
    caveats.push(
      "The log has nothing after {weeks.date_of(latest)}, so later weeks count as empty."
    )
  }

  found = patterns.find(counts, settings.min_size)
  Report {
    as_of,
    since,
    min_size: settings.min_size,
    triangle: counts,
    patterns: found,
    left_out,
    caveats,
  }
}

// The report on some of the users. Its day and what it left out are still the whole log's.
pub fn Report.narrowed_to(self, users: [User]) -> Report {
  claim result.triangle.is_table_of(users, @since) and result.triangle.current == @triangle.current
  claim result.as_of == @as_of and result.min_size == @min_size and result.caveats == @caveats
  claim identical(result.patterns, patterns.find(result.triangle, @min_size))

  counts = triangle.count(users, @since, @triangle.current)
  found = patterns.find(counts, @min_size)
  Report { ..self, triangle: counts, patterns: found }
}

// This is none if the segment has no sign-ups in the weeks shown.
pub fn Report.only(self, activity: Activity, take scope: Scope) -> Report? {
  claim if result is some(alone) { alone.as_of == @as_of and alone.min_size == @min_size }

  users = segments.users_of(activity, @since, @triangle.current, scope.segment)
  if users.is_empty() { return none }

  var alone = @narrowed_to(users)
  others = @triangle.users() - alone.triangle.users()
  if others > 0 {
    alone.caveats.push("Left out: {others.with_noun("user", "users")} in other segments.")
  }

  Report { ..alone, scope }
}

// As in "as of 2026-03-02 (channel: ads)", with each name as `show` puts it.
pub fn Report.dateline(self, show: fn(Str) -> Text) -> Text {
  date = "as of {weeks.date_of(@as_of)}"
  scope = @scope else return date
  "{date} ({show(scope.column)}: {show(scope.segment)})"
}

// A visit that isn't late shows in the table, if it's after the sign-up week of a user who's shown.
pub proof fn no_visit_is_missed(
  activity: Activity,
  settings: Settings,
  event: Event,
  signup: Week,
) {
  require (settings.as_of else activity.cutoff) == activity.cutoff
  require activity.events.has(event) and event.kind is :visit and event.day <= activity.cutoff
  require activity.signup_of(event.user) == signup
  require settings.first_week() <= signup < week_of(event.day)

  spec visit = week_of(event.day)
  claim if build(activity, settings) returns report { report.triangle.shows_visit(signup, visit) }

  (users, user) = (activity.users.values(), activity.users[event.user])
  if build(activity, settings) returns report {
    triangle.visit_is_shown(report.triangle, users, settings.first_week(), user, visit)
  }
}

// This row is there, and its cohort has at least the minimum size.
pub spec fn Report.may_single_out(self, row: Int) -> Bool {
  0 <= row < @triangle.cohorts.size and @triangle.cohorts[row].size >= @min_size
}

// The newest cohort may still grow, so it isn't called small yet.
pub fn Report.is_small(self, cohort: Cohort) -> Bool {
  cohort.size < @min_size and cohort.week < @triangle.current
}
