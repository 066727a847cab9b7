// All that's known about a log, ready to be printed or drawn.
import ./activity { Activity, User }
import ./patterns { Patterns }
import ./triangle { Cohort, Triangle }
import ./weeks { Day, Week, week_of }

pub const default_min_size = 30

pub data Settings {
  min_size: Int = default_min_size,
  as_of: Day? = none,  // By default, the day of the latest event.
  since: Day? = none,  // Cohorts from before this day's week are left out.
}

fn Settings.first_week(self) -> Week { week_of(@since else weeks.earliest_day) }

pub type Report {
  pub readonly as_of: Day,
  pub readonly min_size: Int,
  pub readonly triangle: Triangle,
  pub readonly patterns: Patterns,
  pub readonly caveats: List<Text>,
}
  claim @patterns.spares_small_cohorts(@triangle, @min_size)

  // A cell is among the finished ones exactly if its Sunday was over before the report's day.
  claim every cohort in @triangle.cohorts, age: Int {
    if age >= 1 {
      (age <= cohort.finished.size) == (weeks.last_day(cohort.week + age) < @as_of)
    }
  }

pub type NoSignups {}

pub fn build(activity: Activity, settings: Settings) -> Report {
  // Otherwise, events between the two days would be neither shown nor counted as late.
  proved require if settings.as_of is some(day) and activity.latest is some(last) { last <= day }

  claim if succeeds {
    result.min_size == settings.min_size and result.as_of == (settings.as_of else activity.latest)
  }

  // Each row is counted right, and everyone who signed up in the weeks shown has exactly one.
  claim if succeeds {
    result.triangle.is_table_of(activity.users.values(), settings.first_week())
      and result.triangle.current == week_of(result.as_of)
  }

  // A log is only refused if nobody did.
  claim succeeds == activity.users.values()
    .any(user => { user.signup is some(week) and week >= settings.first_week() })

  latest = activity.latest else fail NoSignups {}
  as_of = settings.as_of else latest
  since = settings.first_week()
  users = activity.users.values()
  counts = triangle.count(users, since, current: week_of(as_of))
  if counts.cohorts.is_empty() { fail NoSignups {} }

  var caveats = omissions(activity, users, since)
  if week_of(latest) < counts.current - 1 {
    caveats.push(
      "The log has nothing after {weeks.date_of(latest)}, so later weeks count as empty."
    )
  }

  found = patterns.find(counts, settings.min_size)
  Report { as_of, min_size: settings.min_size, triangle: counts, patterns: found, caveats }
}

// The newest cohort may still grow, so it isn't called small yet.
pub fn Report.is_small(self, cohort: Cohort) -> Bool {
  cohort.size < @min_size and cohort.week < @triangle.current
}

fn visited_before_signup(user: User) -> Bool {
  user.signup is some(signup) and user.visits.any(visit => visit < signup)
}

fn omissions(activity: Activity, users: [User], since: Week) -> List<Text> {
  var sentences = List<Text>()
  if activity.late_events > 0 {
    events = activity.late_events.with_noun("event", "events")
    sentences.push("Left out: {events} dated after {weeks.date_of(activity.cutoff)}.")
  }

  strangers = users.count(user => user.signup is none)
  if strangers > 0 {
    sentences.push("Left out: {strangers.with_noun("visitor", "visitors")} with no sign-up.")
  }

  older = users.count(user => user.signup is some(week) and week < since)
  if older > 0 {
    who = older.with_noun("user", "users")
    sentences.push("Left out: {who} who signed up before {weeks.monday(since)}.")
  }

  early = users.count(visited_before_signup)
  if early > 0 {
    who = early.with_noun("user", "users")
    sentences.push("Left out: visits by {who} from before their sign-up week.")
  }

  sentences
}
