// All that's known about a log, ready to be printed or drawn.
import ./activity { Activity, User }
import ./triangle { Triangle }
import ./weeks { Day, Week, week_of }

pub data Settings {
  as_of: Day? = none,  // By default, the day of the latest event.
  since: Day? = none,  // Cohorts from before this day's week are left out.
}

pub data Report { as_of: Day, triangle: Triangle, caveats: List<Text> }

pub type NoSignups {}

pub fn build(activity: Activity, settings: Settings) -> Report {
  latest = activity.latest else fail NoSignups {}
  as_of = settings.as_of else latest
  since = week_of(settings.since else weeks.earliest_day)
  users = activity.users.values()
  counts = triangle.count(users, since, current: week_of(as_of))
  if counts.cohorts.is_empty() { fail NoSignups {} }

  var caveats = omissions(activity, users, since)
  if week_of(latest) < counts.current - 1 {
    caveats.push(
      "The log has nothing after {weeks.date_of(latest)}, so later weeks count as empty."
    )
  }

  Report { as_of, triangle: counts, caveats }
}

fn visited_before_signup(user: User) -> Bool {
  user.signup is some(signup) and user.visits.any(visit => visit < signup)
}

fn omissions(activity: Activity, users: [User], since: Week) -> List<Text> {
  var sentences = List<Text>()
  if activity.late_events > 0 {
    events = activity.late_events.with_noun("event", "events")
    sentences.push("Left out: {events} dated after {weeks.date_of(activity.cutoff)}.")
  }

  strangers = users.count(user => user.signup is none)
  if strangers > 0 {
    sentences.push("Left out: {strangers.with_noun("visitor", "visitors")} with no sign-up.")
  }

  older = users.count(user => user.signup is some(week) and week < since)
  if older > 0 {
    who = older.with_noun("user", "users")
    sentences.push("Left out: {who} who signed up before {weeks.monday(since)}.")
  }

  early = users.count(visited_before_signup)
  if early > 0 {
    who = early.with_noun("user", "users")
    sentences.push("Left out: visits by {who} from before their sign-up week.")
  }

  sentences
}
