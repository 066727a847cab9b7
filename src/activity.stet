// What a log says about each user: when they signed up, and the weeks in which they visited.
import ./weeks { Day, Week, week_of }

pub type Kind = signup | visit

pub data Event {
  user: Str,
  kind: Kind,
  day: Day,
  label: Str? = none,  // Its cell in the column that the log is split by, if there is one.
}

// The sign-up that decides a user's segment.
pub data Origin { day: Day, label: Text }

// An earlier day comes first, then a label that isn't empty, and then byte order.
fn Origin.yields_to(self, day: Day, label: Str) -> Bool {
  if day != @day { return day < @day }
  not label.is_empty() and (@label.is_empty() or label < @label)
}

pub data User { signup: Week? = none, visits: Set<Week> = Set() }

pub spec fn User.visited(self, week: Int) -> Bool {
  Week.of(week) is some(valid) and @visits.has(valid)
}

pub spec fn User.is_known_by(self, last: Week) -> Bool {
  (@signup else last) <= last and every week in @visits { week <= last }
}

pub fn User.note(edit self, kind: Kind, week: Week) {
  claim every other: Week {
    @visits.has(other) == ((old @visits).has(other) or (kind is :visit and other == week))
  }

  claim @signup == if kind is :signup { min((old @signup) else week, week) } else { old @signup }

  match kind {
    :signup => @signup = min(@signup else week, week)
    :visit => @visits.add(week)
  }
}

pub type Activity {
  pub readonly cutoff: Day,  // Events after this day are only counted, in `late_events`.
  pub readonly users: Map<Text, User> = Map(),
  pub readonly origins: Map<Text, Origin> = Map(),  // Empty unless the log is split.
  pub readonly latest: Day? = none,
  pub readonly late_events: Int = 0,
  pub readonly timely_events: Int = 0,
  pub readonly daily: Map<Int, Int> = Map(),  // The timely events of each day that has any.
  pub readonly events: ProofOnly<List<Event>> = proof_only([]),  // All that were recorded.
}
  claim @late_events == @events.count(event => event.day > @cutoff)
  claim @timely_events == @events.count(event => event.day <= @cutoff)
  claim every day: Int {
    (@daily.get(day) else 0) == @events.count(event => event.day == day and day <= @cutoff)
  }

  claim every event in @events { event.day > @cutoff or @daily.has(event.day) }

  // The latest day is that of the latest event that isn't late.
  claim if @latest is some(day) { day <= @cutoff and @events.any(event => event.day == day) }
  claim every event in @events {
    if event.day <= @cutoff { @latest is some(day) and event.day <= day }
  }

  // The users are those that the events name.
  claim every name: Text {
    @users.has(name) == @events.any(event => event.user == name and event.day <= @cutoff)
  }

  // A user has visited in a week exactly if some event says so.
  claim every name: Text, week: Week {
    @has_visit(name, week) == is_logged(@events, @cutoff, name, :visit, week)
  }

  // A user's cohort is the week of their earliest sign-up.
  claim every name: Text {
    if @signup_of(name) is some(week) { is_logged(@events, @cutoff, name, :signup, week) }
  }

  claim every name: Text, week: Week {
    if is_logged(@events, @cutoff, name, :signup, week) {
      @signup_of(name) is some(earliest) and earliest <= week
    }
  }

  // A user's origin is one of their sign-ups. None of the others is earlier, and none on the same
  // day has a label if it has none, or one that's before its own.
  claim every name: Text {
    if @origins.get(name) is some(origin) {
      @events.any(event => {
        is_signup(event, @cutoff)
          and event.user == name
          and event.day == origin.day
          and event.label == origin.label
      })
    }
  }

  claim every event in @events {
    if is_signup(event, @cutoff) and event.label is some(label) {
      @origins.get(event.user) is some(origin)
        and origin.day <= event.day
        and (origin.day < event.day
          or label == ""
          or (origin.label != "" and origin.label <= label))
    }
  }

  // Nobody is on record after the latest day.
  claim every _, user in @users { @latest is some(day) and user.is_known_by(week_of(day)) }

spec fn is_signup(event: Event, cutoff: Day) -> Bool {
  event.kind is :signup and event.day <= cutoff
}

spec fn is_logged(events: [Event], cutoff: Day, name: Str, kind: Kind, week: Week) -> Bool {
  events.any(event => {
    event.user == name and event.kind == kind and event.day <= cutoff and week_of(event.day) == week
  })
}

pub fn Activity.new(cutoff: Day) -> Activity {
  claim result.cutoff == cutoff and result.events.is_empty()

  Activity { cutoff }
}

pub spec fn Activity.has_visit(self, name: Str, week: Week) -> Bool {
  @users.get(name) is some(user) and user.visits.has(week)
}

pub spec fn Activity.signup_of(self, name: Str) -> Week? { (try @users.get(name)).signup }

// The number of events dated after one day, up to and including another.
pub spec fn Activity.events_between(self, after: Int, until: Int) -> Int {
  @events.count(event => after < event.day <= until and event.day <= @cutoff)
}

pub fn Activity.events_on(self, day: Int) -> Int {
  claim result == @events_between(day - 1, day)

  @daily.get(day) else 0
}

pub proof fn spans_add_up(activity: Activity, first: Int, middle: Int, last: Int) {
  require first <= middle <= last
  claim activity.events_between(first, last)
    == activity.events_between(first, middle) + activity.events_between(middle, last)
}

pub proof fn none_are_earlier(activity: Activity, first: Int, after: Int, until: Int) {
  require every day, _ in activity.daily { first <= day }
  require after < first
  claim if until < first { activity.events_between(after, until) == 0 }
  claim activity.events_between(after, activity.cutoff) == activity.timely_events
}

// The events after this day are fewer than 1 in 100 of those in the seven days ending with it.
pub spec fn Activity.trails_off_after(self, day: Int) -> Bool {
  100 * @events_between(day, @cutoff) < @events_between(day - 7, day)
}

// Events may come in any order.
pub fn Activity.record(edit self, event: Event) {
  claim @events == old @events + [event] and @cutoff == old @cutoff

  // A visit marks its own user in its own week, and nothing else marks or unmarks anyone.
  claim every name: Text, week: Week {
    @has_visit(name, week)
      == ((old self).has_visit(name, week)
        or (event.kind is :visit
          and event.day <= @cutoff
          and name == event.user
          and week == week_of(event.day)))
  }

  // A user's cohort is the week of their earliest sign-up.
  claim every name: Text {
    spec before = (old self).signup_of(name)
    @signup_of(name)
      == if event.kind is :signup and event.day <= @cutoff and name == event.user {
        min(before else week_of(event.day), week_of(event.day))
      } else {
        before
      }
  }

  claim @late_events == old @late_events + if event.day > @cutoff { 1 } else { 0 }

  @events = proof_only(@events + [event])
  if event.day > @cutoff {
    @late_events += 1
    return
  }

  @timely_events += 1
  @daily.get_or_insert(event.day, 0) += 1
  @latest = max(@latest else event.day, event.day)
  edit user = @users.get_or_insert(event.user, User {})
  user.note(event.kind, week_of(event.day))
  if event.kind is :signup and event.label is some(label) {
    if @origins.get(event.user)?.yields_to(event.day, label) else true {
      @origins[event.user] = Origin { day: event.day, label }
    }
  }
}
