// Proves that nothing in the unfinished week changes an average, a finding or the headline.
part of report

// Two logs have the same events in the weeks before this one, in any order and however often.
spec fn agree_before(one: Activity, other: Activity, current: Week) -> Bool {
  week_of(one.cutoff) >= current
    and week_of(other.cutoff) >= current
    and (every event in one.events { week_of(event.day) >= current or other.events.has(event) })
    and every event in other.events { week_of(event.day) >= current or one.events.has(event) }
}

// The steps go from one user to the counts, and from those to one row and then the table.
proof fn same_user(one: Activity, other: Activity, current: Week, name: Text, week: Week) {
  require agree_before(one, other, current) and week < current
  claim one.has_visit(name, week) == other.has_visit(name, week)
  claim (one.signup_of(name) == week) == (other.signup_of(name) == week)
}

// With no visit given, it's about the whole cohort.
spec fn is_in(user: User, signup: Week, visit: Week?) -> Bool {
  user.signup == signup and if visit is some(week) { user.visits.has(week) } else { true }
}

proof fn no_fewer(one: Activity, other: Activity, current: Week, signup: Week, visit: Week?) {
  require agree_before(one, other, current) and signup < current and (visit else signup) < current
  claim one.users.values().count(user => is_in(user, signup, visit))
    <= other.users.values().count(user => is_in(user, signup, visit))

  these = one.users.entry_list().filter(entry => is_in(entry.value, signup, visit))
  those = other.users.entry_list().filter(entry => is_in(entry.value, signup, visit))
  prove every entry in these { those.map(found => found.key).has(entry.key) } by {
    same_user(one, other, current, entry.key, signup)
    same_user(one, other, current, entry.key, visit else signup)
  }

  pigeonhole(these, entry => entry.key, those.map(entry => entry.key))
}

spec fn have_same_past(these: [User], those: [User], current: Week) -> Bool {
  every signup: Week {
    if signup < current {
      these.count(user => user.signup == signup) == those.count(user => user.signup == signup)
        and every visit in signup + 1..current {
          returned(these, signup, visit) == returned(those, signup, visit)
        }
    }
  }
}

proof fn same_counts(one: Activity, other: Activity, current: Week, signup: Week, visit: Week) {
  require agree_before(one, other, current) and signup < current and visit < current

  spec (these, those) = (one.users.values(), other.users.values())
  claim these.count(user => user.signup == signup) == those.count(user => user.signup == signup)
  claim returned(these, signup, visit) == returned(those, signup, visit)

  no_fewer(one, other, current, signup, none)
  no_fewer(other, one, current, signup, none)
  no_fewer(one, other, current, signup, visit)
  no_fewer(other, one, current, signup, visit)
}

proof fn row_is_shared(
  a: Triangle,
  these: [User],
  b: Triangle,
  those: [User],
  since: Week,
  row: Int,
) {
  require a.is_table_of(these, since) and b.is_table_of(those, since) and a.current == b.current
  require have_same_past(these, those, a.current) and 0 <= row < a.finished_part().cohorts.size
  claim b.finished_part().cohorts.has(a.finished_part().cohorts[row])

  cohort = a.cohorts[row]
  prove cohort.week < a.current
  if b.cohorts.find_where(other => other.week == cohort.week) is some(at) {
    prove b.finished_part().cohorts[at] == a.finished_part().cohorts[row]
  }
}

proof fn same_table(a: Triangle, these: [User], b: Triangle, those: [User], since: Week) {
  require a.is_table_of(these, since) and b.is_table_of(those, since) and a.current == b.current
  require have_same_past(these, those, a.current)
  claim a.finished_part() == b.finished_part()

  (ours, theirs) = (a.finished_part().cohorts, b.finished_part().cohorts)
  prove every row in 0..ours.size { theirs.has(ours[row]) } by {
    row_is_shared(a, these, b, those, since, row)
  }

  prove every row in 0..theirs.size { ours.has(theirs[row]) } by {
    row_is_shared(b, those, a, these, since, row)
  }

  same_members_sorted(ours, theirs, (one, other) => one.week < other.week)
}

// Nor does the order of the events, or how often one is repeated.
pub proof fn unfinished_week_changes_nothing(
  one: Activity,
  other: Activity,
  settings: Settings,
  current: Week,
) {
  require (settings.as_of else one.cutoff) == one.cutoff and other.cutoff == one.cutoff
  require agree_before(one, other, current)
  claim if build(one, settings) returns a
      and build(other, settings) returns b
      and week_of(a.as_of) == current
      and week_of(b.as_of) == current {
    a.triangle.finished_part() == b.triangle.finished_part() and identical(a.patterns, b.patterns)
  }

  (these, those) = (one.users.values(), other.users.values())
  prove every signup: Week, visit: Week {
    if signup < current and visit < current {
      these.count(user => user.signup == signup) == those.count(user => user.signup == signup)
        and returned(these, signup, visit) == returned(those, signup, visit)
    }
  } by {
    same_counts(one, other, current, signup, visit)
  }

  if build(one, settings) returns a
      and build(other, settings) returns b
      and week_of(a.as_of) == current
      and week_of(b.as_of) == current {
    same_table(a.triangle, these, b.triangle, those, settings.first_week())
  }
}
