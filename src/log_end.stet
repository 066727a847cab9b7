// A log doesn't say when it was exported, so that's taken from its latest event. This checks that
// the latest events aren't a few misdated ones, which would make a half-done week look finished.
import ./activity { Activity, none_are_earlier, spans_add_up }
import ./weeks { Day, week_of }

pub data Misdated { end: Day, later_events: Int }

pub fn Misdated.message(self) -> Text {
  events = @later_events.with_noun("event", "events")
  "the log seems to end on {weeks.date_of(@end)}, but has {events} dated after that; give --as-of with the day it was exported"
}

// The latest event is in a later week than the day after some day on which the log trails off.
pub spec fn is_misdated(activity: Activity) -> Bool {
  activity.latest is some(latest) and any day: Day {
    activity.trails_off_after(day) and day + 1 < weeks.first_day(week_of(latest))
  }
}

// The log's end is the first day on which it trails off. The next day may begin the latest event's
// week, as in an export early on a Monday.
pub fn check(activity: Activity) {
  claim fails == is_misdated(activity)
  claim if fails Misdated(found) {
    activity.trails_off_after(found.end)
      and (every day: Day { day >= found.end or not activity.trails_off_after(day) })
      and found.later_events == activity.events_between(found.end, activity.cutoff)
  }

  (some(first), some(latest)) = (activity.daily.keys().min(), activity.latest) else return
  var later_events = activity.timely_events, in_seven_days = 0
  proof none_are_earlier(activity, first, first - 1, first - 1)

  // The seven days before the first have no events, so that count starts at 0.
  proof none_are_earlier(activity, first, first - 8, first - 1)

  // The log can't have trailed off before it began.
  prove every day: Day { day >= first or not activity.trails_off_after(day) } by {
    // The seven days ending with such a day are empty.
    if day < first { none_are_earlier(activity, first, day - 7, day) }
  }

  for day in first..weeks.start_of(week_of(latest)) - 1 {
    invariant later_events == activity.events_between(day - 1, activity.cutoff)
    invariant in_seven_days == activity.events_between(day - 8, day - 1)

    // So the day that's found is the first.
    invariant every earlier: Day { earlier >= day or not activity.trails_off_after(earlier) }

    proof spans_add_up(activity, day - 1, day, activity.cutoff)
    proof spans_add_up(activity, day - 8, day - 1, day)
    proof spans_add_up(activity, day - 8, day - 7, day)
    later_events -= activity.events_on(day)
    in_seven_days += activity.events_on(day) - activity.events_on(day - 7)
    if 100 * later_events < in_seven_days { fail Misdated { end: day, later_events } }
  }
}
