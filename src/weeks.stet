// Calendar weeks, which run from Monday to Sunday in UTC.
import time

// Days since 1970-01-01, from 0001-01-01 (a Monday) to 9999-12-31.
pub type Day = Int where -719_162 <= it <= 2_932_896

pub const earliest_day: Day = -719_162

// Weeks since the one that began on Monday 1969-12-29.
pub type Week = Int where -102_737 <= it <= 418_985

pub spec fn first_day(week: Int) -> Int { week * 7 - 3 }

pub spec fn last_day(week: Int) -> Int { first_day(week) + 6 }

pub fn week_of(day: Day) -> Week {
  claim first_day(result) <= day <= last_day(result)

  (day + 3).floor_div(7)
}

// The weeks before the one that a day is in are exactly those that were over when it began.
pub proof fn earlier_weeks_are_over(week: Week, day: Day) {
  claim (week < week_of(day)) == (last_day(week) < day)
}

pub fn day_of(date: time.Date) -> Day? { Day.of(date.day_number()) }

pub fn date_of(day: Day) -> time.Date { time.Date.from_day_number(day) }

pub fn start_of(week: Week) -> Day { week * 7 - 3 }

pub fn monday(week: Week) -> time.Date { date_of(start_of(week)) }

// The day that a date or an RFC 3339 timestamp is on in UTC, by std's account of their formats.
pub spec fn day_written(text: [u8]) -> Day? {
  if time.parsed_date(text) is some(date) { return Day.of(time.epoch_day(date)) }
  (seconds, _, _) = try time.parsed_timestamp(text)
  Day.of(seconds.floor_div(24 * 60 * 60))
}

pub fn parse_day(text: Str) -> Day? {
  claim result == day_written(text)

  date = time.Date.parse(text) else time.date(try time.parse(text))
  day_of(date)
}

test "weeks agree with the calendar" (day: Day) {
  expect monday(week_of(day)) == date_of(day).monday()
}

expect parse_day("1970-01-02") == 1
expect parse_day("1970-01-02T23:59:59Z") == 1
expect parse_day("1970-01-02T23:00:00-05:00") == 2
expect parse_day(each("", "2026-02-30", "0000-01-01", "2026-01-05T10:00:00", "5 Jan")) is none
