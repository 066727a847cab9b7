# Notes

## Open questions
- The spec doesn't say how to know that a week is unfinished. A log doesn't record when it was
  exported, so the week of its latest event is taken as unfinished, unless `--as-of` gives the day.
- The spec gives no minimum size. It's 30 users, unless `--min-size` gives another.
- Row, column and diagonal effects can't tell "each cohort is a little better than the last" from
  "each calendar week is a little better than the last". A steady drift is credited to the cohorts.

## Rules that must always hold
1. A user counts at most once in a cell, however often they visited, and nobody who visited is missed.
2. A week that isn't over is hatched, and never enters an average or a finding.
3. A cohort below the minimum size is never singled out as unusually good or bad.
4. An outage that hit everyone isn't blamed on a cohort, and a poor cohort isn't blamed on a week.
5. No event is dropped silently: a line that can't be read stops the run, and the report counts
   what it left out.
