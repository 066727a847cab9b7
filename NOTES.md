# Notes

## Open questions
- Should a cohort whose one finished week was a bad one, and which did far worse still than the
  others, be called too early to judge? "A bad week never earns it" is taken to mean no, so it stays
  out of the headline with no line.

## Rules that must always hold
1. A user counts at most once in a cell, however often they visited, and nobody who visited is missed.
2. A week that isn't over is hatched, and never enters an average or a finding.
3. A cohort below the minimum size is never singled out as unusually good or bad.
4. An outage that hit everyone isn't blamed on a cohort, and a poor cohort isn't blamed on a week.
5. No event is dropped silently: a line that can't be read stops the run, and the report counts
   what it left out.
6. A calendar week that moved every cohort is never reported as a difference between cohorts, so long
   as at most a third of the finished weeks did.
7. A lasting change in the newest cohorts reaches the headline, and a passing one doesn't, so long as
   that's at most six cohorts, at least 15% off, outnumbered by the ordinary ones around it, and
   clear against each side alone.
8. Within README.md's limits, misdated events never put an unfinished week into an average.
9. Coming down from a bump of one or two ages is never called a drop, within README.md's limits.
10. One week of one clearly odd cohort never decides the headline.

## Other rules
- The minimum size is 30 users, unless `--min-size` gives another.
- A steady drift is credited to the cohorts, and never to the calendar weeks.
- One odd first cohort is a poor or strong cohort, so it's named and stays out of the headline. Two
  or more are the level that the log began with, and count.
- A passing run outside rule 7's limits may count in the headline, and may not be named.
- A quoted cell may span lines, as in any CSV. So one that opens with a stray quote takes in every
  line up to one that ends with another, and their events aren't counted.
- A log's end is found from all its events up to today, repeats and those that `--since` hides
  included. A log that has misdated events and no sign-ups to show is refused for the former.
- Columns start at W1, the week after sign-up, so visits in the sign-up week aren't shown. Of a
  user's sign-ups the earliest counts, and the others aren't visits.
- A week without sign-ups has no row. The newest cohort's size is hatched while its week is running.
- Events after the as-of day, or after today, are left out. `--as-of` can't be after today.
- Visitors with no sign-up, and visits from before the sign-up week, are left out.
- Events other than `signup` and `visit`, and timestamps with no offset, are refused. Spaces around a
  cell are ignored, and user names are otherwise compared exactly.
- Averages weigh each user equally. The Average row includes small cohorts and unusual weeks.
- No cohort or age is judged until four finished weeks have had a returning user. A cohort needs two
  finished weeks that aren't bad or busy to be flagged, and a week needs two cohorts.
- The headline's halves are of the cohorts that are neither small nor part of a passing change. It
  takes four of them, and a gap of 3% and two standard errors. A gap that rounds to 0% is put as "as
  active as". If nobody in the older half came back at the ages compared, there's no percentage.
- A later cohort shares a change if it's nearer to the changed cohort than to the ordinary level, or
  is clearly off the same way. The same goes for an earlier one, and the level that the log began
  with. If a lasting change has only passing cohorts before it, all count.
- A passing cohort can stay out of the headline without being named: in a clear run, or if it has
  seen only bad or busy weeks.
- The headline is worked out as if a cohort that's too early to judge weren't in the log. So it
  neither ends a change in the cohorts before it, nor counts among the four that a headline takes.
- Such a cohort stays out without its line if its week was a bad one, or if it isn't clearly off once
  the other cohorts' turnout that week is allowed for. So does one that has more finished weeks, if
  all but one of them are left out of the headline.
- A named week that hit cohorts unevenly, or left under a quarter of the usual activity and under 30
  active users a cohort, can't be evened out. It's left out of the headline, and so are cohorts that
  have seen nothing else.
- A log has at most four age curves. One odd cell or one uneven outage doesn't earn a cohort its own,
  and a cohort whose curve shares no age with the others' isn't judged.
- Each age of a two-age rise is judged by itself, so one may be named without the other. If one is no
  higher than the ages around the two, the other is measured as a one-age bump.
- A real drop right after a rise is measured from the curve that was running before the rise.
- A rise right after a dip is only named if it goes above the ages before the dip, or if the curve
  clearly falls again after it.
- A cohort that's named, or too early to judge, is also at least 10% off where the log's steady
  drift would put it.
- If the oldest cohorts came back only at ages that no later one has reached, the fit and the findings
  ignore those visits, unless they're most of the log's.
- A week in which nobody at all was active is left out of the fit, even if it isn't flagged.
- Shades run from 0 to the best finished share of a cohort that isn't small, rounded up.
- With more than 53 columns, the picture's cells show only their shade and a tooltip.
- `--out` never replaces the log, whether that's named or redirected to standard input. A log that
  comes through a pipe can't be recognized.
