# Notes

## Rules that must always hold
1. A user counts at most once in a cell, however often they visited, and nobody who visited is missed.
   Each user is in exactly one segment, whatever the order of the lines, so the segments' counts add up
   to the whole table's in every cell.
2. No event is dropped silently: a line that can't be read stops the run, and the report counts what it
   left out.
3. In the whole log and in every segment, a week that isn't over is hatched, and never enters an average
   or a finding. Within README.md's limits, misdated events don't change that.
4. In the whole log and in every segment, a cohort below the minimum size is never singled out as
   unusually good or bad.
5. Within README.md's limits, an outage that hit everyone isn't blamed on a cohort, and a poor cohort
   isn't blamed on a week. No calendar week that moved every cohort is reported as a difference between
   cohorts, so long as at most a third of the finished weeks did. Where this pulls against rule 6, that
   one comes first.
6. Within README.md's limits, chance alone gives a verdict in at most one log in twenty, also when users
   all leave, sign-ups pause or only recent visits were kept. A lasting fall of 40% in the newer half is
   still called in nine of ten.
7. A lasting change in the newest cohorts reaches the headline, and a passing one doesn't, so long as
   that's at most six cohorts, at least 15% off, outnumbered by the ordinary ones around it, and clear
   against each side alone. A cohort that has seen only bad or busy weeks never ends a change in the
   cohorts before it. One week of one clearly odd cohort never decides the headline.
8. Within README.md's limits, coming down from a bump of one or two ages is never called a drop.
9. A change in the mix of segments alone, listed or pooled, never gives a like-for-like verdict, beyond
   chance's one log in twenty. Whenever there are halves, every segment is either in that verdict or
   covered by "Not compared".
10. No name of a segment or a column, however long or odd, breaks the text or the picture.
11. `--rank` only adds its lines, and a percentage in them is the one in that cohort's cell of the table.
    No cohort is passed over without a line that says so.
12. In the ranking, a bad week never excuses a weak cohort that's the worst without it, unless the week
    was silent and so can't be evened out. The same goes for a busy week and a strong cohort.

## Other rules

### The log and the table
- Events other than `signup` and `visit`, and timestamps with no offset, are refused. A quoted cell may
  span lines. Spaces around a cell are ignored, and user names are otherwise compared exactly.
- Events after the as-of day, visitors with no sign-up, and visits from before the sign-up week are left
  out. `--as-of` can't be after today.
- A log's end is found from all its events up to today, repeats and those that `--since` hides
  included. A log that has misdated events and no sign-ups to show is refused for the former.
- Visits in the sign-up week aren't shown, and a user's later sign-ups aren't visits.
- The newest cohort's size is hatched while its week is running.
- Averages weigh each user equally. The Average row includes small cohorts and unusual weeks.
- Shades run from 0 to the best finished share of a cohort that isn't small, rounded up.
- With more than 53 columns, the picture's cells show only their shade and a tooltip.

### Findings
- No cohort or age is judged until four finished weeks have had a returning user. A cohort needs two
  finished weeks that aren't bad or busy to be flagged, and a week needs two cohorts.
- A cohort that's named, or too early to judge, is also at least 10% off where the log's steady
  drift would put it.
- A cohort in a run is named on 15% and two standard errors, against the ordinary ones.
- A week in which nobody at all was active is left out of the fit, even if it isn't flagged.
- If the oldest cohorts came back only at ages that no later one has reached, the fit and the findings
  ignore those visits, unless they're most of the log's.
- A log has at most four age curves. One odd cell or one uneven outage doesn't earn a cohort its own,
  and a cohort whose curve shares no age with the others' isn't judged.
- A rise over one or two ages is named at each age that's clearly above the higher of the two around it.
  Coming back to the curve afterward isn't a drop, even if the rise was too small to name.
- Each age of a two-age rise is judged by itself, so one may be named without the other. If one is no
  higher than the ages around the two, the other is measured as a one-age bump.
- A real drop right after a rise is measured from the curve that was running before the rise.
- A rise right after a dip is only named if it goes above the ages before the dip, or if the curve
  clearly falls again after it.

### The headline
- It takes four cohorts that are neither small nor part of a passing change. A gap that rounds to 0% is
  put as "as active as". If nobody in the older half came back at the ages compared, there's no
  percentage.
- A dip or rise is evened out whether or not it's named, and the headline takes more evidence where
  there may have been a faint one. If users soon leave or sign-ups pause, it has to begin or end with a
  clear step from one week to the next, or stand out from the wander that chance puts in the weeks.
- With only recent visits, a verdict has to be clear with the errors of comparing cohorts through one
  another added up, or at the ages that both halves have seen.
- A change in the newest two or more cohorts counts, even if they're named, until a later cohort comes
  back. It can cover all but the oldest two. Those from before it count too, and may be named if they're
  four or fewer. One odd first cohort is named, and stays out.
- Cohorts with their own curve count as a run or a change, by how they compare at the same ages.
- A later cohort shares a change if it's nearer to the changed cohort than to the ordinary level, or
  is clearly off the same way. The same goes for an earlier one, and the level that the log began
  with. If a lasting change has only passing cohorts before it, all count.
- A passing cohort can stay out of the headline without being named: in a clear run, or if it has
  seen only bad or busy weeks.
- A cohort with one finished week is too early to judge if it's off the cohorts around it by 15% and
  three standard errors, unless the one before it shares the change. It isn't outlined, and has a line
  after the findings. The headline and its curves are worked out as if it weren't in the log. So it
  neither ends a change in the cohorts before it, nor counts among the four that a headline takes.
- Such a cohort stays out without its line if its week was a bad one, however much worse it did than
  the others, or if it isn't clearly off once their turnout that week is allowed for. So does one
  that has more finished weeks, if all but one of them are left out of the headline.
- A named week that hit cohorts unevenly, or left under a quarter of the usual activity and under 30
  active users a cohort, can't be evened out. It's left out of the headline, and so are cohorts that
  have seen nothing else. Nor does it make the headline take more evidence.

### The ranking
- It's too early to rank, at any age, until four finished weeks in the table have had a returning user.
- Exact shares are compared, and a tie goes to the newer cohort. A cohort that's weak, strong or too
  early to judge is ranked too. With `--by` the ranking is of the whole log, and with `--only` of that
  segment, by its own unusual weeks.
- Unless the cohorts are level or rule 12 applies, the worst is passed over if its cell is in a named bad
  week, and the best if it's in a busy one. In an unusual week that isn't named, the other cohorts must
  all have moved that way, or be three standard errors off together, and by enough to explain half of
  its gap from the next one, as a ratio. The rest are then ranked afresh, and may be level or too few.
  The lines for those that are passed over follow the ranking's, oldest first.
- A weak or strong cohort's cell is evened out by how the other cohorts did that week, however faint or
  uneven that was, and rounded to whole users. It's then set against the rest, less those that would be
  passed over, and with any other such cohort evened out too. A tie goes to the newer cohort.

### Segments
- With `--by`, a log without that column is a bad one. Its cells are trimmed and compared exactly.
- Segments go largest first, by sign-ups in the finished weeks shown, with ties in byte order and the
  pool last. One with no sign-ups in the weeks shown isn't listed.
- A cell that really says `(blank)` is in that segment, and one that says `(other)` is in the pool if
  there is one. So no two rows have the same name. It's then a pooled segment like any other, and
  "Mix" or "ordinary for its mix" means just that one by `(other)`.
- With `--only`, the as-of date, refusals and what's left out are the whole log's, and a last line
  counts the other segments' users in the weeks shown.
- In the like-for-like verdict, a listed segment's own unusual weeks are evened out, its passing or
  too-early cohorts left out, and its small ones count.
- A segment isn't compared if either half has fewer of its users than the minimum size, not counting
  those in its passing or too-early cohorts. That includes one whose only sign-ups are in the
  unfinished week. Nor is one whose left-out weeks leave it no age in both halves. "Not compared" names
  the listed ones, and counts the pooled.
- For the verdict, the pool's unusual weeks are found from the pooled segments that are compared, with
  their mix allowed for.
- A week that's unusual in the whole log is evened out in each segment too, by that segment's own
  turnout. A segment's silent week counts as ordinary, unless it's clearly off or is such a week.
- The "Mix" line is for the segment, listed or pooled, whose share of the halves' users rose most, if by
  5 points or more before rounding. Here and in "ordinary for its mix", a tie goes to the segment with
  more sign-ups in the finished weeks shown, and then by byte order.
- A weak or strong cohort is ordinary for its mix if, like for like, it's under a third as far off the
  cohorts around it. Segments that those lack aren't compared, and the others need the minimum size of
  its users between them. A segment's level there is its median cohort's, or their mean if most never
  have five active users. For a pooled segment, that's decided age by age.
- The picture has the same lines as the text, and a curve for each listed segment and the pool.
- A name's control characters and direction marks are shown as �. The text never shortens a name. The
  picture cuts a long one in the middle, has it whole in a tooltip, and widens to fit its lines.
- A year's log of 600,000 users takes under ten seconds, with 200 segments or one for each user.
