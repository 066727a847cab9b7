# Notes

## Open questions
- Should a weak run count as lasting while the cohorts that seem to have ended it have seen only bad or
  busy weeks, even if those weeks hit everyone evenly? It does now, as the ticket says "never" (rule 7).
  So for the length of a slump, a run that's really over can give "Newer users leave sooner".
- Where users soon leave, a long slump can't always be told from chance, so rules 6 and 18 pull against
  each other. Rule 18 comes first, and README.md's known limits say how often rule 6 then gives way.

## Rules that must always hold
1. A user counts at most once in a cell, however often they visited, and nobody who visited is missed.
2. A week that isn't over is hatched, and never enters an average or a finding.
3. A cohort below the minimum size is never singled out as unusually good or bad.
4. An outage that hit everyone isn't blamed on a cohort, and a poor cohort isn't blamed on a week.
5. No event is dropped silently: a line that can't be read stops the run, and the report counts
   what it left out.
6. A calendar week that moved every cohort is never reported as a difference between cohorts, so long
   as at most a third of the finished weeks did.
7. A lasting change in the newest cohorts reaches the headline, and a passing one doesn't, so long as
   that's at most six cohorts, at least 15% off, outnumbered by the ordinary ones around it, and
   clear against each side alone. A cohort that has seen only bad or busy weeks never ends a change in
   the cohorts before it, so until another does, the change is a lasting one.
8. Within README.md's limits, misdated events never put an unfinished week into an average.
9. Coming down from a bump of one or two ages is never called a drop, within README.md's limits.
10. One week of one clearly odd cohort never decides the headline.
11. A change in the mix of segments alone, listed or pooled, never gives a like-for-like verdict,
    beyond chance's one log in twenty.
12. Each user is in exactly one segment, whatever the order of the lines, so the segments' counts add
    up to the whole table's in every cell.
13. In every segment, an unfinished week enters no average or finding, and a small cohort is never
    singled out.
14. No name of a segment or a column, however long or odd, breaks the text or the picture.
15. Whenever there are halves, every segment, listed or pooled, is either in the like-for-like verdict
    or covered by "Not compared".
16. A percentage in `--rank`'s lines is the one in that cohort's cell of the table.
17. `--rank` only adds its lines: every other number, finding and outline is as without it.
18. Chance alone gives a verdict in at most one log in twenty, also when users all leave, sign-ups pause
    or only recent visits were kept. A lasting fall of 40% in the newer half is still called in nine of
    ten.
19. No cohort is passed over in the ranking without a line that says so.
20. A bad week never excuses a weak cohort that's the worst without it. A silent week can't be evened
    out, so there it's passed over. Likewise a busy week and a strong cohort that's the best.

## Other rules
- The minimum size is 30 users, unless `--min-size` gives another.
- A steady drift is credited to the cohorts, and never to the calendar weeks.
- One odd first cohort is a poor or strong cohort, so it's named and stays out of the headline. Two
  or more are the level that the log began with, and count.
- A passing run outside rule 7's limits may count in the headline, and may not be named.
- A quoted cell may span lines, as in any CSV. So one that opens with a stray quote takes in every
  line up to one that ends with another, and their events aren't counted.
- A log's end is found from all its events up to today, repeats and those that `--since` hides
  included. A log that has misdated events and no sign-ups to show is refused for the former.
- Columns start at W1, the week after sign-up, so visits in the sign-up week aren't shown. Of a
  user's sign-ups the earliest counts, and the others aren't visits.
- A week without sign-ups has no row. The newest cohort's size is hatched while its week is running.
- Events after the as-of day, or after today, are left out. `--as-of` can't be after today.
- Visitors with no sign-up, and visits from before the sign-up week, are left out.
- Events other than `signup` and `visit`, and timestamps with no offset, are refused. Spaces around a
  cell are ignored, and user names are otherwise compared exactly.
- Averages weigh each user equally. The Average row includes small cohorts and unusual weeks.
- No cohort or age is judged until four finished weeks have had a returning user. A cohort needs two
  finished weeks that aren't bad or busy to be flagged, and a week needs two cohorts. `--rank` waits for
  the four weeks, in the table shown and at any age, but also ranks a cohort that's weak, strong or too
  early to judge.
- `--rank` compares exact shares, and a tie for best or worst goes to the newer cohort. It ranks the
  cohorts of the minimum size whose week at that age is over.
- Unless those are level or rule 20 applies, the worst is passed over if its cell is in a named bad
  week, and the best if it's in a busy one. In an unusual week that isn't named, the other cohorts must
  all have moved that way, or be three standard errors off together, and by enough to explain half of
  its gap from the next one, as a ratio. The rest are then ranked afresh, and may be level or too few.
  With `--only`, the unusual weeks are the segment's own.
- A weak or strong cohort's cell is evened out by how the other cohorts did that week, however faint or
  uneven that was, and rounded to whole users. It's then set against the rest, less those that would be
  passed over, and with any other such cohort evened out too. A tie goes to the newer cohort.
- The headline's halves are of the cohorts that are neither small nor part of a passing change. It
  takes four of them, and a gap of 3% and two standard errors. A gap that rounds to 0% is put as "as
  active as". If nobody in the older half came back at the ages compared, there's no percentage.
- A later cohort shares a change if it's nearer to the changed cohort than to the ordinary level, or
  is clearly off the same way. The same goes for an earlier one, and the level that the log began
  with. If a lasting change has only passing cohorts before it, all count.
- A passing cohort can stay out of the headline without being named: in a clear run, or if it has
  seen only bad or busy weeks.
- The headline is worked out as if a cohort that's too early to judge weren't in the log. So it
  neither ends a change in the cohorts before it, nor counts among the four that a headline takes.
- Such a cohort stays out without its line if its week was a bad one, however much worse it did than
  the others, or if it isn't clearly off once their turnout that week is allowed for. So does one
  that has more finished weeks, if all but one of them are left out of the headline.
- A named week that hit cohorts unevenly, or left under a quarter of the usual activity and under 30
  active users a cohort, can't be evened out. It's left out of the headline, and so are cohorts that
  have seen nothing else. Nor does it make the headline take more evidence.
- A log has at most four age curves. One odd cell or one uneven outage doesn't earn a cohort its own,
  and a cohort whose curve shares no age with the others' isn't judged.
- Each age of a two-age rise is judged by itself, so one may be named without the other. If one is no
  higher than the ages around the two, the other is measured as a one-age bump.
- A real drop right after a rise is measured from the curve that was running before the rise.
- A rise right after a dip is only named if it goes above the ages before the dip, or if the curve
  clearly falls again after it.
- A cohort that's named, or too early to judge, is also at least 10% off where the log's steady
  drift would put it.
- If the oldest cohorts came back only at ages that no later one has reached, the fit and the findings
  ignore those visits, unless they're most of the log's.
- A week in which nobody at all was active is left out of the fit, even if it isn't flagged.
- Shades run from 0 to the best finished share of a cohort that isn't small, rounded up.
- With more than 53 columns, the picture's cells show only their shade and a tooltip.
- `--out` never replaces the log, whether that's named or redirected to standard input. A log that
  comes through a pipe can't be recognized.
- With `--by`, a user's segment is that column's cell in their earliest sign-up, trimmed and compared
  exactly. Of several sign-ups that day, it's the first value in byte order that isn't empty, or else
  `(blank)`. A log without the column is a bad one.
- Segments go largest first, by sign-ups in the finished weeks shown, with ties in byte order. Any
  after the eighth are pooled as `(other)`, last. One with no sign-ups in the weeks shown isn't listed.
- A cell that really says `(blank)` is in that segment, and one that says `(other)` is in the pool if
  there is one. So no two rows have the same name. It's then a pooled segment like any other, and
  "Mix" or "ordinary for its mix" means just that one by `(other)`.
- `--only` takes any segment, a pooled one or the pool. The as-of date, refusals and what's left out
  are the whole log's, and a last line counts the other segments' users in the weeks shown.
- The like-for-like verdict is on the headline's halves, and takes as much evidence. A listed segment's
  own unusual weeks are evened out, its passing or too-early cohorts left out, and its small ones count.
- A segment isn't compared if either half has fewer of its users than the minimum size, not counting
  those in its passing or too-early cohorts. That includes one whose only sign-ups are in the
  unfinished week. Nor is one, listed or pooled, whose left-out weeks leave it no age in both halves.
- For the verdict, the pool's unusual weeks are found from the pooled segments that are compared, with
  their mix allowed for.
- A week that's unusual in the whole log is evened out in each segment too, by that segment's own
  turnout. A segment's silent week counts as ordinary, unless it's clearly off or is such a week.
- The "Mix" line is for the segment whose share of the halves' users rose most, if by 5 points or more
  before rounding. Here and in "ordinary for its mix", a tie goes to the segment with more sign-ups in
  the finished weeks shown, and then by byte order.
- A weak or strong cohort is ordinary for its mix if, like for like, it's under a third as far off the
  cohorts around it. Segments that those lack aren't compared. A segment's level there is its median
  cohort's, or their mean if most never have five active users. For a pooled segment, that's decided
  age by age. It's only said if the compared segments have at least the minimum size of that cohort's
  users between them.
- A year's log of 600,000 users takes under ten seconds, with 200 segments or one for each user.
- A name's control characters and direction marks are shown as �. The text never shortens a name. The
  picture cuts a long one in the middle, has it whole in a tooltip, and widens to fit its lines.
