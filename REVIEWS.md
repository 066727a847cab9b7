# Reviews

Each is about the program as it was then. README.md's known limits say what's still so.

## 2027-01-07, second review, at 3ac022e

Three more bugs, in logs with weeks that have no sign-ups or no visits. Again they're in what's
concluded, and no wrong count or panic was found. The code is as in the first review, below, so its
bugs are still open.

**Tried,** where the first review didn't: some 11,000 logs without chance, with two planted patterns
at once, uneven sizes, or sign-ups that pause or come in batches; some 5,000 with chance, with growth,
one huge cohort, monthly use, only recent visits, or segments that start, stop or have their own
outage; byte order marks, lone CRs, ragged rows and doubled columns; names that XML can't hold; 2,000
sign-ups dated the year 1 in 200 segments (7 s); and two more pictures in a browser.
waves.py, at the end of this review, makes the bugs' logs. In all of them, every cohort is alike.

### 1. After a pause in sign-ups, cohorts that are alike get a verdict and are named

    python3 waves.py 16 '[0,1,*range(9,16)]' '[]' 76 | tmp/main table --as-of 2025-04-28

Two pilot cohorts of 500 are followed by seven weeks with no sign-ups, and then by the launch. Every
user has a 40% chance of visiting each week, and every finished cell is between 34% and 44%.

- **Right:** "No clear difference", and nothing stands out. At W1 to W3, both pilots are 37% to 40%.
- **Got:** "Newer users stay longer. Cohorts since 2025-03-24 are 25% more active", with "Weak cohort
  of 2025-01-06: 28% below the cohorts around it, at the same ages", and 26% for the other pilot.

Of seeds 1 to 100, 17 gave a verdict and 11 named a cohort, where README.md allows one in twenty.
Without the pause, none did. With 26 weeks and `'[0,1,2,*range(16,26)]'`, 19 gave a verdict.

**With an outage too, it takes no chance at all:**

    python3 waves.py 16 '[0,1,*range(9,16)]' '[10,11]' | tmp/main table --as-of 2025-04-28

Every cell is exactly 40%, except that nobody was active in 2 of the 15 finished weeks.

- **Right:** two bad weeks and "as active as", by rules 4 and 6. That's the answer without the pause.
- **Got:** the bad weeks, but also "Newer users leave sooner… 29% less active", and both pilots as
  "Strong cohort… 59% above". With chance, 89 of 100 seeds gave a verdict.

One pilot and one silent week, `16 '[0,*range(8,16)]' '[10]'`, give "Strong cohort of 2025-01-06: 62%
above". Three sign-ups in each week of the pause didn't cure it: 32 of 100 such logs had a verdict.

### 2. If users join in batches, an outage is also reported as drops or bumps at ordinary ages

    python3 waves.py 26 'range(0,26,4)' '[22]' | tmp/main table --as-of 2025-07-07

A cohort joins every four weeks, as from a waiting list. Every cell is exactly 40%, except that nobody
was active in the week of 2025-06-09.

- **Right:** that bad week, and nothing else. That's the answer with a cohort every week.
- **Got:** also "Drop at W6: 26% below the curve around it, across cohorts", and the same at W10.
  Outside the bad week, both columns are 40% in every row.

`20 'range(0,20,3)' '[17]'`, as of 2025-05-26, gives eight bumps of 35% on a flat curve. In 26 weeks, a
quarter of the one- and two-week outages tried gave a false finding, with a batch every three or four
weeks. Most were silent weeks, but some halved activity. With chance, 60 of 100 logs like the first had a drop.

### 3. If the log has only the last month or two of visits, chance gives a verdict

    python3 waves.py 26 'range(26)' 'range(22)' 68 | tmp/main table --as-of 2025-07-07

All sign-ups are there, but visits only for the last four weeks, as when tracking is new or old events
are deleted. README.md excepts weeks in which nobody at all was active from its limit on long slumps.

- **Right:** "No clear difference", or too little to tell, in all but about one log in twenty.
- **Got:** "Newer users stay longer. Cohorts since 2025-03-31 are 14% more active".

Of seeds 1 to 100, 24 gave a verdict, and none did with all the visits. In 52 weeks, it was 22 with
four weeks of visits, 10 with eight, and 2 with thirteen.

### For the owner to decide

README.md or NOTES.md allows each of these, or doesn't rule it out.

- **One user can turn a log with only recent visits into a huge verdict.** `waves.py 52 'range(52)'
  'range(39)'`, as of 2026-01-05, gives "as active as". Add a visit by user `0_0` in each of weeks 1
  to 38, as from a staff account, and it's "Newer users stay longer… 278% more active". Those weeks are
  no longer silent, so it's a slump over more than a third of the log.
- **One odd second cohort can hide a lasting change** (rule 7). Of 20 cohorts of 1,000, the first 8
  are 50% active and the last 12 are 30%, which gives "leave sooner… 38% less active". If the second is
  30% too, it's "as active as", with seven strong cohorts: an odd first one, and a passing run of six.
- **A second drop right after a first isn't named.** If 50% falls to 30% at W5 and to 18% at W6, only
  W5 is.
- **Purely monthly use has no bump.** With 50% active at every fourth age and nobody in between,
  nothing stands out. With 2% in between, each is named.

Also, a trial that nobody outlasts is a plainer case of the first review's bug 1. With 26 cohorts of 500
that are 50% active at W1 and W2 and never again, 29 of 60 logs had a verdict, and some named a cohort.

### The script

waves.py takes the number of weeks, the weeks with sign-ups, and the weeks in which nobody is active.
In the others, exactly 40% are. If a seed follows, each user has a 40% chance.

```python
import sys, random, datetime as d
weeks, starts, silent = map(eval, sys.argv[1:4])
r = random.Random(int(sys.argv[4])) if sys.argv[4:] else None
day = lambda w: d.date(2025, 1, 6) + d.timedelta(weeks=w)
print("user,event,time")
for c in starts:
    for u in range(500):
        print(f"{c}_{u},signup,{day(c)}")
        for w in range(c + 1, weeks):
            if w not in silent and (r.random() < 0.4 if r else u < 200):
                print(f"{c}_{u},visit,{day(w)}")
```

## 2027-01-07, at fe3ea9f

Three bugs, all in what's concluded from the counts. No wrong count or panic was found.

**Tried:** 12,000 odd logs (sparse, gapped, silent weeks, up to 14 segments); some 10,000 with planted
outages, runs, changes and shifts of mix, with and without chance; users who leave for good; odd CSV,
names and options; cut and doubled files; saving through links and pipes; sign-ups dated 1970 and the
year 1; and two pictures in a browser. Ten years of cohorts took 6 s, or 29 s with 1,000 segments.
The two scripts at the end make the bugs' logs.

### 1. Chance gives a confident, large verdict when nearly all users leave in the end

    python3 churn.py 88 0.5 | tmp/main table --as-of 2024-12-30

The log has 52 cohorts of 500. Every user, in every cohort, has the same even chance each week of
leaving for good, so each row reads about 50%, 25%, 13%, 6%, …

- **Right:** "No clear difference". Added up at the same ages, the halves are 0.2% apart. No week is
  unusual, and the cells aren't the thin ones that README.md warns of: W1 has some 250 users.
- **Got:** "Newer users stay longer. Cohorts since 2024-06-24 are 53% more active than older ones at
  the same age." With `--by coin`, which means nothing, like for like says 48% more active.

It's no rare seed. README.md and rule 11 allow chance about one log in twenty. Of seeds 1 to 100:

| Leave each week | Headline verdicts | Like-for-like verdicts | Logs with a bad or busy week | Largest real gap |
|-|-|-|-|-|
| 0.5 | 57 | 50 | 21 | 4.7% |
| 0.3 | 32 | 37 | 16 | 3.2% |
| 0.2 | 33 | 21 | 5 | 2.9% |

At 0.5, it was 11 of 40 logs of 26 weeks, 30 of 40 of 104 weeks, and 24 of 40 with 2,000 users a
cohort. It wasn't seen at 26 weeks or more if 2% of users never leave.

### 2. With pooled segments, an outage becomes "Like for like: Newer users leave sooner"

    python3 plain.py 20 8 200 0 4 5 | tmp/main table --as-of 2025-03-03 --by country

Twenty identical countries each have 200 sign-ups a week. Every cell is 40%, except that nobody was
active in the weeks of 2025-02-03 and 2025-02-10. That's two of seven finished weeks.

- **Right:** "as active as", by rules 4 and 6. The headline and every segment's own line say so, both
  weeks are named as bad, and with eight countries like for like says so too.
- **Got:** "Like for like: Newer users leave sooner. Cohorts since 2025-01-27 are 39% less active than
  older ones at the same age." With nine countries it's 7%.

`plain.py 20 10 200 0 5 6 7`, as of 2025-03-17, gives 44%. It depends on where the outage falls: 3 of
144 placings in logs of 8 to 16 weeks were wrong.

### 3. With three finished weeks, `--rank` blames an outage on a cohort

    python3 plain.py 1 4 1000 10 3 | tmp/main table --as-of 2025-02-03 --rank 1

Cohorts of 1,000 are 40% active, except in the week of 2025-01-27, when all three are 10%.

- **Right:** "The cohorts are level at W1: 40%.", by rules 4 and 6. README.md only excuses a dip
  "about as small as chance", and this one is 75% and shows in both other cohorts.
- **Got:** "Worst at W1: cohort of 2025-01-20, 10%.", and no bad week.

A long log does it too, if `--since` shows just the last month: `plain.py 1 20 1000 10 19`, as of
2025-05-26, is level, but with `--since 2025-04-28` the cohort of 2025-05-12 is the worst. With four
finished weeks and chance, a 50% outage in the third still got an ordinary week or a cohort named in 15
of 100 logs, as in "Busy week of 2025-02-03: 176% above", and `--rank` then blamed the outage's cohort.

### For the owner to decide

README.md or NOTES.md allows each of these. Each was tried, and could hurt a user.

- **"Level" can be said of a column that isn't.** Cohorts are 50% active, one is 15% at every age, and
  a 20% dip falls on its W4. The report names it a weak cohort, and then says "The cohorts are level at
  W4: 50%.", though its cell is 12%. Nothing says that it was passed over.
- **An outage in the first week shown makes the first cohort the worst at W1,** even if the cohorts
  that `--since` hides show the outage: `plain.py 1 20 1000 10 9`, as of 2025-05-26, with
  `--since 2025-03-03 --rank 1`.
- **A new segment's own lines ignore a slump that the same report names.** Everyone is 50% active, or
  25% in weeks 8 to 10 of 13. A channel that began in week 7 gets "Newer users stay longer".
- **A growing channel that leaves faster gets ordinary weeks named.** One channel has 1,000 users a week,
  60% active at every age. Another grows from 100 by 300 a week, and its 60% halves each week. Twelve
  weeks give "Bad week of 2025-01-20: 38% below". One in ten logs with such shifts had a false week.
- **A fall in the newest two cohorts hardly reaches the headline** (rule 7). If the last 2 of 19 are 40%
  down, with 1,000 users each, it's "No clear difference… 2% less active".
- **In a small log, one misdated event still makes a bad week.** With 30 sign-ups a week, a visit dated
  a week late finishes the half-done week, which is called "67% below", with no warning.
- **Two stray quotes lose the lines between them, without a word** (against rule 5). Of three sign-ups,
  with a lone `"` as the last cell of the first and third, one is counted.
- **`cat log.csv | cohorts table -o log.csv` replaces the log** with the report, and exits with 0.

### The scripts

churn.py takes a seed, and the chance of leaving each week.

```python
import sys, random, datetime as d
seed, leave = int(sys.argv[1]), float(sys.argv[2])
r = random.Random(seed)
day = lambda w: d.date(2024, 1, 1) + d.timedelta(weeks=w)
print("user,event,time,coin")
for c in range(52):
    for u in range(500):
        print(f"{c}_{u},signup,{day(c)},{u % 2}")
        w = c + 1
        while w < 52 and r.random() >= leave:
            print(f"{c}_{u},visit,{day(w)},")
            w += 1
```

plain.py takes the numbers of segments, weeks and users, a percentage, and the weeks that have that
percentage in place of 40%.

```python
import sys, datetime as d
segments, weeks, users, low = map(int, sys.argv[1:5])
hit = [int(w) for w in sys.argv[5:]]
day = lambda w: d.date(2025, 1, 6) + d.timedelta(weeks=w)
print("user,event,time,country")
for s in range(segments):
    for c in range(weeks):
        for u in range(users):
            print(f"{s}_{c}_{u},signup,{day(c)},c{s}")
            for w in range(c + 1, weeks):
                if 100 * u < users * (low if w in hit else 40):
                    print(f"{s}_{c}_{u},visit,{day(w)},")
```
