# Reviews

## 2027-01-07, at fe3ea9f

Three bugs, all in what's concluded from the counts. No wrong count or panic was found.

**Tried:** 12,000 odd logs (sparse, gapped, silent weeks, up to 14 segments); some 10,000 with planted
outages, runs, changes and shifts of mix, with and without chance; users who leave for good; odd CSV,
names and options; cut and doubled files; saving through links and pipes; sign-ups dated 1970 and the
year 1; and two pictures in a browser. Ten years of cohorts took 6 s, or 29 s with 1,000 segments.
The two scripts at the end make the bugs' logs.

### 1. Chance gives a confident, large verdict when nearly all users leave in the end

    python3 churn.py 88 0.5 | tmp/main table --as-of 2024-12-30

The log has 52 cohorts of 500. Every user, in every cohort, has the same even chance each week of
leaving for good, so each row reads about 50%, 25%, 13%, 6%, …

- **Right:** "No clear difference". Added up at the same ages, the halves are 0.2% apart. No week is
  unusual, and the cells aren't the thin ones that README.md warns of: W1 has some 250 users.
- **Got:** "Newer users stay longer. Cohorts since 2024-06-24 are 53% more active than older ones at
  the same age." With `--by coin`, which means nothing, like for like says 48% more active.

It's no rare seed. README.md and rule 11 allow chance about one log in twenty. Of seeds 1 to 100:

| Leave each week | Headline verdicts | Like-for-like verdicts | Logs with a bad or busy week | Largest real gap |
|-|-|-|-|-|
| 0.5 | 57 | 50 | 21 | 4.7% |
| 0.3 | 32 | 37 | 16 | 3.2% |
| 0.2 | 33 | 21 | 5 | 2.9% |

At 0.5, it was 11 of 40 logs of 26 weeks, 30 of 40 of 104 weeks, and 24 of 40 with 2,000 users a
cohort. It wasn't seen at 26 weeks or more if 2% of users never leave.

### 2. With pooled segments, an outage becomes "Like for like: Newer users leave sooner"

    python3 plain.py 20 8 200 0 4 5 | tmp/main table --as-of 2025-03-03 --by country

Twenty identical countries each have 200 sign-ups a week. Every cell is 40%, except that nobody was
active in the weeks of 2025-02-03 and 2025-02-10. That's two of seven finished weeks.

- **Right:** "as active as", by rules 4 and 6. The headline and every segment's own line say so, both
  weeks are named as bad, and with eight countries like for like says so too.
- **Got:** "Like for like: Newer users leave sooner. Cohorts since 2025-01-27 are 39% less active than
  older ones at the same age." With nine countries it's 7%.

`plain.py 20 10 200 0 5 6 7`, as of 2025-03-17, gives 44%. It depends on where the outage falls: 3 of
144 placings in logs of 8 to 16 weeks were wrong.

### 3. With three finished weeks, `--rank` blames an outage on a cohort

    python3 plain.py 1 4 1000 10 3 | tmp/main table --as-of 2025-02-03 --rank 1

Cohorts of 1,000 are 40% active, except in the week of 2025-01-27, when all three are 10%.

- **Right:** "The cohorts are level at W1: 40%.", by rules 4 and 6. README.md only excuses a dip
  "about as small as chance", and this one is 75% and shows in both other cohorts.
- **Got:** "Worst at W1: cohort of 2025-01-20, 10%.", and no bad week.

A long log does it too, if `--since` shows just the last month: `plain.py 1 20 1000 10 19`, as of
2025-05-26, is level, but with `--since 2025-04-28` the cohort of 2025-05-12 is the worst. With four
finished weeks and chance, a 50% outage in the third still got an ordinary week or a cohort named in 15
of 100 logs, as in "Busy week of 2025-02-03: 176% above", and `--rank` then blamed the outage's cohort.

### For the owner to decide

README.md or NOTES.md allows each of these. Each was tried, and could hurt a user.

- **"Level" can be said of a column that isn't.** Cohorts are 50% active, one is 15% at every age, and
  a 20% dip falls on its W4. The report names it a weak cohort, and then says "The cohorts are level at
  W4: 50%.", though its cell is 12%. Nothing says that it was passed over.
- **An outage in the first week shown makes the first cohort the worst at W1,** even if the cohorts
  that `--since` hides show the outage: `plain.py 1 20 1000 10 9`, as of 2025-05-26, with
  `--since 2025-03-03 --rank 1`.
- **A new segment's own lines ignore a slump that the same report names.** Everyone is 50% active, or
  25% in weeks 8 to 10 of 13. A channel that began in week 7 gets "Newer users stay longer".
- **A growing channel that leaves faster gets ordinary weeks named.** One channel has 1,000 users a week,
  60% active at every age. Another grows from 100 by 300 a week, and its 60% halves each week. Twelve
  weeks give "Bad week of 2025-01-20: 38% below". One in ten logs with such shifts had a false week.
- **A fall in the newest two cohorts hardly reaches the headline** (rule 7). If the last 2 of 19 are 40%
  down, with 1,000 users each, it's "No clear difference… 2% less active".
- **In a small log, one misdated event still makes a bad week.** With 30 sign-ups a week, a visit dated
  a week late finishes the half-done week, which is called "67% below", with no warning.
- **Two stray quotes lose the lines between them, without a word** (against rule 5). Of three sign-ups,
  with a lone `"` as the last cell of the first and third, one is counted.
- **`cat log.csv | cohorts table -o log.csv` replaces the log** with the report, and exits with 0.

### The scripts

churn.py takes a seed, and the chance of leaving each week.

```python
import sys, random, datetime as d
seed, leave = int(sys.argv[1]), float(sys.argv[2])
r = random.Random(seed)
day = lambda w: d.date(2024, 1, 1) + d.timedelta(weeks=w)
print("user,event,time,coin")
for c in range(52):
    for u in range(500):
        print(f"{c}_{u},signup,{day(c)},{u % 2}")
        w = c + 1
        while w < 52 and r.random() >= leave:
            print(f"{c}_{u},visit,{day(w)},")
            w += 1
```

plain.py takes the numbers of segments, weeks and users, a percentage, and the weeks that have that
percentage in place of 40%.

```python
import sys, datetime as d
segments, weeks, users, low = map(int, sys.argv[1:5])
hit = [int(w) for w in sys.argv[5:]]
day = lambda w: d.date(2025, 1, 6) + d.timedelta(weeks=w)
print("user,event,time,country")
for s in range(segments):
    for c in range(weeks):
        for u in range(users):
            print(f"{s}_{c}_{u},signup,{day(c)},c{s}")
            for w in range(c + 1, weeks):
                if 100 * u < users * (low if w in hit else 40):
                    print(f"{s}_{c}_{u},visit,{day(w)},")
```
