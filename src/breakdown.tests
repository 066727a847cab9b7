import random
import unicode
import ./activity { Event }
import ./drawn { Headcount, Quarters }
import ./names
import ./picture
import ./planted { Exact, in_a_row, staged }
import ./report { Scope, Settings }
import ./sample
import ./text_table
import ./triangle { Share, Triangle }

// A plain model of the segments, by the words of README.md. Day 0 is a Monday, and the log is
// exported on day 30, so week 4 is unfinished.
type ModelDay = Int where 0 <= it <= 33
type Label = Int where 0 <= it <= 12
type FirstWeek = Int where 0 <= it <= 1

const labels: List<Text> = ["", "a", "A", "ab", "b", "c", "d", "e", "f", "g", "é", "(blank)", "10"]
const exported = 30

// Someone signs up once or twice on one day, and perhaps again on another.
data Person {
  day: ModelDay,
  label: Label,
  same_day: Label?,
  again: (ModelDay, Label)?,
  visits: [ModelDay?; 3],
}

fn Person.signups(self) -> List<(ModelDay, Label)> {
  var all: List<(ModelDay, Label)> = [(@day, @label)]
  if @same_day is some(label) { all.push((@day, label)) }
  if @again is some(signup) { all.push(signup) }
  all
}

fn Person.first_day(self) -> Int { min(@day, @again?.0 else @day) }

fn Person.segment(self) -> Text {
  given = @signups().filter(((day, label)) => day == @first_day() and label != 0)
  given.map(((_, label)) => labels[label]).min() else "(blank)"
}

fn Person.visited(self, week: Int) -> Bool {
  @visits.any(visit => visit is some(day) and day <= exported and day / 7 == week)
}

fn modeled_segments(people: [Person], since: Int) -> List<(Text, List<Person>)> {
  shown = people.filter(person => 7 * since <= person.first_day() <= exported)
  var found = shown.group_by(person => person.segment()).map((name, own) => (copy name, copy own))
  found.sort_by(((name, own)) => (-own.count(person => person.first_day() < 28), name[..]))
  if found.size <= 8 { return found }
  found[..8] + [("(other)", found[8..].flat_map(((_, own)) => own))]
}

// For each week with sign-ups, its number, its users, and those active in each later week.
fn modeled_rows(people: [Person]) -> List<List<Int>> {
  var rows = List<List<Int>>()
  for week in 0..=4 {
    own = people.filter(person => person.first_day() / 7 == week)
    active = List.filled_by(4 - week, at => own.count(person => person.visited(week + at + 1)))
    if not own.is_empty() { rows.push([week, own.size] + active) }
  }

  rows
}

fn rows_of(shown: Report) -> List<List<Int>> {
  shown.triangle.cohorts.map(cohort => {
    var row: List<Int> = [cohort.week - shown.triangle.current + 4, cohort.size]
    row.extend(cohort.finished)
    if cohort.so_far is some(active) { row.push(active) }
    row
  })
}

fn shuffled_log(people: [Person], seed: Int) -> Activity {
  users = List.filled_by(people.size, number => "u{number}")
  var events = List<Event>(), log = Activity(sample.start + exported), rng = random.new(seed)
  for number, person in people {
    user = users[number]
    for (day, label) in person.signups() {
      events.push(Event { user, kind: :signup, day: sample.start + day, label: labels[label] })
    }

    for day in person.visits.filter_map(visit => visit) {
      events.push(Event { user, kind: :visit, day: sample.start + day, label: "A visit" })
    }
  }

  rng.shuffle(edit events)
  for event in events { log.record(event) }
  log
}

test "the segments match a plain model, in any order of the lines" (
  people: [Person; 24],
  since: FirstWeek,
  seed: Int,
) {
  set_time_limit(120s)
  log = shuffled_log(people, seed)
  modeled = modeled_segments(people, since)
  whole = report.build(log, Settings {
    as_of: log.cutoff,
    since: sample.start + 7 * since,
  }) catch _ {
    expect modeled.is_empty()
    return
  }

  split = build(log, whole, "channel")
  expect split.segments.map(segment => (segment.name, rows_of(segment.report)))
    == modeled.map(((name, own)) => (name, modeled_rows(own)))
  for segment in split.segments {
    alone = whole.only(log, Scope { column: "channel", segment: segment.name })
    expect alone?.triangle == segment.report.triangle
  }
}

test "no name adds a line to the text, or puts its table out of line" (name: Text) {
  odd = "{name}\n\u{1b}[2J\t日本{"x".repeat(300)}"
  var log = Activity(sample.start + 14)
  for label in [odd[..], "plain"] {
    log.record(Event { user: label, kind: :signup, day: sample.start, label })
  }

  whole = report.build(log, Settings { as_of: log.cutoff })
  printed = text_table.render(whole, build(log, whole, odd))
  added = printed[text_table.render(whole).size..].lines()
  expect added.size == 7 and added.all(line => line == names.printable(line))
  expect Set.of(added[1..4].map(line => unicode.display_width(line))).size == 1

  alone = whole.only(log, Scope { column: odd, segment: odd }) else panic("it has a sign-up")
  expect text_table.render(alone).lines().size == text_table.render(whole).lines().size + 1
}

// What --by adds to the text.
fn added_for(segments: [(Str, Exact)], column: Str = "channel") -> Text {
  log = planted.split_log_of(segments)
  whole = report.build(log, Settings { as_of: log.cutoff })
  printed = text_table.render(whole, build(log, whole, column))
  expect printed.starts_with(text_table.render(whole))
  printed[text_table.render(whole).size + 1..]
}

fn lines_for(segments: [(Str, Exact)], start: Str) -> List<Text> {
  added_for(segments).lines().filter(line => line.starts_with(start)).map(line => "{line}")
}

test "the mix is of the headline's halves, and is told if a share rose by 5 points" {
  organic = ("organic", staged([(10, 150, 0.4)]))
  expect lines_for([organic, ("ads", staged([(5, 50, 0.4), (5, 65, 0.4)]))], "Mix")
    == ["Mix: ads went from 25% to 30% of users."]
  expect lines_for([organic, ("ads", staged([(5, 50, 0.4), (5, 60, 0.4)]))], "Mix").is_empty()

  // The campaign's cohort is weak, so it's in neither half.
  campaign = staged([(6, 50, 0.1), (1, 900, 0.1), (3, 50, 0.1)])
  expect lines_for([organic, ("ads", campaign)], "Mix").is_empty()
}

test "more ads turn the headline bad, though every channel improved" {
  organic = staged([(5, 150, 0.6), (5, 50, 0.84)])
  ads = staged([(5, 100, 0.2), (5, 300, 0.28)])
  expect added_for([("organic", organic), ("ads", ads)]) == """
    channel  Users   W1   W2   W3   W4   W5   W6   W7   W8   W9  W10
    ads      2,000  26%  26%  25%  24%  23%  20%  20%  20%  20%  20%
    organic  1,000  66%  65%  64%  63%  62%  60%  60%  60%  60%  60%

    Like for like: Newer users stay longer. Cohorts since 2025-02-10 are 40% more active than older ones at the same age.
    Mix: ads went from 40% to 86% of users.
    ads: Newer users stay longer. Cohorts since 2025-02-10 are 40% more active than older ones at the same age.
    organic: Newer users stay longer. Cohorts since 2025-02-10 are 40% more active than older ones at the same age.

    """
}

test "a change of mix alone is no difference, and a segment's small cohorts count" {
  ads = staged([(5, 20, 0.2), (5, 120, 0.2)])
  expect added_for([("organic", staged([(10, 80, 0.6)])), ("ads", ads)]) == """
    channel  Users   W1   W2   W3   W4   W5   W6   W7   W8   W9  W10
    organic    800  60%  60%  60%  60%  60%  60%  60%  60%  60%  60%
    ads        700  20%  20%  20%  20%  20%  20%  20%  20%  20%  20%

    Like for like: No clear difference between newer and older users. Cohorts since 2025-02-10 are as active as older ones at the same age.
    Mix: ads went from 20% to 60% of users.
    organic: No clear difference between newer and older users. Cohorts since 2025-02-10 are as active as older ones at the same age.
    ads: No clear difference between newer and older users. Cohorts since 2025-02-24 are as active as older ones at the same age.

    """
}

test "a new segment isn't compared, so it can't hide a loss" {
  organic = staged([(5, 100, 0.4), (5, 40, 0.4)])
  ads = staged([(5, 50, 0.4), (5, 160, 0.2)])
  partner = staged([(5, 0, 0.0), (5, 100, 0.7)])
  expect added_for([("organic", organic), ("ads", ads), ("partner", partner)]) == """
    channel  Users   W1   W2   W3   W4   W5   W6   W7   W8   W9  W10
    ads      1,050  25%  26%  27%  29%  32%  40%  40%  40%  40%  40%
    organic    700  40%  40%  40%  40%  40%  40%  40%  40%  40%  40%
    partner    500  70%  70%  70%  70%  70%

    Like for like: Newer users leave sooner. Cohorts since 2025-02-10 are 40% less active than older ones at the same age.
    Mix: partner went from 0% to 33% of users.
    Not compared: partner.
    ads: Newer users leave sooner. Cohorts since 2025-02-10 are 50% less active than older ones at the same age.
    organic: No clear difference between newer and older users. Cohorts since 2025-02-10 are as active as older ones at the same age.
    partner: No clear difference between newer and older users. Cohorts since 2025-02-24 are as active as older ones at the same age.

    """
}

test "one segment's outage is evened out" {
  ios = staged([(10, 100, 0.5)])
  android = Exact { ..ios, week_factors: in_a_row(10, 1, 0.4) }
  expect added_for([("ios", ios), ("android", android)], "platform") == """
    platform  Users   W1   W2   W3   W4   W5   W6   W7   W8   W9  W10
    android   1,000  47%  47%  46%  46%  45%  44%  43%  40%  35%  20%
    ios       1,000  50%  50%  50%  50%  50%  50%  50%  50%  50%  50%

    Like for like: No clear difference between newer and older users. Cohorts since 2025-02-10 are as active as older ones at the same age.
    android: No clear difference between newer and older users. Cohorts since 2025-02-10 are as active as older ones at the same age.
    android: Bad week of 2025-03-17: 60% below an ordinary week, across cohorts.
    ios: No clear difference between newer and older users. Cohorts since 2025-02-10 are as active as older ones at the same age.

    """
}

const no_difference = "Like for like: No clear difference between newer and older users. Cohorts since 2025-02-10 are as active as older ones at the same age."

test "a segment's passing or too-early cohort is left out, though the headline counts it" {
  ads = match each(0..3) {
    0 => staged([(2, 200, 0.5), (1, 200, 0.2), (7, 200, 0.5)])
    1 => staged([(5, 200, 0.5), (2, 200, 0.2), (3, 200, 0.5)])
    else => staged([(9, 200, 0.5), (1, 200, 0.2)])
  }

  expect lines_for([("organic", staged([(10, 1000, 0.5)])), ("ads", ads)], "Like")
    == [no_difference]
}

test "a segment takes the minimum size in each half" {
  organic = ("organic", staged([(10, 100, 0.5)]))
  enough = ("enough", staged([(10, 6, 0.5)]))
  early = ("early", staged([(9, 6, 0.5), (1, 5, 0.4)]))
  late = ("late", staged([(1, 5, 0.4), (4, 6, 0.5), (5, 10, 0.5)]))
  expect lines_for([organic, enough, early, late], "Not") == ["Not compared: late, early."]
}

test "there's no verdict if no segment is in both halves" {
  segments = [
    ("old", staged([(5, 100, 0.5), (5, 0, 0.0)])),
    ("new", staged([(5, 0, 0.0), (5, 100, 0.3)])),
  ]
  expect added_for(segments)
    .contains("\n\nMix: new went from 0% to 100% of users.\nNot compared: new, old.\nnew: ")
}

test "a verdict takes 3% and two standard errors" {
  (users, share, answer) = [
    (5000, 0.514, "No clear difference"),
    (5000, 0.516, "Newer users stay longer"),
    (5000, 0.486, "No clear difference"),
    (5000, 0.484, "Newer users leave sooner"),
    (100, 0.46, "No clear difference"),
    (100, 0.45, "Newer users leave sooner"),
  ][each(0..6)]
  both = staged([(5, users, 0.5), (5, users, share)])
  expect lines_for([("a", both), ("b", both)], "Like for like: {answer}").size == 1
}

test "a segment whose older half never came back is compared at every age" {
  segments = [("a", staged([(5, 100, 0.0), (5, 100, 0.2)])), ("b", staged([(10, 100, 0.5)]))]
  expect lines_for(segments, "Like") == [
    "Like for like: Newer users stay longer. Cohorts since 2025-02-10 are 40% more active than older ones at the same age.",
  ]
}

test "weeks in which a segment's tracking was off are left out" {
  ios = staged([(10, 100, 0.5)])
  android = Exact { ..ios, week_factors: in_a_row(each(1, 9), 2, 0.0) }
  expect lines_for([("ios", ios), ("android", android)], "Like") == [no_difference]
}

test "a segment isn't compared if its newer half saw only weeks that are left out" {
  late = staged([(5, 50, 0.6), (3, 0, 0.0), (2, 50, 0.6)])
  ios = ("ios", staged([(10, 1000, 0.6)]))
  android = ("android", Exact { ..late, week_factors: in_a_row(9, 2, 0.0) })
  expect lines_for([ios, android], "Not") == ["Not compared: android."]
  expect lines_for([ios, android], "Like") == [no_difference]

  // One week is enough.
  android_back = ("android", Exact { ..late, week_factors: in_a_row(9, 1, 0.0) })
  expect lines_for([ios, android_back], "Not").is_empty()

  // It was the only one with users in both halves.
  old = ("old", staged([(5, 1000, 0.6), (5, 0, 0.0)]))
  new = ("new", staged([(5, 0, 0.0), (5, 1000, 0.6)]))
  expect compared([old, new, android])
    == ["Mix: new went from 0% to 98% of users.", "Not compared: new, old, android."]
}

test "a campaign's cohort is ordinary for its mix, and one that's weak in each segment isn't" {
  organic = staged([(6, 120, 0.6), (1, 120, 0.3), (3, 120, 0.6)])
  ads = staged([(2, 30, 0.2), (1, 480, 0.2), (3, 30, 0.2), (1, 30, 0.1), (3, 30, 0.2)])
  expect added_for([("organic", organic), ("ads", ads)]) == """
    channel  Users   W1   W2   W3   W4   W5   W6   W7   W8   W9  W10
    organic  1,200  57%  57%  56%  56%  60%  60%  60%  60%  60%  60%
    ads        750  20%  20%  20%  20%  20%  20%  20%  20%  20%  20%

    Like for like: No clear difference between newer and older users. Cohorts since 2025-02-10 are as active as older ones at the same age.
    The cohort of 2025-01-20 is ordinary for its mix: 80% ads, against 20% in the others.
    organic: No clear difference between newer and older users. Cohorts since 2025-02-03 are as active as older ones at the same age.
    organic: Weak cohort of 2025-02-17: 50% below the cohorts around it, at the same ages.
    ads: No clear difference between newer and older users. Cohorts since 2025-02-10 are 13% less active than older ones at the same age, which is too close to call.

    """
}

// Ten cohorts, of which the third has its own users and share.
fn third_apart(usual: (Int, F64), third: (Int, F64)) -> Exact {
  staged([(2, usual.0, usual.1), (1, third.0, third.1), (7, usual.0, usual.1)])
}

fn explained(segments: [(Str, Exact)]) -> List<Text> {
  start = "The cohort of 2025-01-20 is ordinary for its mix: "
  lines_for(segments, "The cohort").map(line => "{line.trim_prefix(start)}")
}

test "like for like, it has to be under a third as far off" {
  // The cohort is 55% or 57% below the others, and like for like 17% or 20%.
  for (share, lines) in [(0.14, 1), (0.13, 0)] {
    ads = third_apart((50, 0.2), (800, share))
    expect explained([("organic", staged([(10, 200, 0.6)])), ("ads", ads)]).size == lines
  }
}

test "a strong cohort may be ordinary for its mix too" {
  invited = third_apart((20, 0.8), (200, 0.8))
  expect explained([("ads", staged([(10, 200, 0.3)])), ("invited", invited)])
    == ["50% invited, against 9% in the others."]
}

test "a segment that the cohorts around it lack isn't compared, and may leave nothing to compare" {
  tv = ("tv", third_apart((0, 0.0), (300, 0.1)))
  expect explained([("organic", staged([(10, 100, 0.6)])), tv])
    == ["75% tv, against 0% in the others."]
  expect explained([("organic", third_apart((100, 0.6), (100, 0.3))), tv]).is_empty()
  expect explained([("organic", third_apart((100, 0.6), (0, 0.0))), tv]).is_empty()
}

test "a segment with a user or two in the cohorts around it is still compared fairly" {
  // One in four of those users came back, though the median cohort had none who did.
  shares = [0.0, 1.0, 0.25, 0.0, 0.0, 1.0, 0.0, 0.0, 0.0, 0.0]
  ads = Exact { users: 1, shares, sizes: Map.of_pairs([(2, 400)]) }
  expect explained([("organic", staged([(10, 100, 0.6)])), ("ads", ads)])
    == ["80% ads, against 1% in the others."]
}

test "two poor campaigns don't excuse each other" {
  ads = staged([(2, 40, 0.5), (1, 400, 0.2), (2, 40, 0.5), (1, 400, 0.2), (4, 40, 0.5)])
  expect explained([("organic", staged([(10, 100, 0.6)])), ("ads", ads)]).is_empty()
}

// Each cohort keeps to one level, and a segment may be silent in one week.
data OddSegment { cohorts: [(Headcount, Quarters); 8], outage: u8 }

fn OddSegment.counted(self) -> Triangle {
  rows = @cohorts.map(
    ((size, level)) => drawn.counts(size.users(large: 60), List.filled(8, Int(level)), out_of: 4)
  )
  drawn.table(rows, finished_weeks: 8, silent: @outage)
}

fn lines_of(log: Activity) -> List<Text> {
  whole = report.build(log, Settings { as_of: log.cutoff })
  split = build(log, whole, "channel")
  expect picture.render(whole, split).ends_with("</svg>\n")
  var lines = split.lines(names.printable)
  if split.lead() is some(lead) { lines.push(lead) }
  lines
}

test "in any log, no segment's small cohort is singled out, and the unfinished week changes nothing" (
  odd: [OddSegment; 2],
) {
  set_time_limit(120s)
  steady = staged([(8, 20, 0.5)]).counted()
  segments = [("a", odd[0].counted()), ("b", odd[1].counted()), ("c", steady)]
  var log = planted.split_log_of_tables(segments)
  lines = lines_of(log)
  expect not lines.any(line => line.contains("NaN") or line.contains("inf"))
  for (name, counts) in segments {
    for cohort in counts.cohorts.filter(cohort => cohort.size < 30) {
      mention = " cohort of {weeks.monday(cohort.week)}"
      expect not lines.any(line => line.starts_with("{name}: ") and line.contains(mention))
    }
  }

  // Everyone visits, signs up again and brings a friend to the steady segment.
  day = log.cutoff
  for user in log.users.keys() {
    log.record(Event { user, kind: :visit, day, label: "" })
    log.record(Event { user, kind: :signup, day, label: "A" })
    log.record(Event { user: "new {user}", kind: :signup, day, label: "c" })
  }

  expect lines_of(log) == lines
}

test "a segment's own lines are those that --only gives" {
  ads = staged([(2, 100, 0.4), (1, 100, 0.1), (4, 100, 0.4), (1, 600, 0.2)])
  log = planted.split_log_of([("organic", staged([(8, 100, 0.6)])), ("ads", ads)])
  alone = report.build(log, Settings { as_of: log.cutoff })
      .only(log, Scope { column: "channel", segment: "ads" })
    else panic("it has sign-ups")
  own = lines_of(log).filter_map(line => "{try line.strip_prefix("ads: ")}")
  expect own.map(line => line.first_bytes(9)) == ["No clear ", "Weak coho", "Too early"]
  expect text_table.render(alone)
    .ends_with("\n\n{own.join("\n")}\nLeft out: 800 users in other segments.\n")
}

// Eight countries that are alike, and are listed if these others are smaller.
fn after_eight(listed: Exact, others: [(Str, Exact)]) -> List<(Str, Exact)> {
  "au br ca de es fr gb us".split(' ').map(name => (name, copy listed)) + others
}

// The lines that compare the segments, without each one's own.
fn compared(segments: [(Str, Exact)]) -> List<Text> {
  starts = ["Like for like: ", "Mix: ", "Not compared: ", "The cohort of "]
  lines_for(segments, "").filter(line => starts.any(start => line.starts_with(start)))
}

// Ten cohorts, with each half's users and share.
fn halved(older: (Int, F64), newer: (Int, F64)) -> Exact {
  staged([(5, older.0, older.1), (5, newer.0, newer.1)])
}

const steady_country = staged([(10, 20, 0.6)])
const small_country = staged([(10, 10, 0.6)])

test "a launch in a pooled country is no decline" {
  launch = after_eight(steady_country, [("nz", small_country), ("pt", halved((0, 0.0), (35, 0.2)))])
  expect compared(launch)
    == [no_difference, "Mix: pt went from 0% to 17% of users.", "Not compared: 1 pooled segment."]

  // The pool's row and its own line don't allow for its mix.
  expect lines_for(launch, "(other)") == [
    "(other)    275  35%  36%  37%  40%  45%  60%  60%  60%  60%  60%",
    "(other): No clear difference between newer and older users. Cohorts since 2025-02-24 are as active as older ones at the same age.",
  ]
}

test "nor is a shift from one pooled country to another" {
  pooled = [("nz", halved((30, 1.0), (6, 1.0))), ("pt", halved((6, 0.0), (30, 0.0)))]
  expect compared(after_eight(steady_country, pooled))
    == [no_difference, "Mix: pt went from 3% to 15% of users."]
}

test "a shift in the pool doesn't hide a loss in it" {
  pooled = [("nz", halved((10, 0.9), (60, 0.5))), ("pt", halved((60, 0.2), (10, 0.1)))]
  expect compared(after_eight(staged([(10, 40, 0.6)]), pooled)) == [
    "Like for like: Newer users leave sooner. Cohorts since 2025-02-10 are 10% less active than older ones at the same age.",
    "Mix: nz went from 3% to 15% of users.",
  ]
}

test "a campaign in a pooled country is ordinary for its mix" {
  pooled = [("nz", small_country), ("pt", staged([(4, 0, 0.0), (1, 150, 0.2), (5, 0, 0.0)]))]
  expect compared(after_eight(steady_country, pooled)) == [
    no_difference,
    "Not compared: 1 pooled segment.",
    "The cohort of 2025-02-03 is ordinary for its mix: 47% pt, against 0% in the others.",
  ]
}

test "a pooled segment takes the minimum size in each half, or is counted after the names" {
  var segments = after_eight(steady_country, [
    ("ie", staged([(10, 6, 0.5)])),
    ("it", staged([(9, 6, 1.0), (1, 5, 1.0)])),
    ("jp", staged([(10, 5, 0.4)])),
  ])
  segments[7] = ("us", halved((0, 0.0), (40, 0.6)))
  expect compared(segments) == [
    no_difference,
    "Mix: us went from 0% to 20% of users.",
    "Not compared: us, 2 pooled segments.",
  ]
}

test "there's no verdict if each user is a segment" {
  plain = planted.log_of(staged([(3, 40, 0.6), (3, 40, 0.3)]).counted())
  var log = Activity(plain.cutoff)
  for user, known in plain.users {
    signup = known.signup else panic("everyone signed up")
    log.record(Event { user, kind: :signup, day: weeks.start_of(signup), label: user })
    for week in known.visits {
      log.record(Event { user, kind: :visit, day: weeks.start_of(week) })
    }
  }

  expect lines_of(log).filter(line => not line.starts_with("u") and not line.starts_with("("))
    == ["Not compared: u0-0, u0-1, u0-10, u0-11, u0-12, u0-13, u0-14, u0-15, 232 pooled segments."]
}

const large_country = staged([(10, 100, 0.6)])

test "a pooled segment is measured against its own users in the cohorts around" {
  // The cohort is 38% or 39% below the others, and like for like 11% or 14%.
  for (share, lines) in [(0.1, 1), (0.08, 0)] {
    pooled = [("nz", staged([(10, 5, 0.6)])), ("pt", third_apart((20, 0.2), (700, share)))]
    expect explained(after_eight(large_country, pooled)).size == lines
  }

  // It was weak in the only pooled segment that's in it, which is usually the better one.
  swapped = [("nz", third_apart((10, 0.9), (800, 0.2))), ("pt", third_apart((90, 0.1), (0, 0.0)))]
  expect explained(after_eight(large_country, swapped)).is_empty()
}

test "it's only ordinary for its mix if the minimum size of its users were compared" {
  // Nobody else came from tv, so of this cohort just the other segments' users are compared.
  users = each(29, 30)
  tv = ("tv", third_apart((0, 0.0), (600, 0.1)))
  all_of_them = ("nz", third_apart((40, 0.5), (users, 0.5)))
  some_of_them = ("nz", third_apart((40, 0.5), (users - 10, 0.5)))
  the_rest = ("pt", third_apart((40, 0.5), (10, 0.5)))
  absent = third_apart((100, 0.5), (0, 0.0))
  segments: List<(Str, Exact)> = match each(0..4) {
    0 => [all_of_them, tv]
    1 => [some_of_them, the_rest, tv]
    2 => after_eight(absent, [all_of_them, tv])
    else => after_eight(absent, [some_of_them, the_rest, tv])
  }

  expect explained(segments).size == if users == 30 { 1 } else { 0 }
}

test "that goes by --min-size" {
  tv = ("tv", third_apart((0, 0.0), (600, 0.1)))
  log = planted.split_log_of([("organic", third_apart((100, 0.5), (20, 0.5))), tv])
  min_size = each(20, 21)
  whole = report.build(log, Settings { as_of: log.cutoff, min_size })
  expect build(log, whole, "channel").explained.size == if min_size == 20 { 1 } else { 0 }
}

test "a pooled segment is compared fairly if it's thin, has its own curve or had an outage" {
  shares = [0.0, 1.0, 0.25, 0.0, 0.0, 1.0, 0.0, 0.0, 0.0, 0.0]
  thin = Exact { users: 1, shares, sizes: Map.of_pairs([(2, 800)]) }
  steep = Exact { ..third_apart((20, 0.6), (800, 0.6)), decay: 1.0 }
  cut_off = Exact { ..third_apart((20, 0.2), (800, 0.2)), week_factors: in_a_row(7, 1, 0.0) }
  pooled = [("nz", small_country), ("pt", [thin, steep, cut_off][each(0..3)])]
  [line] = explained(after_eight(large_country, pooled)) else panic("it's explained")
  expect line.starts_with("50% pt, against ")
}

test "two poor campaigns in a pooled segment don't excuse each other" {
  pt = staged([(2, 20, 0.5), (1, 400, 0.1), (2, 20, 0.5), (1, 400, 0.1), (4, 20, 0.5)])
  segments = after_eight(large_country, [("nz", small_country), ("pt", pt)])
  expect added_for(segments).count("(other): Weak cohort") == 2 and explained(segments).is_empty()
}

// A cohort's users, in fours so that every share is exact.
type Fours = Int where 0 <= it <= 5

// A segment whose cohorts are alike within each half.
data Halved { older: (Fours, Quarters), newer: (Fours, Quarters) }

fn Halved.exact(self) -> Exact {
  halved((4 * @older.0, F64(@older.1) / 4.0), (4 * @newer.0, F64(@newer.1) / 4.0))
}

fn Halved.size(self) -> Int { @older.0 + @newer.0 }

// Five cohorts of 8 reach the minimum size, and five of 4 don't.
fn Halved.is_compared(self) -> Bool { min(@older.0, @newer.0) >= 2 }

// These model the lines by the words of README.md, for segments that are in order.
fn modeled_mix(all: [(Text, Halved)]) -> List<Text> {
  (before, after) = (all.sum(((_, one)) => one.older.0), all.sum(((_, one)) => one.newer.0))
  rises = all.map(((_, one)) => one.newer.0 * before - one.older.0 * after)
  at = rises.find_where(rise => rises.all(other => other <= rise)) else panic("one is largest")
  if 20 * rises[at] < before * after { return [] }

  (name, one) = all[at]
  was = Share { active: one.older.0, users: before }
  now = Share { active: one.newer.0, users: after }
  ["Mix: {name} went from {was.percent()} to {now.percent()} of users."]
}

fn modeled_not_compared(all: [(Text, Halved)]) -> List<Text> {
  var missing = List<Text>(), pooled = 0
  for at, (name, one) in all {
    if one.is_compared() { continue }
    if all.size > 8 and (at >= 8 or name == "(other)") { pooled += 1 } else { missing.push(name) }
  }

  if pooled == 1 { missing.push("1 pooled segment") }
  if pooled > 1 { missing.push("{pooled} pooled segments") }
  if missing.is_empty() { [] } else { ["Not compared: {missing.join(", ")}."] }
}

fn modeled_percent(all: [(Text, Halved)]) -> F64 {
  kept = all.map(((_, one)) => one).filter(one => one.is_compared())
  observed = kept.sum(one => one.newer.0 * one.newer.1)
  100.0 * (F64(observed) / F64(kept.sum(one => one.newer.0 * one.older.1)) - 1.0)
}

// How much more active a verdict says that the newer half is.
fn percent_in(lead: Str) -> F64 {
  (head, some(tail)) = lead.cut('%') else return 0.0
  size = head.cut_last(' ').1?.to_float() else panic("a number comes before it")
  if tail.starts_with(" less") { -size } else { size }
}

test "each segment, listed or pooled, is compared with itself or is said not to be" (
  others: [Halved; 12],
) {
  set_time_limit(120s)

  // With these two, there are always halves and a verdict.
  steady = Halved { older: (4, 2), newer: (4, 2) }
  var all: List<(Text, Halved)> = [("y", steady), ("z", steady)]
  for at, one in others {
    if one.size() > 0 {
      all.push((if at == 0 { "(other)" } else { "s{at}" }, one))
    }
  }

  all.sort_by(((name, one)) => (-one.size(), name[..]))
  lines = compared(all.map(((name, one)) => (name[..], one.exact())))
  expect (percent_in(lines[0]) - modeled_percent(all)).abs() < 0.501
  expect lines[1..] == modeled_mix(all) + modeled_not_compared(all)
}

// A segment whose users keep to one curve, however many of them there are.
data Steady { fours: [Fours; 8], curve: [Quarters; 8] }

fn Steady.exact(self) -> Exact {
  sizes = staged(@fours.map(fours => (1, 4 * fours, 0.0))).sizes
  Exact { ..planted.on_curve(0, @curve.map(level => 25.0 * F64(level))), sizes }
}

test "no change of mix, in the list or the pool, moves the verdict off no difference" (
  steady: [Steady; 4],
) {
  set_time_limit(120s)
  others = ["nz", "pt", "se", "za"]
  segments =
    after_eight(staged([(8, 12, 0.5)]), List.filled_by(4, at => (others[at], steady[at].exact())))
  for lead in lines_for(segments, "Like") { expect lead.contains(" as active as ") }
}

// The same for every segment.
fn with_weeks(segments: [(Str, Exact)], week_factors: Map<Int, F64>) -> List<(Str, Exact)> {
  segments.map(((name, exact)) => (name, Exact { ..exact, week_factors }))
}

test "an outage in the pool is evened out or left out, wherever its mix changes" {
  set_time_limit(120s)
  change = each(3, 5, 7)
  pooled = with_weeks(
    [
      ("nz", staged([(change, 40, 0.75), (10 - change, 8, 0.75)])),
      ("pt", staged([(change, 8, 0.25), (10 - change, 40, 0.25)])),
    ],
    in_a_row(each(2, 6, 9), each(1, 2), each(0.0, 0.5)),
  )
  expect lines_for(after_eight(staged([(10, 40, 0.6)]), pooled), "Like")[0]
    .contains(" as active as ")
}

test "a loss in the pool keeps its size through an outage" {
  pooled = [("nz", halved((10, 0.8), (60, 0.4))), ("pt", halved((60, 0.2), (10, 0.2)))]
  segments = after_eight(staged([(10, 40, 0.6)]), pooled)
  expect lines_for(with_weeks(segments, in_a_row(each(3, 8, 10), 1, 0.5)), "Like") == [
    "Like for like: Newer users leave sooner. Cohorts since 2025-02-10 are 10% less active than older ones at the same age.",
  ]
}

test "a pooled segment isn't compared if its newer half saw only weeks that are left out" {
  late = staged([(5, 10, 0.6), (3, 0, 0.0), (2, 20, 0.6)])
  pooled = with_weeks([("nz", small_country), ("pt", late)], in_a_row(9, 2, 0.0))
  expect lines_for(after_eight(steady_country, pooled), "Not")
    == ["Not compared: 1 pooled segment."]
}

test "the unfinished week changes nothing that's said of pooled segments, even a tie" {
  twin = staged([(3, 6, 0.5), (1, 70, 0.1), (1, 6, 0.5), (5, 24, 0.5)])
  var log = planted.split_log_of(after_eight(staged([(10, 25, 0.6)]), [("nz", twin), ("pt", twin)]))
  lines = lines_of(log)
  expect lines[0] == "Mix: nz went from 3% to 10% of users."

  for user in log.users.keys() {
    log.record(Event { user, kind: :visit, day: log.cutoff })
    log.record(Event { user: "new {user}", kind: :signup, day: log.cutoff, label: "pt" })
  }

  expect lines_of(log) == lines
}
