// Each segment's own report, and what holds of all the lines. Those that compare segments have
// their own tests, in the breakdown_ files and own_mix.tests.
import random
import unicode
import ./activity { Activity, Event }
import ./breakdown_lines { after_eight, lines_of }
import ./drawn { Headcount, Quarters }
import ./names
import ./planted { staged }
import ./report { Scope, Settings }
import ./sample
import ./text_table
import ./triangle { Triangle }
import ./weeks

// A plain model of the segments, by the words of README.md and NOTES.md. Day 0 is a Monday, and the
// log is exported on day 30, so week 4 is unfinished.
type ModelDay = Int where 0 <= it <= 33
type Label = Int where 0 <= it <= 12
type FirstWeek = Int where 0 <= it <= 1

const labels: List<Text> = ["", "a", "A", "ab", "b", "c", "d", "e", "f", "g", "é", "(blank)", "10"]
const exported = 30

// Someone signs up once or twice on one day, and perhaps again on another.
data Person {
  day: ModelDay,
  label: Label,
  same_day: Label?,
  again: (ModelDay, Label)?,
  visits: [ModelDay?; 3],
}

fn Person.signups(self) -> List<(ModelDay, Label)> {
  var all: List<(ModelDay, Label)> = [(@day, @label)]
  if @same_day is some(label) { all.push((@day, label)) }
  if @again is some(signup) { all.push(signup) }
  all
}

fn Person.first_day(self) -> Int { min(@day, @again?.0 else @day) }

fn Person.segment(self) -> Text {
  given = @signups().filter(((day, label)) => day == @first_day() and label != 0)
  given.map(((_, label)) => labels[label]).min() else "(blank)"
}

fn Person.visited(self, week: Int) -> Bool {
  @visits.any(visit => visit is some(day) and day <= exported and day / 7 == week)
}

fn modeled_segments(people: [Person], since: Int) -> List<(Text, List<Person>)> {
  shown = people.filter(person => 7 * since <= person.first_day() <= exported)
  var found = shown.group_by(person => person.segment()).map((name, own) => (copy name, copy own))
  found.sort_by(((name, own)) => (-own.count(person => person.first_day() < 28), name[..]))
  if found.size <= 8 { return found }
  found[..8] + [("(other)", found[8..].flat_map(((_, own)) => own))]
}

// For each week with sign-ups, its number, its users, and those active in each later week.
fn modeled_rows(people: [Person]) -> List<List<Int>> {
  var rows = List<List<Int>>()
  for week in 0..=4 {
    own = people.filter(person => person.first_day() / 7 == week)
    active = List.filled_by(4 - week, at => own.count(person => person.visited(week + at + 1)))
    if not own.is_empty() { rows.push([week, own.size] + active) }
  }

  rows
}

fn rows_of(shown: Report) -> List<List<Int>> {
  shown.triangle.cohorts.map(cohort => {
    var row: List<Int> = [cohort.week - shown.triangle.current + 4, cohort.size]
    row.extend(cohort.finished)
    if cohort.so_far is some(active) { row.push(active) }
    row
  })
}

fn shuffled_log(people: [Person], seed: Int) -> Activity {
  users = List.filled_by(people.size, number => "u{number}")
  var events = List<Event>(), log = Activity(sample.start + exported), rng = random.new(seed)
  for number, person in people {
    user = users[number]
    for (day, label) in person.signups() {
      events.push(Event { user, kind: :signup, day: sample.start + day, label: labels[label] })
    }

    for day in person.visits.filter_map(visit => visit) {
      events.push(Event { user, kind: :visit, day: sample.start + day, label: "A visit" })
    }
  }

  rng.shuffle(edit events)
  for event in events { log.record(event) }
  log
}

test "the segments match a plain model, in any order of the lines" (
  people: [Person; 24],
  since: FirstWeek,
  seed: Int,
) {
  set_time_limit(120s)
  log = shuffled_log(people, seed)
  modeled = modeled_segments(people, since)
  whole = report.build(log, Settings {
    as_of: log.cutoff,
    since: sample.start + 7 * since,
  }) catch _ {
    expect modeled.is_empty()
    return
  }

  split = build(log, whole, "channel")
  expect split.segments.map(segment => (segment.name, rows_of(segment.report)))
    == modeled.map(((name, own)) => (name, modeled_rows(own)))
  for segment in split.segments {
    alone = whole.only(log, Scope { column: "channel", segment: segment.name })
    expect alone?.triangle == segment.report.triangle
  }
}

test "no name adds a line to the text, or puts its table out of line" (name: Text) {
  odd = "{name}\n\u{1b}[2J\t日本{"x".repeat(300)}"
  var log = Activity(sample.start + 14)
  for label in [odd[..], "plain"] {
    log.record(Event { user: label, kind: :signup, day: sample.start, label })
  }

  whole = report.build(log, Settings { as_of: log.cutoff })
  printed = text_table.render(whole, build(log, whole, odd))
  added = printed[text_table.render(whole).size..].lines()
  expect added.size == 7 and added.all(line => line == names.printable(line))
  expect Set.of(added[1..4].map(line => unicode.display_width(line))).size == 1

  alone = whole.only(log, Scope { column: odd, segment: odd }) else panic("it has a sign-up")
  expect text_table.render(alone).lines().size == text_table.render(whole).lines().size + 1
}

test "a segment's own lines are those that --only gives" {
  ads = staged([(2, 100, 0.4), (1, 100, 0.1), (4, 100, 0.4), (1, 600, 0.2)])
  log = planted.split_log_of([("organic", staged([(8, 100, 0.6)])), ("ads", ads)])
  alone = report.build(log, Settings { as_of: log.cutoff })
      .only(log, Scope { column: "channel", segment: "ads" })
    else panic("it has sign-ups")
  own = lines_of(log).filter_map(line => "{try line.strip_prefix("ads: ")}")
  expect own.map(line => line.first_bytes(9)) == ["No clear ", "Weak coho", "Too early"]
  expect text_table.render(alone)
    .ends_with("\n\n{own.join("\n")}\nLeft out: 800 users in other segments.\n")
}

// Each cohort keeps to one level, and a segment may be silent in one week.
data OddSegment { cohorts: [(Headcount, Quarters); 8], outage: u8 }

fn OddSegment.counted(self) -> Triangle {
  rows = @cohorts.map(
    ((size, level)) => drawn.counts(size.users(large: 60), List.filled(8, Int(level)), out_of: 4)
  )
  drawn.table(rows, finished_weeks: 8, silent: @outage)
}

test "in any log, no segment's small cohort is singled out, and the unfinished week changes nothing" (
  odd: [OddSegment; 2],
) {
  set_time_limit(120s)
  steady = staged([(8, 20, 0.5)]).counted()
  segments = [("a", odd[0].counted()), ("b", odd[1].counted()), ("c", steady)]
  var log = planted.split_log_of_tables(segments)
  lines = lines_of(log)
  expect not lines.any(line => line.contains("NaN") or line.contains("inf"))
  for (name, counts) in segments {
    for cohort in counts.cohorts.filter(cohort => cohort.size < 30) {
      mention = " cohort of {weeks.monday(cohort.week)}"
      expect not lines.any(line => line.starts_with("{name}: ") and line.contains(mention))
    }
  }

  // Everyone visits, signs up again and brings a friend to the steady segment.
  day = log.cutoff
  for user in log.users.keys() {
    log.record(Event { user, kind: :visit, day, label: "" })
    log.record(Event { user, kind: :signup, day, label: "A" })
    log.record(Event { user: "new {user}", kind: :signup, day, label: "c" })
  }

  expect lines_of(log) == lines
}

test "the unfinished week changes nothing that's said of pooled segments, even a tie" {
  twin = staged([(3, 6, 0.5), (1, 70, 0.1), (1, 6, 0.5), (5, 24, 0.5)])
  var log = planted.split_log_of(after_eight(staged([(10, 25, 0.6)]), [("nz", twin), ("pt", twin)]))
  lines = lines_of(log)
  expect lines[0] == "Mix: nz went from 3% to 10% of users."

  for user in log.users.keys() {
    log.record(Event { user, kind: :visit, day: log.cutoff })
    log.record(Event { user: "new {user}", kind: :signup, day: log.cutoff, label: "pt" })
  }

  expect lines_of(log) == lines
}
