import random
import unicode
import ./activity { Event }
import ./names
import ./planted { Exact, staged }
import ./report { Scope, Settings }
import ./sample
import ./text_table

// A plain model of the segments, by the words of README.md. Day 0 is a Monday, and the log is
// exported on day 30, so week 4 is unfinished.
type ModelDay = Int where 0 <= it <= 33
type Label = Int where 0 <= it <= 12
type FirstWeek = Int where 0 <= it <= 1

const labels: List<Text> = ["", "a", "A", "ab", "b", "c", "d", "e", "f", "g", "é", "(blank)", "10"]
const exported = 30

// Someone signs up once or twice on one day, and perhaps again on another.
data Person {
  day: ModelDay,
  label: Label,
  same_day: Label?,
  again: (ModelDay, Label)?,
  visits: [ModelDay?; 3],
}

fn Person.signups(self) -> List<(ModelDay, Label)> {
  var all: List<(ModelDay, Label)> = [(@day, @label)]
  if @same_day is some(label) { all.push((@day, label)) }
  if @again is some(signup) { all.push(signup) }
  all
}

fn Person.first_day(self) -> Int { min(@day, @again?.0 else @day) }

fn Person.segment(self) -> Text {
  given = @signups().filter(((day, label)) => day == @first_day() and label != 0)
  given.map(((_, label)) => labels[label]).min() else "(blank)"
}

fn Person.visited(self, week: Int) -> Bool {
  @visits.any(visit => visit is some(day) and day <= exported and day / 7 == week)
}

fn modeled_segments(people: [Person], since: Int) -> List<(Text, List<Person>)> {
  shown = people.filter(person => 7 * since <= person.first_day() <= exported)
  var found = shown.group_by(person => person.segment()).map((name, own) => (copy name, copy own))
  found.sort_by(((name, own)) => (-own.count(person => person.first_day() < 28), name[..]))
  if found.size <= 8 { return found }
  found[..8] + [("(other)", found[8..].flat_map(((_, own)) => own))]
}

// For each week with sign-ups, its number, its users, and those active in each later week.
fn modeled_rows(people: [Person]) -> List<List<Int>> {
  var rows = List<List<Int>>()
  for week in 0..=4 {
    own = people.filter(person => person.first_day() / 7 == week)
    active = List.filled_by(4 - week, at => own.count(person => person.visited(week + at + 1)))
    if not own.is_empty() { rows.push([week, own.size] + active) }
  }

  rows
}

fn rows_of(shown: Report) -> List<List<Int>> {
  shown.triangle.cohorts.map(cohort => {
    var row: List<Int> = [cohort.week - shown.triangle.current + 4, cohort.size]
    row.extend(cohort.finished)
    if cohort.so_far is some(active) { row.push(active) }
    row
  })
}

fn shuffled_log(people: [Person], seed: Int) -> Activity {
  users = List.filled_by(people.size, number => "u{number}")
  var events = List<Event>(), log = Activity(sample.start + exported), rng = random.new(seed)
  for number, person in people {
    user = users[number]
    for (day, label) in person.signups() {
      events.push(Event { user, kind: :signup, day: sample.start + day, label: labels[label] })
    }

    for day in person.visits.filter_map(visit => visit) {
      events.push(Event { user, kind: :visit, day: sample.start + day, label: "A visit" })
    }
  }

  rng.shuffle(edit events)
  for event in events { log.record(event) }
  log
}

test "the segments match a plain model, in any order of the lines" (
  people: [Person; 24],
  since: FirstWeek,
  seed: Int,
) {
  set_time_limit(120s)
  log = shuffled_log(people, seed)
  modeled = modeled_segments(people, since)
  whole = report.build(log, Settings {
    as_of: log.cutoff,
    since: sample.start + 7 * since,
  }) catch _ {
    expect modeled.is_empty()
    return
  }

  split = build(log, whole, "channel")
  expect split.segments.map(segment => (segment.name, rows_of(segment.report)))
    == modeled.map(((name, own)) => (name, modeled_rows(own)))
  for segment in split.segments {
    alone = whole.only(log, Scope { column: "channel", segment: segment.name })
    expect alone?.triangle == segment.report.triangle
  }
}

test "no name adds a line to the text, or puts its table out of line" (drawn: Text) {
  odd = "{drawn}\n\u{1b}[2J\t日本{"x".repeat(300)}"
  var log = Activity(sample.start + 14)
  for label in [odd[..], "plain"] {
    log.record(Event { user: label, kind: :signup, day: sample.start, label })
  }

  whole = report.build(log, Settings { as_of: log.cutoff })
  printed = text_table.render(whole, build(log, whole, odd))
  added = printed[text_table.render(whole).size..].lines()
  expect added.size == 7 and added.all(line => line == names.printable(line))
  expect Set.of(added[1..4].map(line => unicode.display_width(line))).size == 1

  alone = whole.only(log, Scope { column: odd, segment: odd }) else panic("it has a sign-up")
  expect text_table.render(alone).lines().size == text_table.render(whole).lines().size + 1
}

// What --by adds to the text.
fn added_for(segments: [(Str, Exact)], column: Str = "channel") -> Text {
  log = planted.split_log_of(segments)
  whole = report.build(log, Settings { as_of: log.cutoff })
  printed = text_table.render(whole, build(log, whole, column))
  expect printed.starts_with(text_table.render(whole))
  printed[text_table.render(whole).size + 1..]
}

fn lines_for(segments: [(Str, Exact)], start: Str) -> List<Text> {
  added_for(segments).lines().filter(line => line.starts_with(start)).map(line => "{line}")
}

test "the mix is of the headline's halves, and is told if a share rose by 5 points" {
  organic = ("organic", staged([(10, 150, 0.4)]))
  expect lines_for([organic, ("ads", staged([(5, 50, 0.4), (5, 65, 0.4)]))], "Mix")
    == ["Mix: ads went from 25% to 30% of users."]
  expect lines_for([organic, ("ads", staged([(5, 50, 0.4), (5, 60, 0.4)]))], "Mix").is_empty()

  // The campaign's cohort is weak, so it's in neither half.
  campaign = staged([(6, 50, 0.1), (1, 900, 0.1), (3, 50, 0.1)])
  expect lines_for([organic, ("ads", campaign)], "Mix").is_empty()
}
