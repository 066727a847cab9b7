// A plain model of what's shown for a small log. It goes by the words of SPEC.md, README.md and
// NOTES.md, and uses none of the program's code.

// Day 0 is Monday 2027-01-18, and a test's clock is on day 42.
pub const today = 42

pub type Day = Int where 0 <= it <= 45
pub type PastDay = Int where 0 <= it <= today
pub type Person = Int where 0 <= it <= 7
pub type MinSize = Int where 1 <= it <= 4

pub fn date(day: Int) -> Text {
  (month, first) = if day < 14 { ("01", -17) } else if day < 42 { ("02", 14) } else { ("03", 42) }
  "2027-{month}-{(day - first + 1).zero_pad(2)}"
}

// Ways to write a time that's on the same day in UTC.
pub type TimeForm = date | first_second | last_second | west | east

pub data Entry { person: Person, is_signup: Bool, day: Day, form: TimeForm }

pub fn Entry.time(self) -> Text {
  match @form {
    :date => date(@day)
    :first_second => "{date(@day)}T00:00:00Z"
    :last_second => "{date(@day)}T23:59:59.999Z"
    :west => "{date(@day - 1)}T19:00:00-05:00"
    :east => "{date(@day + 1)}T01:59:59+02:00"
  }
}

// A log, and the options that it's run with.
pub data Run {
  // Random entries seldom put several people in one cohort, so these sign up in the first weeks.
  crowd: [EarlyWeek?; 8],
  others: List<Entry>,
  as_of: PastDay?,
  since: Day?,
  min_size: MinSize,
}

pub type EarlyWeek = Int where 0 <= it <= 2

pub fn Run.entries(self) -> List<Entry> {
  var all = copy @others
  for person, week in @crowd {
    if week is some(number) {
      all.push(Entry { person, is_signup: true, day: 7 * number + person % 7, form: :date })
    }
  }

  all
}

pub fn Run.cutoff(self) -> Int { @as_of else today }

fn Run.known(self) -> List<Entry> { @entries().filter(entry => entry.day <= @cutoff()) }

fn Run.latest(self) -> Int { @known().map(entry => Int(entry.day)).max() else 0 }

pub fn Run.exported(self) -> Int { @as_of else @latest() }

fn monday(day: Int) -> Int { day - day % 7 }

// The first day with fewer events after it than 1 in 100 of those in the seven days ending with it.
fn Run.end(self) -> Int? {
  days = @known().map(entry => Int(entry.day))
  List.filled_by(today + 1, day => day).first_where(end => {
    100 * days.count(day => day > end) < days.count(day => end - 6 <= day <= end)
  })
}

// Why nothing is shown, if that's so.
pub fn Run.refusal(self) -> Text? {
  if @as_of is none and @end() is some(end) and monday(@latest()) > monday(end + 1) {
    strays = counted(@known().count(entry => entry.day > end), "event")
    return "the log seems to end on {date(end)}, but has {strays} dated after that; give --as-of with the day it was exported"
  }

  if @rows().is_empty() { "the log has no sign-ups in the weeks to show" } else { none }
}

fn Run.first_monday(self) -> Int { monday(@since else 0) }

fn Run.signup_monday(self, person: Int) -> Int? {
  signups = @known().filter(entry => entry.person == person and entry.is_signup)
  monday(try signups.map(entry => Int(entry.day)).min())
}

fn Run.has_visit(self, person: Int, from: Int, until: Int) -> Bool {
  @known().any(entry => {
    entry.person == person and not entry.is_signup and from <= entry.day < until
  })
}

const people = [0, 1, 2, 3, 4, 5, 6, 7]

pub data Cell { active: Int, users: Int, is_over: Bool }

// Halves round up.
pub fn Cell.percent(self) -> Text {
  var whole = 0
  while 100.0 * F64(@active) / F64(@users) >= F64(whole) + 0.5 { whole += 1 }
  "{whole}%"
}

pub data Row { date: Text, users: Int, is_growing: Bool, is_small: Bool, cells: List<Cell> }

pub fn Run.rows(self) -> List<Row> {
  var rows = List<Row>()
  for start in @first_monday()..=@exported() by 7 {
    members = people.filter(person => @signup_monday(person) == start)
    if members.is_empty() { continue }
    var cells = List<Cell>()
    for from in start + 7..=@exported() by 7 {
      active = members.count(person => @has_visit(person, from, until: from + 7))
      cells.push(Cell { active, users: members.size, is_over: from + 6 < @exported() })
    }

    is_growing = start + 6 >= @exported()
    is_small = members.size < @min_size and not is_growing
    rows.push(Row { date: date(start), users: members.size, is_growing, is_small, cells })
  }

  rows
}

pub fn Run.averages(self) -> List<Cell> {
  var averages = List<Cell>()
  for row in @rows() {
    for at, cell in row.cells {
      if not cell.is_over { continue }
      averages.grow_to(at + 1, Cell { active: 0, users: 0, is_over: true })
      averages[at].active += cell.active
      averages[at].users += cell.users
    }
  }

  averages
}

pub fn counted(count: Int, noun: Str) -> Text {
  "{count} {noun}{if count == 1 { "" } else { "s" }}"
}

pub fn Run.caveats(self) -> List<Text> {
  late = @entries().size - @known().size
  strangers = people.count(person => {
    @signup_monday(person) is none and @has_visit(person, 0, until: 99)
  })

  older = people.count(person => @signup_monday(person) is some(day) and day < @first_monday())
  early = people.count(person => @has_visit(person, 0, until: @signup_monday(person) else 0))
  all: List<(Bool, Text)> = [
    (late > 0, "Left out: {counted(late, "event")} dated after {date(@cutoff())}."),
    (strangers > 0, "Left out: {counted(strangers, "visitor")} with no sign-up."),
    (older > 0, "Left out: {counted(older, "user")} who signed up before {date(@first_monday())}."),
    (early > 0, "Left out: visits by {counted(early, "user")} from before their sign-up week."),
    (
      monday(@latest()) + 13 < @exported(),
      "The log has nothing after {date(@latest())}, so later weeks count as empty.",
    ),
  ]
  all.filter(((applies, _)) => applies).map(((_, sentence)) => sentence)
}

// What --rank adds, if no calendar week is unusual.
pub fn ranking(rows: [Row], age: Int) -> List<Text> {
  // Every row's finished cells end in the same week, so weeks are counted back from that.
  var heard = Set<Int>()
  for row in rows {
    for back, cell in row.cells.filter(cell => cell.is_over).reversed() {
      if cell.active > 0 { heard.add(back) }
    }
  }

  if heard.size < 4 {
    return ["Too early to rank at W{age}. That takes four finished weeks with returning users."]
  }

  cells = rows
    .filter(row => not row.is_small and row.cells.get(age - 1)?.is_over == true)
    .map(row => (copy row.date, row.cells[age - 1]))
  if cells.size < 2 { return ["Too few cohorts to rank at W{age}."] }

  shares = cells.map(((_, cell)) => F64(cell.active) / F64(cell.users))
  best = shares.find_last_where(share => share == shares.max()) else panic("one is highest")
  worst = shares.find_last_where(share => share == shares.min()) else panic("one is lowest")
  if best == worst {
    return ["The cohorts are level at W{age}: {cells[0].1.percent()}."]
  }

  [
    "Best at W{age}: cohort of {cells[best].0}, {cells[best].1.percent()}.",
    "Worst at W{age}: cohort of {cells[worst].0}, {cells[worst].1.percent()}.",
  ]
}

// The first column is flush left, and the others flush right.
fn aligned(lines: [List<Text>]) -> Text {
  var text = ""
  for line in lines {
    for at, entry in line {
      width = lines.map(other => other.get(at)?.size else 0).max() else 0
      text.add(if at == 0 { entry.pad_end(width) } else { entry.pad_start(width + 2) })
    }

    text.add("\n")
  }

  text
}

fn slashed(text: Str, is_unfinished: Bool) -> Text {
  if is_unfinished { "/{text}/" } else { "{text}" }
}

// All that `table` prints above the headline. There has to be a row.
pub fn Run.table(self) -> Text {
  rows = @rows()
  var lines: List<List<Text>> = [["Cohort", "Users"]]
  for age in 1..=rows[0].cells.size { lines[0].push("W{age}") }
  for row in rows {
    var line: List<Text> = [row.date + if row.is_small { "*" } else { "" }]
    line.push(slashed("{row.users}", row.is_growing))
    lines.push(line + row.cells.map(cell => slashed(cell.percent(), not cell.is_over)))
  }

  if not @averages().is_empty() {
    labels: List<Text> = ["Average", ""]
    lines.push(labels + @averages().map(cell => cell.percent()))
  }

  var text = "Share of each cohort active in each later week, as of {date(@exported())}\n\n"
  text.add("{aligned(lines)}\n/…/ unfinished week, left out of averages\n")
  if rows.any(row => row.is_small) {
    text.add("*   fewer than {@min_size} users, so not judged\n")
  }

  text + "\n"
}
