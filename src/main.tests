// These tests run the real main on a simulated machine.
import server/scenarios {
  CommandResult, check_all_or_nothing, read_file, run_command, start_command,
}
import ./model { Entry, Run }
import ./planted { Exact, in_a_row, on_curve, staged }

// 2020-03-02 is a Monday.
const log = """
  user,event,time
  ann,signup,2020-03-02
  bob,signup,2020-03-08T23:59:59Z
  cy,signup,2020-03-09
  ann,visit,2020-03-09
  ann,visit,2020-03-10
  ann,visit,2020-03-15
  ann,visit,2020-03-16
  bob,visit,2020-03-22
  dee,signup,2020-03-23
  cy,visit,2020-03-24
  """

const expected_table = """
  Share of each cohort active in each later week, as of 2020-03-24

  Cohort       Users   W1      W2    W3
  2020-03-02*      2  50%    100%  /0%/
  2020-03-09*      1   0%  /100%/
  2020-03-23     /1/
  Average             33%    100%

  /…/ unfinished week, left out of averages
  *   fewer than 30 users, so not judged

  Too little to tell whether newer users stay longer. That takes four finished weeks with returning users, and four cohorts of the minimum size.
  No cohort, week or age stands out.

  """

fn with_tool(scene: fn()) {
  scenarios.run(main, autostart: false, files: [("log", log)], scene)
}

fn refusal(exit_code: u8, message: Str) -> CommandResult {
  CommandResult { exit_code, stderr: "cohorts: {message}\n" }
}

test "the table comes from a file or standard input, and is printed or saved" with scenarios {
  with_tool(() => {
    expect run_command("table log") == CommandResult { stdout: expected_table }
    expect run_command("table", input: log) == CommandResult { stdout: expected_table }
    expect run_command("table - -o out", input: log) == CommandResult {}
    expect read_file("out") == expected_table
  })
}

test "--as-of and --since choose the weeks" with scenarios {
  with_tool(() => {
    printed = run_command("table log --as-of 2020-03-22 --since 2020-03-11 --min-size 1").stdout
    expect printed.contains("Cohort      Users    W1\n2020-03-09      1  /0%/\n\n")
    expect printed.contains("Left out: 2 events dated after 2020-03-22.")
    expect printed.contains("Left out: 2 users who signed up before 2020-03-09.")
  })
}

test "an event dated after today changes no cell" with scenarios {
  with_tool(() => {
    printed = run_command("table", input: "{log}\ncy,visit,9999-12-31").stdout
    expect printed.starts_with("{expected_table}Left out: 1 event dated after ")
  })
}

// Six cohorts of 70 from 2025-01-06 on, up to this day of February. Each has five visits a day.
fn steady_log(last_of_february: Int) -> Text {
  var text = "user,event,time\n"
  for cohort in 0..6 {
    monday = sample.start + 7 * cohort
    for member in 0..70 {
      text.add("u{cohort}-{member},signup,{weeks.date_of(monday)}\n")
      if member >= 35 { continue }
      for day in monday + 7 + member % 7..=sample.start + 25 + last_of_february by 7 {
        text.add("u{cohort}-{member},visit,{weeks.date_of(day)}\n")
      }
    }
  }

  text
}

test "a log with one visit dated a week after its export needs --as-of" with scenarios {
  misdated = "{steady_log(19)}u0-0,visit,2025-02-26\n"
  with_tool(() => {
    command = each("table", "svg", "table -o out", "table --since 2025-02-10")
    expect run_command(command, input: misdated) == refusal(
      1,
      "the log seems to end on 2025-02-19, but has 1 event dated after that; give --as-of with the day it was exported",
    )
    expect read_file("out") is none
    expect run_command("table --as-of 2025-02-19", input: misdated).stdout.ends_with("""
      2025-02-10     70  /21%/
      Average              50%    50%    50%    50%    50%

      /…/ unfinished week, left out of averages

      No clear difference between newer and older users. Cohorts since 2025-01-20 are as active as older ones at the same age.
      No cohort, week or age stands out.
      Left out: 1 event dated after 2025-02-19.

      """)
  })
}

test "a log exported early on a Monday is read" with scenarios {
  with_tool(() => {
    ran = run_command("table", input: "{steady_log(23)}u0-0,visit,2025-02-24T00:10:00Z\n")
    expect ran.stdout.contains("as of 2025-02-24\n") and ran.stdout.ends_with("""
      2025-02-10     70  50%  /0%/
      Average            50%   50%   50%   50%   50%   50%

      /…/ unfinished week, left out of averages

      No clear difference between newer and older users. Cohorts since 2025-01-27 are as active as older ones at the same age.
      No cohort, week or age stands out.

      """)
  })
}

test "--as-of may be today, but not tomorrow" with scenarios {
  with_tool(() => {
    expect run_command("table log --as-of {model.date(model.today)}").exit_code == 0
    expect run_command("table log --as-of {model.date(model.today + 1)}")
      == refusal(2, "--as-of is after today, {model.date(model.today)}")
  })
}

test "each mistake has a message and an exit code" with scenarios {
  with_tool(() => {
    expect run_command("table", input: "{log}\ncy,click,2020-03-24")
      == refusal(1, "line 12: the event must be signup or visit")
    expect run_command("table", input: "")
      == refusal(1, "the log has no sign-ups in the weeks to show")
    expect run_command("table missing") == refusal(2, "\"missing\": no such file or folder")
    expect run_command("table log -o log") == refusal(2, "--out would overwrite the log")
    expect run_command("table log --since 0000-01-01") == refusal(2, "--since is before the year 1")
    future = run_command("table log --as-of 9999-01-01")
    expect future.exit_code == 2 and future.stderr.contains("--as-of is after today")
    expect run_command("table log -o nowhere/out").exit_code == 3
    expect read_file("log") == log
  })
}

test "whatever fails, the output is saved whole or not at all" with scenarios {
  with_tool(() => check_all_or_nothing("table log -o out"))
}

test "a reader that goes away ends the tool with 141" with scenarios {
  with_tool(() => {
    process = start_command("table log")
    process.close_output()
    expect process.wait_for_exit(1m) == 141
  })
}

test "a sample depends only on its seed, and is a log with nothing to leave out" with scenarios {
  with_tool(() => {
    made_up = run_command("sample --weeks 4 --users 20").stdout
    expect run_command("sample --weeks 4 --users 20").stdout == made_up
    expect run_command("sample --weeks 4 --users 20 --seed 2").stdout != made_up
    printed = run_command("table", input: made_up).stdout
    expect printed.contains("as of 2025-01-29") and not printed.contains("Left out")
  })
}

fn csv_of(exact: Exact) -> Text {
  var text = "user,event,time\n"
  for name, user in planted.log_of(exact.counted()).users {
    text.add("{name},signup,{weeks.monday(user.signup else panic("everyone signed up"))}\n")
    for week in user.visits { text.add("{name},visit,{weeks.monday(week)}\n") }
  }

  text
}

test "a lasting drop at one age is named there, and is no difference between cohorts"
    with scenarios {
  csv = csv_of(on_curve(200, [50.0, 50.0, 50.0, 30.0, 30.0, 30.0, 30.0, 30.0]))
  with_tool(() => {
    expect run_command("table --as-of 2025-03-10", input: csv) == CommandResult {
      stdout: """
        Share of each cohort active in each later week, as of 2025-03-10

        Cohort      Users   W1    W2    W3    W4    W5    W6    W7    W8    W9
        2025-01-06    200  50%   50%   50%   30%   30%   30%   30%   30%  /0%/
        2025-01-13    200  50%   50%   50%   30%   30%   30%   30%  /0%/
        2025-01-20    200  50%   50%   50%   30%   30%   30%  /0%/
        2025-01-27    200  50%   50%   50%   30%   30%  /0%/
        2025-02-03    200  50%   50%   50%   30%  /0%/
        2025-02-10    200  50%   50%   50%  /0%/
        2025-02-17    200  50%   50%  /0%/
        2025-02-24    200  50%  /0%/
        Average            50%   50%   50%   30%   30%   30%   30%   30%

        /…/ unfinished week, left out of averages

        No clear difference between newer and older users. Cohorts since 2025-02-03 are as active as older ones at the same age.
        Drop at W4: 40% below the curve around it, across cohorts.

        """,
    }
  })
}

const one_small_cohort = staged([(3, 100, 0.4), (1, 29, 1.0), (5, 100, 0.4)])

test "a cohort one short of the minimum size is marked, and counts only in the averages"
    with scenarios {
  csv = csv_of(one_small_cohort)
  with_tool(() => {
    expect run_command("table --as-of 2025-03-17", input: csv) == CommandResult {
      stdout: """
        Share of each cohort active in each later week, as of 2025-03-17

        Cohort       Users    W1    W2    W3    W4    W5    W6    W7    W8    W9   W10
        2025-01-06     100   40%   40%   40%   40%   40%   40%   40%   40%   40%  /0%/
        2025-01-13     100   40%   40%   40%   40%   40%   40%   40%   40%  /0%/
        2025-01-20     100   40%   40%   40%   40%   40%   40%   40%  /0%/
        2025-01-27*     29  100%  100%  100%  100%  100%  100%  /0%/
        2025-02-03     100   40%   40%   40%   40%   40%  /0%/
        2025-02-10     100   40%   40%   40%   40%  /0%/
        2025-02-17     100   40%   40%   40%  /0%/
        2025-02-24     100   40%   40%  /0%/
        2025-03-03     100   40%  /0%/
        Average              42%   42%   43%   43%   44%   45%   40%   40%   40%

        /…/ unfinished week, left out of averages
        *   fewer than 30 users, so not judged

        No clear difference between newer and older users. Cohorts since 2025-02-10 are as active as older ones at the same age.
        No cohort, week or age stands out.

        """,
    }
  })
}

test "a cohort of just the minimum size is judged" with scenarios {
  csv = csv_of(one_small_cohort)
  with_tool(() => {
    expect run_command("table --as-of 2025-03-17 --min-size 29", input: csv) == CommandResult {
      stdout: """
        Share of each cohort active in each later week, as of 2025-03-17

        Cohort      Users    W1    W2    W3    W4    W5    W6    W7    W8    W9   W10
        2025-01-06    100   40%   40%   40%   40%   40%   40%   40%   40%   40%  /0%/
        2025-01-13    100   40%   40%   40%   40%   40%   40%   40%   40%  /0%/
        2025-01-20    100   40%   40%   40%   40%   40%   40%   40%  /0%/
        2025-01-27     29  100%  100%  100%  100%  100%  100%  /0%/
        2025-02-03    100   40%   40%   40%   40%   40%  /0%/
        2025-02-10    100   40%   40%   40%   40%  /0%/
        2025-02-17    100   40%   40%   40%  /0%/
        2025-02-24    100   40%   40%  /0%/
        2025-03-03    100   40%  /0%/
        Average             42%   42%   43%   43%   44%   45%   40%   40%   40%

        /…/ unfinished week, left out of averages

        No clear difference between newer and older users. Cohorts since 2025-02-10 are as active as older ones at the same age.
        Strong cohort of 2025-01-27: 150% above the cohorts around it, at the same ages.

        """,
    }
  })
}

test "a run counts as lasting while the cohorts after it have seen only bad weeks" with scenarios {
  csv = csv_of(Exact {
    ..staged([(5, 200, 0.5), (3, 200, 0.25), (2, 200, 0.5)]),
    week_factors: in_a_row(9, 2, 0.6),
  })

  with_tool(() => {
    expect run_command("table --as-of 2025-03-24", input: csv) == CommandResult {
      stdout: """
        Share of each cohort active in each later week, as of 2025-03-24

        Cohort      Users   W1    W2    W3    W4    W5    W6    W7    W8    W9   W10   W11
        2025-01-06    200  50%   50%   50%   50%   50%   50%   50%   50%   30%   30%  /0%/
        2025-01-13    200  50%   50%   50%   50%   50%   50%   50%   30%   30%  /0%/
        2025-01-20    200  50%   50%   50%   50%   50%   50%   30%   30%  /0%/
        2025-01-27    200  50%   50%   50%   50%   50%   30%   30%  /0%/
        2025-02-03    200  50%   50%   50%   50%   30%   30%  /0%/
        2025-02-10    200  25%   25%   25%   15%   15%  /0%/
        2025-02-17    200  25%   25%   15%   15%  /0%/
        2025-02-24    200  25%   15%   15%  /0%/
        2025-03-03    200  30%   30%  /0%/
        2025-03-10    200  30%  /0%/
        Average            39%   38%   38%   40%   41%   42%   40%   37%   30%   30%

        /…/ unfinished week, left out of averages

        Newer users leave sooner. Cohorts since 2025-02-10 are 40% less active than older ones at the same age.
        Weak cohort of 2025-02-10: 50% below the cohorts around it, at the same ages.
        Weak cohort of 2025-02-17: 50% below the cohorts around it, at the same ages.
        Bad week of 2025-03-10: 40% below an ordinary week, across cohorts.
        Bad week of 2025-03-17: 40% below an ordinary week, across cohorts.

        """,
    }
  })
}

test "offsets, quoted names, other columns and CR LF are read, in any order" with scenarios {
  csv = """
    time,note,event,user
    2025-01-12T23:30:00-05:00,,visit,ann
    2025-01-06,,signup,ann
    2025-01-15,,visit,ann
    2025-01-13T00:30:00+01:00,,signup,"Lee, Bo"
    2025-01-20T09:00:00Z,,visit,"Lee, Bo"
    2025-01-08,,visit,cy
    2025-01-14,,signup,cy
    2025-01-21,,signup,cy
    2025-01-19T23:59:59Z,,signup,dee
    2025-01-22,,visit,dee

    """.replace("\n", "\r\n")
  scenarios.run(main, autostart: false, files: [("log.csv", csv)], () => {
    expect run_command("table log.csv --as-of 2025-02-05") == CommandResult {
      stdout: """
        Share of each cohort active in each later week, as of 2025-02-05

        Cohort       Users   W1   W2    W3    W4
        2025-01-06*      2  50%  50%    0%  /0%/
        2025-01-13*      2  50%   0%  /0%/
        Average             50%  25%    0%

        /…/ unfinished week, left out of averages
        *   fewer than 30 users, so not judged

        Too little to tell whether newer users stay longer. That takes four finished weeks with returning users, and four cohorts of the minimum size.
        No cohort, week or age stands out.
        Left out: visits by 1 user from before their sign-up week.
        The log has nothing after 2025-01-22, so later weeks count as empty.

        """,
    }
  })
}

test "a time with no offset is refused" with scenarios {
  csv = "user,event,time\nann,signup,2025-01-06\nann,visit,2025-01-14T09:30:00\n"
  with_tool(() => {
    expect run_command("table", input: csv)
      == refusal(1, "line 3: the time must be like 2026-03-02 or 2026-03-02T09:30:00Z")
  })
}

test "findings are put in words, and --min-size spares a cohort" with scenarios {
  with_tool(() => {
    made_up = run_command("sample --weeks 12 --users 500").stdout
    printed = run_command("table", input: made_up).stdout

    // The sample plants losses of 45%, 60% and 28%.
    expect printed.ends_with("""
      Newer users stay longer. Cohorts since 2025-02-10 are 12% more active than older ones at the same age.
      Weak cohort of 2025-01-27: 44% below the cohorts around it, at the same ages.
      Bad week of 2025-03-03: 61% below an ordinary week, across cohorts.
      Drop at W6: 30% below the curve around it, across cohorts.

      """)
    expect not run_command("table --min-size 2000", input: made_up).stdout.contains("Weak cohort")
  })
}

// Ways to write the same log.
data Dialect {
  turns: ColumnTurns,
  is_quoted: Bool,
  is_spaced: Bool,  // Some of a visit's cells have spaces, inside any quotes.
  is_padded: Bool,  // Every cell has them, even in the header and around quotes.
  has_crlf: Bool,
}

type ColumnTurns = Int where 0 <= it <= 3

fn Dialect.line(self, cells: [Str]) -> Text {
  quote = if @is_quoted { "\"" } else { "" }
  pad = if @is_padded { " " } else { "" }
  turned = cells[@turns..] + cells[..@turns]
  written = turned.map(cell => "{pad}{quote}{pad}{cell}{pad}{quote}{pad}")
  written.join(",") + if @has_crlf { "\r\n" } else { "\n" }
}

// The header, and then one line for each entry.
fn Dialect.lines(self, entries: [Entry]) -> List<Text> {
  [@line(["user", "event", "time", "page"])] + entries.map(entry => {
    space = if @is_spaced and not entry.is_signup { " " } else { "" }
    name = ["ann", "Ann", "an", "ann2", "1", "01", "user", "zoë"][entry.person]
    kind = if entry.is_signup { "signup" } else { "visit" }
    @line(["{space}{name}", "{kind}{space}", "{space}{entry.time()}", "/home"])
  })
}

fn options_of(plan: Run) -> Text {
  var options = "--min-size {plan.min_size}"
  if plan.as_of is some(day) { options.add(" --as-of {model.date(day)}") }
  if plan.since is some(day) { options.add(" --since {model.date(day)}") }
  options
}

fn expect_as_modeled(plan: Run, dialect: Dialect) {
  ran = run_command("table {options_of(plan)}", input: dialect.lines(plan.entries()).join(""))
  if plan.refusal() is some(message) {
    expect ran == refusal(1, message)
    return
  }

  expect (ran.exit_code, ran.stderr) == (0, "")
  expect ran.stdout.first_bytes(plan.table().size) == plan.table()

  // The model has nothing to say of the headline and the findings, which come in between.
  said = ran.stdout[plan.table().size..].lines().map(line => "{line}")
  first = said.find_where(line => line.starts_with("Left out") or line.starts_with("The log"))
  expect said[first else said.size..] == plan.caveats()
}

test "the text table and what it left out match a plain model" (plan: Run, dialect: Dialect)
    with scenarios {
  set_time_limit(120s)
  with_tool(() => expect_as_modeled(plan, dialect))
}

type Repeats = Int where 0 <= it <= 400

test "so does a log with busy days, after which the other events may look misdated" (
  plan: Run,
  busy: [(Entry, Repeats); 2],
  dialect: Dialect,
) with scenarios {
  set_time_limit(120s)
  others = plan.others + busy.flat_map(((entry, repeats)) => List.filled(repeats, entry))
  with_tool(() => expect_as_modeled(Run { ..plan, others, as_of: none }, dialect))
}

table Damage    | user: Str | event: Str | time: Str             | problem: Str {
  blank_user    | " "       | "visit"    | "2027-01-18"          | "the user is blank"
  other_event   | "ann"     | "Visit"    | "2027-01-18"          | "the event must be signup or visit"
  second_header | "user"    | "event"    | "time"                | "the event must be signup or visit"
  no_time       | "ann"     | "signup"   | ""                    | "the time must be like"
  no_offset     | "ann"     | "visit"    | "2027-01-18T10:00:00" | "the time must be like"
  late_and_bad  | "ann"     | "click"    | "9999-01-01"          | "the event must be signup or visit"
}

test "a bad line anywhere stops the run, and nothing is saved" (
  plan: Run,
  dialect: Dialect,
  damage: Damage,
  place: u8,
) with scenarios {
  set_time_limit(120s)
  var lines = dialect.lines(plan.entries())
  at = 1 + Int(place) % lines.size
  lines.insert(at, dialect.line([damage.user, damage.event, damage.time, "/home"]))
  with_tool(() => {
    ran = run_command("table -o out {options_of(plan)}", input: lines.join(""))
    expect (ran.exit_code, ran.stdout) == (1, "") and read_file("out") is none
    expect ran.stderr.starts_with("cohorts: line {at + 1}: {damage.problem}")
  })
}

const channel_log = """
  user,event,time,channel
  ann,signup,2025-01-14,search
  ann,signup,2025-01-07, ads 
  ann,visit,2025-01-15,search
  ann,visit,2025-01-16,
  bob,signup,2025-01-08T09:00:00Z,search
  bob,signup,2025-01-08T10:00:00Z,
  bob,signup,2025-01-08T11:00:00Z,ads
  bob,visit,2025-01-21,
  cy,signup,2025-01-13,ads
  cy,visit,2025-01-22,
  di,signup,2025-01-06,
  di,visit,2025-01-13,ads
  ed,signup,2025-01-06,Ads
  flo,signup,2025-01-13,search
  flo,visit,2025-01-20,
  gus,signup,2025-01-13,search
  hal,signup,2025-01-06,blog
  hal,visit,2025-01-20,
  ida,signup,2025-01-06,email
  jo,signup,2025-01-20,forum
  kim,signup,2025-01-06,podcast
  kim,visit,2025-01-28,
  lee,signup,2025-01-06,radio
  lee,visit,2025-01-14,
  mo,signup,2025-01-27,tv
  ned,signup,2025-01-28,tv
  oz,signup,2025-01-29,tv
  pat,signup,2025-01-29,tv
  quin,visit,2025-01-22,ads
  """

test "--by adds each segment's Average row and its own lines" with scenarios {
  with_tool(() => {
    expect run_command("table --by channel", input: channel_log).stdout == """
      Share of each cohort active in each later week, as of 2025-01-29

      Cohort       Users    W1    W2     W3
      2025-01-06*      8   38%   25%  /13%/
      2025-01-13*      3   67%  /0%/
      2025-01-20*      1  /0%/
      2025-01-27     /4/
      Average              45%   25%

      /…/ unfinished week, left out of averages
      *   fewer than 30 users, so not judged

      Too little to tell whether newer users stay longer. That takes four finished weeks with returning users, and four cohorts of the minimum size.
      No cohort, week or age stands out.
      Left out: 1 visitor with no sign-up.

      channel  Users    W1    W2
      ads          3   67%   50%
      search       2   50%
      (blank)      1  100%    0%
      Ads          1    0%    0%
      blog         1    0%  100%
      email        1    0%    0%
      forum        1
      podcast      1    0%    0%
      (other)      5  100%    0%

      ads: Too little to tell whether newer users stay longer. That takes four finished weeks with returning users, and four cohorts of the minimum size.
      search: Too little to tell whether newer users stay longer. That takes four finished weeks with returning users, and four cohorts of the minimum size.
      (blank): Too little to tell whether newer users stay longer. That takes four finished weeks with returning users, and four cohorts of the minimum size.
      Ads: Too little to tell whether newer users stay longer. That takes four finished weeks with returning users, and four cohorts of the minimum size.
      blog: Too little to tell whether newer users stay longer. That takes four finished weeks with returning users, and four cohorts of the minimum size.
      email: Too little to tell whether newer users stay longer. That takes four finished weeks with returning users, and four cohorts of the minimum size.
      forum: Too little to tell whether newer users stay longer. That takes four finished weeks with returning users, and four cohorts of the minimum size.
      podcast: Too little to tell whether newer users stay longer. That takes four finished weeks with returning users, and four cohorts of the minimum size.
      (other): Too little to tell whether newer users stay longer. That takes four finished weeks with returning users, and four cohorts of the minimum size.

      """
  })
}

test "--only gives one segment's report, with the whole log's day and what it left out"
    with scenarios {
  with_tool(() => {
    expect run_command("table --by channel --only ads", input: channel_log).stdout == """
      Share of each cohort active in each later week, as of 2025-01-29 (channel: ads)

      Cohort       Users    W1    W2    W3
      2025-01-06*      2   50%   50%  /0%/
      2025-01-13*      1  100%  /0%/
      Average              67%   50%

      /…/ unfinished week, left out of averages
      *   fewer than 30 users, so not judged

      Too little to tell whether newer users stay longer. That takes four finished weeks with returning users, and four cohorts of the minimum size.
      No cohort, week or age stands out.
      Left out: 1 visitor with no sign-up.
      Left out: 13 users in other segments.

      """

    svg = run_command("svg --by channel --only (other)", input: channel_log).stdout
    expect svg.contains(">Weekly retention of 5 users, as of 2025-01-29 (channel: (other))</text>")
    expect svg.contains(">Left out: 11 users in other segments.</text>")
  })
}

test "a log's only segment has the log's own report" with scenarios {
  with_tool(() => {
    expect run_command("table log --by event --only signup").stdout
      == expected_table.replace("2020-03-24\n", "2020-03-24 (event: signup)\n")
  })
}

test "a missing column or segment, --only without --by and a misdated log are refused"
    with scenarios {
  with_tool(() => {
    expect run_command("table --by plan", input: channel_log)
      == refusal(1, "line 2: the header has no column named plan")
    expect run_command("table --by channel --only blog --since 2025-01-13", input: channel_log)
      == refusal(1, "the segment blog has no sign-ups in the weeks to show")
    alone = run_command("table --only ads", input: channel_log)
    expect alone.exit_code == 2 and alone.stderr.contains("--only needs --by")

    // The misdated event isn't this segment's.
    misdated = "{steady_log(19)}u0-0,visit,2025-02-26\n"
    expect run_command("table --by user --only u1-1", input: misdated)
      == run_command("table", input: misdated)
  })
}

// Three cohorts, each with 60 users from the web and 40 from ads. They're level at W1.
fn two_channels() -> Text {
  var text = "user,event,time,channel\n"
  for (channel, users, first, later) in [
    ("web", 60, 36, [33, 27, 30]),
    ("ads", 40, 16, [12, 14, 10]),
  ] {
    for cohort in 0..3 {
      for member in 0..users {
        user = "{channel}{cohort}-{member}"
        text.add("{user},signup,{weeks.date_of(sample.start + 7 * cohort)},{channel}\n")
        for week in cohort + 1..7 {
          if member < if week == cohort + 1 { first } else { later[cohort] } {
            text.add("{user},visit,{weeks.date_of(sample.start + 7 * week)},\n")
          }
        }
      }
    }
  }

  text
}

test "--rank adds its lines once, for the cohorts that are shown, and changes nothing else"
    with scenarios {
  whole = "Best at W2: cohort of 2025-01-06, 45%.\nWorst at W2: cohort of 2025-01-20, 40%.\n"
  (options, added) = [
    ("", whole),
    ("--by channel", whole),
    (
      "--by channel --only ads",
      "Best at W2: cohort of 2025-01-13, 35%.\nWorst at W2: cohort of 2025-01-20, 25%.\n",
    ),
    (
      "--since 2025-01-13",
      "Best at W2: cohort of 2025-01-13, 41%.\nWorst at W2: cohort of 2025-01-20, 40%.\n",
    ),
    ("--min-size 101", "Too few cohorts to rank at W2.\n"),
  ][each(0..5)]
  with_tool(() => {
    plain = run_command("table --as-of 2025-02-24 {options}", input: two_channels()).stdout
    expect run_command("table --rank 2 --as-of 2025-02-24 {options}", input: two_channels())
      == CommandResult { stdout: plain.replace("stands out.\n", "stands out.\n{added}") }

    svg = run_command("svg --rank 2 --as-of 2025-02-24 {options}", input: two_channels()).stdout
    for line in added.lines() { expect svg.count(">{line}</text>") == 1 }
  })
}

test "--rank is in the help, and takes a whole number from 1 up" with scenarios {
  with_tool(() => {
    expect run_command("table --help").stdout.contains("--rank N")
    ran = run_command("table log --rank {each("0", "-1", "1.5", "W4", "")}")
    expect (ran.exit_code, ran.stdout) == (2, "") and ran.stderr.contains("--rank")
  })
}
