// The command line, the clock and the files. Every other module only computes.
import cli
import io
import system
import time
import ./activity { Activity }
import ./breakdown { Breakdown }
import ./log_end { Misdated }
import ./log_reader { BadLine, LogReader }
import ./picture
import ./ranking { Age }
import ./report { NoSignups, Report, Scope }
import ./sample
import ./text_table
import ./weeks { Day }

// Turns a log of sign-ups and visits into a weekly retention table.
type Command =
  | svg(Options)           // draw the shaded table, with its patterns and curves
  | table(Options)         // print the table and its findings as text
  | sample(SampleOptions)  // print a made-up log to try the tool on

data Options {
  log: cli.FileOrDash?,  // CSV with the columns user, event and time (default: standard input)
  out: cli.File?,  // save to this file instead of printing
  as_of: time.Date?,  // the day the log was exported (default: that of its latest event)
  since: time.Date?,  // leave out cohorts from before this day's week
  min_size: MinSize = report.default_min_size,  // never single out a cohort with fewer users
  by: Text?,  // split users into segments by this column of their sign-up
  only: Text?,  // show just this segment
  rank: Age?,  // name the best and the worst cohort at this age, in weeks
} where only is none or by is not none, "--only needs --by"

data SampleOptions {
  weeks: SampleWeeks = 22,   // how many weeks it covers
  users: SampleUsers = 900,  // about how many users sign up each week
  seed: Int = 1,             // the same seed gives the same log
}

type MinSize = Int where it >= 1
type SampleWeeks = Int where 1 <= it <= 1000
type SampleUsers = Int where 1 <= it <= 1_000_000

Command is cli.Cli
SampleOptions is cli.Cli

Options is cli.Cli {
  log as "LOG",
  out as "-o --out FILE",
  as_of as "--as-of DATE",
  since as "--since DATE",
  by as "--by COLUMN",
  only as "--only NAME",
  rank as "--rank N"
}

table Trouble | exit_code: u8 {
  bad_log     | 1
  bad_usage   | 2
  lost_output | 3
}

data Failure { trouble: Trouble, message: Text }

// Nothing is printed or saved about a log unless it was read to its end with no line refused.
claim before write(_, _) {
  LogReader.add_line never failed and LogReader.finish returned _
}

// What's reported on is all that was read.
claim before report.build(activity, _) {
  last LogReader.finish returned whole and identical(activity, whole)
}

fn option_day(date: time.Date?, option: Str) -> Day? {
  weeks.day_of(try date)
    else fail Failure { trouble: :bad_usage, message: "{option} is before the year 1" }
}

fn refuse_to_overwrite(log: io.Stat?, out: Path?) {
  (some(input), some(path)) = (log, out) else return
  if io.stat(path) is some(output) and output.is_same_file(input) {
    fail Failure { trouble: :bad_usage, message: "--out would overwrite the log" }
  }
}

// Standard input may be redirected from a file, which the output mustn't replace either.
fn open_log(log: Path?, out: Path?) -> io.Reader {
  if log is some(path) {
    refuse_to_overwrite(io.stat(path), out)
    return io.reader(path)
  }

  file = io.open_stdin() else return io.stdin()
  refuse_to_overwrite(file.stat(), out)
  file.into_reader()
}

fn read_activity(options: Options, cutoff: Day) -> Activity {
  claim if succeeds { result.cutoff == cutoff }

  var reader = LogReader(cutoff, options.by)
  open_log(options.log?.path(), options.out?.path()).each_line(line => reader.add_line(line))
  reader.finish()
}

data Analysis { report: Report, breakdown: Breakdown? = none }

fn analyze(options: Options) -> Analysis {
  claim if succeeds { result.report.min_size == options.min_size }

  // A report is never dated after today, so a week that's still running never counts as finished.
  claim if succeeds {
    any Clock.now returned now { result.report.as_of <= time.date(now).day_number() }
  }

  today = weeks.day_of(time.date(Clock.now())) else panic("the clock is past the year 0")
  as_of = option_day(options.as_of, "--as-of")
  since = option_day(options.since, "--since")

  // A later day would make weeks that are still running look finished.
  if as_of is some(day) and day > today {
    fail Failure { trouble: :bad_usage, message: "--as-of is after today, {weeks.date_of(today)}" }
  }

  activity = read_activity(options, cutoff: as_of else today) catch e {
    fail match e {
      BadLine(bad) => Failure { trouble: :bad_log, message: "line {bad.line}: {bad.problem}" }
      io.Error(reason) => Failure { trouble: :bad_usage, message: "{reason}" }
      Failure(failure) => failure
    }
  }

  settings = report.Settings { min_size: options.min_size, as_of, since }
  whole = report.build(activity, settings) catch e {
    message: Text = match e {
      NoSignups(_) => "the log has no sign-ups in the weeks to show"
      Misdated(misdated) => misdated.message()
    }

    fail Failure { trouble: :bad_log, message }
  }

  column = options.by else return Analysis { report: whole }
  segment = options.only
    else return Analysis { breakdown: breakdown.build(activity, whole, column), report: whole }
  alone = whole.only(activity, Scope { column, segment }) else fail Failure {
    trouble: :bad_log,
    message: "the segment {segment} has no sign-ups in the weeks to show",
  }

  Analysis { report: alone }
}

fn write(out: Path?, text: Str) {
  io.save_or_print(out, add => add(text)) catch e {
    fail Failure { trouble: :lost_output, message: "{e}" }
  }
}

fn publish(options: Options, render: fn(Report, Breakdown?, Age?) -> Text) {
  analysis = analyze(options)
  write(options.out?.path(), render(analysis.report, analysis.breakdown, options.rank))
}

fn print_sample(options: SampleOptions) {
  plan = sample.story(options.weeks, options.users)
  io.with_stdout(add => plan.write_csv(options.seed, add)) catch e {
    fail Failure { trouble: :lost_output, message: "{e}" }
  }
}

fn run(command: Command) {
  match command {
    :svg(options) => publish(options, picture.render)
    :table(options) => publish(options, text_table.render)
    :sample(options) => print_sample(options)
  }
}

fn main() -> u8 {
  command = cli.read<Command>("cohorts") catch e { return cli.report(e) }
  run(command) catch failure {
    return io.report(failure.trouble.exit_code, "cohorts: {system.unquoted_line(failure.message)}")
  }

  0
}
