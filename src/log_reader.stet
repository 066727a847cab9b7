// Reads a CSV log, a line at a time. Its header names the columns user, event and time.
import csv
import system
import ./activity { Activity, Event, Kind }
import ./weeks { Day }

pub data BadLine { line: Int, problem: Text }

pub type LogReader {
  rows: csv.LineReader,
  split_by: Text?,  // The column that gives each event's label.
  pub readonly activity: Activity,
}

pub fn LogReader.new(cutoff: Day, take split_by: Text? = none) -> LogReader {
  claim result.activity.cutoff == cutoff and result.activity.events.is_empty()

  leniency = csv.Leniency { trim_around_quotes: true }
  rows = csv.named_line_reader_with(csv.Options { leniency, max_row_bytes: system.no_limit })
  LogReader { rows, split_by, activity: Activity(cutoff) }
}

// The current row's cell in a column, whose name may have spaces around it in the header.
fn cell_under(rows: csv.LineReader, column: Str) -> Str? {
  claim if rows.get(column) is some(text) { result == text }
  claim if result is some(text) {
    any name in rows.names {
      (name == column or name.trim() == column) and rows.get(name) == text
    }
  }

  rows.get(column) else rows.get(try rows.names.first_where(name => name.trim() == column))
}

// The current row has a user, a kind of event, a time and any column that the log is split by.
spec fn is_readable(rows: csv.LineReader, split_by: Str?) -> Bool {
  cell_under(rows, "user") is some(user)
    and not user.trim().is_empty()
    and cell_under(rows, "event") is some(kind)
    and (kind.trim() == "signup" or kind.trim() == "visit")
    and cell_under(rows, "time") is some(time)
    and weeks.day_written(time.trim()) is not none
    and if split_by is some(column) { cell_under(rows, column) is not none }
}

// The current row is this event.
spec fn spells(rows: csv.LineReader, split_by: Str?, event: Event) -> Bool {
  cell_under(rows, "user") is some(user)
    and user.trim() == event.user
    and cell_under(rows, "event") is some(kind)
    and kind.trim() == (if event.kind is :signup { "signup" } else { "visit" })
    and cell_under(rows, "time") is some(time)
    and weeks.day_written(time.trim()) == event.day
    and match split_by {
      some(column) => cell_under(rows, column) is some(label) and event.label == label.trim()
      none => event.label is none
    }
}

fn bad_row(rows: csv.LineReader, problem: Str) -> BadLine { BadLine { line: rows.line, problem } }

// Inlined, the fixed columns' names are compared as constants, which saves 3% of a run.
inline fn cell(rows: csv.LineReader, column: Str) -> Str {
  text = cell_under(rows, column) else fail bad_row(rows, "the header has no column named {column}")
  text.trim()
}

fn read_event(rows: csv.LineReader, split_by: Str?) -> Event {
  claim succeeds == is_readable(rows, split_by)
  claim if succeeds { spells(rows, split_by, result) }
  claim if fails BadLine(bad) { bad.line == rows.line }

  user = cell(rows, "user")
  event = cell(rows, "event")
  time = cell(rows, "time")
  label: Str? = if split_by is some(column) { cell(rows, column) } else { none }
  if user.is_empty() { fail bad_row(rows, "the user is blank") }
  kind = Kind.from_name(event) else fail bad_row(rows, "the event must be signup or visit")
  day = weeks.parse_day(time)
    else fail bad_row(rows, "the time must be like 2026-03-02 or 2026-03-02T09:30:00Z")

  Event { user, kind, day, label }
}

fn LogReader.accept(edit self, parsed: csv.LineResult) {
  match parsed {
    :row => @activity.record(read_event(@rows, @split_by))
    :need_input => {}
    :invalid(reason) => fail BadLine { line: @rows.error_line(), problem: "{reason.message()}" }
  }
}

pub fn LogReader.add_line(edit self, line: [u8]) {
  spec before = (old @activity).events
  claim @activity.cutoff == old @activity.cutoff and @split_by == old @split_by

  // A row is recorded as the one event that it spells, or else refused. csv only asks for more
  // input after the header, a blank line or an open quote.
  claim csv.LineReader.add_line.calls.size == 1
  claim any csv.LineReader.add_line(_, given) returned parsed {
    given == line and match parsed {
      :row => succeeds == is_readable(@rows, @split_by)
        and if succeeds {
          @activity.events.last() is some(event)
            and spells(@rows, @split_by, event)
            and @activity.events == before + [event]
        }
      :need_input => succeeds and @activity.events == before
      :invalid(_) => fails
    }
  }

  parsed = @rows.add_line(line)
  @accept(parsed)
}

pub fn LogReader.finish(take self) -> Activity {
  claim if not (old @rows).is_mid_row() { succeeds and identical(result, old @activity) }

  // A last row that csv finds unfinished is refused.
  claim if succeeds { csv.LineReader.end returned :need_input | :row }

  parsed = @rows.end()
  @accept(parsed)
  @activity
}
