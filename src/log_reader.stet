// Reads a CSV log, a line at a time. Its header names the columns user, event and time.
import csv
import system
import ./activity { Activity, Event, Kind }
import ./weeks { Day }

pub data BadLine { line: Int, problem: Text }

pub type LogReader { rows: csv.LineReader, activity: Activity }

pub fn LogReader.new(cutoff: Day) -> LogReader {
  var rows = csv.named_line_reader(',')
  rows.max_row_bytes = system.no_limit
  LogReader { rows, activity: Activity(cutoff) }
}

fn bad_row(rows: csv.LineReader, problem: Str) -> BadLine { BadLine { line: rows.line, problem } }

fn cell(rows: csv.LineReader, column: Str) -> Str {
  text = rows.get(column) else fail bad_row(rows, "the header has no column named {column}")
  text.trim()
}

fn read_event(rows: csv.LineReader) -> Event {
  user = cell(rows, "user")
  event = cell(rows, "event")
  time = cell(rows, "time")
  if user.is_empty() { fail bad_row(rows, "the user is blank") }
  kind = Kind.from_name(event) else fail bad_row(rows, "the event must be signup or visit")
  day = weeks.parse_day(time)
    else fail bad_row(rows, "the time must be like 2026-03-02 or 2026-03-02T09:30:00Z")

  Event { user, kind, day }
}

fn LogReader.accept(edit self, parsed: csv.LineResult) {
  match parsed {
    :row => @activity.record(read_event(@rows))
    :need_input => {}
    :invalid(reason) => fail BadLine { line: @rows.error_line(), problem: "{reason.message()}" }
  }
}

pub fn LogReader.add_line(edit self, line: [u8]) {
  parsed = @rows.add_line(line)
  @accept(parsed)
}

pub fn LogReader.finish(take self) -> Activity {
  parsed = @rows.end()
  @accept(parsed)
  @activity
}
