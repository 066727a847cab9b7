import ./activity { Origin, User }

const header = "user,event,time\n"

fn read_log(log: [u8], split_by: Text? = none) -> Activity {
  var reader = LogReader(100, split_by)
  for line in log.split('\n') { reader.add_line(line) }
  reader.finish()
}

fn complaint(log: Str) -> Text {
  _ = read_log(log) catch e { return "{e.line}: {e.problem}" }
  "accepted"
}

test "columns are found by name, and others are ignored" {
  activity = read_log("""
    time,page,event,user
    1970-01-12T08:00:00Z,/home,visit,"Lee, Ann"

    1970-01-05,, signup ,"Lee, Ann"
    """)
  expect activity.users.keys() == ["Lee, Ann"]
  expect activity.users["Lee, Ann"] == User { signup: 1, visits: Set.of([2]) }
}

test "a log may have a space after each comma, even in its header" {
  activity = read_log("""
    time, event, user
    1970-01-05, signup, "Lee, Ann"
    """)
  expect activity.users.keys() == ["Lee, Ann"]
}

test "a sign-up's label is its trimmed cell in the column that the log is split by" {
  log = "user,event,time, plan\na,signup,1970-01-05, Pro \nb,visit,1970-01-05,free"
  expect read_log(log, "plan").origins == Map.of_pairs([("a", Origin { day: 4, label: "Pro" })])
  expect read_log(log).origins.is_empty()
  expect read_log(log, "Plan") fails BadLine {
    line: 2,
    problem: "the header has no column named Plan",
  }
}

test "a line that can't be read is named" {
  expect complaint("user,event\na,visit") == "2: the header has no column named time"
  expect complaint("{header} ,visit,1970-01-05") == "2: the user is blank"
  expect complaint("{header}\na,click,1970-01-05") == "3: the event must be signup or visit"
  expect complaint("{header}a,visit,1970-02-30")
    == "2: the time must be like 2026-03-02 or 2026-03-02T09:30:00Z"
  expect complaint("{header}\"a,visit,1970-01-05\n\n") == "2: a quote isn't closed"
  expect complaint("{header}a,visit").starts_with("2: ")
}

type Piece = Int where 0 <= it <= 5

test "whatever a quoted cell holds, each row is one event" (notes: [List<Piece>], gap: Bool) {
  pieces = [",", "\"\"", "\n", "\r\n", " ", "\nb,signup,1970-01-05,\n"]
  var log = "user,event,time,note\n"
  for number, note in notes {
    text = note.map(piece => pieces[piece]).join("")
    log.add("u{number},signup,1970-01-05,\"{text}\"\n{if gap { "\n" } else { "" }}")
  }

  var reader = LogReader(100)
  for line in log.lines() { reader.add_line(line) }
  expect reader.finish().users.keys() == List.filled_by(notes.size, number => "u{number}")
}

test "a line that only looks blank, or has a cell too many, isn't skipped" {
  line = each(" ", ",,", "\"\"", "#a,visit", "a,visit,1970-01-05,")
  expect complaint("{header}{line}\na,visit,1970-01-05").starts_with("2: ")
}

test "a damaged log is read or refused, without a panic" (position: u16, new_byte: u8?) {
  var log = copy "{header}\"a\",signup,1970-01-05\na,visit,1970-01-12T08:00:00+01:00\n".bytes
  at = Int(position) % log.size
  if new_byte is some(byte) { log[at] = byte } else { log.truncate(at) }
  _ = read_log(log) catch e {
    expect 1 <= e.line <= 4
    return
  }
}
