// Wherever a header puts its columns, a line is read as it was meant, or not at all.
import ../rules/history { Probe }
import ../rules/span { Span }
import ../testing/reading { checks_in, services_called }
import ../testing/typing { Column, Divider, headed_line, read_column, shuffled }
import ./checks
import ./windows

// Each of these could pass for a cell of some other column.
table Part | wording: Str {
  nothing  | ""
  word     | "got err"
  pass     | "up"
  code     | "200"
  service  | "web"
  time     | "1970-01-01 00:09"
}

fn note_of(first: Part, rest: [Part], divider: Divider) -> Text {
  first.wording + rest.map(part => "{divider.mark}{part.wording}").join("")
}

test "a separator in a message never changes what a check is read as" (
  first: Part,
  rest: List<Part>,
  picks: List<u8>,
  divider: Divider,
) {
  // The last three are ignored because another column is preferred.
  heading = each("message", "", "date", "probe", "monitor")
  columns = shuffled(
    [
      read_column("time", "1970-01-01 00:01"),
      read_column("location", "Oslo"),
      read_column("status_code", "200"),
      read_column("state", "down"),
      read_column("service", "api"),
      Column { heading, cell: note_of(first, rest, divider), is_read: false },
    ],
    picks,
  )
  found = checks.read(headed_line(columns, divider))
  if rest.is_empty() or not columns[5].is_read {
    expect checks_in(found) == [("api", "Oslo", Probe { at: 60, has_failed: true })]
  } else {
    expect found.services.is_empty() and found.problems.map(it => it.line) == [2]
  }
}

test "a separator in a note never changes what a window excuses" (
  first: Part,
  rest: List<Part>,
  picks: List<u8>,
  divider: Divider,
  has_services: Bool,
) {
  columns = [read_column("start", "1970-01-01 00:01")] + shuffled(
    [
      read_column("end", "1970-01-01 00:02"),
      Column { heading: "service", cell: "api", is_read: has_services },
      Column { heading: "note", cell: note_of(first, rest, divider), is_read: false },
    ],
    picks,
  )
  services = if has_services { services_called(["api", "web"]) } else { none }
  found = windows.read(headed_line(columns, divider), services: services)
  read_come_first = columns == columns.sorted_by(it => not it.is_read)
  if rest.is_empty() or read_come_first {
    expect found.windows.map(it => (it.span, it.service == "api"))
      == [(Span { from: 60, to: 120 }, has_services)]
  } else {
    expect found.windows.is_empty() and found.problems.map(it => it.line) == [2]
  }
}

table Day   | written: Str {
  plain     | "1970-01-02"
  in_utc    | "1970-01-02 UTC"
  basic     | "19700102"
  week_date | "1970-W01-5 UTC"
}

// What people put between the hour and the minutes, before them and after them.
table Notation | before: Str | between: Str | after: Str {
  colon        | ""          | ":"          | ""
  point        | ""          | "."          | ""
  military     | ""          | ""           | "Z"
  french       | ""          | " h "        | ""
  afternoon    | ""          | "."          | "pm"
  copied       | "\u{a0}"    | "."          | ""
  marked       | "\u{200e}"  | ":"          | ""
}

type Hour = Int where 0 <= it < 24
type Minute = Int where 0 <= it < 60

fn Notation.write(self, hour: Hour, minute: Minute) -> Text {
  "{@before}{hour}{@between}{minute.zero_pad(2)}{@after}"
}

test "a check is never moved to midnight, however its time of day is written, and wherever" (
  day: Day,
  clock: (Notation, Hour, Minute),
  picks: List<u8>,
  divider: Divider,
) {
  apart = clock.0.write(clock.1, clock.2)
  for (time, other, is_read) in [
    (day.written, apart[..], false),
    (day.written, "slow at 14.10", true),
    ("1970-01-02 00:00", apart[..], true),
  ] {
    // The cells that are read may begin with a digit.
    columns = shuffled(
      [
        read_column("date", time),
        read_column("location", "1st floor"),
        read_column("status_code", "200"),
        read_column("state", "1"),
        read_column("service", "3d"),
        Column { heading: "Time (UTC)", cell: other, is_read: false },
      ],
      picks,
    )
    for text in [
      headed_line(columns, divider),
      [time, "1st floor", "200", other].join(divider.mark),
      [time, "1st floor", "200", "up", other].join(divider.mark),
      "date,site,state\n{time},1st floor,200,{other}",
    ] {
      expect checks_in(checks.read(text)).map(it => it.2.at) == List.filled(Int(is_read), 86_400)
    }
  }
}

test "a window is never moved to midnight, however its time of day is written, and wherever" (
  day: Day,
  clock: (Notation, Hour, Minute),
  picks: List<u8>,
  divider: Divider,
) {
  apart = clock.0.write(clock.1, clock.2)
  for (start, end, note, is_read) in [
    (day.written, "1970-01-03 00:00", apart[..], false),
    ("1970-01-01 00:00", day.written, apart[..], false),
    (day.written, "1970-01-03", "Rack 12", true),
    ("1970-01-01 00:00", "1970-01-02 00:00", apart[..], true),
  ] {
    columns = [read_column("start", start)] + shuffled(
      [
        read_column("end", end),
        Column { heading: "what", cell: "Move", is_read: false },
        Column { heading: "hour", cell: note, is_read: false },
      ],
      picks,
    )
    for text in [headed_line(columns, divider), [start, end, note].join(divider.mark)] {
      expect windows.read(text).windows.size == Int(is_read)
    }
  }
}

test "a service's name may begin with a digit beside a date alone, unless it's only a note" {
  text = "start,end,service\n1970-01-01,1970-01-02,3d"
  services = services_called(["3d"])
  expect windows.read(text, services: services).problems.is_empty()
  expect windows.read(text).windows.is_empty()
}

type Heading = result | success | status | status_code | state

// `alone` is whether it's a failure as a check's only result, or none if it's unreadable there.
table Outcome | written: Str | alone: Bool? | is_failure_word: Bool {
  up          | "up"         | false        | false
  answered    | "200"        | false        | false
  refused     | "503"        | true         | false
  zero        | "0"          | true         | false
  no_code     | "000"        | true         | false
  down        | "DOWN"       | true         | true
  timeout     | "timeout"    | true         | true
  negative    | "false"      | true         | true
  empty       | ""           | none         | false
  other_zeros | "00"         | none         | false
  reset       | "ECONNRESET" | none         | false
}

fn failures_in(text: Str) -> Bool? {
  checks_in(checks.read(text)).first().map(it => it.2.has_failed)
}

test "a word for failure stands in any result column, and otherwise the preferred one decides" (
  results: List<(Heading, Outcome)>,
  divider: Divider,
) {
  preferred = results.min_by(it => Int(it.0)) else return
  columns = [read_column("time", "1970-01-01 00:01"), read_column("site", "Oslo")]
    + results.map(((heading, outcome)) => read_column(heading.name, outcome.written))
  expected = if results.any(it => it.1.is_failure_word) { some(true) } else { preferred.1.alone }
  text = headed_line(columns, divider)
  expect failures_in(text) == expected

  // Some exports leave off a line's last cells if they're empty.
  expect failures_in(text.trim_end_chars(ascii_set(",;| \t"))) == expected
}

test "without a header, the fourth cell's failure stands beside a result or an empty cell" {
  (third, fourth) = (each(Outcome.all), each(Outcome.all))
  stands = fourth is :down | :timeout and (third.alone is not none or third == :empty)
  expect failures_in("1970-01-01 00:01,Oslo,{third.written},{fourth.written}")
    == if stands { some(true) } else { third.alone }
}
