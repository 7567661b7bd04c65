// Wherever a header puts its columns, a line is read as it was meant, or not at all.
import test_tabs { open_tab }
import ../rules/history { Probe }
import ../rules/span { Span }
import ../testing/examples { crossed_services, expect_the_outage, three_checks }
import ../testing/measuring { figures, listed, problems }
import ../testing/reading { checks_in, locations_in, outline, services_called }
import ../testing/steps { fill_in }
import ../testing/typing { Column, Divider, headed_line, read_column, shuffled }
import ../wording
import ./checks
import ./windows

// Each of these could pass for a cell of some other column.
table Part | wording: Str {
  nothing  | ""
  word     | "got err"
  pass     | "up"
  code     | "200"
  service  | "web"
  time     | "1970-01-01 00:09"
}

fn note_of(first: Part, rest: [Part], divider: Divider) -> Text {
  first.wording + rest.map(part => "{divider.mark}{part.wording}").join("")
}

test "a separator in a message never changes what a check is read as" (
  first: Part,
  rest: List<Part>,
  picks: List<u8>,
  divider: Divider,
) {
  // The last three are ignored because another column is preferred.
  heading = each("message", "", "date", "probe", "monitor")
  columns = shuffled(
    [
      read_column("time", "1970-01-01 00:01"),
      read_column("location", "Oslo"),
      read_column("status_code", "200"),
      read_column("state", "down"),
      read_column("service", "api"),
      Column { heading, cell: note_of(first, rest, divider), is_read: false },
    ],
    picks,
  )
  found = checks.read(headed_line(columns, divider))
  if rest.is_empty() or not columns[5].is_read {
    expect checks_in(found) == [("api", "Oslo", Probe { at: 60, has_failed: true })]
  } else {
    expect found.services.is_empty() and found.problems.map(it => it.line) == [2]
  }
}

test "a separator in a note never changes what a window excuses" (
  first: Part,
  rest: List<Part>,
  picks: List<u8>,
  divider: Divider,
  has_services: Bool,
) {
  columns = [read_column("start", "1970-01-01 00:01")] + shuffled(
    [
      read_column("end", "1970-01-01 00:02"),
      Column { heading: "service", cell: "api", is_read: has_services },
      Column { heading: "note", cell: note_of(first, rest, divider), is_read: false },
    ],
    picks,
  )
  services = if has_services { services_called(["api", "web"]) } else { none }
  found = windows.read(headed_line(columns, divider), services: services)
  read_come_first = columns == columns.sorted_by(it => not it.is_read)
  if rest.is_empty() or read_come_first {
    expect found.windows.map(it => (it.span, it.service == "api"))
      == [(Span { from: 60, to: 120 }, has_services)]
  } else {
    expect found.windows.is_empty() and found.problems.map(it => it.line) == [2]
  }
}

const too_many_cells = "There are more cells than the header has. Put quotes around a message or a note that has a separator in it."

test "a comma in a message can't shift a check's result" with test_tabs {
  set_time_limit(3m)
  tab = open_tab("/")
  header = "time,location,status_code,message,state"
  for checks in [
    three_checks(header, "200,fine,up", "200,wanted ok, got err,down"),
    three_checks(header, "200,fine,up", `200,"wanted \"ok\", got \"err\"",down`),
    three_checks("time,location,latency_ms,result", "120,up", "30,250,timeout"),
  ] {
    fill_in(tab, checks)
    expect problems(tab) == "Line 3: {too_many_cells}"
  }

  expect_the_outage(tab, three_checks(header, "200,fine,up", `200,"wanted ok, got err",down`))
  expect_the_outage(
    tab,
    three_checks("time,location,result,message", "up,fine", "down,wanted ok, got err"),
  )
}

test "a comma in a note can't make one service's window excuse another" with test_tabs {
  set_time_limit(2m)
  tab = open_tab("/")
  span = "2026-03-09 14:00,2026-03-09 14:05"
  shifted = "start,end,note,ticket,service\n{span},Disks, cables,,api"
  fill_in(tab, crossed_services, windows: shifted)
  expect problems(tab) == "Line 2: {too_many_cells}"

  note_last = "start,end,service,note\n{span},api,Disks, cables"
  fill_in(tab, crossed_services, windows: note_last)
  expect problems(tab) == ""
  tab.click("Load")
  expect listed(tab, 1) == "0.000% | Misses 99.9% | 5m | 5m over"
}

const time_apart = "Put the date and the time of day in one cell, like 2026-03-09 14:05."

test "a check whose time of day has its own column isn't moved to midnight" {
  found = checks.read("Date,Time (UTC),Location,Status\n2026-03-09,14:05,Oslo,down")
  expect locations_in(found).is_empty()
  expect found.problems.map(it => it.reason) == [time_apart]
}

test "a time of day with no colon isn't dropped, but a date that's really alone is midnight" {
  found = checks.read("Date,Time (UTC),Location,Result\n2026-03-09,14.10,Oslo,down")
  expect found.problems.map(it => it.reason) == [time_apart]
  expect outline("2026-03-09,Oslo,200") == "Oslo 1773014400+"
}

test "a check is read at its own time or refused, however its time of day is set apart" (at: u16) {
  (date, clock) = ("1970-01-01", wording.clock(at))
  for heading in ["Time", "Time (UTC)", "hour", "checked"] {
    for cell in [clock, "{clock}Z", "{clock} UTC", "{clock.strip_prefix("0") else clock}"] {
      found = checks.read("Date,Location,{heading},Status\n{date},Oslo,{cell},up")
      expect found.problems.size == 1 or locations_in(found)[0].probes[0].at == at

      // If the time is whole, a column that repeats part of it does no harm.
      whole = "Timestamp,Location,{heading},Status\n{date} {clock},Oslo,{cell},up"
      expect outline(whole) == "Oslo {at}+"
    }
  }
}

test "a window whose times of day have their own columns doesn't excuse a whole day" {
  found = windows.read("2026-03-09,2026-03-10,22:00,02:00")
  expect found.windows.is_empty() and found.problems.size == 1
}

table Day   | written: Str {
  plain     | "1970-01-02"
  in_utc    | "1970-01-02 UTC"
  basic     | "19700102"
  week_date | "1970-W01-5 UTC"
}

// What people put between the hour and the minutes, before them and after them.
table Notation | before: Str | between: Str | after: Str {
  colon        | ""          | ":"          | ""
  point        | ""          | "."          | ""
  military     | ""          | ""           | "Z"
  french       | ""          | " h "        | ""
  afternoon    | ""          | "."          | "pm"
  copied       | "\u{a0}"    | "."          | ""
  marked       | "\u{200e}"  | ":"          | ""
}

type Hour = Int where 0 <= it < 24
type Minute = Int where 0 <= it < 60

fn Notation.write(self, hour: Hour, minute: Minute) -> Text {
  "{@before}{hour}{@between}{minute.zero_pad(2)}{@after}"
}

test "a check is never moved to midnight, however its time of day is written, and wherever" (
  date: Day,
  clock: (Notation, Hour, Minute),
  picks: List<u8>,
  divider: Divider,
) {
  apart = clock.0.write(clock.1, clock.2)
  for (time, other, is_read) in [
    (date.written, apart[..], false),
    (date.written, "slow at 14.10", true),
    ("1970-01-02 00:00", apart[..], true),
  ] {
    // The cells that are read may begin with a digit.
    columns = shuffled(
      [
        read_column("date", time),
        read_column("location", "1st floor"),
        read_column("status_code", "200"),
        read_column("state", "1"),
        read_column("service", "3d"),
        Column { heading: "Time (UTC)", cell: other, is_read: false },
      ],
      picks,
    )
    for text in [
      headed_line(columns, divider),
      [time, "1st floor", "200", other].join(divider.mark),
      [time, "1st floor", "200", "up", other].join(divider.mark),
      "date,site,state\n{time},1st floor,200,{other}",
    ] {
      expect checks_in(checks.read(text)).map(it => it.2.at) == List.filled(Int(is_read), 86_400)
    }
  }
}

test "a window is never moved to midnight, however its time of day is written, and wherever" (
  date: Day,
  clock: (Notation, Hour, Minute),
  picks: List<u8>,
  divider: Divider,
) {
  apart = clock.0.write(clock.1, clock.2)
  for (start, end, note, is_read) in [
    (date.written, "1970-01-03 00:00", apart[..], false),
    ("1970-01-01 00:00", date.written, apart[..], false),
    (date.written, "1970-01-03", "Rack 12", true),
    ("1970-01-01 00:00", "1970-01-02 00:00", apart[..], true),
  ] {
    columns = [read_column("start", start)] + shuffled(
      [
        read_column("end", end),
        Column { heading: "what", cell: "Move", is_read: false },
        Column { heading: "hour", cell: note, is_read: false },
      ],
      picks,
    )
    for text in [headed_line(columns, divider), [start, end, note].join(divider.mark)] {
      expect windows.read(text).windows.size == Int(is_read)
    }
  }
}

test "a service's name may begin with a digit beside a date alone, unless it's only a note" {
  text = "start,end,service\n1970-01-01,1970-01-02,3d"
  services = services_called(["3d"])
  expect windows.read(text, services: services).problems.is_empty()
  expect windows.read(text).windows.is_empty()
}

test "a night's window doesn't excuse the morning because its times of day have their own cells"
    with test_tabs {
  set_time_limit(3m)
  tab = open_tab("/")
  checks = "2026-03-09 10:00,Oslo,down\n2026-03-09 10:10,Oslo,up\n2026-03-10 10:00,Oslo,up"
  for window in [
    "2026-03-09,2026-03-10,22.00,02.00",
    "2026-03-09,2026-03-10,10pm,2am",
    "2026-03-09,2026-03-10,2200,0200",
    "2026-03-09 UTC,2026-03-10 UTC,22:00,02:00",
  ] {
    fill_in(tab, checks, windows: window)
    expect problems(tab) == "Line 1: {time_apart}"
    tab.click("Skip 1 line and load")
    expect figures(tab) == "11m | 10m | 0s | 23h 40m | 52.380% | Misses 99.9%"
  }

  fill_in(tab, checks, windows: "2026-03-09,2026-03-10,Move")
  expect problems(tab) == ""
  tab.click("Load")
  expect figures(tab) == "1m | 0s | 14h | 10h | 100% | Meets 99.9%"
}
