import test_tabs { open_tab }
import ../testing/examples { expect_the_outage, three_checks }
import ../testing/measuring { every_second, problems, totals }
import ../testing/reading { checks_in, locations_in, outline }
import ../testing/steps { fill_in, load, open_with }
import ../testing/typing { Divider, Style, headed_line, read_column }
import ./checks

test "each result that README.md lists is a pass or a failure, and those beside them aren't" {
  for word in "up ok pass passed success true 1 200 399 OK".words() {
    expect outline("1970-01-01,Oslo,{word}") == "Oslo 0+"
  }

  for word in "down fail failed failure error timeout false 0 400 599 Timeout".words() {
    expect outline("1970-01-01,Oslo,{word}") == "Oslo 0x"
  }

  for word in ["", "2", "199", "600", "-200", "200ms", "unknown", "not ok"] {
    found = checks.read("1970-01-01,Oslo,{word}")
    expect locations_in(found).is_empty() and found.problems.size == 1
  }
}

test "a check that the monitor calls down isn't a pass because its page answered" {
  expect outline("time,location,status_code,state\n1970-01-01,Oslo,200,down") == "Oslo 0x"
}

// A number that looks bad may be what the monitor expected, or the code of a check without HTTP.
test "whichever two result columns there are, a failure in words stands" {
  headings = ["result", "success", "status", "status_code", "state"]
  preferred = each(0..4)
  other = each(preferred + 1..5)
  for (results, mark) in [
    ("200,down", "x"),
    ("success,FAILED", "x"),
    ("1,false", "x"),
    ("down,200", "x"),
    ("503,OK", "x"),
    ("up,404", "+"),
    ("true,0", "+"),
    ("up,TX", "+"),
    ("up", "+"),
  ] {
    header = "time,location,{headings[preferred]},{headings[other]}"
    expect outline("{header}\n1970-01-01,Oslo,{results}") == "Oslo 0{mark}"
  }
}

test "a failure stands even if two result columns have the same heading" {
  expect outline("time,location,status,Status\n1970-01-01,Oslo,200,down") == "Oslo 0x"
}

type Heading = result | success | status | status_code | state

// `alone` is whether it's a failure as a check's only result, or none if it's unreadable there.
table Outcome | written: Str | alone: Bool? | is_failure_word: Bool {
  up          | "up"         | false        | false
  answered    | "200"        | false        | false
  refused     | "503"        | true         | false
  zero        | "0"          | true         | false
  no_code     | "000"        | true         | false
  down        | "DOWN"       | true         | true
  timeout     | "timeout"    | true         | true
  negative    | "false"      | true         | true
  empty       | ""           | none         | false
  other_zeros | "00"         | none         | false
  reset       | "ECONNRESET" | none         | false
}

fn failures_in(text: Str) -> Bool? {
  checks_in(checks.read(text)).first().map(it => it.2.has_failed)
}

test "a word for failure stands in any result column, and otherwise the preferred one decides" (
  results: List<(Heading, Outcome)>,
  divider: Divider,
) {
  preferred = results.min_by(it => Int(it.0)) else return
  columns = [read_column("time", "1970-01-01 00:01"), read_column("site", "Oslo")]
    + results.map(((heading, outcome)) => read_column(heading.name, outcome.written))
  expected = if results.any(it => it.1.is_failure_word) { some(true) } else { preferred.1.alone }
  text = headed_line(columns, divider)
  expect failures_in(text) == expected

  // Some exports leave off a line's last cells if they're empty.
  expect failures_in(text.trim_end_chars(ascii_set(",;| \t"))) == expected
}

test "without a header, only a word for failure other than false overrules a pass" (style: Style) {
  failures = ["down", "fail", "failed", "failure", "error", "timeout", "DOWN", "TimeOut"]
  others = ["false", "FALSE", "0", "503", "up", "", "no error", "timeout: 30s", "errors"]
  for (third, is_pass) in [("200", true), ("up", true), ("503", false)] {
    for fourth in failures[..] + others[..] {
      mark = if is_pass and others.has(fourth) { "+" } else { "x" }
      cells: List<Text> = ["1970-01-01 00:00", "Oslo", third, fourth]
      expect outline(style.write([cells + ["down"]])) == "Oslo 0{mark}"
      expect outline(style.write([cells])) == "Oslo 0{mark}"
    }
  }
}

test "a fourth cell isn't a result if a header says otherwise, or if it goes on in the next line" {
  expect outline("time,location,result,previous\n1970-01-01,Oslo,up,down") == "Oslo 0+"
  expect outline(`1970-01-01,Oslo,up,"timeout`) == "Oslo 0+"
  expect outline(`1970-01-01,Oslo,200,"down","timeout`) == "Oslo 0x"
}

test "without a header, the fourth cell's failure stands beside a result or an empty cell" {
  (third, fourth) = (each(Outcome.all), each(Outcome.all))
  stands = fourth is :down | :timeout and (third.alone is not none or third == :empty)
  expect failures_in("1970-01-01 00:01,Oslo,{third.written},{fourth.written}")
    == if stands { some(true) } else { third.alone }
}

test "without a header, 200 and then down is an outage" with test_tabs {
  set_time_limit(2m)
  checks = """
    2026-03-09 14:00,Oslo,200,up
    2026-03-09 14:05,Oslo,200,down
    2026-03-09 14:10,Oslo,200,up
    """
  tab = open_with(checks)
  expect totals(tab) == "6m | 5m | 0s | 0s" and every_second(tab) == "11m"

  for ignored in ["false", "0", "503"] {
    load(tab, checks.replace("200,down", "200,{ignored}"))
    expect totals(tab) == "11m | 0s | 0s | 0s" and every_second(tab) == "11m"
  }
}

test "a failure with no HTTP code is still an outage" with test_tabs {
  set_time_limit(4m)
  tab = open_tab("/")
  header = "time,location,status_code,state"
  for failing in [",down", "000,down", "ECONNRESET,down"] {
    expect_the_outage(tab, three_checks(header, "200,up", failing))
  }

  for (passing, failing) in [("200", "000"), ("200,up", "000,timeout"), ("200,up", ",down")] {
    expect_the_outage(tab, three_checks("", passing, failing))
  }

  fill_in(tab, three_checks(header, "200,up", ",up"))
  expect problems(tab) == "Line 3: “” isn't a result like up, down or 503."
  fill_in(tab, "2026-03-09 14:10,api,Oslo,down")
  expect problems(tab) == "Line 1: “Oslo” isn't a result like up, down or 503."
}
