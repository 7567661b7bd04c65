// Lines that could be misread in a way that hides an outage, from the field to the figures.
import test_tabs { BrowserTab, css, open_tab }
import ./testing/examples { crossed_services, three_checks }
import ./testing/measuring { figures, listed, problems, shown }
import ./testing/steps { fill_in, reload_with_saved }

with test_tabs

// Up, down, maintenance and unknown, and then the availability.
const the_outage = "11m | 10m | 0s | 0s | 52.380% | Misses 99.9%"

fn expect_the_outage(tab: BrowserTab, checks: Str) {
  fill_in(tab, checks)
  expect (checks, problems(tab)) == (checks, "")
  tab.click("Load")
  expect (checks, figures(tab)) == (checks, "{the_outage}")
}

const too_many_cells = "There are more cells than the header has. Put quotes around a message or a note that has a separator in it."

test "a comma in a message can't shift a check's result" {
  set_time_limit(3m)
  tab = open_tab("/")
  header = "time,location,status_code,message,state"
  for checks in [
    three_checks(header, "200,fine,up", "200,wanted ok, got err,down"),
    three_checks(header, "200,fine,up", `200,"wanted \"ok\", got \"err\"",down`),
    three_checks("time,location,latency_ms,result", "120,up", "30,250,timeout"),
  ] {
    fill_in(tab, checks)
    expect problems(tab) == "Line 3: {too_many_cells}"
  }

  expect_the_outage(tab, three_checks(header, "200,fine,up", `200,"wanted ok, got err",down`))
  expect_the_outage(
    tab,
    three_checks("time,location,result,message", "up,fine", "down,wanted ok, got err"),
  )
}

test "a comma in a note can't make one service's window excuse another" {
  set_time_limit(2m)
  tab = open_tab("/")
  span = "2026-03-09 14:00,2026-03-09 14:05"
  shifted = "start,end,note,ticket,service\n{span},Disks, cables,,api"
  fill_in(tab, crossed_services, windows: shifted)
  expect problems(tab) == "Line 2: {too_many_cells}"

  note_last = "start,end,service,note\n{span},api,Disks, cables"
  fill_in(tab, crossed_services, windows: note_last)
  expect problems(tab) == ""
  tab.click("Load")
  expect listed(tab, 1) == "0.000% | Misses 99.9% | 5m | 5m over"
}

const time_apart = "Put the date and the time of day in one cell, like 2026-03-09 14:05."

test "a night's window doesn't excuse the morning because its times of day have their own cells" {
  set_time_limit(3m)
  tab = open_tab("/")
  checks = "2026-03-09 10:00,Oslo,down\n2026-03-09 10:10,Oslo,up\n2026-03-10 10:00,Oslo,up"
  for window in [
    "2026-03-09,2026-03-10,22.00,02.00",
    "2026-03-09,2026-03-10,10pm,2am",
    "2026-03-09,2026-03-10,2200,0200",
    "2026-03-09 UTC,2026-03-10 UTC,22:00,02:00",
  ] {
    fill_in(tab, checks, windows: window)
    expect problems(tab) == "Line 1: {time_apart}"
    tab.click("Skip 1 line and load")
    expect figures(tab) == "11m | 10m | 0s | 23h 40m | 52.380% | Misses 99.9%"
  }

  fill_in(tab, checks, windows: "2026-03-09,2026-03-10,Move")
  expect problems(tab) == ""
  tab.click("Load")
  expect figures(tab) == "1m | 0s | 14h | 10h | 100% | Meets 99.9%"
}

fn expect_services_apart(tab: BrowserTab) {
  expect shown(tab, ".services label") == "api | web"
  expect figures(tab) == "0s | 10m | 0s | 0s | 0.000% | Misses 99.9%"
}

test "a character that can't be seen neither merges services nor turns a failure into a pass" {
  set_time_limit(3m)
  tab = open_tab("/")
  for heading in ["service\u{a0}", "\u{200b}service"] {
    fill_in(tab, crossed_services.replace("service", heading))
    expect problems(tab) == ""
    tab.click("Load")
    expect_services_apart(tab)
  }

  expect_the_outage(tab, three_checks("", "200,up", "200,down\u{a0}"))
}

// The numbers of the lines that the page says can't be skipped, while it won't load.
fn headers_in_the_way(tab: BrowserTab) -> List<Text> {
  expect tab.is_disabled(css(".paste .primary")) and shown(tab, ".paste .primary") == "Load"
  expect tab.has_text(css(".paste"), "A header comes first")
  tab.texts(css(".problems li"))
    .filter(it => it.contains("looks like a header"))
    .map(it => "{it.cut(':').0}")
}

test "a header that names services can't be skipped, in either field" {
  set_time_limit(3m)
  tab = open_tab("/")
  fill_in(tab, crossed_services.replace("time", "Time (UTC)"))
  expect headers_in_the_way(tab) == ["Line 1"]
  expect tab.has_text(css(".problems"), "“timestamp”, “datetime”, “checked_at”, “time” or “date”")

  fill_in(tab, "March checks\n{crossed_services}")
  expect headers_in_the_way(tab) == ["Line 2"]

  fill_in(tab, "?\n".repeat(9) + crossed_services + "\n?")
  expect headers_in_the_way(tab) == ["Line 10"] and tab.is_visible("And 6 more.")

  windows = "start_time,end_time,service\n2026-03-09 14:00,2026-03-09 14:05,api"
  fill_in(tab, crossed_services, windows: windows)
  expect headers_in_the_way(tab) == ["Line 1"]
  expect tab.has_text(css(".problems"), "“start”, “from” or “begin”")

  fill_in(tab, crossed_services, windows: windows.replace("_time", ""))
  expect problems(tab) == ""
  tab.click("Load")
  expect listed(tab, 2) == "100% | Meets 99.9% | 0s | 0s left"
}

test "a repeated header can be skipped, and so can one that names no services" {
  set_time_limit(2m)
  tab = open_tab("/")
  fill_in(tab, "{crossed_services}\n{crossed_services}")
  tab.click("Skip 1 line and load")
  expect shown(tab, "#source") == "Your results: 8 checks from 1 location, for 2 services"
  expect_services_apart(tab)

  fill_in(tab, three_checks("Time (UTC),Location,Result", "up", "down"))
  tab.click("Skip 1 line and load")
  expect figures(tab) == the_outage
}

test "saved results that can no longer be loaded keep their text, and the page says so" {
  set_time_limit(3m)
  checks = "March checks\n{crossed_services}"
  tab = open_tab("/")
  saved = reload_with_saved(tab, checks)
  expect tab.has_text(css("#source"), "A sample year")
  expect tab.has_text(css(".toast"), "Their text has been kept")
  expect tab.stored_file("results")?.text() == saved

  tab.click("Open your results")
  expect tab.value("Checks") == checks and headers_in_the_way(tab) == ["Line 2"]
  fill_in(tab, crossed_services)
  expect problems(tab) == ""
  tab.click("Load")
  tab.reload()
  expect_services_apart(tab)
}

test "saved results own up to a line that has become unreadable" {
  set_time_limit(2m)
  tab = open_tab("/")
  _ = reload_with_saved(tab, three_checks("time,location,ms,result", "120,up", "30,250,timeout"))
  expect shown(tab, "#skipped") == "1 line of checks couldn't be read and was left out."
}

test "a failure with no HTTP code is still an outage" {
  set_time_limit(4m)
  tab = open_tab("/")
  header = "time,location,status_code,state"
  for failing in [",down", "000,down", "ECONNRESET,down"] {
    expect_the_outage(tab, three_checks(header, "200,up", failing))
  }

  for (passing, failing) in [("200", "000"), ("200,up", "000,timeout"), ("200,up", ",down")] {
    expect_the_outage(tab, three_checks("", passing, failing))
  }

  fill_in(tab, three_checks(header, "200,up", ",up"))
  expect problems(tab) == "Line 3: “” isn't a result like up, down or 503."
  fill_in(tab, "2026-03-09 14:10,api,Oslo,down")
  expect problems(tab) == "Line 1: “Oslo” isn't a result like up, down or 503."
}
