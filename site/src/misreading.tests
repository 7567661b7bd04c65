// Lines that could be misread in a way that hides an outage, from the field to the figures.
import test_tabs { BrowserTab, css, open_tab }
import ./views/measuring { listed, shown, totals }
import ./views/opening { crossed_services }

with test_tabs

// Up, down, maintenance and unknown, and then the availability.
const the_outage = "11m | 10m | 0s | 0s | 52.380% | Misses 99.9%"

fn figures(tab: BrowserTab) -> Text { "{totals(tab)} | {shown(tab, "#availability dd > *")}" }

fn three_checks(header: Str, passing: Str, failing: Str) -> Text {
  lines: List<Text> = [
    header,
    "2026-03-09 14:00,Oslo,{passing}",
    "2026-03-09 14:10,Oslo,{failing}",
    "2026-03-09 14:20,Oslo,{passing}",
  ]
  lines.filter(line => not line.is_empty()).join("\n")
}

// Fills in both fields, and returns what the page says of their lines.
fn enter(tab: BrowserTab, checks: Str, windows: Str = "") -> Text {
  if tab.count(css(".paste")) == 0 { tab.click(css(".masthead .primary")) }
  tab.type("Checks", checks)
  tab.type("Maintenance windows", windows)
  shown(tab, ".problems li")
}

fn expect_the_outage(tab: BrowserTab, checks: Str) {
  expect (checks, enter(tab, checks)) == (checks, "")
  tab.click("Load")
  expect (checks, figures(tab)) == (checks, "{the_outage}")
}

const too_many_cells = "There are more cells than the header has. Put quotes around a message or a note that has a separator in it."

test "a comma in a message can't shift a check's result" {
  set_time_limit(3m)
  tab = open_tab("/")
  header = "time,location,status_code,message,state"
  for checks in [
    three_checks(header, "200,fine,up", "200,wanted ok, got err,down"),
    three_checks(header, "200,fine,up", `200,"wanted \"ok\", got \"err\"",down`),
    three_checks("time,location,latency_ms,result", "120,up", "30,250,timeout"),
  ] {
    expect enter(tab, checks) == "Line 3: {too_many_cells}"
  }

  expect_the_outage(tab, three_checks(header, "200,fine,up", `200,"wanted ok, got err",down`))
  expect_the_outage(
    tab,
    three_checks("time,location,result,message", "up,fine", "down,wanted ok, got err"),
  )
}

test "a comma in a note can't make one service's window excuse another" {
  set_time_limit(2m)
  tab = open_tab("/")
  span = "2026-03-09 14:00,2026-03-09 14:05"
  shifted = "start,end,note,ticket,service\n{span},Disks, cables,,api"
  expect enter(tab, crossed_services, windows: shifted) == "Line 2: {too_many_cells}"

  note_last = "start,end,service,note\n{span},api,Disks, cables"
  expect enter(tab, crossed_services, windows: note_last) == ""
  tab.click("Load")
  expect listed(tab, 1) == "0.000% | Misses 99.9% | 5m | 5m over"
}

const time_apart = "Put the date and the time of day in one cell, like 2026-03-09 14:05."

test "a night's window doesn't excuse the morning because its times of day have their own cells" {
  set_time_limit(3m)
  tab = open_tab("/")
  checks = "2026-03-09 10:00,Oslo,down\n2026-03-09 10:10,Oslo,up\n2026-03-10 10:00,Oslo,up"
  for window in [
    "2026-03-09,2026-03-10,22.00,02.00",
    "2026-03-09,2026-03-10,10pm,2am",
    "2026-03-09,2026-03-10,2200,0200",
    "2026-03-09 UTC,2026-03-10 UTC,22:00,02:00",
  ] {
    expect enter(tab, checks, windows: window) == "Line 1: {time_apart}"
    tab.click("Skip 1 line and load")
    expect figures(tab) == "11m | 10m | 0s | 23h 40m | 52.380% | Misses 99.9%"
  }

  expect enter(tab, checks, windows: "2026-03-09,2026-03-10,Move") == ""
  tab.click("Load")
  expect figures(tab) == "1m | 0s | 14h | 10h | 100% | Meets 99.9%"
}

fn expect_services_apart(tab: BrowserTab) {
  expect shown(tab, ".services label") == "api | web"
  expect figures(tab) == "0s | 10m | 0s | 0s | 0.000% | Misses 99.9%"
}

test "a character that can't be seen neither merges services nor turns a failure into a pass" {
  set_time_limit(3m)
  tab = open_tab("/")
  for heading in ["service\u{a0}", "\u{200b}service"] {
    expect enter(tab, crossed_services.replace("service", heading)) == ""
    tab.click("Load")
    expect_services_apart(tab)
  }

  expect_the_outage(tab, three_checks("", "200,up", "200,down\u{a0}"))
}
