import test_tabs { BrowserTab, css, open_tab }
import ../testing/examples {
  api_and_web, crossed_services, expect_services_apart, lone_failures, the_outage, three_checks,
}
import ../testing/measuring {
  copied_report, figures, headers_in_the_way, listed, problems, shown, totals,
}
import ../testing/steps { fill_in, forget_results, reload_with_saved, select, select_hour }
import ../testing/typing { Divider }

// What can happen to a header. It's written with commas, and its first column is for a time.
type Slip =
  | no_slip
  | loud
  | unknown_heading
  | other_service_heading
  | titled
  | swapped
  | own_divider(Divider)
  | quote_left_open
  | quotes_run_together
  | below_older_export

// One export of these rows, whose third cell names a service.
fn export(take lines: List<List<Text>>, slip: Slip, divider: Divider) -> Text {
  var header_divider = divider
  match slip {
    :no_slip => {}
    :loud => lines[0] = lines[0].map(heading => "\u{200b}{heading.upper_ascii()}\u{a0}")
    :unknown_heading => lines[0][0].add(" (UTC)")
    :other_service_heading => lines[0][2] = "Monitor"
    :titled => lines.insert(0, ["March"])
    :swapped => for edit cells in lines { cells.swap(2, 3) }
    :own_divider(other) => header_divider = other
    :quote_left_open => lines[0][1] = "\"{lines[0][1]}"
    :quotes_run_together => lines[0][3] = `"a""b" c`
    :below_older_export => lines.insert(0, [lines[0][0], lines[0][1], "note", lines[0][3]])
  }

  var text = ""
  for i, cells in lines {
    used = if i == 0 { header_divider } else { divider }
    text.add(cells.join("{used.mark}{used.padding}") + "\n")
  }

  text
}

// Only api fails, and only api has a window.
const check_rows: List<List<Text>> = [
  ["time", "location", "service", "result"],
  ["1970-01-01 00:01", "Oslo", "api", "down"],
  ["1970-01-01 00:02", "Oslo", "web", "up"],
]

const window_rows: List<List<Text>> = [
  ["start", "end", "service", "note"],
  ["1970-01-01 00:01", "1970-01-01 00:02", "api", "web"],
]

fn joined(rows: List<List<Text>>, slips: [Slip], divider: Divider) -> Text {
  slips.map(slip => export(rows, slip, divider)).join("")
}

test "whatever is skipped, no check is loaded as another service's" (
  slips: List<Slip>,
  divider: Divider,
) {
  found = checks.read(joined(check_rows, slips, divider))
  if not can_load(found, windows.read("")) { return }
  for service in found.services {
    for probe in service.history.locations.flat_map(it => it.probes) {
      expect service.name == if probe.has_failed { "api" } else { "web" }
    }
  }
}

test "whatever is skipped, no window excuses another service" (
  slips: List<Slip>,
  divider: Divider,
) {
  found = checks.read(export(check_rows, :no_slip, divider))
  planned = windows.read(joined(window_rows, slips, divider), services: found.service_names)
  if can_load(found, planned) { expect planned.windows.all(it => it.service == "api") }
}

test "exports with the same header can be joined" (are_loud: List<Bool>, divider: Divider) {
  slips = [Slip.no_slip] + are_loud.map(it => if it { Slip.loud } else { Slip.no_slip })
  found = checks.read(joined(check_rows, slips, divider))
  planned = windows.read(joined(window_rows, slips, divider), services: found.service_names)
  expect can_load(found, planned) and planned.windows.size == slips.size
  expect found.services.map(it => it.history.probe_count()) == [slips.size, slips.size]
}

test "a line that has a time, or only speaks of a service, can still be skipped" {
  line = each(
    "1970-01-01 00:03,monitor,slow",
    "1970-01-01 00:03;monitor;slow",
    "the service is down,again",
    "time,location,services,service_name",
    `yesterday,Oslo,down,"db; service; web"`,
  )
  found = checks.read("1970-01-01,Oslo,up\n1970-01-02,Oslo,up\n{line}")
  planned = windows.read("1970-01-01,1970-01-02\n1970-01-02,1970-01-03\n{line}")
  expect found.problems.size == 1 and planned.problems.size == 1 and can_load(found, planned)
}

test "a header is noticed even if the paste's own separator splits it too" {
  expect not can_load(
    checks.read("1970-01-01,Oslo,up"),
    windows.read("start|\tend|\tservice\n1970-01-01\t1970-01-02\tapi"),
  )
}

test "a header that names services can't be skipped, in either field" with test_tabs {
  set_time_limit(3m)
  tab = open_tab("/")
  fill_in(tab, crossed_services.replace("time", "Time (UTC)"))
  expect headers_in_the_way(tab) == ["Line 1"]
  expect tab.has_text(css(".problems"), "“timestamp”, “datetime”, “checked_at”, “time” or “date”")

  fill_in(tab, "March checks\n{crossed_services}")
  expect headers_in_the_way(tab) == ["Line 2"]

  fill_in(tab, "?\n".repeat(9) + crossed_services + "\n?")
  expect headers_in_the_way(tab) == ["Line 10"] and tab.is_visible("And 6 more.")

  windows = "start_time,end_time,service\n2026-03-09 14:00,2026-03-09 14:05,api"
  fill_in(tab, crossed_services, windows: windows)
  expect headers_in_the_way(tab) == ["Line 1"]
  expect tab.has_text(css(".problems"), "“start”, “from” or “begin”")

  fill_in(tab, crossed_services, windows: windows.replace("_time", ""))
  expect problems(tab) == ""
  tab.click("Load")
  expect listed(tab, 2) == "100% | Meets 99.9% | 0s | 0s left"
}

test "a repeated header can be skipped, and so can one that names no services" with test_tabs {
  set_time_limit(2m)
  tab = open_tab("/")
  fill_in(tab, "{crossed_services}\n{crossed_services}")
  tab.click("Skip 1 line and load")
  expect shown(tab, "#source") == "Your results: 8 checks from 1 location, for 2 services"
  expect_services_apart(tab)

  fill_in(tab, three_checks("Time (UTC),Location,Result", "up", "down"))
  tab.click("Skip 1 line and load")
  expect figures(tab) == the_outage
}

test "a check with no service is counted as skipped, whatever is chosen" with test_tabs {
  set_time_limit(3m)
  notice = "1 line of checks couldn't be read and was left out."
  tab = open_tab("/")
  fill_in(tab, "{api_and_web.replace("service", "monitor")}\n2026-03-09 14:05,,Oslo,down")
  expect problems(tab) == "Line 20: The service is missing."
  tab.click("Skip 1 line and load")
  select_hour(tab)
  expect totals(tab) == "30m | 25m | 0s | 5m"
  expect shown(tab, "#skipped") == notice and copied_report(tab).lines().has(notice)

  tab.click("Only api")
  report = copied_report(tab)
  expect shown(tab, "#skipped") == notice and report.contains("(UTC)\nService: api\n{notice}\n")
  expect report.contains("\nAn outage takes 2 of 2 locations. A check")
    and not report.contains("web")
}

// What the page and the copied report, which have to agree, say of lines that were skipped.
fn said_of_skipped(tab: BrowserTab) -> Text {
  notice = shown(tab, "#skipped")
  expect copied_report(tab).lines().filter(line => line.contains("left out")).join("\n") == notice
  notice
}

test "skipped lines are owned up to until results without any are loaded" with test_tabs {
  set_time_limit(3m)
  notice = "2 lines of checks and 1 line of windows couldn't be read and were left out."
  tab = open_tab("/")
  fill_in(tab, "{lone_failures}\nrubbish\n2026-03-09 14:50,Oslo,maybe", windows: "tomorrow")
  tab.click("Skip 3 lines and load")
  expect said_of_skipped(tab) == notice

  tab.reload()
  expect said_of_skipped(tab) == notice

  select(tab, "2026-03-10", "2026-03-11")
  expect said_of_skipped(tab) == notice

  fill_in(tab, lone_failures, windows: "")
  tab.click("Close")
  expect said_of_skipped(tab) == notice

  tab.click("Open your results")
  tab.click("Load")
  expect said_of_skipped(tab) == ""
}

// Each step has how many bad lines of checks and of windows it types, and what's said after it.
test "what's said to be skipped is true of the results on show, however they got there"
    with test_tabs {
  set_time_limit(5m)
  one_check = "1 line of checks couldn't be read and was left out."
  one_window = "1 line of windows couldn't be read and was left out."
  many_windows = "7 lines of windows couldn't be read and were left out."
  both = "1 line of checks and 1 line of windows couldn't be read and were left out."
  tab = open_tab("/")
  for (step, bad_checks, bad_windows, notice) in [
    ("edit", 3, 3, ""),
    ("load", 1, 0, one_check),
    ("edit", 5, 2, one_check),
    ("fail to save", 0, 7, many_windows),
    ("reload", 0, 0, one_check),
    ("sample", 0, 0, ""),
    ("reload", 0, 0, ""),
    ("load", 0, 1, one_window),
    ("load", 0, 0, ""),
    ("edit", 2, 2, ""),
    ("load", 1, 1, both),
    ("forget", 0, 0, ""),
  ] {
    match step {
      "reload" => tab.reload()
      "sample" => tab.click("Load the sample year")
      "forget" => {
        forget_results(tab)
        tab.click("Close")
      }
      else => {
        tab.set_storage_full(step == "fail to save")
        fill_in(
          tab,
          "2026-01-01 10:00,Oslo,up\n" + "?\n".repeat(bad_checks),
          windows: "?\n".repeat(bad_windows),
        )
        tab.click(css(if step == "edit" { ".paste .close" } else { ".paste .primary" }))
        tab.set_storage_full(false)
      }
    }

    expect (step, said_of_skipped(tab)) == (step, "{notice}")
  }
}

test "saved results own up to a line that has become unreadable" with test_tabs {
  set_time_limit(2m)
  tab = open_tab("/")
  _ = reload_with_saved(tab, three_checks("time,location,ms,result", "120,up", "30,250,timeout"))
  expect shown(tab, "#skipped") == "1 line of checks couldn't be read and was left out."
}
