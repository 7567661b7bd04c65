// Several services on the page, alone and together.
import test_tabs { css, open_tab }
import ./testing/dates { at }
import ./testing/examples { api_and_web, lone_failures, unconfirmed_api, window_for, with_staging }
import ./testing/measuring {
  copied_report, drawn, explanation, headlines, incidents, listed, problems, row_names, shown,
  totals,
}
import ./testing/steps {
  drop_file, enter, fill_in, forget_results, gap_field, load, look_at, open_hour, open_with,
  quorum_field, select, select_hour,
}
import ./timestamps

with test_tabs

test "one service's pass doesn't cancel another's failure" {
  set_time_limit(2m)
  tab = open_hour(api_and_web)
  expect shown(tab, "#source") == "Your results: 18 checks from 2 locations, for 2 services"
  expect totals(tab) == "30m | 25m | 0s | 5m"
  expect headlines(tab) == "54.545% | Misses 99.9% | 24m 57s over"
  expect incidents(tab) == "9 Mar 2026, 14:10 | 25m | 1 | 25m | – | api, web"
  expect tab.texts(css(".incidents thead th")).last() == "Services"
  expect shown(tab, "#subject") == "Services together: api, web"
  expect shown(tab, ".services label") == "api | web"
  expect listed(tab, 1) == "66.666% | Misses 99.9% | 20m | 19m 57s over"
  expect listed(tab, 2) == "81.818% | Misses 99.9% | 10m | 9m 57s over"
}

test "each service has a row on the ruler, and a line in the explanation of a second" {
  set_time_limit(2m)
  tab = open_with(api_and_web)
  look_at(tab, "2026-03-09 14:00", "2026-03-09 15:00")
  expect row_names(tab) == "api | web" and tab.count(css(".location")) == 0
  expect drawn(tab, ":nth-child(1 of .service) .is-down", 60.0) == (10.0, 30.0)
  expect drawn(tab, ":nth-child(2 of .service) .is-down", 60.0) == (25.0, 35.0)
  expect drawn(tab, ".service .is-unknown", 60.0) == (45.0, 50.0)

  tab.press_in("Explain its first second", "enter")
  for (time, said) in [
    ("14:00", "Up | Every chosen service is up. | api | Up | web | Up"),
    ("14:10", "Down | At least one service is down. | api | Down | web | Up"),
    (
      "14:45",
      "Unknown | No service is down, but at least one is unknown. | api | Up | web | Unknown",
    ),
  ] {
    select(tab, "2026-03-09 {time}", "2026-03-09 15:00")
    expect explanation(tab) == "9 Mar 2026, {time} | {said}"
  }
}

test "outages of different services join into incidents as usual" {
  set_time_limit(2m)
  tab = open_hour("{api_and_web}\n2026-03-09 14:45,web,Oslo,down")
  expect totals(tab) == "30m | 30m | 0s | 0s"
  expect incidents(tab) == "9 Mar 2026, 14:10 | 40m | 2 | 30m | – | api, web"

  enter(tab, gap_field, "9")
  expect totals(tab) == "30m | 30m | 0s | 0s"
  expect incidents(tab)
    == "9 Mar 2026, 14:10 | 25m | 1 | 25m | – | api, web | "
      + "9 Mar 2026, 14:45 | 5m | 1 | 5m | – | web"
}

test "a window excuses only the service that it names" {
  set_time_limit(2m)
  tab = open_hour(api_and_web, windows: window_for("API", "14:05", "14:30"))
  expect totals(tab) == "25m | 10m | 20m | 5m" and shown(tab, ".headline strong") == "71.428%"
  expect incidents(tab) == "9 Mar 2026, 14:10 | 25m | 1 | 10m | 15m | api, web"
  expect shown(tab, ".window") == "api: Deploy"
  expect listed(tab, 1) == "100% | Meets 99.9% | 0s | 2s left"
  expect listed(tab, 2) == "81.818% | Misses 99.9% | 10m | 9m 57s over"

  tab.click("Only api")
  expect totals(tab) == "35m | 0s | 25m | 0s" and tab.count(css(".window")) == 1
  tab.click("Only web")
  expect totals(tab) == "45m | 10m | 0s | 5m" and tab.count(css(".window")) == 0
}

test "a window that names no service excuses all, and one for an unchecked service is unreadable" {
  set_time_limit(2m)
  tab = open_hour(api_and_web, windows: window_for("", "14:05", "14:30"))
  expect totals(tab) == "25m | 5m | 25m | 5m" and shown(tab, ".headline strong") == "83.333%"
  expect shown(tab, ".window") == "Deploy"

  tab.click("Open your results")
  tab.type("Maintenance windows", window_for("apu", "14:05", "14:30"))
  expect problems(tab) == "Line 2: There are no checks of “apu”."
  expect tab.is_visible("Skip 1 line and load")

  tab.type("Checks", "{api_and_web}\n2026-03-09 14:00,apu,Oslo,up")
  expect shown(tab, ".found") == "19 checks from 2 locations, for 3 services | 1 window"
}

test "one service's window doesn't hide another's unconfirmed failures" {
  set_time_limit(2m)
  tab = open_with(unconfirmed_api, windows: window_for("web", "14:10", "14:20"))
  select(tab, "2026-03-09 14:00", "2026-03-09 14:20")
  expect totals(tab) == "10m | 0s | 0s | 10m" and shown(tab, ".headline .badge") == "May miss 99.9%"
  expect shown(tab, ".unconfirmed")
    == "10m of the unknown time had only failing checks: 50.000% if that was down"
  expect shown(tab, ".services .badge") == "May miss 99.9% | Meets 99.9%"
}

test "with one service chosen, the page has just its locations, and the table still has all" {
  set_time_limit(2m)
  tab = open_hour(api_and_web)
  tab.click("Only web")
  expect shown(tab, "#subject") == "Service: web" and totals(tab) == "45m | 10m | 0s | 5m"
  expect row_names(tab) == "Oslo" and shown(tab, ".rules option") == "1 of 1"
  expect incidents(tab) == "9 Mar 2026, 14:25 | 10m | 1 | 10m | – | Everywhere"
  expect shown(tab, "#outcome") == "It ran out on 9 Mar 2026, 14:25:03."
  expect tab.count(css(".bar .is-down")) == 10
  expect listed(tab, 1) == "66.666% | Misses 99.9% | 20m | 19m 57s over"

  // Changing another rule doesn't save web's lowered quorum for api.
  tab.type(gap_field, "9")
  tab.click("Only api")
  expect row_names(tab) == "Oslo | Lima" and tab.value(quorum_field) == "2"
}

test "the keyboard can choose any of the services, but not none" {
  set_time_limit(2m)
  tab = open_hour(with_staging)
  expect totals(tab) == "10m | 25m | 0s | 25m" and shown(tab, ".headline strong") == "28.571%"

  tab.press_in("staging", "space")
  expect shown(tab, "#subject") == "Services together: api, web"
  expect totals(tab) == "30m | 25m | 0s | 5m" and row_names(tab) == "api | web"

  tab.press_in("Only staging", "enter")
  expect tab.is_checked("staging") and tab.is_disabled("staging") and not tab.is_checked("api")
  expect tab.is_focused("Only staging")
  tab.type("Period", "Whole history")
  expect shown(tab, "#period") == "9 Mar 2026, 14:00–14:51"

  tab.press_in("web", "space")
  expect shown(tab, "#subject") == "Services together: web, staging"
  expect incidents(tab) == "9 Mar 2026, 14:25 | 10m | 1 | 10m | – | web"
  tab.press_in("Choose all", "enter")
  expect shown(tab, "#subject") == "Services together: api, web, staging"
}

test "choosing changes neither the period nor the zoom" {
  set_time_limit(2m)
  tab = open_with(with_staging)
  look_at(tab, "2026-03-09 14:05", "2026-03-09 14:25")
  select(tab, "2026-03-09 14:10", "2026-03-09 14:20")
  for control in ["Only staging", "api", "Choose all"] {
    tab.click(control)
    expect shown(tab, "#showing, #period") == "9 Mar 2026, 14:05–14:25 | 9 Mar 2026, 14:10–14:20"
  }

  expect listed(tab, 3) == "– | Not measured | 0s | 0s left"
}

test "if the checks name no service, the page doesn't speak of any" {
  set_time_limit(2m)
  tab = open_with(lone_failures, windows: window_for("api", "14:15", "14:25"))
  expect tab.count(css(".services, #subject")) == 0 and shown(tab, ".window") == "api, Deploy"
}

// The table is above the ruler and the summary, so it mustn't move them in a drag or a click.
test "a long name fits a phone, and no period changes the table's height" {
  set_time_limit(4m)
  address = "https://checkout.example.com/{"health/".repeat(8)}"
  tab = open_hour("{api_and_web}\n2026-03-09 14:00,{address},Oslo,down")
  tab.click("Explain its first second")
  for width in [1280, 700, 360] {
    tab.resize(width, 800)
    select(tab, "2026-03-10", "2026-03-11")
    height = tab.bounding_box(css(".services")).height.round()
    select_hour(tab)
    expect (width, tab.bounding_box(css(".services")).height.round()) == (width, height)
    expect not tab.overflows_horizontally(css("html"))
  }
}

test "a reload keeps the choice, loading chooses all, and forgetting leaves no names" {
  set_time_limit(4m)
  tab = open_with(with_staging)
  tab.click("staging")
  tab.reload()
  expect shown(tab, "#subject") == "Services together: api, web" and not tab.is_checked("staging")

  for button in ["Open your results", "Load"] { tab.click(button) }
  expect shown(tab, "#subject") == "Services together: api, web, staging"
  tab.reload()
  expect shown(tab, "#subject") == "Services together: api, web, staging"

  tab.click("Only web")
  forget_results(tab)
  expect tab.stored(:local, "choice") == `{"names":[]}`
  expect tab.stored(:session, "tab_choice") == `{"names":[]}`
}

test "each tab keeps its own choice, and a new one starts with the latest" {
  set_time_limit(4m)
  first = open_with(with_staging)
  first.click("Only staging")
  second = open_tab("/")
  expect shown(second, "#subject") == "Service: staging"

  second.click("Only web")
  for (tab, subject) in [(first, "Service: staging"), (second, "Service: web")] {
    expect shown(tab, "#subject") == subject
    tab.reload()
    expect shown(tab, "#subject") == subject
  }

  // The results that the first tab will open next have no staging.
  load(second, api_and_web)
  first.reload()
  expect shown(first, "#subject") == "Services together: api, web"
}

test "the copied report has the chosen services together and then alone, and no others" {
  set_time_limit(3m)
  tab = open_hour(with_staging)
  tab.click("staging")
  expect copied_report(tab) == """
    Availability report for 9 Mar 2026, 14:00–15:00 (UTC)
    Services together: api, web

    Availability: 54.545% (target 99.9%)
    If all unknown time was down: 50.000%
    Downtime budget: 24m 57s over (3s allowed)
    Longest incident: 9 Mar 2026, 14:10–14:35, 25m down

    Up: 30m
    Down: 25m
    Maintenance: 0s
    Unknown: 5m

    Incidents: 1
    - 9 Mar 2026, 14:10–14:35, 25m down

    Each service alone:
    - api: 66.666%, Misses 99.9%, 20m down. An outage takes 2 of 2 locations.
    - web: 81.818%, Misses 99.9%, 10m down. An outage takes 1 of 1 location.

    Together they're down if any is down, and up only if all are up. A check counts for up to 10m. Outages up to 15m apart are one incident.
    """

  for service in ["staging", "api"] { tab.click(service) }
  select(tab, "2026-03-09 14:00", "2026-03-09 14:20")
  expect copied_report(tab).lines().filter(line => line.starts_with("- ")) == [
    "- web: 100%, Meets 99.9%, 0s down. An outage takes 1 of 1 location.",
    "- staging: not measured, 0s down. An outage takes 1 of 1 location.",
  ]
}

test "a check with no service is counted as skipped, whatever is chosen" {
  set_time_limit(3m)
  notice = "1 line of checks couldn't be read and was left out."
  tab = open_tab("/")
  fill_in(tab, "{api_and_web.replace("service", "monitor")}\n2026-03-09 14:05,,Oslo,down")
  expect problems(tab) == "Line 20: The service is missing."
  tab.click("Skip 1 line and load")
  select_hour(tab)
  expect totals(tab) == "30m | 25m | 0s | 5m"
  expect shown(tab, "#skipped") == notice and copied_report(tab).lines().has(notice)

  tab.click("Only api")
  report = copied_report(tab)
  expect shown(tab, "#skipped") == notice and report.contains("(UTC)\nService: api\n{notice}\n")
  expect report.contains("\nAn outage takes 2 of 2 locations. A check")
    and not report.contains("web")
}

// The first service fails all through 1 June, and the second all through 2 June.
fn year_of_five_services() -> Text {
  var text = "time,service,location,result\n"
  for step in 0..365 * 288 {
    time = timestamps.write(at("2026-01-01") + step * 300)
    for number in 1..=5 {
      outcome = if number <= 2 and time.starts_with("2026-06-0{number}") { "down" } else { "up" }
      for name in ["Oslo", "Lima", "Perth"] { text.add("{time},s{number},{name},{outcome}\n") }
    }
  }

  text
}

test "a whole year of five services can be loaded" {
  set_time_limit(8m)
  tab = open_tab("/")
  drop_file(tab, "Checks", year_of_five_services())
  tab.click("Load")
  expect shown(tab, "#source") == "Your results: 1,576,800 checks from 3 locations, for 5 services"
  expect shown(tab, ".services tbody tr > :nth-child(2)")
    == "99.726% | 99.726% | 100% | 100% | 100%"
  expect shown(tab, "#period, .headline strong") == "2026 | 99.452%"
  expect totals(tab) == "363d | 2d | 0s | 0s"
  expect incidents(tab) == "1 Jun 2026, 00:00 | 2d | 1 | 2d | – | s1, s2"
}

test "the warning about rare checks is only for the chosen services" {
  set_time_limit(2m)
  tab = open_with("{with_staging}\n2026-03-09 14:00,staging,Oslo,up")
  expect tab.has_text(css(".rules .alert"), "allow at least 50 minutes")
  tab.click("staging")
  expect tab.count(css(".rules .alert")) == 0
}

test "clicking and typing at random breaks nothing, with several services" {
  set_time_limit(5m)
  tab = open_with(with_staging, windows: window_for("api", "14:05", "14:30"))
  tab.set_frame_rate(5)
  tab.run_random_steps(40)
}
