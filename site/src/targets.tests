// Services with targets of their own, on the page.
import test_tabs { BrowserTab, css, open_tab }
import ./testing/examples { api_and_web, lone_failures, open_unconfirmed }
import ./testing/measuring { badges, copied_report, headlines, incidents, listed, shown, totals }
import ./testing/steps {
  enter, forget_results, gap_field, load, open_hour, open_with, own_target_field, select_hour,
  target_field,
}

with test_tabs

fn open_with_60_and_90() -> BrowserTab {
  tab = open_hour(api_and_web)
  enter(tab, own_target_field("api"), "60")
  enter(tab, own_target_field("web"), "90")
  tab
}

test "each service is held to its own target, and together to the one under Rules" {
  set_time_limit(3m)
  tab = open_with_60_and_90()
  expect listed(tab, 1) == "66.666% | Meets 60% | 20m | 4m left"
  expect listed(tab, 2) == "81.818% | Misses 90% | 10m | 4m 30s over"
  expect headlines(tab) == "54.545% | Misses 99.9% | 24m 57s over"
  expect totals(tab) == "30m | 25m | 0s | 5m" and shown(tab, "#own-target") == ""
  expect incidents(tab) == "9 Mar 2026, 14:10 | 25m | 1 | 25m | – | api, web"
  expect copied_report(tab).lines().filter(line => line.contains("%")) == [
    "Availability: 54.545% (target 99.9%)",
    "If all unknown time was down: 50.000%",
    "- api: 66.666%, Meets 60%, 20m down. An outage takes 2 of 2 locations.",
    "- web: 81.818%, Misses 90%, 10m down. An outage takes 1 of 1 location.",
  ]
}

test "a service that's chosen alone is reported against its own target" {
  set_time_limit(3m)
  tab = open_with_60_and_90()
  tab.click("Only api")
  expect headlines(tab) == "66.666% | Meets 60% | 4m left"
  expect shown(tab, "#budget .note") == "20m used of 24m allowed"
  expect copied_report(tab).lines().has("Availability: 66.666% (target 60%)")
  expect tab.value(target_field).to_float() == 99.9 and tab.is_disabled("Reset")
  expect shown(tab, ".rules #own-target")
    == "api has its own target of 60%, which is used in place of this one."

  tab.click("Only web")
  expect shown(tab, "#budget .note") == "10m used of 5m 30s allowed"
  expect shown(tab, "#outcome") == "It ran out on 9 Mar 2026, 14:30:30."

  enter(tab, own_target_field("web"), "")
  expect shown(tab, ".headline .badge, #own-target") == "Misses 99.9%"
}

test "a service with no target of its own follows the one under Rules" {
  set_time_limit(2m)
  tab = open_hour(api_and_web)
  enter(tab, own_target_field("api"), "60")
  enter(tab, target_field, "50")
  expect listed(tab, 1) == "66.666% | Meets 60% | 20m | 4m left"
  expect listed(tab, 2) == "81.818% | Meets 50% | 10m | 17m 30s left"
  expect headlines(tab) == "54.545% | Meets 50% | 2m 30s left"
}

test "unconfirmed time may miss an own target" {
  set_time_limit(3m)
  tab = open_unconfirmed()
  tab.click("Only api")
  expect totals(tab) == "10m | 0s | 0s | 10m" and tab.has_text(css(".unconfirmed"), "10m of the")
  enter(tab, own_target_field("api"), "50")
  expect shown(tab, ".headline .badge") == "Meets 50%"
  enter(tab, own_target_field("api"), "50.001")
  expect shown(tab, ".headline .badge") == "May miss 50.001%"
  expect copied_report(tab).lines().filter(line => line.starts_with("Warning"))
    == ["Warning: May miss 50.001%"]
}

fn lines_of(service: Str) -> Text {
  api_and_web.lines().filter(line => line.contains(",{service},")).join("\n")
}

const header = "time,service,location,result"

test "an own target stays with its name until the results are forgotten" {
  set_time_limit(5m)
  tab = open_with_60_and_90()
  tab.reload()
  expect badges(tab) == "api | Meets 60% | web | Misses 90%"
  expect tab.value(own_target_field("api")) == "60" and tab.value(own_target_field("web")) == "90"

  enter(tab, gap_field, "9")
  tab.click("Reset")
  expect badges(tab) == "api | Meets 60% | web | Misses 90%"

  load(tab, "{header}\n{lines_of("web")}")
  select_hour(tab)
  expect badges(tab) == "web | Misses 90%" and shown(tab, ".headline .badge") == "Misses 90%"
  load(tab, "{header}\n{lines_of("web")}\n{lines_of("api").replace("api", "API")}")
  select_hour(tab)
  expect badges(tab) == "web | Misses 90% | API | Meets 60%"
  expect tab.value(own_target_field("API")) == "60" and tab.value(own_target_field("web")) == "90"

  forget_results(tab, answer: "Cancel")
  tab.click("Close")
  expect badges(tab) == "web | Misses 90% | API | Meets 60%"

  forget_results(tab)
  tab.click("Close")
  expect tab.stored(:local, "targets") == `{"by_name_key":{}}`
  expect tab.is_visible("Paste your results")
  load(tab, api_and_web)
  select_hour(tab)
  expect badges(tab) == "api | Misses 99.9% | web | Misses 99.9%"
}

test "the sample and results that name no service follow Rules, and remove no target" {
  set_time_limit(4m)
  tab = open_with_60_and_90()
  tab.click("Only api")
  tab.click("Load the sample year")
  expect shown(tab, ".headline .badge, #own-target") == "Meets 99.9%"
  load(tab, lone_failures)
  select_hour(tab)
  expect shown(tab, ".headline .badge, #own-target") == "May miss 99.9%"
  load(tab, api_and_web.replace("api", "a\u{200B}pi"))
  select_hour(tab)
  expect badges(tab) == "api | Meets 60% | web | Misses 90%"
}

test "two tabs share their targets, which can be forgotten even with no results saved" {
  set_time_limit(4m)
  first = open_with(api_and_web)
  second = open_tab("/")
  first.type(own_target_field("api"), "60")
  enter(second, own_target_field("web"), "90")
  first.press("enter")
  for tab in [first, second] { expect badges(tab) == "api | Meets 60% | web | Misses 90%" }

  forget_results(first)
  expect badges(second) == "api | Misses 99.9% | web | Misses 99.9%"
  expect not first.is_visible("Forget my results")

  enter(second, own_target_field("web"), "70")
  first.click("Forget my results")
  expect first.is_visible("Every service's own target will be removed too.")
  first.click("Remove")
  expect second.value(own_target_field("web")) == ""
}

test "rules that were saved before there were own targets still open" {
  set_time_limit(2m)
  tab = open_with(api_and_web)
  tab.store(:local, "policy", `{"quorum":2,"lifetime_minutes":10,"gap_minutes":15,"target":70000}`)
  tab.reload()
  expect tab.stored(:local, "targets") is none
  expect badges(tab) == "api | Misses 70% | web | Meets 70%"
}

// A check weeks later makes each bar a day, which is long enough to have a figure.
const late_check = "2026-03-25 00:00,api,Oslo,up"

fn all_figures(tab: BrowserTab) -> List<Text> {
  [
    shown(tab, ".figures, #breakdown, .budget, .incidents"),
    tab.attribute(css(".balance"), "points") else panic("there's no budget line"),
    "{tab.count(css(".share"))} bars, {tab.count(css(".share.missed"))} red",
    copied_report(tab),
  ]
}

test "a service's figures are those of its lines alone, with its target under Rules" {
  set_time_limit(5m)
  (target, bars) = each(("60", "2 bars, 0 red"), ("70", "2 bars, 1 red"))
  tab = open_hour("{api_and_web}\n{late_check}")
  enter(tab, own_target_field("api"), target)
  enter(tab, own_target_field("web"), "5")
  tab.click("Only api")
  with_own = all_figures(tab)
  expect with_own[2] == bars

  enter(tab, own_target_field("api"), "")
  load(tab, "{header}\n{lines_of("api")}\n{late_check}")
  select_hour(tab)
  enter(tab, target_field, target)
  expect all_figures(tab) == with_own
}
