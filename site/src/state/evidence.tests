import test_tabs { css, open_tab }
import ../testing/examples { api_and_web, with_staging }
import ../testing/measuring { incidents, listed, row_names, shown, totals }
import ../testing/steps {
  forget_results, gap_field, load, look_at, open_hour, open_with, quorum_field, select,
}

with test_tabs

test "with one service chosen, the page has just its locations, and the table still has all" {
  set_time_limit(2m)
  tab = open_hour(api_and_web)
  tab.click("Only web")
  expect shown(tab, "#subject") == "Service: web" and totals(tab) == "45m | 10m | 0s | 5m"
  expect row_names(tab) == "Oslo" and shown(tab, ".rules option") == "1 of 1"
  expect incidents(tab) == "9 Mar 2026, 14:25 | 10m | 1 | 10m | – | Everywhere"
  expect shown(tab, "#outcome") == "It ran out on 9 Mar 2026, 14:25:03."
  expect tab.count(css(".bar .is-down")) == 10
  expect listed(tab, 1) == "66.666% | Misses 99.9% | 20m | 19m 57s over"

  // Changing another rule doesn't save web's lowered quorum for api.
  tab.type(gap_field, "9")
  tab.click("Only api")
  expect row_names(tab) == "Oslo | Lima" and tab.value(quorum_field) == "2"
}

test "choosing changes neither the period nor the zoom" {
  set_time_limit(2m)
  tab = open_with(with_staging)
  look_at(tab, "2026-03-09 14:05", "2026-03-09 14:25")
  select(tab, "2026-03-09 14:10", "2026-03-09 14:20")
  for control in ["Only staging", "api", "Choose all"] {
    tab.click(control)
    expect shown(tab, "#showing, #period") == "9 Mar 2026, 14:05–14:25 | 9 Mar 2026, 14:10–14:20"
  }

  expect listed(tab, 3) == "– | Not measured | 0s | 0s left"
}

test "a reload keeps the choice, loading chooses all, and forgetting leaves no names" {
  set_time_limit(4m)
  tab = open_with(with_staging)
  tab.click("staging")
  tab.reload()
  expect shown(tab, "#subject") == "Services together: api, web" and not tab.is_checked("staging")

  for button in ["Open your results", "Load"] { tab.click(button) }
  expect shown(tab, "#subject") == "Services together: api, web, staging"
  tab.reload()
  expect shown(tab, "#subject") == "Services together: api, web, staging"

  tab.click("Only web")
  forget_results(tab)
  expect tab.stored(:local, "choice") == `{"names":[]}`
  expect tab.stored(:session, "tab_choice") == `{"names":[]}`
}

test "each tab keeps its own choice, and a new one starts with the latest" {
  set_time_limit(4m)
  first = open_with(with_staging)
  first.click("Only staging")
  second = open_tab("/")
  expect shown(second, "#subject") == "Service: staging"

  second.click("Only web")
  for (tab, subject) in [(first, "Service: staging"), (second, "Service: web")] {
    expect shown(tab, "#subject") == subject
    tab.reload()
    expect shown(tab, "#subject") == subject
  }

  // The results that the first tab will open next have no staging.
  load(second, api_and_web)
  first.reload()
  expect shown(first, "#subject") == "Services together: api, web"
}
