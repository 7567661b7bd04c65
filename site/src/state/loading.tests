import test_tabs { css, open_tab }
import ../testing/examples { crossed_services, example_counts, expect_services_apart }
import ../testing/measuring { every_second, headers_in_the_way, problems, totals }
import ../testing/steps { fill_in, forget_results, load_example, reload_with_saved }

with test_tabs

test "loaded results outlast a reload, with their windows" {
  tab = open_tab("/")
  load_example(tab)
  tab.reload()
  expect tab.is_visible(example_counts)
  expect totals(tab) == "35m | 6m | 9m | 10m" and every_second(tab) == "1h"
}

test "loading the sample sets the team's results aside, and doesn't lose them" {
  set_time_limit(2m)
  tab = open_tab("/")
  load_example(tab)
  tab.click("Load the sample year")
  tab.reload()
  expect not tab.is_visible(example_counts)
  tab.click("Open your results")
  tab.click("Load")
  expect tab.is_visible(example_counts)
}

test "forgetting removes the results from the browser" {
  tab = open_tab("/")
  load_example(tab)
  forget_results(tab)
  expect tab.value("Checks") == "" and tab.stored_file("results") is none
}

test "damaged results give way to the sample, and the page says so" {
  tab = open_tab("/")
  load_example(tab)
  tab.store_file("results", "damaged".bytes)
  tab.reload()
  expect tab.has_text(css("#source"), "A sample year")
  expect tab.has_text(css(".toast"), "couldn't be read")
}

test "saved results that can no longer be loaded keep their text, and the page says so" {
  set_time_limit(3m)
  checks = "March checks\n{crossed_services}"
  tab = open_tab("/")
  saved = reload_with_saved(tab, checks)
  expect tab.has_text(css("#source"), "A sample year")
  expect tab.has_text(css(".toast"), "Their text has been kept")
  expect tab.stored_file("results")?.text() == saved

  tab.click("Open your results")
  expect tab.value("Checks") == checks and headers_in_the_way(tab) == ["Line 2"]
  fill_in(tab, crossed_services)
  expect problems(tab) == ""
  tab.click("Load")
  tab.reload()
  expect_services_apart(tab)
}
