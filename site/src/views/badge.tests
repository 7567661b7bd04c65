import test_tabs { css }
import ../testing/examples { api_and_web, open_unconfirmed }
import ../testing/measuring { copied_report, headlines, listed, shown }
import ../testing/steps { enter, open_hour, own_target_field, target_field }

with test_tabs

test "together they don't say Meets while a chosen service misses its own target" {
  set_time_limit(3m)
  tab = open_hour("{api_and_web}\n2026-03-09 14:00,staging,Oslo,down")
  enter(tab, target_field, "50")
  tab.click("staging")
  expect headlines(tab) == "54.545% | Meets 50% | 2m 30s left"

  enter(tab, own_target_field("web"), "90")
  enter(tab, own_target_field("staging"), "95")
  expect headlines(tab) == "54.545% | A service misses | 2m 30s left"
  expect shown(tab, ".headline .danger") == "A service misses"
  report = copied_report(tab)
  expect report.lines().has("Availability: 54.545% (target 50%)") and not report.contains("staging")
  expect report.lines().filter(line => line.starts_with("Warning"))
    == ["Warning: web misses its own target of 90%"]
  expect listed(tab, 3) == "0.000% | Misses 95% | 10m | 9m 30s over"
}

test "together they don't say Meets while one may miss its own target, and nothing moves" {
  set_time_limit(3m)
  tab = open_unconfirmed()
  tab.resize(each(1280, 360), 800)
  enter(tab, target_field, "50")
  expect shown(tab, ".headline .badge") == "Meets 50%"
  height = tab.bounding_box(css(".summary")).height.round()

  enter(tab, own_target_field("api"), "50.001")
  expect shown(tab, ".headline .warning") == "A service may miss"
  expect tab.bounding_box(css(".summary")).height.round() == height
}
