import test_tabs { css, wait }
import ../testing/examples { api_and_web, lone_failures, window_for, with_staging }
import ../testing/measuring { badges, incidents, listed, row_names, shown, totals }
import ../testing/steps { enter, open_hour, open_with, own_target_field, select, select_hour }

with test_tabs

test "the keyboard can choose any of the services, but not none" {
  set_time_limit(2m)
  tab = open_hour(with_staging)
  expect totals(tab) == "10m | 25m | 0s | 25m" and shown(tab, ".headline strong") == "28.571%"

  tab.press_in("staging", "space")
  expect shown(tab, "#subject") == "Services together: api, web"
  expect totals(tab) == "30m | 25m | 0s | 5m" and row_names(tab) == "api | web"

  tab.press_in("Only staging", "enter")
  expect tab.is_checked("staging") and tab.is_disabled("staging") and not tab.is_checked("api")
  expect tab.is_focused("Only staging")
  tab.type("Period", "Whole history")
  expect shown(tab, "#period") == "9 Mar 2026, 14:00–14:51"

  tab.press_in("web", "space")
  expect shown(tab, "#subject") == "Services together: web, staging"
  expect incidents(tab) == "9 Mar 2026, 14:25 | 10m | 1 | 10m | – | web"
  tab.press_in("Choose all", "enter")
  expect shown(tab, "#subject") == "Services together: api, web, staging"
}

test "if the checks name no service, the page doesn't speak of any" {
  set_time_limit(2m)
  tab = open_with(lone_failures, windows: window_for("api", "14:15", "14:25"))
  expect tab.count(css(".services, #subject")) == 0 and shown(tab, ".window") == "api, Deploy"
}

// The table is above the ruler and the summary, so it mustn't move them in a drag or a click.
test "a long name fits a phone, and no period changes the table's height" {
  set_time_limit(4m)
  address = "https://checkout.example.com/{"health/".repeat(8)}"
  tab = open_hour("{api_and_web}\n2026-03-09 14:00,{address},Oslo,down")
  tab.click("Explain its first second")
  for width in [1280, 700, 360] {
    tab.resize(width, 800)
    select(tab, "2026-03-10", "2026-03-11")
    height = tab.bounding_box(css(".services")).height.round()
    select_hour(tab)
    expect (width, tab.bounding_box(css(".services")).height.round()) == (width, height)
    expect not tab.overflows_horizontally(css("html"))
  }
}

test "an own target is exact, is kept when an entry is refused, and goes when it's emptied" {
  set_time_limit(3m)
  tab = open_hour(api_and_web)
  for (typed, standing, budget) in [
    ("66.666", "Meets 66.666%", "0s left"),
    ("66.667", "Misses 66.667%", "1s over"),
    ("0", "Meets 0%", "40m left"),
  ] {
    enter(tab, own_target_field("api"), typed)
    expect listed(tab, 1) == "66.666% | {standing} | 20m | {budget}"
  }

  for typed in ["100.001", "99.9999", "high"] {
    enter(tab, own_target_field("api"), typed)
    expect tab.count(css(".toast")) == 1 and tab.has_text(css(".toast"), "for api wasn't changed")
    expect listed(tab, 1) == "66.666% | Meets 0% | 20m | 40m left"
    expect tab.value(own_target_field("api")) == "0"
    tab.click(css(".toast button"))
  }

  enter(tab, own_target_field("api"), "")
  expect listed(tab, 1) == "66.666% | Misses 99.9% | 20m | 19m 57s over"
  expect tab.count(css(".toast")) == 0
}

test "the keyboard reaches each field, and what's typed there is no shortcut" {
  set_time_limit(2m)
  tab = open_with(api_and_web)
  tab.click("Zoom in")
  wait(1s)
  showing = shown(tab, "#showing")
  tab.focus("api")
  for key in ["tab", "6", "0", "tab"] { tab.press(key) }
  wait(1s)
  expect tab.is_focused("Only web") and shown(tab, "#showing") == showing
  expect badges(tab) == "api | Meets 60% | web | Misses 99.9%"
}

test "the field is in sight at any width, and takes a phone's decimal comma" {
  set_time_limit(3m)
  tab = open_hour(api_and_web)
  for width in [1280, 1060, 770, 360] {
    tab.resize(width, 800)
    (panel, field) = (tab.bounding_box(css(".services")), tab.bounding_box(own_target_field("web")))
    expect (width, field.x + field.width < panel.x + panel.width) == (width, true)
  }

  tab.type(own_target_field("web"), "81,818")
  tab.click("Only api")
  expect badges(tab) == "api | Misses 99.9% | web | Meets 81.818%"
  expect shown(tab, "#subject") == "Service: api"
}
