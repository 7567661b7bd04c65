import test_tabs { BrowserTab, css, open_blank_tab, open_tab }
import ../testing/examples { crossed_services, late_api_window, uneven_services, with_staging }
import ../testing/measuring { every_second, shown, totals }
import ../testing/steps {
  enter, gap_field, lifetime_field, load, look_at, open_with, own_target_field, quorum_field,
  target_field,
}

with test_tabs

test "a stricter quorum dismisses an outage that only two locations saw" {
  tab = open_tab("/")
  tab.type("Period", "June 2026")
  expect tab.texts(css("#longest strong")) == ["23m down"]
  tab.type(quorum_field, "3 of 4")
  expect tab.texts(css("#longest strong")) == ["None"]
}

test "parting the flickers makes more incidents, and the same downtime" {
  tab = open_tab("/")
  tab.type("Period", "April 2026")
  expect tab.texts(css("#availability strong, #longest strong")) == ["99.907%", "40m down"]
  enter(tab, gap_field, "0")
  expect tab.is_visible("6 incidents in April 2026")
  expect tab.texts(css("#availability strong, #longest strong")) == ["99.907%", "7m down"]
}

// Four sites take a minute each, which leaves every fifth minute unchecked.
test "checks that go stale before the next leave unknown time, and the page says why" {
  set_time_limit(2m)
  tab = open_tab("/")
  look_at(tab, "2026-01-01 00:00", "2026-01-01 01:00")
  enter(tab, lifetime_field, "1")
  expect totals(tab) == "48m | 0s | 0s | 12m" and every_second(tab) == "1h"
  expect tab.has_text(css(".rules .alert"), "allow at least 5 minutes")
}

test "a new target outlasts a reload, until it's reset" {
  tab = open_tab("/")
  enter(tab, target_field, "99.95")
  tab.reload()
  expect tab.is_visible("Misses 99.95%")
  tab.click("Reset")
  expect tab.is_visible("Meets 99.9%")
}

test "numbers that make no sense change nothing" {
  tab = open_tab("/")
  for (field, text) in [
    (target_field, "101"),
    (target_field, "lots"),
    (lifetime_field, "0"),
    (gap_field, "-1"),
    (gap_field, ""),
  ] {
    enter(tab, field, text)
    expect tab.is_disabled("Reset")
  }
}

test "the warning isn't silenced by an export that was pasted twice" {
  set_time_limit(2m)
  tab = open_with("2026-01-01 10:00, Oslo, up\n2026-01-01 11:00, Oslo, up\n".repeat(2))
  expect tab.has_text(css(".rules"), "allow at least 60 minutes")
}

test "the warning advises a number only if the field would take it" {
  set_time_limit(2m)
  (next, is_allowed) = each(("2026-01-08 00:00:00", true), ("2026-01-08 00:00:01", false))
  tab = open_with("2026-01-01, Oslo, up\n{next}, Oslo, up")
  expect tab.has_text(css(".rules .alert"), "fall silent")
  expect tab.has_text(css(".rules .alert"), "allow at least") == is_allowed
}

fn open_in(language: Str) -> BrowserTab {
  tab = open_blank_tab()
  tab.set_language(language)
  tab.visit("/")
  load(tab, crossed_services)
  tab
}

// Enters a target, and returns the message that refuses it, if there is one.
fn refusal_of(tab: BrowserTab, field: Str, typed: Str) -> Text {
  enter(tab, field, typed)
  message = shown(tab, ".toast")
  if not message.is_empty() { tab.click(css(".toast button")) }
  message
}

test "the target takes a point or a comma in any language, and says what it refuses" {
  set_time_limit(3m)
  tab = open_in(each("de", "fr", "en"))
  for (typed, badge) in [
    ("99,999", "Misses 99.999%"),
    ("99,95", "Misses 99.95%"),
    ("99.999", "Misses 99.999%"),
    ("99.950", "Misses 99.95%"),
  ] {
    refusal = refusal_of(tab, target_field, typed)
    expect (typed, shown(tab, ".headline .badge"), refusal) == (typed, "{badge}", "")
  }

  for typed in ["99,9990", "100,001", ""] {
    expect refusal_of(tab, target_field, typed).contains("from 0 to 100, with up to three decimals")
    expect shown(tab, ".headline .badge") == "Misses 99.95%" and tab.value(target_field) == "99.95"
  }
}

test "the target takes just what an own target takes, however a language writes its numbers" {
  set_time_limit(4m)
  tab = open_in(each("de", "de-CH", "ar-EG", "en"))
  own = own_target_field("api")
  for mark in [".", ",", "\u{66b}", " "] {
    for typed in ["1{mark}000", " 99{mark}5 ", "{mark}125", "7{mark}", "+5{mark}0", "0{mark}1000"] {
      is_taken = refusal_of(tab, own, typed).is_empty()
      expect (typed, refusal_of(tab, target_field, typed).is_empty()) == (typed, is_taken)

      // web follows the target under Rules.
      badges = tab.texts(css(".services .badge")).map(it => "{it.cut_last(' ').1 else ""}")
      expect (typed, badges[1]) == (typed, badges[0])
    }
  }
}

test "the note about fewer locations is only for several services" {
  set_time_limit(2m)
  tab = open_with(uneven_services, windows: late_api_window)
  expect shown(tab, ".rules .note")
    == "For a service with fewer locations than that, all of its own must agree."
  tab.click("Only web")
  expect shown(tab, ".rules .note") == ""
}

test "the warning about rare checks is only for the chosen services" {
  set_time_limit(2m)
  tab = open_with("{with_staging}\n2026-03-09 14:00,staging,Oslo,up")
  expect tab.has_text(css(".rules .alert"), "allow at least 50 minutes")
  tab.click("staging")
  expect tab.count(css(".rules .alert")) == 0
}

test "two tabs that change different rules keep both changes" {
  set_time_limit(2m)
  (first, second) = (open_tab("/"), open_tab("/"))
  first.type(gap_field, "0")
  second.type(quorum_field, "3 of 4")
  first.press("enter")
  expect first.value(quorum_field) == second.value(quorum_field)
  for tab in [first, second] { expect tab.is_visible("17 incidents in 2026") }
}
