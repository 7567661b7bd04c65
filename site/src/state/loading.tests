import test_tabs { BrowserTab, css, open_tab }
import ../testing/examples { crossed_services, expect_services_apart, lone_failures, three_checks }
import ../testing/measuring {
  copied_report, every_second, headers_in_the_way, problems, shown, totals,
}
import ../testing/steps { fill_in, forget_results, load, load_example, reload_with_saved, select }

with test_tabs

const own = "Your results: 10 checks from 2 locations"

test "loaded results outlast a reload, with their windows" {
  tab = open_tab("/")
  load_example(tab)
  tab.reload()
  expect tab.is_visible(own)
  expect totals(tab) == "35m | 6m | 9m | 10m" and every_second(tab) == "1h"
}

test "loading the sample sets the team's results aside, and doesn't lose them" {
  set_time_limit(2m)
  tab = open_tab("/")
  load_example(tab)
  tab.click("Load the sample year")
  tab.reload()
  expect not tab.is_visible(own)
  tab.click("Open your results")
  tab.click("Load")
  expect tab.is_visible(own)
}

test "forgetting removes the results from the browser" {
  tab = open_tab("/")
  load_example(tab)
  forget_results(tab)
  expect tab.value("Checks") == "" and tab.stored_file("results") is none
}

test "results that weren't loaded or removed leave the saved ones alone" {
  set_time_limit(2m)
  tab = open_tab("/")
  load_example(tab)
  fill_in(tab, "2026-01-01 10:00, Perth, up")
  forget_results(tab, answer: "Cancel")
  tab.reload()
  expect tab.is_visible(own)
}

test "results that can't be saved are still shown, with a warning" {
  tab = open_tab("/")
  tab.set_storage_full(true)
  load_example(tab)
  expect tab.is_visible(own) and tab.has_text(css(".toast"), "a reload will lose them")
}

test "damaged results give way to the sample, and the page says so" {
  tab = open_tab("/")
  load_example(tab)
  tab.store_file("results", "damaged".bytes)
  tab.reload()
  expect tab.has_text(css("#source"), "A sample year")
  expect tab.has_text(css(".toast"), "couldn't be read")
}

test "a tab asks before it replaces results that another tab has saved since it opened" {
  set_time_limit(4m)
  (had_results, answer, survivor) =
    each((true, "Keep them", "Perth"), (false, "Keep them", "Perth"), (true, "Replace", "Quito"))
  first = open_tab("/")
  if had_results { load_example(first) }
  second = open_tab("/")
  load(first, "2026-01-01 10:00, Perth, up")
  load(second, "2026-01-01 10:00, Quito, up")
  expect first.stored_file("results")?.text().contains("Perth") == true

  second.click(answer)
  first.reload()
  expect first.is_visible(survivor) and second.is_visible("Quito")
}

test "a tab replaces its own results without asking, before and after a reload" {
  set_time_limit(2m)
  tab = open_tab("/")
  load_example(tab)
  for name in ["Perth", "Quito"] {
    load(tab, "2026-01-01 10:00, {name}, up")
    tab.reload()
    expect tab.is_visible(name)
  }
}

test "the browser asks before a reload loses what was typed" {
  set_time_limit(2m)
  tab = open_tab("/")
  tab.click("Paste your results")
  tab.type("Maintenance windows", "2026-01-01, 2026-01-02")
  tab.reload()
  expect tab.browser_messages() == ["Leave site?"]
}

test "it asks exactly when something isn't saved, however that came about" {
  set_time_limit(5m)
  tab = open_tab("/")
  load_example(tab)
  var times_asked = 0
  for (step, is_unsaved) in [
    ("load", false),
    ("nothing", false),
    ("edit", true),
    ("fail to save", true),
    ("keep another tab's", true),
    ("forget", false),
  ] {
    line = "2026-01-01 10:00, {step}, up"
    match step {
      "load" => load(tab, line)
      "edit" => {
        fill_in(tab, line)
        tab.click("Close")
      }
      "fail to save" => {
        tab.set_storage_full(true)
        load(tab, line)
        tab.set_storage_full(false)
      }
      "keep another tab's" => {
        tab.store_file("results", `{"checks":"2026-01-01,Lima,up"}`.bytes)
        load(tab, line)
        tab.click("Keep them")
      }
      "forget" => forget_results(tab)
      else => {}
    }

    tab.reload()
    times_asked += Int(is_unsaved)
    expect (step, tab.browser_messages().size) == (step, times_asked)
  }
}

// A browser that's killed can lose a minute of a slot's saves, while the file is safely on disk.
test "saved results can be opened and forgotten, whatever the slot says of them" {
  set_time_limit(3m)
  tab = open_tab("/")
  load_example(tab)
  notes: List<Str?> = [none, "damaged", `"nothing"`, `"set_aside"`, `"in_use"`]
  for note in notes {
    tab.store(:local, "kept", note, is_heard: false)
    tab.reload()
    expect tab.is_visible(own) == (note != `"set_aside"`)
    tab.click("Open your results")
    expect tab.is_visible("10 checks from 2 locations") and tab.is_visible("Forget my results")
  }
}

// What the page and the copied report, which have to agree, say of lines that were skipped.
fn said_of_skipped(tab: BrowserTab) -> Text {
  notice = shown(tab, "#skipped")
  expect copied_report(tab).lines().filter(line => line.contains("left out")).join("\n") == notice
  notice
}

test "skipped lines are owned up to until results without any are loaded" {
  set_time_limit(3m)
  notice = "2 lines of checks and 1 line of windows couldn't be read and were left out."
  tab = open_tab("/")
  fill_in(tab, "{lone_failures}\nrubbish\n2026-03-09 14:50,Oslo,maybe", windows: "tomorrow")
  tab.click("Skip 3 lines and load")
  expect said_of_skipped(tab) == notice

  tab.reload()
  expect said_of_skipped(tab) == notice

  select(tab, "2026-03-10", "2026-03-11")
  expect said_of_skipped(tab) == notice

  fill_in(tab, lone_failures, windows: "")
  tab.click("Close")
  expect said_of_skipped(tab) == notice

  tab.click("Open your results")
  tab.click("Load")
  expect said_of_skipped(tab) == ""
}

// Each step has how many bad lines of checks and of windows it types, and what's said after it.
test "what's said to be skipped is true of the results on show, however they got there" {
  set_time_limit(5m)
  one_check = "1 line of checks couldn't be read and was left out."
  one_window = "1 line of windows couldn't be read and was left out."
  many_windows = "7 lines of windows couldn't be read and were left out."
  both = "1 line of checks and 1 line of windows couldn't be read and were left out."
  tab = open_tab("/")
  for (step, bad_checks, bad_windows, notice) in [
    ("edit", 3, 3, ""),
    ("load", 1, 0, one_check),
    ("edit", 5, 2, one_check),
    ("fail to save", 0, 7, many_windows),
    ("reload", 0, 0, one_check),
    ("sample", 0, 0, ""),
    ("reload", 0, 0, ""),
    ("load", 0, 1, one_window),
    ("load", 0, 0, ""),
    ("edit", 2, 2, ""),
    ("load", 1, 1, both),
    ("forget", 0, 0, ""),
  ] {
    match step {
      "reload" => tab.reload()
      "sample" => tab.click("Load the sample year")
      "forget" => {
        forget_results(tab)
        tab.click("Close")
      }
      else => {
        tab.set_storage_full(step == "fail to save")
        fill_in(
          tab,
          "2026-01-01 10:00,Oslo,up\n" + "?\n".repeat(bad_checks),
          windows: "?\n".repeat(bad_windows),
        )
        tab.click(css(if step == "edit" { ".paste .close" } else { ".paste .primary" }))
        tab.set_storage_full(false)
      }
    }

    expect (step, said_of_skipped(tab)) == (step, "{notice}")
  }
}

test "saved results that can no longer be loaded keep their text, and the page says so" {
  set_time_limit(3m)
  checks = "March checks\n{crossed_services}"
  tab = open_tab("/")
  saved = reload_with_saved(tab, checks)
  expect tab.has_text(css("#source"), "A sample year")
  expect tab.has_text(css(".toast"), "Their text has been kept")
  expect tab.stored_file("results")?.text() == saved

  tab.click("Open your results")
  expect tab.value("Checks") == checks and headers_in_the_way(tab) == ["Line 2"]
  fill_in(tab, crossed_services)
  expect problems(tab) == ""
  tab.click("Load")
  tab.reload()
  expect_services_apart(tab)
}

test "saved results own up to a line that has become unreadable" {
  set_time_limit(2m)
  tab = open_tab("/")
  _ = reload_with_saved(tab, three_checks("time,location,ms,result", "120,up", "30,250,timeout"))
  expect shown(tab, "#skipped") == "1 line of checks couldn't be read and was left out."
}
