import test_tabs { css, open_tab }
import ../testing/examples { example_counts }
import ../testing/steps { fill_in, forget_results, load, load_example }

with test_tabs

test "results that weren't loaded or removed leave the saved ones alone" {
  set_time_limit(2m)
  tab = open_tab("/")
  load_example(tab)
  fill_in(tab, "2026-01-01 10:00, Perth, up")
  forget_results(tab, answer: "Cancel")
  tab.reload()
  expect tab.is_visible(example_counts)
}

test "results that can't be saved are still shown, with a warning" {
  tab = open_tab("/")
  tab.set_storage_full(true)
  load_example(tab)
  expect tab.is_visible(example_counts) and tab.has_text(css(".toast"), "a reload will lose them")
}

test "a tab asks before it replaces results that another tab has saved since it opened" {
  set_time_limit(4m)
  (had_results, answer, survivor) =
    each((true, "Keep them", "Perth"), (false, "Keep them", "Perth"), (true, "Replace", "Quito"))
  first = open_tab("/")
  if had_results { load_example(first) }
  second = open_tab("/")
  load(first, "2026-01-01 10:00, Perth, up")
  load(second, "2026-01-01 10:00, Quito, up")
  expect first.stored_file("results")?.text().contains("Perth") == true

  second.click(answer)
  first.reload()
  expect first.is_visible(survivor) and second.is_visible("Quito")
}

test "a tab replaces its own results without asking, before and after a reload" {
  set_time_limit(2m)
  tab = open_tab("/")
  load_example(tab)
  for name in ["Perth", "Quito"] {
    load(tab, "2026-01-01 10:00, {name}, up")
    tab.reload()
    expect tab.is_visible(name)
  }
}

test "the browser asks before a reload loses what was typed" {
  set_time_limit(2m)
  tab = open_tab("/")
  tab.click("Paste your results")
  tab.type("Maintenance windows", "2026-01-01, 2026-01-02")
  tab.reload()
  expect tab.browser_messages() == ["Leave site?"]
}

test "it asks exactly when something isn't saved, however that came about" {
  set_time_limit(5m)
  tab = open_tab("/")
  load_example(tab)
  var times_asked = 0
  for (step, is_unsaved) in [
    ("load", false),
    ("nothing", false),
    ("edit", true),
    ("fail to save", true),
    ("keep another tab's", true),
    ("forget", false),
  ] {
    line = "2026-01-01 10:00, {step}, up"
    match step {
      "load" => load(tab, line)
      "edit" => {
        fill_in(tab, line)
        tab.click("Close")
      }
      "fail to save" => {
        tab.set_storage_full(true)
        load(tab, line)
        tab.set_storage_full(false)
      }
      "keep another tab's" => {
        tab.store_file("results", `{"checks":"2026-01-01,Lima,up"}`.bytes)
        load(tab, line)
        tab.click("Keep them")
      }
      "forget" => forget_results(tab)
      else => {}
    }

    tab.reload()
    times_asked += Int(is_unsaved)
    expect (step, tab.browser_messages().size) == (step, times_asked)
  }
}

// A browser that's killed can lose a minute of a slot's saves, while the file is safely on disk.
test "saved results can be opened and forgotten, whatever the slot says of them" {
  set_time_limit(3m)
  tab = open_tab("/")
  load_example(tab)
  notes: List<Str?> = [none, "damaged", `"nothing"`, `"set_aside"`, `"in_use"`]
  for note in notes {
    tab.store(:local, "kept", note, is_heard: false)
    tab.reload()
    expect tab.is_visible(example_counts) == (note != `"set_aside"`)
    tab.click("Open your results")
    expect tab.is_visible("10 checks from 2 locations") and tab.is_visible("Forget my results")
  }
}
