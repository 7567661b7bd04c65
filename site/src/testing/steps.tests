// What a person does on the page.
import json
import test_tabs { BrowserTab, css, open_tab, wait }

pub const quorum_field = "Locations that must agree"
pub const lifetime_field = "Minutes that a check counts for"
pub const gap_field = "Minutes between flickers to join"
pub const target_field = "Target availability, in percent"

pub fn own_target_field(service: Str) -> Text { "Own target for {service}, in percent" }

pub fn enter(tab: BrowserTab, field: Str, text: Str) {
  tab.type(field, text)
  tab.press("enter")
}

pub fn select(tab: BrowserTab, from: Str, to: Str) {
  tab.type("From (UTC)", from)
  enter(tab, "Until (UTC)", to)
}

// Most of the examples have their checks in this hour.
pub fn select_hour(tab: BrowserTab) { select(tab, "2026-03-09 14:00", "2026-03-09 15:00") }

// Selects a period, and fills the ruler with it.
pub fn look_at(tab: BrowserTab, from: Str, to: Str) {
  tab.set_frame_rate(5)
  select(tab, from, to)
  tab.click("Zoom to selection")
  wait(1s)
}

fn open_results(tab: BrowserTab) {
  if tab.count(css(".paste")) == 0 { tab.click(css(".masthead .primary")) }
}

// Leaves the dialog open. If no windows are given, their field stays as it is.
pub fn fill_in(tab: BrowserTab, checks: Str, windows: Str? = none) {
  open_results(tab)
  tab.type("Checks", checks)
  if windows is some(text) { tab.type("Maintenance windows", text) }
}

pub fn drop_file(tab: BrowserTab, field: Str, text: Str) {
  open_results(tab)
  tab.add_file("export.csv", "text/csv", text.bytes)
  tab.drop_files("Open a file of {field.lower_ascii()}", ["export.csv"])
}

// The button only says "Load" if no line has to be skipped.
pub fn load(tab: BrowserTab, checks: Str, windows: Str? = none) {
  fill_in(tab, checks, windows: windows)
  tab.click("Load")
}

pub fn load_example(tab: BrowserTab) {
  for button in ["Paste your results", "Fill in an example", "Load"] { tab.click(button) }
}

pub fn open_with(checks: Str, windows: Str? = none) -> BrowserTab {
  tab = open_tab("/")
  load(tab, checks, windows: windows)
  tab
}

pub fn open_hour(checks: Str, windows: Str? = none) -> BrowserTab {
  tab = open_with(checks, windows: windows)
  select_hour(tab)
  tab
}

// Leaves the dialog open.
pub fn forget_results(tab: BrowserTab, answer: Str = "Remove") {
  open_results(tab)
  tab.click("Forget my results")
  tab.click(answer)
}

// Opens the page on results that an earlier visit saved, and returns the text of their file.
pub fn reload_with_saved(tab: BrowserTab, checks: Str, windows: Str = "") -> Text {
  saved = "\{\"checks\":{json.encode(checks)},\"windows\":{json.encode(windows)}}"
  tab.store(:local, "kept", `"in_use"`)
  tab.store_file("results", saved.bytes)
  tab.reload()
  saved
}
