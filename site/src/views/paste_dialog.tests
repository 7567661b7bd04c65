import test_tabs { BrowserTab, css, open_tab }
import ../testing/examples { uneven_services }
import ../testing/measuring { every_second, problems, totals }
import ../testing/steps { drop_file, fill_in, reload_with_saved }

with test_tabs

fn open_dialog() -> BrowserTab {
  tab = open_tab("/")
  tab.click("Paste your results")
  tab
}

// Both are failing from 14:20 to 14:30, and the window ends at 14:24. Nobody covers 14:40 to 14:50.
test "the example replaces the sample, along with its selection and zoom" {
  set_time_limit(2m)
  tab = open_tab("/")
  tab.type("Period", "May 2026")
  tab.click("Zoom to selection")
  tab.click("Paste your results")
  tab.click("Fill in an example")
  expect tab.texts(css(".found")) == ["10 checks from 2 locations", "1 window"]
  tab.click("Load")
  expect tab.texts(css("#source")) == ["Your results: 10 checks from 2 locations"]
  expect tab.texts(css("#showing, #period"))
    == ["9 Mar 2026, 14:00–15:00", "9 Mar 2026, 14:00–15:00"]
  expect totals(tab) == "35m | 6m | 9m | 10m" and every_second(tab) == "1h"
  expect tab.texts(css("#availability strong")) == ["85.365%"]

  tab.click("Load the sample year")
  expect tab.texts(css("#period")) == ["2026"]
}

test "bad lines are named, and the button says that they'll be skipped" {
  set_time_limit(2m)
  tab = open_dialog()
  expect tab.is_disabled("Load")
  tab.type("Checks", "2026-01-01 10:00, Oslo, maybe")
  expect problems(tab) == "Line 1: “maybe” isn't a result like up, down or 503."
  expect tab.is_disabled("Skip 1 line and load")

  tab.type("Checks", "2026-01-01 10:00, Oslo, maybe\n2026-01-01 10:05, Oslo, up")
  tab.type("Maintenance windows", "2026-01-02, 2026-01-01")
  tab.click("Skip 2 lines and load")
  expect tab.texts(css("#source")) == ["Your results: 1 check from 1 location"]
}

test "the bad lines that aren't explained are still counted" {
  set_time_limit(2m)
  tab = open_dialog()
  tab.type("Checks", "2026-01-01 10:00, Oslo, up\n" + "?,,\n".repeat(7))
  expect tab.count(css(".problems li")) == 5 and tab.is_visible("And 3 more.")
  expect tab.is_visible("Skip 7 lines and load")
}

test "closing the dialog keeps what was typed, and loads nothing" {
  set_time_limit(2m)
  tab = open_dialog()
  tab.type("Checks", "2026-01-01 10:00, Oslo, up")
  tab.click("Close")
  expect tab.has_text(css("#source"), "A sample year")
  tab.click("Open your results")
  expect tab.value("Checks") == "2026-01-01 10:00, Oslo, up"
}

// These are too long to edit in a field.
fn many_checks() -> Text {
  List.filled_by(6000, i => "{1_767_225_600 + i * 60},Oslo,up").join("\n")
}

test "a long paste or file is read in full, without going into the field" {
  tab = open_dialog()
  text = many_checks()
  if each(false, true) {
    tab.paste("Checks", text)
  } else {
    tab.add_file("checks.csv", "text/csv", text.bytes)
    tab.drop_files("Checks", ["checks.csv"])
  }

  expect tab.is_visible("6,000 checks from 1 location")
  tab.click("Clear checks")
  expect tab.value("Checks") == "" and tab.is_disabled("Load")
}

test "a file that isn't text is refused" {
  tab = open_dialog()
  tab.add_file("checks.xlsx", "application/zip", [0xff, 0xc0, 0x80])
  tab.drop_files("Checks", ["checks.xlsx"])
  expect tab.is_visible("That file isn't UTF-8 text.")
}

test "a long paste after a Windows file goes at the caret, and not into its last check" {
  set_time_limit(2m)
  tab = open_dialog()
  drop_file(tab, "Checks", "2026-03-09 14:00,Oslo,down\r\n".repeat(3))
  tab.press_in("Checks", "ctrl+end")
  tab.paste("Checks", "{many_checks()}\n")
  expect tab.texts(css(".found, .problems li")) == ["6,003 checks from 1 location", "0 windows"]
}

test "a file whose lines end in a lone CR is read" {
  set_time_limit(2m)
  tab = open_dialog()
  drop_file(tab, "Checks", "2026-03-09 14:00,Oslo,up\r2026-03-09 14:05,Oslo,down\r")
  expect tab.texts(css(".found, .problems li")) == ["2 checks from 1 location", "0 windows"]
}

test "the lines that are read are the ones in the field, whatever their endings and source" {
  set_time_limit(3m)
  endings = ["\n", "\r", "\r\n", "\r\r\n", "\n\r"]
  checks = endings.map(ending => "2026-01-01,Århus,up{ending}").join("") + "oops"
  windows = endings.map(ending => "2026-01-01,2026-01-02{ending}").join("") + "oops"
  tab = open_dialog()
  if each("opened", "saved") == "opened" {
    drop_file(tab, "Checks", checks)
    drop_file(tab, "Maintenance windows", windows)
  } else {
    _ = reload_with_saved(tab, checks, windows: windows)
    tab.click("Open your results")
  }

  expect tab.texts(css(".found")) == ["5 checks from 1 location", "5 windows"]
  expect tab.texts(css(".problems li")).map(it => "{it.cut(':').0}")
    == ["Checks", "Maintenance windows"].map(field => "Line {tab.value(field).lines().size}")
}

test "several files at once are refused, and not cut down to the first" {
  set_time_limit(2m)
  tab = open_dialog()
  for name in ["Oslo", "Lima"] { tab.add_file(name, "text/csv", "2026-01-01,{name},up".bytes) }
  tab.drop_files("Checks", ["Oslo", "Lima"])
  expect tab.value("Checks") == ""
  expect tab.is_visible("Open one file at a time. To combine several, paste their lines together.")
}

test "a file replaces what's in a field only if the person agrees" {
  set_time_limit(3m)
  (field, line) =
    each(("Checks", "2026-01-01,Oslo,up\n"), ("Maintenance windows", "2026-01-01,2026-01-02\n"))
  tab = open_dialog()
  tab.type(field, line)

  // This goes from text that's in the field to text that's too long for it, and back.
  for count in [6000, 2] {
    before = tab.texts(css(".found"))
    drop_file(tab, field, line.repeat(count))
    tab.click("Cancel")
    expect tab.texts(css(".found")) == before

    drop_file(tab, field, line.repeat(count))
    tab.click("Replace")
    expect tab.texts(css(".found")).any(it => it.starts_with("{count.with_commas()} "))
  }
}

test "four lines that can be skipped are listed, and four that can't" {
  set_time_limit(2m)
  tab = open_tab("/")
  fill_in(tab, uneven_services + "\n?".repeat(6) + "\nservice".repeat(5))
  expect tab.is_disabled("Load")
  expect tab.texts(css(".problems li:not(.note)")).map(it => "{it.cut(':').0}")
    == [12, 13, 14, 15, 18, 19, 20, 21].map(line => "Line {line}") + ["And 3 more."]
  expect tab.count(css(".problems .note")) == 1
  expect tab.has_text(css(".problems .note"), "A header comes first")
}
