import test_tabs { BrowserTab, css, open_tab }
import ../testing/measuring { incidents }
import ../testing/steps { open_with, select }

with test_tabs

test "an excused outage and a regional one are both listed" {
  tab = open_tab("/")
  tab.type("Period", "June 2026")
  expect tab.is_visible("2 incidents in June 2026")
  expect incidents(tab)
    == "7 Jun 2026, 00:31 | 3h 59m | 1 | – | 3h 59m | Everywhere | "
      + "17 Jun 2026, 11:06 | 23m | 1 | 23m | – | Frankfurt, Virginia"
}

// The six faults last 8 minutes each, and a second site sees them after 1, 1, 1, 2, 2 and 1.
test "flickers are one row, and the gaps between them aren't charged" {
  tab = open_tab("/")
  tab.type("Period", "April 2026")
  expect incidents(tab) == "22 Apr 2026, 14:01 | 1h 27m | 6 | 40m | – | Everywhere"
}

test "an incident that the period cuts is charged for the part inside" {
  tab = open_tab("/")
  select(tab, "2026-03-15 02:50", "2026-03-15 03:30")
  expect incidents(tab) == "15 Mar 2026, 01:21 | 3h 4m | 1 | 30m | 10m | Everywhere"
  expect tab.has_text(css(".incidents .note"), "only for the part inside")
}

test "an incident's link zooms the ruler to it, and keeps the selection" {
  tab = open_tab("/")
  tab.click(each("27 Aug 2026, 16:41", "27 Aug 2026, 16:41–19:12"))
  expect tab.texts(css("#showing, #period")) == ["27 Aug 2026, 15:25:30–20:27:30", "2026"]
}

// There's an incident on each of the first 45 days of 2026.
fn open_with_many() -> BrowserTab {
  open_with(List.filled_by(45, i => "{1_767_225_600 + i * 86_400},Oslo,down").join("\n"))
}

test "short pages can still be turned in a period with few incidents" {
  set_time_limit(2m)
  tab = open_with_many()
  tab.type(css(".incidents select"), "10")
  tab.type("Period", "February 2026")
  expect tab.is_visible("14 incidents in February 2026") and tab.count(css(".charged")) == 10
  expect tab.is_visible("Next page")
}

test "turning the pages shows every incident, for each page size and period" {
  set_time_limit(3m)
  tab = open_with_many()
  for page_size in tab.texts(css(".incidents option")) {
    tab.type(css(".incidents select"), page_size)
    for (period, count) in [("January 2026", 31), ("February 2026", 14), ("Whole history", 45)] {
      tab.type("Period", period)
      while can_press(tab, "Previous page") { tab.click("Previous page") }
      var seen = tab.texts(css(".incidents .link"))
      while can_press(tab, "Next page") {
        tab.click("Next page")
        seen += tab.texts(css(".incidents .link"))
      }

      expect Set.of(seen).size == count
    }
  }
}

fn can_press(tab: BrowserTab, button: Str) -> Bool {
  tab.is_visible(button) and tab.is_enabled(button)
}
