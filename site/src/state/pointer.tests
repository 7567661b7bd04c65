import test_tabs { BrowserTab, css, open_blank_tab, open_tab, wait }

with test_tabs

// How far along the ruler the middle of a day is, while it shows the year. 1 January is day 1.
fn pixels_to(tab: BrowserTab, day_of_year: Int) -> F64 {
  tab.bounding_box(css(".rows")).width * (F64(day_of_year) - 0.5) / 365.0
}

fn point(tab: BrowserTab, row_class: Str, day_of_year: Int) {
  tab.point_at(css(".rows {row_class}"), pixels_to(tab, day_of_year), 10.0)
}

fn shown_and_selected(tab: BrowserTab) -> List<Text> { tab.texts(css("#showing, #period")) }

test "a click selects a bar, and a double click zooms into it" {
  tab = open_tab("/")
  tab.click(css(".bar:nth-child(3)"))
  expect shown_and_selected(tab) == ["2026", "March 2026"]
  tab.double_click(css(".bar:nth-child(8)"))
  wait(1s)
  tab.double_click(css(".bar:nth-child(27)"))
  expect shown_and_selected(tab) == ["Thu 27 Aug 2026", "Thu 27 Aug 2026"]
}

test "a drag across the bars selects whole days, in either direction" {
  set_time_limit(2m)
  tab = open_tab("/")
  (first, last) = each((10, 45), (45, 10))
  point(tab, ".bars-row", first)
  tab.pointer_down()
  point(tab, ".bars-row", last)
  tab.pointer_up()
  point(tab, ".bars-row", 200)
  expect shown_and_selected(tab) == ["2026", "10 Jan 2026 – 14 Feb 2026"]
}

test "a drag past the ruler's end stops there" {
  tab = open_tab("/")
  point(tab, ".bars-row", 335)
  tab.pointer_down()
  point(tab, ".bars-row", 372)
  tab.pointer_up()
  expect shown_and_selected(tab) == ["2026", "December 2026"]
}

test "a drag on the tape pans, and leaves the selection alone" {
  tab = open_tab("/")
  tab.double_click(css(".bar:nth-child(4)"))
  wait(1s)
  point(tab, ".tape-row", 300)
  tab.pointer_down()
  point(tab, ".tape-row", 100)
  tab.pointer_up()
  expect tab.texts(css(".heading")) == ["April 2026", "May 2026"]
  expect tab.texts(css("#period")) == ["April 2026"]
}

test "the wheel zooms in on what's under the pointer" {
  tab = open_tab("/")
  for _ in 0..12 { tab.scroll_by(css(".rows"), 0.0, -200.0) }
  expect tab.texts(css(".heading")).has("July 2026")
}

test "a click on an incident zooms to it" {
  tab = open_tab("/")
  tab.click(css(".incident:nth-child(3)"))
  expect shown_and_selected(tab) == ["14 Mar 2026, 23:49 – 15 Mar 2026, 05:57", "2026"]
}

test "a touch that's canceled, or becomes a pinch, puts the selection back" {
  set_time_limit(2m)
  tab = open_blank_tab()
  tab.add_touch_screen()
  tab.visit("/")
  tab.type("Period", "May 2026")
  bars = css(".rows .bars-row")
  tab.finger_down(bars, pixels_to(tab, 150), 50.0)
  tab.finger_move(bars, pixels_to(tab, 170), 50.0)
  expect tab.texts(css("#period")) == ["30 May 2026 – 19 Jun 2026"]

  if each(false, true) {
    tab.cancel_touch()
  } else {
    tab.finger_down(bars, pixels_to(tab, 200), 50.0, finger: 2)
    tab.finger_move(bars, pixels_to(tab, 300), 50.0, finger: 2)
    expect tab.is_enabled("Zoom out")
  }

  expect tab.texts(css("#period")) == ["May 2026"]
}

test "the wheel takes over from a glide that's under way" {
  tab = open_tab("/")
  tab.click("Zoom in")
  wait(100ms)
  tab.scroll_by(css(".rows"), 0.0, -100.0)
  stopped_at = tab.attribute(css(".lens"), "style")
  wait(1s)
  expect tab.attribute(css(".lens"), "style") == stopped_at
}
