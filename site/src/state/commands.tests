import test_tabs { css, open_tab }
import ../testing/measuring { shown }

with test_tabs

test "keys go from incident to incident, and select what's shown" {
  tab = open_tab("/")
  for key in ["n", "n", "n", "n", "p", "s"] { tab.press(key) }
  expect tab.texts(css("#period, #longest strong"))
    == ["14 Mar 2026, 23:49 – 15 Mar 2026, 05:57", "1h 25m down"]
  for key in ["escape", "0"] { tab.press(key) }
  expect tab.texts(css("#showing, #period")) == ["2026", "2026"]
}

test "keys step the period, and pan by a quarter of the view" {
  tab = open_tab("/")
  tab.click(css(".bar:nth-child(1)"))
  for key in ["]", "z", "right"] { tab.press(key) }
  expect tab.texts(css("#showing, #period")) == ["8 Feb 2026 – 7 Mar 2026", "February 2026"]
}

test "Escape calls off a drag, and the rest of it does nothing" {
  tab = open_tab("/")
  tab.click(css(".bar:nth-child(1)"))
  tab.point_at(css(".bar:nth-child(4)"), 10.0, 50.0)
  tab.pointer_down()
  tab.point_at(css(".bar:nth-child(6)"), 10.0, 50.0)
  tab.press("escape")
  tab.point_at(css(".bar:nth-child(7)"), 10.0, 50.0)
  tab.pointer_up()
  expect tab.texts(css("#period")) == ["January 2026"]
}

test "keys in a field are left to the field" {
  tab = open_tab("/")
  tab.type("Period", "May 2026")
  for key in ["z", "escape"] { tab.press_in("From (UTC)", key) }
  expect tab.texts(css("#showing, #period")) == ["2026", "May 2026"]
}

test "the help lists the keys" {
  tab = open_tab("/")
  tab.click("How it works")
  expect tab.is_visible("Go to the next incident")
  tab.click("Close")
  expect not tab.is_visible("Go to the next incident")
}

test "keys step back, pan to earlier, zoom in and out, and open the help" {
  set_time_limit(2m)
  tab = open_tab("/")
  tab.click(css(".bar:nth-child(3)"))
  for key in ["[", "z", "left"] { tab.press(key) }
  expect shown(tab, "#showing, #period") == "25 Jan 2026 – 21 Feb 2026 | February 2026"

  for zoom_in in ["+", "="] {
    for key in ["z", zoom_in] { tab.press(key) }
    expect shown(tab, "#showing") == "10 Feb 2026, 08:00 – 19 Feb 2026, 16:00"
  }

  tab.press("-")
  expect shown(tab, "#showing") == "February 2026" and tab.count(css(".help")) == 0
  tab.press("?")
  expect tab.is_visible(css(".help"))
}
