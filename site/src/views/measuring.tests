// Reads back a period's report, and where things are drawn on the ruler.
import test_tabs { BrowserTab, css, wait }

pub fn select(tab: BrowserTab, from: Str, to: Str) {
  tab.type("From (UTC)", from)
  tab.type("Until (UTC)", to)
  tab.press("enter")
}

pub fn shown(tab: BrowserTab, selector: Str) -> Text { tab.texts(css(selector)).join(" | ") }

pub fn headlines(tab: BrowserTab) -> Text { shown(tab, "#availability dd > *, #budget strong") }

// Up, down, maintenance and unknown.
pub fn totals(tab: BrowserTab) -> Text { shown(tab, "#breakdown div:not(.total) dd") }

pub fn incidents(tab: BrowserTab) -> Text { shown(tab, ".incidents tbody :is(td, th)") }

// A service's figures in the table. The first is number 1.
pub fn listed(tab: BrowserTab, number: Int) -> Text {
  shown(tab, ".services tbody tr:nth-child({number}) > :not(:first-child, :last-child)")
}

pub fn copied_report(tab: BrowserTab) -> Text {
  tab.set_clipboard("an earlier copy")
  tab.click("Copy the report")

  // A test's clock stands still, so these would pile up over the button.
  tab.click(css(".toast[data-kind=success] button"))
  tab.copied() else panic("nothing was copied")
}

// Selects a period, and fills the ruler with it.
pub fn look_at(tab: BrowserTab, from: Str, to: Str) {
  tab.set_frame_rate(5)
  select(tab, from, to)
  tab.click("Zoom to selection")
  wait(1s)
}

// Where an element starts and ends, if the ruler is `units` long.
pub fn drawn(tab: BrowserTab, selector: Str, units: F64) -> (F64, F64) {
  (ruler, box) = (tab.bounding_box(css(".rows")), tab.bounding_box(css(selector)))
  left = (box.x - ruler.x) / ruler.width
  ((left * units).round(), ((left + box.width / ruler.width) * units).round())
}
