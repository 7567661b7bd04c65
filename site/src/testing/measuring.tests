// Reads back what the page shows.
import test_tabs { BrowserTab, css }

pub fn shown(tab: BrowserTab, selector: Str) -> Text { tab.texts(css(selector)).join(" | ") }

pub fn availability(tab: BrowserTab) -> Text { shown(tab, "#availability dd > *") }

pub fn headlines(tab: BrowserTab) -> Text { shown(tab, "#availability dd > *, #budget strong") }

// Up, down, maintenance and unknown.
pub fn totals(tab: BrowserTab) -> Text { shown(tab, "#breakdown div:not(.total) dd") }

// What the page says that the totals add up to.
pub fn every_second(tab: BrowserTab) -> Text { shown(tab, "#breakdown .total dd") }

pub fn figures(tab: BrowserTab) -> Text { "{totals(tab)} | {availability(tab)}" }

pub fn incidents(tab: BrowserTab) -> Text { shown(tab, ".incidents tbody :is(td, th)") }

// A service's figures in the table. The first is number 1.
pub fn listed(tab: BrowserTab, number: Int) -> Text {
  shown(tab, ".services tbody tr:nth-child({number}) > :not(:first-child, :last-child)")
}

// Each service in the table, and its badge.
pub fn badges(tab: BrowserTab) -> Text { shown(tab, ".services :is(label, .badge)") }

// The names of the ruler's rows for locations or services.
pub fn row_names(tab: BrowserTab) -> Text { shown(tab, ".names .lane-row[title]") }

// What's under "Explain its first second".
pub fn explanation(tab: BrowserTab) -> Text { shown(tab, "#explanation :is(p > *, .note)") }

// What the dialog says of the lines that it can't read.
pub fn problems(tab: BrowserTab) -> Text { shown(tab, ".problems li") }

pub fn copied_report(tab: BrowserTab) -> Text {
  tab.set_clipboard("an earlier copy")
  tab.click("Copy the report")

  // A test's clock stands still, so these would pile up over the button.
  tab.click(css(".toast[data-kind=success] button"))
  tab.copied() else panic("nothing was copied")
}

// Where an element starts and ends, if the ruler is `units` long.
pub fn drawn(tab: BrowserTab, selector: Str, units: F64) -> (F64, F64) {
  (ruler, box) = (tab.bounding_box(css(".rows")), tab.bounding_box(css(selector)))
  left = (box.x - ruler.x) / ruler.width
  ((left * units).round(), ((left + box.width / ruler.width) * units).round())
}

// The numbers of the lines that the page says can't be skipped, while it won't load.
pub fn headers_in_the_way(tab: BrowserTab) -> List<Text> {
  expect tab.is_disabled(css(".paste .primary")) and shown(tab, ".paste .primary") == "Load"
  expect tab.has_text(css(".paste"), "A header comes first")
  tab.texts(css(".problems li"))
    .filter(it => it.contains("looks like a header"))
    .map(it => "{it.cut(':').0}")
}
