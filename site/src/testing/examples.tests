// The checks and windows that page tests paste, and what some of them should give.
import test_tabs { BrowserTab }
import ./measuring { figures, problems, shown }
import ./steps { fill_in, open_with, select }

// One line misspells Oslo, so an outage takes two locations and only one is reporting.
pub const lone_failures = """
  2026-03-09 14:00,Olso,up
  2026-03-09 14:00,Oslo,up
  2026-03-09 14:10,Oslo,down
  2026-03-09 14:20,Oslo,down
  2026-03-09 14:30,Oslo,down
  2026-03-09 14:40,Oslo,up
  """

// api is down for 14:10–14:30. web is down for 14:25–14:35, and unknown for 14:45–14:50.
pub const api_and_web = """
  time,service,location,result
  2026-03-09 14:00,api,Oslo,up
  2026-03-09 14:10,api,Oslo,down
  2026-03-09 14:20,api,Oslo,down
  2026-03-09 14:30,api,Oslo,up
  2026-03-09 14:40,api,Oslo,up
  2026-03-09 14:50,api,Oslo,up
  2026-03-09 14:00,api,Lima,up
  2026-03-09 14:10,api,Lima,down
  2026-03-09 14:20,api,Lima,down
  2026-03-09 14:30,api,Lima,up
  2026-03-09 14:40,api,Lima,up
  2026-03-09 14:50,api,Lima,up
  2026-03-09 14:00,web,Oslo,up
  2026-03-09 14:10,web,Oslo,up
  2026-03-09 14:20,web,Oslo,up
  2026-03-09 14:25,web,Oslo,down
  2026-03-09 14:35,web,Oslo,up
  2026-03-09 14:50,web,Oslo,up
  """

// api is down throughout. Read as one service, web's passes would end its failures.
pub const crossed_services = """
  time,location,result,service
  2026-03-09 14:00:00,Oslo,down,api
  2026-03-09 14:00:01,Oslo,up,web
  2026-03-09 14:09:00,Oslo,down,api
  2026-03-09 14:09:01,Oslo,up,web
  """

// api's failures are seen from Oslo alone, so they're unconfirmed.
pub const unconfirmed_api =
  api_and_web.lines().filter(line => not line.ends_with("Lima,down")).join("\n")

pub const with_staging = "{api_and_web}\n2026-03-09 14:50,staging,Oslo,up"

pub fn window_for(service: Str, from: Str, to: Str) -> Text {
  "start,end,service,note\n2026-03-09 {from},2026-03-09 {to},{service},Deploy"
}

// Oslo passes at 14:00, fails at 14:10 and passes at 14:20. The header may be empty.
pub fn three_checks(header: Str, passing: Str, failing: Str) -> Text {
  lines: List<Text> = [
    header,
    "2026-03-09 14:00,Oslo,{passing}",
    "2026-03-09 14:10,Oslo,{failing}",
    "2026-03-09 14:20,Oslo,{passing}",
  ]
  lines.filter(line => not line.is_empty()).join("\n")
}

// api's two locations fail and fall silent at different times, and web has one that never fails.
pub const uneven_services = """
  time,service,location,result
  2026-03-09 14:00,api,Oslo,up
  2026-03-09 14:05,api,Lima,up
  2026-03-09 14:10,api,Oslo,down
  2026-03-09 14:20,api,Oslo,down
  2026-03-09 14:20,api,Lima,down
  2026-03-09 14:30,api,Oslo,up
  2026-03-09 14:00,web,Oslo,up
  2026-03-09 14:10,web,Oslo,up
  2026-03-09 14:20,web,Oslo,up
  2026-03-09 14:44,web,Oslo,up
  """
pub const late_api_window = "start,end,service\n2026-03-09 14:25,2026-03-09 14:32,api"

// The figures for `three_checks`, if each is read as it was meant.
pub const the_outage = "11m | 10m | 0s | 0s | 52.380% | Misses 99.9%"

pub fn expect_the_outage(tab: BrowserTab, checks: Str) {
  fill_in(tab, checks)
  expect (checks, problems(tab)) == (checks, "")
  tab.click("Load")
  expect (checks, figures(tab)) == (checks, "{the_outage}")
}

// For a page that has loaded `crossed_services`.
pub fn expect_services_apart(tab: BrowserTab) {
  expect shown(tab, ".services label") == "api | web"
  expect figures(tab) == "0s | 10m | 0s | 0s | 0.000% | Misses 99.9%"
}

// The first twenty minutes of `unconfirmed_api`.
pub fn open_unconfirmed(windows: Str? = none) -> BrowserTab {
  tab = open_with(unconfirmed_api, windows: windows)
  select(tab, "2026-03-09 14:00", "2026-03-09 14:20")
  tab
}

// What the top of the page says after `load_example`.
pub const example_counts = "Your results: 10 checks from 2 locations"
