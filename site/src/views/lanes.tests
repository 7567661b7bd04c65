import test_tabs { css, open_tab }
import ../rules/ledger { Ledger }
import ../rules/timeline { judge }
import ../testing/measuring { drawn }
import ../testing/sketch { history_of }
import ../testing/steps { look_at, open_with }

with test_tabs

test "an overrun is drawn as one incident, and is down only after its window" {
  tab = open_tab("/")
  look_at(tab, "2026-03-15 00:00", "2026-03-15 05:00")
  expect drawn(tab, ".window", 300.0) == (60.0, 180.0)
  expect drawn(tab, ".incident", 300.0) == (81.0, 265.0)
  expect drawn(tab, ".states .is-maintenance", 300.0) == (60.0, 180.0)
  expect drawn(tab, ".states .is-down", 300.0) == (180.0, 265.0)
  expect tab.texts(css(".window")) == ["Database migration"]
}

test "a location's silence is shaded in its own row, and everyone's in the row of states" {
  tab = open_tab("/")
  look_at(tab, "2026-05-08", "2026-05-12")
  expect drawn(tab, ".states .is-unknown", 96.0) == (18.0, 81.0)
  look_at(tab, "2026-07-01", "2026-08-01")
  expect drawn(tab, ".location .is-silent", 31.0) == (9.0, 21.0)
  expect tab.count(css(".states .mark")) == 0
}

test "single probes appear once there's room for them" {
  set_time_limit(2m)
  tab = open_tab("/")
  expect tab.count(css(".probe")) == 0
  look_at(tab, "2026-01-01 00:00", "2026-01-01 01:00")
  expect tab.count(css(".probe")) == 48 and tab.count(css(".probe.failed")) == 0

  // Singapore alone is failing here, and tries again every minute.
  look_at(tab, "2026-02-19 12:00", "2026-02-19 13:00")
  expect tab.count(css(".probe.failed")) == 60 and tab.count(css(".incident")) == 0
}

test "flickers are one incident, and still separate in the row of states" {
  set_time_limit(2m)
  tab = open_tab("/")
  look_at(tab, "2026-04-22 13:00", "2026-04-22 16:00")
  expect tab.texts(css(".incident")) == ["6 outages joined"]
  expect tab.count(css(".states .is-down")) == 6
}

test "each probe is drawn at its own time, in its own location's row" {
  tab = open_tab("/")
  look_at(tab, "2026-01-01 00:00", "2026-01-01 00:10")
  ruler = tab.bounding_box(css(".rows"))
  minutes = tab.bounding_boxes(css(".probe"))
    .map(dot => ((dot.x + dot.width / 2.0 - ruler.x) / ruler.width * 10.0).round())
  expect minutes == [0.0, 5.0, 1.0, 6.0, 2.0, 7.0, 3.0, 8.0]
}

test "only an incident that's wholly inside a window is hollow" {
  tab = open_tab("/")
  look_at(tab, "2026-06-01", "2026-06-21")
  expect drawn(tab, ".incident.excused", 20.0).0 == 6.0
  expect drawn(tab, ".incident:not(.excused)", 20.0).0 == 16.0
}

test "a hollow incident doesn't hide a charged one that comes a few hours later" {
  set_time_limit(2m)
  tab = open_with(
    """
      2026-01-01, Oslo, up
      2026-03-09 01:00, Oslo, down
      2026-03-09 05:00, Oslo, down
      2026-12-31, Oslo, up
      """,
    windows: "2026-03-09 00:00, 2026-03-09 02:00",
  )
  expect tab.count(css(".incident:not(.excused)")) == 1
}

test "at any zoom, each charged incident is within a pixel of a charged one that's drawn" (
  are_excused: List<Bool>,
  zoom: u8,
) {
  var windows = List<(Int, Int)>()
  for i, is_planned in are_excused {
    if is_planned { windows.push((2 * i, 2 * i + 1)) }
  }

  found = Ledger(judge(history_of(["x+".repeat(are_excused.size)], windows: windows), 1, 1), 0)
  shown = Viewport.of(Span { from: 0, to: 1000 + Int(zoom) * 100 })
  solid =
    distinct(found.incidents, found.states, shown).filter(it => not are_excused[it.span.from / 2])
  for i, is_planned in are_excused {
    if is_planned or not shown.span().has(2 * i) { continue }
    expect solid.any(it => (it.span.from - 2 * i).abs() <= shown.blur())
  }
}
