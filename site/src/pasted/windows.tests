import test_tabs
import ../testing/dates { during }
import ../testing/examples { uneven_services }
import ../testing/measuring { shown, totals }
import ../testing/reading { services_called }
import ../testing/steps { open_with }
import ../testing/typing { Divider, Kind, Phrase, Style, prose_of, text_of, unreadable_lines }
import ../timestamps

test "a lone window's note may have more of another separator than the line has cells" {
  (separator, note) = each(("\t", "db, cache, queue, web"), (",", "db|cache|queue|web"))
  found = read("2026-03-09 14:15{separator}2026-03-09 14:24{separator}{note}")
  span = during("2026-03-09 14:15", "2026-03-09 14:24")
  expect found == Windows { windows: [Maintenance { span, note }], problems: [], has_header: false }
}

table Note   | wording: Str {
  empty      | ""
  plain      | "Deploy"
  commas     | "db, cache, queue, web"
  semicolons | "db; cache; queue; web"
  bars       | "db|cache|queue|web"
  dates      | "moved, 2026-01-01, 2026-01-02, 2026-01-03"
  inches     | "3.5\" disks"
}

test "windows read back as they were written, with the end wherever a header puts it" (
  planned: List<(u16, u16, Note)>,
  style: Style,
  has_header: Bool,
  has_end_last: Bool,
) {
  windows = planned.map(((from, extra, note)) => Maintenance {
    span: Span { from, to: Int(from) + extra + 1 },
    note: note.wording,
  })

  var lines = List<List<Text>>()
  if has_header {
    lines.push(["Start", each("End", "to", "Until", "finish"), "Note"])
  }

  for window in windows {
    lines.push([timestamps.write(window.span.from), timestamps.write(window.span.to), window.note])
  }

  if has_header and has_end_last {
    for edit cells in lines { cells.swap(1, 2) }
  }

  expect read(style.write(lines)) == Windows { windows, problems: [], has_header }
}

test "any text can be read" (text: Text) {
  found = read(text)
  expect found.windows.size + found.problems.size + Int(found.has_header)
    == text.lines().count(line => not rows.is_blank(line))
}

test "the good lines are read and the others are named, in any mixture" (kinds: List<Kind>) {
  header = each("Start,End", "from,to", "begin,finish")
  found = read(text_of(kinds, "2026-01-01,2026-01-02", header))
  expect found.windows.size == kinds.count(kind => kind == :good)
  expect found.problems.map(it => Int(it.line)) == unreadable_lines(kinds)
}

test "a first line with a time in it isn't dropped as a header" {
  expect read("from, 2026-03-09 14:15, to, 2026-03-09 14:24").problems.map(it => it.line) == [1]
}

test "a window is read even if its note has quotation marks in it" {
  (typed, note) = each((`Swap 3.5" disks`, `Swap 3.5" disks`), (`"db, cache"`, "db, cache"))
  expect read("2026-03-09 01:00, 2026-03-09 03:00, {typed}").windows.map(it => it.note) == [note]
}

test "a note after a window never changes its span" (note: List<Phrase>, divider: Divider) {
  cells: List<Text> = ["1970-01-01 00:01", "1970-01-01 00:02", prose_of(note)]
  found = read(cells.join("{divider.mark}{divider.padding}"))
  expect found.windows.map(it => it.span) == [Span { from: 60, to: 120 }]
}

test "a window ends at the column that its header calls the end" {
  found = read("start,actual end,end\n2026-03-09 01:00,2026-03-09 05:00,2026-03-09 03:00")
  expect found.windows.map(it => it.span) == [during("2026-03-09 01:00", "2026-03-09 03:00")]
}

test "a window with a quote left open is unreadable, and so excuses nothing" {
  found = read(`2026-03-09 01:00,2026-03-09 03:00,"Deploy`)
  expect found.problems.map(it => it.reason) == ["A quotation mark is out of place."]
}

test "a window names a service that has checks, or none" (style: Style) {
  text = style.write([
    ["start", "end", each("service", "Monitor"), "note"],
    ["1970-01-01", "1970-01-02", "API", "Deploy"],
    ["1970-01-01", "1970-01-02", "", "Power"],
    ["1970-01-01", "1970-01-02"],
    ["1970-01-01", "1970-01-02", "apu", "Deploy"],
  ])
  found = read(text, services: services_called(["api", "web"]))
  expect found.windows.map(it => "{it.service else "all"}: {it.note}")
    == ["api: Deploy", "all: Power", "all: "]
  expect found.problems == [Problem { line: 5, reason: "There are no checks of “apu”." }]

  // If the checks name no services, the column is part of the note.
  expect read(text).windows.map(it => "{it.service else "all"}: {it.note}")
    == ["all: API, Deploy", "all: Power", "all: ", "all: apu, Deploy"]
}

test "only a header's service column, or else its monitor column, names a window's service" {
  span = during("1970-01-01", "1970-01-02")
  named = read(
    "start,monitor,service,end\n1970-01-01,web,api,1970-01-02",
    services: services_called(["api", "web"]),
  )
  expect named.windows == [Maintenance { span, note: "web", service: "api" }]

  bare = read("1970-01-01,1970-01-02,api", services: services_called(["api", "web"]))
  expect bare.windows == [Maintenance { span, note: "api" }]
}

test "if no heading names the end, it's the second column" with test_tabs {
  set_time_limit(2m)
  windows = "from,stop,note\n2026-03-09 14:25,2026-03-09 14:32,Power"
  tab = open_with(uneven_services, windows: windows)
  tab.click("Only web")
  expect totals(tab) == "26m | 0s | 7m | 12m" and shown(tab, ".window") == "Power"
}
