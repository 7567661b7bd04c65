import test_tabs
import ../testing/measuring { figures, shown }
import ../testing/reading { check_count, locations_in, outline, services_in }
import ../testing/steps { open_with }
import ../testing/typing {
  Divider, Kind, Phrase, Style, Unseen, prose_of, text_of, unreadable_lines, unseen_text,
}
import ../timestamps

test "cells may be parted by commas, tabs, semicolons or bars" {
  text = "1970-01-01 00:01,Oslo,up\r\n\r\n1970-01-01 00:02,New York,DOWN\r\n"
  expect outline(text.replace(",", each(",", ", ", "\t", ";", " | "))) == "Oslo 60+; New York 120x"
}

test "a header says which column is which" {
  text = "\u{feff}Status,Latency,Region,Timestamp\n503,12,\"Paris, TX\",1970-01-01T00:01:00Z"
  expect outline(text) == "Paris, TX 60x"
}

test "one location spelled two ways is still one, and its checks are sorted" {
  expect outline("1970-01-01 00:02,Århus,200\n1970-01-01 00:01,århus,0") == "Århus 60x 120+"
}

test "each bad line is named, and the good ones are still read" {
  found = read("""
    yesterday,Oslo,up

    1970-01-01 00:01,Oslo,slow
    1970-01-01 00:01,"Oslo,up
    1970-01-01 00:01,,up
    1970-01-01 00:01,Lima
    1970-01-01 00:02,Oslo,up
    """)
  expect locations_in(found).map(it => it.probes.size) == [1]
  expect found.problems.map(it => "{it.line}: {it.reason}") == [
    "1: “yesterday” isn't a time like 2026-03-09 14:05, from 1970 to 2099.",
    "3: “slow” isn't a result like up, down or 503.",
    "4: A quotation mark is out of place.",
    "5: The location is missing.",
    "6: Give a time, a location and a result, with commas or tabs between them.",
  ]
}

test "a lone line that no separator can read is still explained by its own cells" {
  found = read("2026-01-01,Oslo,slow".replace(",", each(",", "\t", ";", "|")))
  expect found.problems.map(it => it.reason) == ["“slow” isn't a result like up, down or 503."]
}

test "the fifty-first location is refused" {
  found = read(List.filled_by(51, i => "2026-01-01,Site {i},up").join("\n"))
  expect locations_in(found).size == 50 and found.problems.map(it => it.line) == [51]
}

test "any text can be read" (text: Text) {
  found = read(text)
  expect check_count(found) + found.problems.size + Int(found.has_header)
    == text.lines().count(line => not rows.is_blank(line))
}

test "the good lines are read and the others are named, in any mixture" (kinds: List<Kind>) {
  found = read(text_of(kinds, "2026-01-01,Oslo,up", "time,location,result"))
  expect check_count(found) == kinds.count(kind => kind == :good)
  expect found.problems.map(it => Int(it.line)) == unreadable_lines(kinds)
}

test "a first line with a time in it isn't dropped as a header" {
  expect outline("1970-01-01,site,success,date") == "site 0+"
}

table Place | spelling: Str {
  oslo      | "Oslo"
  paris     | "Paris, Lamar, TX, US"
  rack      | "eu|west|1|a"
  office    | "hq; floor 2; desk 4; left"
}

type Position = Int where 0 <= it <= 2

test "checks read back as they were written, with the columns in any order under a header" (
  made: List<(u16, Place, Bool)>,
  style: Style,
  header: (Position, Bool)?,
) {
  var lines = List<List<Text>>()
  for (at, place, has_failed) in made {
    lines.push([timestamps.write(at), place.spelling, if has_failed { "down" } else { "up" }])
  }

  if header is some((first, swaps_the_rest)) {
    lines.insert(0, ["timestamp", "region", "status"])
    for edit cells in lines {
      cells.swap(0, first)
      if swaps_the_rest { cells.swap(1, 2) }
    }
  }

  found = read(style.write(lines))
  read_back = locations_in(found).flat_map(location => {
    location.probes.map(probe => "{probe.at} {location.name} {probe.has_failed}")
  })

  written = made.map(((at, place, has_failed)) => "{at} {place.spelling} {has_failed}")
  expect found.problems.is_empty()
  expect read_back.sorted() == written.sorted()
  expect locations_in(found).size == Place.all.count(place => made.any(check => check.1 == place))
}

test "a failure is read even if its message has quotation marks in it" {
  message = each(`Get "/health": timeout`, `"/health" timed out`, ` "timeout, twice" `)
  line = ["1970-01-01 00:01", "Oslo", "down", message].join(each(",", "\t", ";", "|"))
  expect outline(line) == "Oslo 60x"
}

test "a quoted cell may have spaces round it, as the other cells may" {
  expect outline(`1970-01-01 00:01, "Paris, TX" , up`) == "Paris, TX 60+"
}

test "an empty cell beside a quoted one keeps its place between tabs" {
  text = "time\tnote\tlocation\terror\tresult\n1970-01-01 00:01\t\t\"Oslo\"\t\tup"
  expect outline(text) == "Oslo 60+"
}

test "a message after a check changes nothing" (message: List<Phrase>, divider: Divider) {
  cells: List<Text> = ["1970-01-01 00:01", "Oslo", "down", prose_of(message)]
  expect outline(cells.join("{divider.mark}{divider.padding}")) == "Oslo 60x"
}

test "a line with a second check hidden behind a CR isn't read as just the first" {
  found = read("1970-01-01 00:01,Oslo,up\r1970-01-01 00:02,Oslo,down")
  expect locations_in(found).is_empty() and found.problems.size == 1
}

test "a name that was copied from a web page is the same location" {
  text = "1970-01-01 00:01,New York,down\n1970-01-01 00:02,New\u{a0}York,down"
  expect outline(text) == "New York 60x 120x"
}

test "names that differ only in spacing or in what can't be seen are one location" (
  unseen: List<Unseen>,
) {
  extra = unseen_text(unseen)
  names: List<Text> = ["{extra}New {extra}York{extra}", "new york", "Newark"]
  found = read(names.map(name => "1970-01-01,{name},up").join("\n"))
  expect locations_in(found).map(it => "{it.name} {it.probes.size}") == ["New York 2", "Newark 1"]
}

test "a line with a quote left open is read exactly when its check's columns all come first" (
  message: List<Phrase>,
  divider: Divider,
) {
  open_cell = "\"{prose_of(message).replace(`"`, `""`)}"
  between = "{divider.mark}{divider.padding}"
  (column_count, has_header) = each((3, false), (3, true), (4, true))
  for position in 0..=column_count {
    // Quotes in a later cell would close the one that's meant to stay open.
    name = if position > 1 { `"Oslo"` } else { "Oslo" }
    var lines: List<List<Text>> = [
      ["time", "location", "result", "state"],
      ["1970-01-01 00:01", name, "down", "down"],
      ["1970-01-01 00:02", name, "up", "up"],
    ]
    for edit cells in lines { cells.truncate(column_count) }
    for i, cell in ["message", open_cell[..], "fine"] { lines[i].insert(position, cell) }
    if not has_header {
      lines.remove(0)
      lines[1].remove(position)
    }

    found = read(lines.map(cells => cells.join(between)).join("\n"))
    marks = locations_in(found).flat_map(it => it.probes.map(probe => (probe.at, probe.has_failed)))
    if position == column_count {
      expect marks == [(60, true), (120, false)] and found.problems.is_empty()
    } else {
      expect marks == [(120, false)] and found.problems.map(it => Int(it.line)) == [lines.size - 1]
    }
  }
}

test "a result or a location that may go on in the next line isn't read" {
  found = read(
    each(
      "1970-01-01,Oslo,\"up",
      "time,result,location\n1970-01-01,up,\"Oslo",
      "time,location,status_code,state\n1970-01-01,Oslo,200,\"down",
    )
  )
  expect found.problems.map(it => it.reason) == ["A quotation mark is out of place."]
}

test "a quote that's left open hides neither a time of day nor a second check" {
  found =
    read(each("1970-01-01,Oslo,down,\"14:05", "1970-01-01,Oslo,up,\"ok\r1970-01-02,Oslo,down"))
  expect locations_in(found).is_empty() and found.problems.size == 1
}

test "a long first line that can't be read doesn't decide the separator" {
  check = ["1970-01-01", "Oslo", "down"].join(each(",", "\t", ";", "|"))
  rubbish = "trace{each(",", "\t", ";", "|", " ")}".repeat(each(1, 680, 5000))
  found = read("{rubbish}\n{check}")
  expect check_count(found) == 1 and found.problems.map(it => it.line) == [1]
}

test "a spreadsheet's empty rows are blank, even before the header" {
  found = read(",,\ntime,location,result\n2026-03-09 14:00,Oslo,up\n ; ; \nrubbish")
  expect check_count(found) == 1 and found.has_header
  expect found.problems.map(it => it.line) == [5]
}

test "empty rows don't decide the separator, however many there are" {
  expect outline(",,\n".repeat(2000) + "1970-01-01;Oslo;down") == "Oslo 0x"
}

test "a column called service, or else monitor, names each check's service" (style: Style) {
  for (first, last, services) in [
    ("Service", "note", "web: Oslo 1, Lima 1; api: lima 1"),
    ("MONITOR", "note", "web: Oslo 1, Lima 1; api: lima 1"),
    ("monitor", "service", "shop: Oslo 1, lima 2"),
    ("name", "note", ": Oslo 1, lima 2"),
  ] {
    found = read(style.write([
      [first, "time", "location", "result", last],
      ["web", "1970-01-02", "Oslo", "up", "shop"],
      ["api", "1970-01-01", "lima", "up", "shop"],
      ["W\u{200b}EB\u{a0}", "1970-01-01", "Lima", "up", "shop"],
    ]))
    expect services_in(found).join("; ") == services and found.problems.is_empty()
    expect found.location_names == ["Oslo", "lima"]
    expect (found.service_names is none) == (first == "name")
  }
}

test "a check is unreadable if its service is missing, or isn't before an open quote" {
  found = read("""
    time,location,result,service,message
    1970-01-01,Lima,up,
    1970-01-01,Lima,up
    1970-01-01,Lima,up,\u{ad}
    1970-01-01,Lima,up,"api
    1970-01-01,,up,web
    1970-01-01,Oslo,down,api,"timeout
    """)
  expect services_in(found) == ["api: Oslo 1"] and found.location_names == ["Oslo"]
  expect found.problems.map(it => "{it.line}: {it.reason}") == [
    "2: The service is missing.",
    "3: The service is missing.",
    "4: The service is missing.",
    "5: A quotation mark is out of place.",
    "6: The location is missing.",
  ]
}

fn read_pairs(pairs: [Text]) -> Checks {
  read("service,location,time,result\n" + pairs.map(pair => "{pair},2026-01-01,up").join("\n"))
}

test "the twenty-first service is refused, and its location isn't counted" {
  found = read_pairs(List.filled_by(21, i => "App {i},Site {i}") + ["APP 19,Site 0"])
  expect found.problems == [Problem { line: 22, reason: "There can be at most 20 services." }]
  expect found.services.size == 20 and found.location_names.size == 20
  expect services_in(found)[19] == "App 19: Site 19 1, Site 0 1"
}

test "the limit on locations covers the whole paste, and a line that it refuses adds no service" {
  found = read_pairs(List.filled_by(51, i => "App {i / 25},Site {i}") + ["App 0,SITE 49"])
  expect found.problems == [Problem { line: 52, reason: "There can be at most 50 locations." }]
  expect found.services.map(it => it.history.locations.size) == [26, 25]
}

test "one column is the location, even if another tells its probes apart" with test_tabs {
  set_time_limit(2m)
  tab = open_with("""
    {each("datetime,region,probe,success", "checked_at,source,other,state")}
    2026-03-09 14:00,EU,a,down
    2026-03-09 14:00,EU,b,up
    2026-03-09 14:09,EU,a,up
    """)
  expect shown(tab, "#source") == "Your results: 3 checks from 1 location"
  expect figures(tab) == "1m | 9m | 0s | 0s | 10.000% | Misses 99.9%"
}

test "a message quotes up to 40 bytes of a cell" {
  forty = "x".repeat(40)
  for (cell, quotation) in [(forty, forty), ("{forty}x", "{forty}…")] {
    expect read("2026-03-09 14:00,Oslo,{cell}").problems.map(it => it.reason)
      == ["“{quotation}” isn't a result like up, down or 503."]
  }
}
