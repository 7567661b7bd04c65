import test_tabs
import ../testing/measuring { figures, shown }
import ../testing/reading { check_count, locations_in, outline, services_in }
import ../testing/steps { open_with }
import ../testing/typing { Kind, Style, text_of, unreadable_lines }
import ../timestamps

test "a header says which column is which" {
  text = "\u{feff}Status,Latency,Region,Timestamp\n503,12,\"Paris, TX\",1970-01-01T00:01:00Z"
  expect outline(text) == "Paris, TX 60x"
}

test "each bad line is named, and the good ones are still read" {
  found = read("""
    yesterday,Oslo,up

    1970-01-01 00:01,Oslo,slow
    1970-01-01 00:01,"Oslo,up
    1970-01-01 00:01,,up
    1970-01-01 00:01,Lima
    1970-01-01 00:02,Oslo,up
    """)
  expect locations_in(found).map(it => it.probes.size) == [1]
  expect found.problems.map(it => "{it.line}: {it.reason}") == [
    "1: “yesterday” isn't a time like 2026-03-09 14:05, from 1970 to 2099.",
    "3: “slow” isn't a result like up, down or 503.",
    "4: A quotation mark is out of place.",
    "5: The location is missing.",
    "6: Give a time, a location and a result, with commas or tabs between them.",
  ]
}

test "any text can be read" (text: Text) {
  found = read(text)
  expect check_count(found) + found.problems.size + Int(found.has_header)
    == text.lines().count(line => not rows.is_blank(line))
}

test "the good lines are read and the others are named, in any mixture" (kinds: List<Kind>) {
  found = read(text_of(kinds, "2026-01-01,Oslo,up", "time,location,result"))
  expect check_count(found) == kinds.count(kind => kind == :good)
  expect found.problems.map(it => Int(it.line)) == unreadable_lines(kinds)
}

test "a first line with a time in it isn't dropped as a header" {
  expect outline("1970-01-01,site,success,date") == "site 0+"
}

table Place | spelling: Str {
  oslo      | "Oslo"
  paris     | "Paris, Lamar, TX, US"
  rack      | "eu|west|1|a"
  office    | "hq; floor 2; desk 4; left"
}

type Position = Int where 0 <= it <= 2

test "checks read back as they were written, with the columns in any order under a header" (
  made: List<(u16, Place, Bool)>,
  style: Style,
  header: (Position, Bool)?,
) {
  var lines = List<List<Text>>()
  for (at, place, has_failed) in made {
    lines.push([timestamps.write(at), place.spelling, if has_failed { "down" } else { "up" }])
  }

  if header is some((first, swaps_the_rest)) {
    lines.insert(0, ["timestamp", "region", "status"])
    for edit cells in lines {
      cells.swap(0, first)
      if swaps_the_rest { cells.swap(1, 2) }
    }
  }

  found = read(style.write(lines))
  read_back = locations_in(found).flat_map(location => {
    location.probes.map(probe => "{probe.at} {location.name} {probe.has_failed}")
  })

  written = made.map(((at, place, has_failed)) => "{at} {place.spelling} {has_failed}")
  expect found.problems.is_empty()
  expect read_back.sorted() == written.sorted()
  expect locations_in(found).size == Place.all.count(place => made.any(check => check.1 == place))
}

test "a column called service, or else monitor, names each check's service" (style: Style) {
  for (first, last, services) in [
    ("Service", "note", "web: Oslo 1, Lima 1; api: lima 1"),
    ("MONITOR", "note", "web: Oslo 1, Lima 1; api: lima 1"),
    ("monitor", "service", "shop: Oslo 1, lima 2"),
    ("name", "note", "no name: Oslo 1, lima 2"),
  ] {
    found = read(style.write([
      [first, "time", "location", "result", last],
      ["web", "1970-01-02", "Oslo", "up", "shop"],
      ["api", "1970-01-01", "lima", "up", "shop"],
      ["W\u{200b}EB\u{a0}", "1970-01-01", "Lima", "up", "shop"],
    ]))
    expect services_in(found).join("; ") == services and found.problems.is_empty()
    expect found.location_names == ["Oslo", "lima"]
    expect (found.service_names is none) == (first == "name")
  }
}

test "a check is unreadable if its service is missing, or isn't before an open quote" {
  found = read("""
    time,location,result,service,message
    1970-01-01,Lima,up,
    1970-01-01,Lima,up
    1970-01-01,Lima,up,\u{ad}
    1970-01-01,Lima,up,"api
    1970-01-01,,up,web
    1970-01-01,Oslo,down,api,"timeout
    """)
  expect services_in(found) == ["api: Oslo 1"] and found.location_names == ["Oslo"]
  expect found.problems.map(it => "{it.line}: {it.reason}") == [
    "2: The service is missing.",
    "3: The service is missing.",
    "4: The service is missing.",
    "5: A quotation mark is out of place.",
    "6: The location is missing.",
  ]
}

test "one column is the location, even if another tells its probes apart" with test_tabs {
  set_time_limit(2m)
  tab = open_with("""
    {each("datetime,region,probe,success", "checked_at,source,other,state")}
    2026-03-09 14:00,EU,a,down
    2026-03-09 14:00,EU,b,up
    2026-03-09 14:09,EU,a,up
    """)
  expect shown(tab, "#source") == "Your results: 3 checks from 1 location"
  expect figures(tab) == "1m | 9m | 0s | 0s | 10.000% | Misses 99.9%"
}
