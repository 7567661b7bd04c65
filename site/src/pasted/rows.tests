import test_tabs { css, open_tab }
import ../testing/measuring { every_second, totals }
import ../testing/reading { check_count, locations_in, outline }
import ../testing/steps { fill_in }
import ../testing/typing { Divider, Phrase, Unseen, prose_of }
import ./checks

type Filler = divider(Divider) | unseen(Unseen)

fn blank_text(fillers: [Filler]) -> Text {
  var text = ""
  for filler in fillers {
    match filler {
      :divider(divider) => text.add(divider.mark)
      :unseen(unseen) => if unseen.is_white_space { text.add(unseen.written) }
    }
  }

  text
}

test "separators and white space are blank, and anything else among them isn't" (
  before: List<Filler>,
  after: List<Filler>,
) {
  (start, end) = (blank_text(before), blank_text(after))
  expect is_blank("{start}{end}")
  for other in ["0", "x", "Å", "-", ":", `"`, `""`] { expect not is_blank("{start}{other}{end}") }
}

test "a spreadsheet's empty rows are blank, even before the header" {
  found = checks.read(",,\ntime,location,result\n2026-03-09 14:00,Oslo,up\n ; ; \nrubbish")
  expect check_count(found) == 1 and found.has_header
  expect found.problems.map(it => it.line) == [5]
}

test "empty rows don't decide the separator, however many there are" {
  expect outline(",,\n".repeat(2000) + "1970-01-01;Oslo;down") == "Oslo 0x"
}

test "cells may be parted by commas, tabs, semicolons or bars" {
  text = "1970-01-01 00:01,Oslo,up\r\n\r\n1970-01-01 00:02,New York,DOWN\r\n"
  expect outline(text.replace(",", each(",", ", ", "\t", ";", " | "))) == "Oslo 60+; New York 120x"
}

test "a lone line that no separator can read is still explained by its own cells" {
  found = checks.read("2026-01-01,Oslo,slow".replace(",", each(",", "\t", ";", "|")))
  expect found.problems.map(it => it.reason) == ["“slow” isn't a result like up, down or 503."]
}

test "a long first line that can't be read doesn't decide the separator" {
  check = ["1970-01-01", "Oslo", "down"].join(each(",", "\t", ";", "|"))
  rubbish = "trace{each(",", "\t", ";", "|", " ")}".repeat(each(1, 680, 5000))
  found = checks.read("{rubbish}\n{check}")
  expect check_count(found) == 1 and found.problems.map(it => it.line) == [1]
}

test "a line with a second check hidden behind a CR isn't read as just the first" {
  found = checks.read("1970-01-01 00:01,Oslo,up\r1970-01-01 00:02,Oslo,down")
  expect locations_in(found).is_empty() and found.problems.size == 1
}

test "a failure is read even if its message has quotation marks in it" {
  message = each(`Get "/health": timeout`, `"/health" timed out`, ` "timeout, twice" `)
  line = ["1970-01-01 00:01", "Oslo", "down", message].join(each(",", "\t", ";", "|"))
  expect outline(line) == "Oslo 60x"
}

test "a quoted cell may have spaces round it, as the other cells may" {
  expect outline(`1970-01-01 00:01, "Paris, TX" , up`) == "Paris, TX 60+"
}

test "an empty cell beside a quoted one keeps its place between tabs" {
  text = "time\tnote\tlocation\terror\tresult\n1970-01-01 00:01\t\t\"Oslo\"\t\tup"
  expect outline(text) == "Oslo 60+"
}

test "a message after a check changes nothing" (message: List<Phrase>, divider: Divider) {
  cells: List<Text> = ["1970-01-01 00:01", "Oslo", "down", prose_of(message)]
  expect outline(cells.join("{divider.mark}{divider.padding}")) == "Oslo 60x"
}

test "a line with a quote left open is read exactly when its check's columns all come first" (
  message: List<Phrase>,
  divider: Divider,
) {
  open_cell = "\"{prose_of(message).replace(`"`, `""`)}"
  between = "{divider.mark}{divider.padding}"
  (column_count, has_header) = each((3, false), (3, true), (4, true))
  for position in 0..=column_count {
    // Quotes in a later cell would close the one that's meant to stay open.
    name = if position > 1 { `"Oslo"` } else { "Oslo" }
    var lines: List<List<Text>> = [
      ["time", "location", "result", "state"],
      ["1970-01-01 00:01", name, "down", "down"],
      ["1970-01-01 00:02", name, "up", "up"],
    ]
    for edit cells in lines { cells.truncate(column_count) }
    for i, cell in ["message", open_cell[..], "fine"] { lines[i].insert(position, cell) }
    if not has_header {
      lines.remove(0)
      lines[1].remove(position)
    }

    found = checks.read(lines.map(cells => cells.join(between)).join("\n"))
    marks = locations_in(found).flat_map(it => it.probes.map(probe => (probe.at, probe.has_failed)))
    if position == column_count {
      expect marks == [(60, true), (120, false)] and found.problems.is_empty()
    } else {
      expect marks == [(120, false)] and found.problems.map(it => Int(it.line)) == [lines.size - 1]
    }
  }
}

test "a result or a location that may go on in the next line isn't read" {
  found = checks.read(
    each(
      "1970-01-01,Oslo,\"up",
      "time,result,location\n1970-01-01,up,\"Oslo",
      "time,location,status_code,state\n1970-01-01,Oslo,200,\"down",
    )
  )
  expect found.problems.map(it => it.reason) == ["A quotation mark is out of place."]
}

test "a quote that's left open hides neither a time of day nor a second check" {
  found = checks.read(
    each("1970-01-01,Oslo,down,\"14:05", "1970-01-01,Oslo,up,\"ok\r1970-01-02,Oslo,down")
  )
  expect locations_in(found).is_empty() and found.problems.size == 1
}

test "a failure whose quoted message runs over two lines is still an outage" with test_tabs {
  set_time_limit(2m)
  tab = open_tab("/")
  fill_in(tab, """
    time,location,result,message
    2026-03-09 14:00,Oslo,up,
    2026-03-09 14:05,Oslo,down,"timeout
    after 30s"
    2026-03-09 14:10,Oslo,up,
    """)
  expect tab.texts(css(".found")) == ["3 checks from 1 location", "0 windows"]
  expect tab.texts(css(".problems li")).map(it => "{it.cut(':').0}") == ["Line 4"]
  tab.click("Skip 1 line and load")
  expect totals(tab) == "6m | 5m | 0s | 0s" and every_second(tab) == "11m"
}
