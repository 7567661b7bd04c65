// Reads maintenance windows: a start, an end and perhaps a note on each line.
import csv { Separator }
import ../rules/history { Maintenance }
import ../rules/span { Span }
import ./headers { one_of, service_column }
import ./layout { Layout }
import ./names { Names, is_missing }
import ./problems { Flaw, Problem, quoted }
import ./rows

pub data Windows { windows: List<Maintenance>, problems: List<Problem>, has_header: Bool }

const start_headings: [Str; 3] = ["start", "from", "begin"]
const end_headings: [Str; 4] = ["end", "to", "until", "finish"]

pub const header_advice = headers.advice(
  "Call its first column {one_of(start_headings)}. For the end, use {one_of(end_headings)}."
)

data Columns {
  headings: List<Text> = [],
  end: Size = 1,
  service: Size? = none,
  layout: Layout = Layout([0, 1], 0),
}

// `services` is none if the checks don't name theirs, and then a window's is only a note.
pub fn read(text: Str, services: Names? = none) -> Windows {
  // Each line that isn't blank or the header is either read or counted as unreadable.
  claim result.windows.size + result.problems.size + Int(result.has_header)
    == text.lines().count(line => not rows.is_blank(line))

  separator =
    rows.separator_of(text, (part, tried) => read_with(part, tried, services).problems.size)
  read_with(text, separator, services)
}

fn read_with(text: Str, separator: Separator, services: Names?) -> Windows {
  lines = rows.filled_lines(text)
  headed = columns_under(headers.headings_in(lines, separator), services is not none)
  has_header = headed is not none
  columns = headed else Columns {}
  var windows = List<Maintenance>(), problems = List<Problem>()
  for line in lines[Int(has_header)..] {
    windows.push(window_in(line.cells(separator), columns, services)) catch flaw {
      problems.push(headers.problem_with(line, flaw, separator, columns.headings))
    }
  }

  Windows { windows, problems, has_header }
}

fn columns_under(headings: [Text], has_services: Bool) -> Columns? {
  if not start_headings.has(try headings.first()) { return none }
  end: Size = headings.find_where(heading => end_headings.has(heading)) else 1
  service = if has_services { service_column(headings) } else { none }
  layout = Layout([0, end, service].filter_map(it => it), headings.size)
  Columns { headings, end, service, layout }
}

fn window_in(cells: [Text], columns: Columns, services: Names?) -> Maintenance {
  columns.layout.check_width(cells)
  if cells.size <= columns.end {
    fail Flaw { reason: "Give a start and an end, with a comma or a tab between them." }
  }

  (start, end) = (columns.layout.time_in(cells, 0), columns.layout.time_in(cells, columns.end))
  span = Span.between(start, end) else fail Flaw { reason: "The end has to be after the start." }
  var service: Text? = none, notes = List<Text>()
  for column, cell in cells {
    if column == columns.service and services is some(known) {
      service = service_named(cell, known)
    } else if column != 0 and column != columns.end and not cell.is_empty() {
      notes.push(cell)
    }
  }

  Maintenance { span, note: notes.join(", "), service }
}

// The name as the checks spell it, or none if the cell has no name.
fn service_named(cell: Str, services: Names) -> Text? {
  if services.find(cell) is some(position) { return services.listed[position] }
  if is_missing(cell) { return none }
  fail Flaw { reason: "There are no checks of {quoted(cell)}." }
}

test "windows may have a header and notes, and can't run backward" {
  found = read("""
    Start,End,Note
    1970-01-01 00:01, 1970-01-01 00:02, Disks, cables
    1970-01-01 00:05, 1970-01-01 00:05
    1970-01-01 00:05
    1970-01-02, 1970-01-03
    """)
  expect found.windows == [
    Maintenance { span: Span { from: 60, to: 120 }, note: "Disks, cables" },
    Maintenance { span: Span { from: 86_400, to: 172_800 } },
  ]
  expect found.problems.map(it => it.line) == [3, 4]
}
