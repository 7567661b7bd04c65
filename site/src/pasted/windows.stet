// Reads maintenance windows: a start, an end and perhaps a note on each line.
import csv { Separator }
import ../rules/history { Maintenance }
import ../rules/span { Span }
import ./rows { Flaw, Problem }

pub data Windows { windows: List<Maintenance>, problems: List<Problem>, has_header: Bool }

pub fn read(text: Str) -> Windows {
  // Each line that isn't blank or the header is either read or counted as unreadable.
  claim result.windows.size + result.problems.size + Int(result.has_header)
    == text.lines().count(line => not rows.is_blank(line))

  read_with(text, rows.separator_of(text, (part, tried) => read_with(part, tried).problems.size))
}

fn read_with(text: Str, separator: Separator) -> Windows {
  lines = rows.filled_lines(text)
  names = rows.headings(lines, separator)
  has_header = names.first() is some("start" | "from" | "begin")
  named_end = names.find_where(name => name is "end" | "to" | "until" | "finish")
  end_column: Size = if has_header { named_end else 1 } else { 1 }
  var windows = List<Maintenance>(), problems = List<Problem>()
  for line in lines[Int(has_header)..] {
    windows.push(window_in(line.cells(separator), end_column)) catch flaw {
      problems.push(Problem { line: line.number, reason: flaw.reason })
    }
  }

  Windows { windows, problems, has_header }
}

fn window_in(cells: [Text], end_column: Size) -> Maintenance {
  if cells.size <= end_column {
    fail Flaw { reason: "Give a start and an end, with a comma or a tab between them." }
  }

  span = Span.between(rows.time_in(cells, 0), rows.time_in(cells, end_column))
    else fail Flaw { reason: "The end has to be after the start." }
  others = cells[1..end_column] + cells[end_column + 1..]
  Maintenance { span, note: others.filter(cell => not cell.is_empty()).join(", ") }
}

test "windows may have a header and notes, and can't run backward" {
  found = read("""
    Start,End,Note
    1970-01-01 00:01, 1970-01-01 00:02, Disks, cables
    1970-01-01 00:05, 1970-01-01 00:05
    1970-01-01 00:05
    1970-01-02, 1970-01-03
    """)
  expect found.windows == [
    Maintenance { span: Span { from: 60, to: 120 }, note: "Disks, cables" },
    Maintenance { span: Span { from: 86_400, to: 172_800 } },
  ]
  expect found.problems.map(it => it.line) == [3, 4]
}
