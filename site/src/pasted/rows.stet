// Splits pasted text into rows of cells, and collects what's wrong with them.
import csv
import ../timestamps

// Why a row can't be used.
pub data Flaw { reason: Text }

pub data Problem { line: Size, reason: Text }

// Calls `read_row` for each line that isn't blank, and says whether it's the first, which may be a
// header. Each line stands alone, so a stray quote can't swallow the lines after it.
pub fn for_each(text: Str, read_row: fn([Text], Bool) fails Flaw) -> List<Problem> {
  body = text.strip_prefix("\u{feff}") else text
  separator = csv.guess_separator(body.first_bytes(4096))
  var problems = List<Problem>(), is_first = true
  for index, line in body.lines() {
    cells = cells_of(line, separator) else {
      problems.push(Problem { line: index + 1, reason: "A quotation mark is out of place." })
      continue
    }

    if cells.all(cell => cell.is_empty()) { continue }
    read_row(cells, is_first) catch flaw {
      problems.push(Problem { line: index + 1, reason: flaw.reason })
    }

    is_first = false
  }

  problems
}

fn cells_of(line: Str, separator: csv.Separator) -> List<Text>? {
  rows = csv.rows(line, separator) catch _ { return none }
  rows.flat_map(row => row.map(cell => "{cell.trim()}"))
}

pub fn time_in(cell: Str) -> Int {
  timestamps.parse(cell) else fail Flaw {
    reason: "{quoted(cell)} isn't a time like 2026-03-09 14:05, from 1970 to 2099.",
  }
}

pub fn quoted(cell: Str) -> Text {
  if cell.size > 40 { "“{cell.first_bytes(40)}…”" } else { "“{cell}”" }
}
