// Splits pasted text into rows of cells, and collects what's wrong with them.
import csv { Separator }
import ../timestamps

// Why a row can't be used.
pub data Flaw { reason: Text }

pub data Problem { line: Size, reason: Text }

// The separator that leaves the fewest of the first lines unread. The shape of the text only breaks
// a tie, since by that alone the commas in a note can outnumber the tabs around it.
pub fn separator_of(text: Str, count_unread: fn(Str, Separator) -> Int) -> Separator {
  opening = text.first_bytes(4096)
  likeliest = csv.guess_separator(opening)
  choices: List<Separator> = [likeliest, ',', '\t', ';', '|']
  choices.min_by(separator => count_unread(opening, separator)) else likeliest
}

// Calls `read_row` for each line that isn't blank, and says whether it's the first, which may be a
// header. Each line stands alone, so a stray quote can't swallow the lines after it.
pub fn for_each(
  text: Str,
  separator: Separator,
  read_row: fn([Text], Bool) fails Flaw,
) -> List<Problem> {
  var problems = List<Problem>(), is_first = true
  for index, line in text.lines() {
    cells = cells_of(line, separator) else {
      problems.push(Problem { line: index + 1, reason: "A quotation mark is out of place." })
      continue
    }

    if cells.all(cell => cell.is_empty()) { continue }
    read_row(cells, is_first) catch flaw {
      problems.push(Problem { line: index + 1, reason: flaw.reason })
    }

    is_first = false
  }

  problems
}

fn cells_of(line: Str, separator: Separator) -> List<Text>? {
  rows = csv.rows(line, separator) catch _ { return none }
  rows.flat_map(row => row.map(cell => "{cell.trim()}"))
}

pub fn time_in(cell: Str) -> Int {
  timestamps.parse(cell) else fail Flaw {
    reason: "{quoted(cell)} isn't a time like 2026-03-09 14:05, from 1970 to 2099.",
  }
}

pub fn quoted(cell: Str) -> Text {
  if cell.size > 40 { "“{cell.first_bytes(40)}…”" } else { "“{cell}”" }
}
