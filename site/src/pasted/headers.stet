// Finds the header of either field, and any other line that's meant as one.
import csv { Separator }
import ../timestamps
import ./problems { Flaw, Problem, quoted }
import ./rows { Line }
import ./unseen { word_in }

const service_headings: [Str; 2] = ["service", "monitor"]

// The first line's cells as words, if it could be a header. A line with a time in it can't.
pub fn headings_in(lines: [Line], separator: Separator) -> List<Text> {
  first = lines.first() else return []
  cells = first.cells(separator) catch _ { return [] }
  if has_time(cells) { return [] }
  cells.map(word_in)
}

fn has_time(cells: [Text]) -> Bool { cells.any(cell => timestamps.parse(cell) is not none) }

pub fn service_column(headings: [Text]) -> Size? { find_any(headings, service_headings) }

// An earlier choice is preferred, wherever its column is.
pub fn find_any(headings: [Text], choices: [Str]) -> Size? {
  for choice in choices {
    if headings.find_where(heading => heading == choice) is some(position) { return position }
  }

  none
}

// What to say of an unreadable line. `in_use` has the paste's headings, if it has a header.
pub fn problem_with(line: Line, flaw: Flaw, separator: Separator, in_use: [Text]) -> Problem {
  if not is_stray_header(line, separator, in_use) {
    return Problem { line: line.number, reason: flaw.reason }
  }

  Problem {
    line: line.number,
    reason: "This looks like a header for services, so nothing can be loaded until it's corrected or removed.",
    is_stray_header: true,
  }
}

// Without such a line, the ones below it would be read as the wrong service's.
fn is_stray_header(line: Line, separator: Separator, in_use: [Text]) -> Bool {
  // Millions of lines may be unreadable, and this spares most of them from being split again.
  whole = word_in(line.text)
  if not service_headings.any(heading => whole.contains(heading)) { return false }

  cells = pieces_of(line, separator)
  if has_time(cells) { return false }
  if is_other_header(cells, in_use) { return true }

  // A header that's typed above pasted lines may not have their separator.
  rows.separators.filter(other => other != separator and line.text.has(other)).any(other => {
    pieces = pieces_of(line, other)
    pieces.size >= cells.size and not has_time(pieces) and is_other_header(pieces, in_use)
  })
}

fn is_other_header(cells: [Text], in_use: [Text]) -> Bool {
  headings = cells.map(word_in)
  service_column(headings) is not none and headings != in_use
}

// The line's cells. If its quotes are out of place, they're ignored.
fn pieces_of(line: Line, separator: Separator) -> List<Text> {
  line.cells(separator) catch _ {
    line.text.replace(`"`, "").split(separator).list().map(piece => "{piece.trim()}")
  }
}

// Says how to write a header, given what its own field's columns are called.
pub fn advice(columns: Str) -> Text {
  "A header comes first, with the same separator as the other lines. {columns} For the service, use {one_of(service_headings)}."
}

pub fn one_of(choices: [Str]) -> Text {
  (listed, last) = (choices.map(quoted), choices.size - 1)
  "{listed[..last].join(", ")} or {listed[last]}"
}
