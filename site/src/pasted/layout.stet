// Which cells of a line are read. The others are notes, or are ignored.
import unicode
import ../rules/span { day }
import ../timestamps
import ./problems { Flaw, quoted }
import ./unseen { as_it_looks }

// `most_cells` is none if extra cells can do no harm.
pub type Layout { read_columns: List<Size>, most_cells: Size? }

// Without a header, `heading_count` is 0.
pub fn Layout.new(take read_columns: List<Size>, heading_count: Size) -> Layout {
  // A separator in free text moves every later cell along.
  can_shift = read_columns.any(column => column > 0 and not read_columns.has(column - 1))
  Layout { read_columns, most_cells: if can_shift { heading_count } else { none } }
}

pub fn Layout.check_width(self, cells: [Text]) {
  if @most_cells is some(most) and cells.size > most {
    fail Flaw {
      reason: "There are more cells than the header has. Put quotes around a message or a note that has a separator in it.",
    }
  }
}

pub fn Layout.time_in(self, cells: [Text], column: Size) -> Int {
  cell = cells[column]
  second = timestamps.parse(cell) else fail Flaw {
    reason: "{quoted(cell)} isn't a time like 2026-03-09 14:05, from 1970 to 2099.",
  }

  // A date alone would mean midnight, which is wrong if another cell has the rest of the time.
  if second % day == 0 and timestamps.is_date_alone(cell) and @may_have_time_of_day(cells) {
    fail Flaw { reason: "Put the date and the time of day in one cell, like 2026-03-09 14:05." }
  }

  second
}

fn Layout.may_have_time_of_day(self, cells: [Text]) -> Bool {
  for column, cell in cells {
    if starts_like_clock(cell) { return true }
    if not @read_columns.has(column) and starts_with_digit(cell) { return true }
  }

  false
}

fn starts_like_clock(cell: Str) -> Bool {
  (hours, some(rest)) = cell.cut(':') else return false
  hours.parse_digits(10) is some(0..=24) and rest.first_bytes(2).parse_digits(10) is some(0..=59)
}

fn starts_with_digit(cell: Str) -> Bool {
  not unicode.split_prefix_where(as_it_looks(cell), unicode.is_digit).0.is_empty()
}
