// Which cells of a line are read. The others are notes, or are ignored.
import ./rows { Flaw }

// `most_cells` is none if extra cells can do no harm.
pub type Layout { read_columns: List<Size>, most_cells: Size? }

// Without a header, `heading_count` is 0.
pub fn Layout.new(take read_columns: List<Size>, heading_count: Size) -> Layout {
  // A separator in free text moves every later cell along.
  can_shift = read_columns.any(column => column > 0 and not read_columns.has(column - 1))
  Layout { read_columns, most_cells: if can_shift { heading_count } else { none } }
}

pub fn Layout.check_width(self, cells: [Text]) {
  if @most_cells is some(most) and cells.size > most {
    fail Flaw {
      reason: "There are more cells than the header has. Put quotes around a message or a note that has a separator in it.",
    }
  }
}
