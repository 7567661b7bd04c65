// Lets a test write lines in each of the ways that people and their programs do.

pub table Divider | mark: Str | padding: Str {
  comma           | ","       | ""
  spaced_comma    | ","       | " "
  tab             | "\t"      | ""
  semicolon       | ";"       | ""
  bar             | "|"       | ""
  padded_bar      | "|"       | "\t"
}

pub data Style { divider: Divider, has_byte_order_mark: Bool, has_carriage_returns: Bool }

pub fn Style.write(self, rows: [List<Text>]) -> Text {
  var text = if @has_byte_order_mark { "\u{feff}" } else { "" }
  for row in rows {
    text.add(row.map(cell => @divider.write_cell(cell)).join(@divider.mark))
    text.add(if @has_carriage_returns { "\r\n" } else { "\n" })
  }

  text
}

// As in a spreadsheet's export, a cell that has some other separator in it isn't quoted.
fn Divider.write_cell(self, cell: Str) -> Text {
  if cell.contains(@mark) or cell.has('"') {
    "{@padding}\"{cell.replace(`"`, `""`)}\"{@padding}"
  } else {
    "{@padding}{cell}{@padding}"
  }
}

// The kinds of line that a paste may have, in any order.
pub type Kind =
  | good
  | header
  | empty
  | spaces
  | only_commas
  | only_separators
  | stray_quote
  | prose
  | bad_time

pub fn text_of(kinds: [Kind], good: Str, header: Str) -> Text {
  var text = ""
  for kind in kinds {
    text.add(match kind {
      :good => good
      :header => header
      :empty => ""
      :spaces => " \t"
      :only_commas => ",,"
      :only_separators => " ; |\t;"
      :stray_quote => "\"2026-01-01"
      :prose => "Exported today"
      :bad_time => "2026-02-30,2026-03-01,up"
    })

    text.add("\n")
  }

  text
}

// A header is unreadable too, unless only blank lines come before it.
pub fn unreadable_lines(kinds: [Kind]) -> List<Int> {
  var numbers = List<Int>(), is_first = true
  for index, kind in kinds {
    if kind is :empty | :spaces | :only_commas | :only_separators { continue }
    if kind != :good and not (kind == :header and is_first) { numbers.push(index + 1) }
    is_first = false
  }

  numbers
}

// A piece of the free text that a monitor or a person adds to a line, without quoting it for CSV.
pub table Phrase | wording: Str {
  word           | "timeout"
  quotation      | `"/health"`
  listing        | `"db, cache; queue|web"`
  inches         | `3.5"`
  json           | `{"error":"refused"}`
}

pub fn prose_of(phrases: [Phrase]) -> Text { phrases.map(it => it.wording).join(" ") }

pub data Column { heading: Text, cell: Text, is_read: Bool = true }

pub fn read_column(heading: Str, cell: Str) -> Column { Column { heading, cell } }

// Each drawn number picks the column that comes next.
pub fn shuffled(take columns: List<Column>, picks: [u8]) -> List<Column> {
  for i, pick in picks {
    if i < columns.size { columns.swap(i, i + pick % (columns.size - i)) }
  }

  columns
}

// A header and one line, with nothing in quotes.
pub fn headed_line(columns: [Column], divider: Divider) -> Text {
  between = "{divider.mark}{divider.padding}"
  "{columns.map(it => it.heading).join(between)}\n{columns.map(it => it.cell).join(between)}"
}

// Spaces of any kind, and characters that can't be seen.
pub table Unseen  | written: Str | has_width: Bool | is_white_space: Bool {
  space           | " "          | true            | true
  vertical_tab    | "\u{b}"      | true            | true
  no_break_space  | "\u{a0}"     | true            | true
  thin_space      | "\u{2009}"   | true            | true
  wide_space      | "\u{3000}"   | true            | true
  zero_width      | "\u{200b}"   | false           | true
  direction_mark  | "\u{200e}"   | false           | false
  soft_hyphen     | "\u{ad}"     | false           | false
  byte_order_mark | "\u{feff}"   | false           | true
}

pub fn unseen_text(marks: [Unseen]) -> Text { marks.map(it => it.written).join("") }
