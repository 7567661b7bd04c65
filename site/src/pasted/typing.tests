// Lets a test write rows of cells in each of the ways that README.md allows.
pub table Divider | mark: Str | padding: Str {
  comma           | ","       | ""
  spaced_comma    | ","       | " "
  tab             | "\t"      | ""
  semicolon       | ";"       | ""
  bar             | "|"       | ""
  padded_bar      | "|"       | "\t"
}

pub data Style { divider: Divider, has_byte_order_mark: Bool, has_carriage_returns: Bool }

pub fn Style.write(self, rows: [List<Text>]) -> Text {
  var text = if @has_byte_order_mark { "\u{feff}" } else { "" }
  for row in rows {
    text.add(row.map(cell => @divider.write_cell(cell)).join(@divider.mark))
    text.add(if @has_carriage_returns { "\r\n" } else { "\n" })
  }

  text
}

// As in a spreadsheet's export, a cell that has some other separator in it isn't quoted.
fn Divider.write_cell(self, cell: Str) -> Text {
  if cell.contains(@mark) or cell.has('"') {
    "\"{cell.replace(`"`, `""`)}\""
  } else {
    "{@padding}{cell}{@padding}"
  }
}
