table Filler     | written: Str {
  comma          | ","
  semicolon      | ";"
  bar            | "|"
  space          | " "
  tab            | "\t"
  no_break_space | "\u{a0}"
  zero_width     | "\u{200b}"
}

test "separators and white space are blank, and anything else among them isn't" (
  before: List<Filler>,
  after: List<Filler>,
) {
  start = before.map(it => it.written).join("")
  end = after.map(it => it.written).join("")
  expect is_blank("{start}{end}")
  for other in ["0", "x", "Å", "-", ":", `"`, `""`] { expect not is_blank("{start}{other}{end}") }
}
