// Splits pasted text into lines, and those into cells.
import csv { Separator }
import ./problems { Flaw }

// Error messages and notes have quotes in them, and logs and people don't escape those.
const as_people_write = csv.Leniency { quotes: :allow_stray, trim_around_quotes: true }

pub const separators: List<Separator> = [',', '\t', ';', '|']

// The separator is chosen from at least this much of a paste.
const opening_bytes = 4096
const opening_lines = 20

// The first is number 1.
pub data Line { number: Size, text: Str }

// If a quote is left open, the last cell has only the part that's on this line.
pub data Row { cells: List<Text>, has_open_quote: Bool }

pub fn Row.whole_cells(self) -> [Text] { @cells[..@cells.size - Int(@has_open_quote)] }

pub const misplaced_quote = Flaw { reason: "A quotation mark is out of place." }

// The separator that leaves the fewest of the first lines unread. The shape of the text only breaks
// a tie, since by that alone the commas in a note can outnumber the tabs around it.
pub fn separator_of(text: Str, count_unread: fn(Str, Separator) -> Int) -> Separator {
  opening = opening_of(text)
  likeliest = csv.guess_separator(opening)
  choices = [likeliest] + separators
  choices.min_by(separator => count_unread(opening, separator)) else likeliest
}

fn opening_of(text: Str) -> Text {
  var opening = "", count = 0
  for line in text.split('\n') {
    if is_blank(line) { continue }
    opening.add("{line.first_bytes(opening_bytes)}\n")
    count += 1
    if count >= opening_lines and opening.size >= opening_bytes { break }
  }

  opening
}

// A spreadsheet writes an empty row as just its separators.
pub fn is_blank(line: Str) -> Bool {
  claim result == every code in utf8_chars(line) {
    is_blank_char(code) or code == Int(',') or code == Int(';') or code == Int('|')
  }

  for mark in line.chars {
    if not (mark is ',' | ';' | '|' or "{mark}".is_blank()) { return false }
  }

  true
}

pub fn filled_lines(text: Str) -> List<Line> {
  claim result.map(line => line.text) == text.lines().filter(line => not is_blank(line))
  claim every line in result { text.lines().get(line.number - 1) == line.text }

  var filled = List<Line>()
  for index, line in text.lines() {
    if not is_blank(line) { filled.push(Line { number: index + 1, text: line }) }
  }

  filled
}

// Fails unless every cell is whole.
pub fn Line.cells(self, separator: Separator) -> List<Text> {
  row = @row(separator)
  if row.has_open_quote { fail misplaced_quote }
  row.cells
}

// Each line stands alone, so a stray quote can't swallow the lines after it.
pub fn Line.row(self, separator: Separator) -> Row {
  cells = split(@text, separator) catch csv.ParseError(error) {
    if error.kind != :unclosed_quote or @text.has('\r') { fail misplaced_quote }
    closed = split("{@text}\"", separator) catch _ { fail misplaced_quote }
    return Row { cells: closed, has_open_quote: true }
  }

  Row { cells, has_open_quote: false }
}

fn split(line: Str, separator: Separator) -> List<Text> {
  rows = csv.rows(csv.repair(line, separator, as_people_write), separator)
  if rows.size > 1 {
    fail Flaw { reason: "There's a line break inside this line." }
  }

  rows.flat_map(row => row.map(cell => "{cell.trim()}"))
}
