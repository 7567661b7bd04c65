// Whether a check passed or failed, as "A check's result" in README.md says. One of the line's
// cells decides, so `deciding_cell` finds that, and `is_failure` reads it.
import ./headers { find_any }
import ./problems { Flaw, quoted }
import ./unseen { word_in }

// The earliest of these is preferred.
pub const result_headings: [Str; 5] = ["result", "success", "status", "status_code", "state"]

// Without a header, the result is the third cell, and the fourth may be another or anything else.
pub type ResultColumns = headed(preferred: Size, others: List<Size>) | unheaded

const third_column = 2
const fourth_column = 3

type Meaning = pass | failure_word | failure_number | empty | unknown

fn meaning_of(word: Str) -> Meaning {
  match word {
    "up" | "ok" | "pass" | "passed" | "success" | "true" | "1" => :pass
    "down" | "fail" | "failed" | "failure" | "error" | "timeout" | "false" => :failure_word
    "0" | "000" => :failure_number
    "" => :empty
    else => match word.parse_digits(10) {
      some(200..=399) => :pass
      some(400..=599) => :failure_number
      else => :unknown
    }
  }
}

// Returns none if no heading is a result's.
pub fn ResultColumns.under(headings: [Text]) -> ResultColumns? {
  preferred = try find_any(headings, result_headings)
  var others = List<Size>()
  for column, heading in headings {
    if column != preferred and result_headings.has(heading) { others.push(column) }
  }

  :headed(preferred, others)
}

// The columns that are known to hold results.
pub fn ResultColumns.all(self) -> List<Size> {
  match self {
    :headed(preferred, others) => [preferred] + others
    :unheaded => [third_column]
  }
}

// Returns none if the line leaves that cell off.
pub fn ResultColumns.deciding_cell(self, cells: [Text]) -> Str? {
  column = match self {
    :headed(preferred, others) => others.first_where(it => overrules(cells, it)) else preferred
    :unheaded => if fourth_overrules(cells) { fourth_column } else { third_column }
  }

  if column < cells.size { cells[column][..] } else { none }
}

// A page can answer 200 and still fail its check, and a timeout has no code at all. But a 404
// beside "up" may be what was expected, so a number overrules nothing.
fn overrules(cells: [Text], column: Size) -> Bool {
  column < cells.size and meaning_of(word_in(cells[column])) == :failure_word
}

// With no heading, "false" could answer any question. And an unknown word in the third cell may
// mean that the cells aren't what they're taken for.
fn fourth_overrules(cells: [Text]) -> Bool {
  word = word_in(cells.get(fourth_column) else return false)
  meaning_of(word) == :failure_word
    and word != "false"
    and meaning_of(word_in(cells[third_column])) != :unknown
}

pub fn is_failure(cell: Str) -> Bool {
  match meaning_of(word_in(cell)) {
    :pass => false
    :failure_word | :failure_number => true
    :empty | :unknown => fail Flaw { reason: "{quoted(cell)} isn't a result like up, down or 503." }
  }
}
