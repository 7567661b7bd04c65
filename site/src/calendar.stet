// The calendar's units, which the ruler is marked in. Everything is in UTC.
import time
import ./rules/span { Span, day, hour, minute }

// A grain is either a fixed number of seconds or a number of months, whose `seconds` is an average.
pub table Grain | seconds: Int | months: Int {
  second        | 1            | 0
  minute        | minute       | 0
  five_minutes  | 5 * minute   | 0
  hour          | hour         | 0
  day           | day          | 0
  month         | 730 * hour   | 1
  quarter       | 2190 * hour  | 3
  year          | 365 * day    | 12
}

pub fn date_of(second: Int) -> time.Date { time.Date.from_day_number(second.floor_div(day)) }

pub fn start_of(date: time.Date) -> Int { Int(date.day_number()) * day }

// Months are numbered from January of the year 0, so that they can be added and divided.
pub fn month_number(second: Int) -> Int {
  date = date_of(second)
  Int(date.year) * 12 + date.month - 1
}

fn month_start(number: Int) -> Int {
  start_of(time.Date.of(number / 12, number % 12 + 1, 1) else panic("the year is out of range"))
}

// The minute, day or other unit that a second falls in.
pub fn Grain.cell_at(self, second: Int) -> Span {
  if @months == 0 {
    from = second - second.floor_mod(@seconds)
    return Span { from, to: from + @seconds }
  }

  first = month_number(second) / @months * @months
  Span { from: month_start(first), to: month_start(first + @months) }
}

// Every whole cell that overlaps the span, in order.
pub fn Grain.cells(self, span: Span) -> List<Span> {
  var cells = List<Span>(), from = span.from
  while from < span.to {
    cell = @cell_at(from)
    from = cell.to
    cells.push(cell)
  }

  cells
}

pub fn Grain.round_out(self, span: Span) -> Span {
  @cell_at(span.from).joined(@cell_at(span.to - 1))
}

pub fn Grain.fits(self, span: Span) -> Bool { @round_out(span) == span }

// Moves a period by its own length. One of whole months stays whole, however long they are.
pub fn step(period: Span, count: Int) -> Span {
  if not Grain.month.fits(period) {
    seconds = count * period.length()
    return Span { from: period.from + seconds, to: period.to + seconds }
  }

  (first, end) = (month_number(period.from), month_number(period.to))
  months = count * (end - first)
  Span { from: month_start(first + months), to: month_start(end + months) }
}
