// Every time in this program is a whole number of seconds since 1970 began, in UTC.

pub const minute = 60
pub const hour = 60 * minute
pub const day = 24 * hour

// The seconds from `from` up to `to`, which isn't one of them. So spans that touch share nothing.
pub data Span { from: Int, to: Int } where from < to

// Returns none unless there's at least a second between the two.
pub fn Span.between(from: Int, to: Int) -> Span? {
  if from < to { Span { from, to } } else { none }
}

pub fn Span.length(self) -> Int { @to - @from }

pub fn Span.middle(self) -> Int { @from + @length() / 2 }

pub fn Span.has(self, second: Int) -> Bool { @from <= second < @to }

pub fn Span.overlap(self, other: Span) -> Span? {
  claim every second: Int {
    (result is some(shared) and shared.has(second)) == (@has(second) and other.has(second))
  }

  Span.between(max(@from, other.from), min(@to, other.to))
}

// The shortest span that holds both.
pub fn Span.joined(self, other: Span) -> Span {
  Span { from: min(@from, other.from), to: max(@to, other.to) }
}

// The shortest span that holds them all, or none if there aren't any.
pub fn Span.around(spans: [Span]) -> Span? {
  first = try spans.min_by(span => span.from)
  last = try spans.max_by(span => span.to)
  first.joined(last)
}

pub spec fn are_in_order(spans: [Span]) -> Bool {
  every later in 0..spans.size {
    every earlier in 0..later { spans[earlier].to <= spans[later].from }
  }
}

expect Span { from: 0, to: 10 }.overlap(Span { from: 5, to: 20 }) == Span { from: 5, to: 10 }
expect Span { from: 0, to: 10 }.overlap(Span { from: 10, to: 20 }) is none
expect Span { from: 8, to: 10 }.joined(Span { from: 1, to: 2 }) == Span { from: 1, to: 10 }
