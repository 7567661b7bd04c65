// Reads and writes the times in pasted text and in fields.
import zone
import ./calendar { date_of }
import ./rules/span { Span }
import ./wording

// The years 1970 to 2099. A time outside them is surely a slip, and would stretch the ruler.
pub const known_years = Span { from: 0, to: 4_102_444_800 }

// Reads ISO 8601, which is taken as UTC unless it has an offset, or Unix seconds or milliseconds.
pub fn parse(text: Str) -> Int? {
  second = try (parse_unix(text) else parse_iso(text))
  if known_years.has(second) { second } else { none }
}

// Only a date, in any of ISO's forms, can have a time of day added to it.
pub fn is_date_alone(text: Str) -> Bool { parse_iso("{without_utc(text)}T00") is not none }

fn without_utc(text: Str) -> Str { text.strip_suffix(" UTC") else text }

fn parse_unix(text: Str) -> Int? {
  match text.size {
    10 => text.parse_digits(10)
    13 => (try text.parse_digits(10)) / 1000
    else => none
  }
}

fn parse_iso(text: Str) -> Int? {
  parsed = try zone.parse_iso8601(without_utc(text))
  local = parsed.local_time()
  calendar.start_of(local.date) + local.time.ms_since_midnight() / 1000 - (parsed.offset else 0)
}

// Gives "2026-03-09 14:05", with seconds only if there are some.
pub fn write(second: Int) -> Text { "{date_of(second)} {wording.clock(second)}" }
