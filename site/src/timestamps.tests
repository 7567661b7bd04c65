test "one moment can be written in many ways" {
  text = each(
    "2026-03-09T14:05:00Z",
    "2026-03-09 14:05",
    "2026-03-09 14:05:00 UTC",
    "2026-03-09T15:35:00+01:30",
    "2026-03-09T09:05:00.900-05:00",
    "1773065100",
    "1773065100999",
  )
  expect parse(text) == 1_773_065_100
}

test "a time that's impossible, ambiguous or absurd is refused" {
  expect parse(
    each(
      "",
      "2026-02-30 10:00",
      "03/09/2026 14:05",
      "9026-03-09 14:05",
      "1969-12-31",
      "200",
      "2026-03-09 14:05 CET",
    )
  ) is none
}

test "what's written reads back" (second: u32) {
  expect parse(write(second)) == if known_years.has(second) { some(Int(second)) } else { none }
}

expect is_date_alone(each("2026-03-09", "2026-03-09 UTC", "20260309", "2026-W11-1"))

expect not is_date_alone(
  each("2026-03-09 00:00", "2026-03-09 00 UTC", "2026-03-09T00", "1773014400")
)
