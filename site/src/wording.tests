import ./targets
import ./testing/dates { during }

expect [0, 59, 3600, 3601, 90_061].map(duration) == ["0s", "59s", "1h", "1h 1s", "1d 1h 1m 1s"]
expect percent(99_005) == "99.005%" and percent(0) == "0.000%" and percent(100_000) == "100%"
expect target(99_000) == "99%" and target(99_950) == "99.95%" and target(99_999) == "99.999%"

expect period(during("2026-01-01", "2027-01-01")) == "2026"
expect period(during("2026-04-01", "2026-07-01")) == "Q2 2026"
expect period(during("2026-03-01", "2026-04-01")) == "March 2026"
expect period(during("2026-03-09", "2026-03-10")) == "Mon 9 Mar 2026"
expect period(during("2026-03-09", "2026-03-12")) == "9 Mar 2026 – 11 Mar 2026"
expect period(during("2026-03-09 14:05", "2026-03-09 15:00:07")) == "9 Mar 2026, 14:05–15:00:07"

expect period(during("2026-03-09 23:00", "2026-03-10 01:00"))
  == "9 Mar 2026, 23:00 – 10 Mar 2026, 01:00"

test "a length reads back to the second" (seconds: u32) {
  var total = 0
  for part in duration(seconds).words() {
    count = part[..part.size - 1].to_int() else panic("{part} has no number")
    total += count * match part[part.size - 1..] {
      "d" => 86_400
      "h" => 3600
      "m" => 60
      "s" => 1
      else => panic("{part} has no unit")
    }
  }

  expect total == seconds
}

type Thousandths = Decimal(3)

test "every availability and every target reads back exactly" {
  for share in 0..=100_000 {
    for text in [percent(share), target(share)] {
      expect Thousandths.read(text.strip_suffix("%") else "")?.units == share
    }
  }
}

test "every target reads back as its field shows it" {
  for share in 0..=100_000 { expect targets.read(target_number(share)) == share }
}
