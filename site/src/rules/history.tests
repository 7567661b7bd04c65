fn checked_at(times: [u16]) -> Location {
  Location("Oslo", times.map(at => Probe { at, has_failed: false }))
}

expect checked_at([0, 60, 360, 660, 9000]).usual_interval() == 300

test "repeating checks doesn't change their usual interval" (times: List<u16>) {
  expect checked_at(times + times).usual_interval() == checked_at(times).usual_interval()
}
