type Second = Int where 0 <= it <= 20
type Level = Int where 0 <= it <= 2

fn track_of(settings: [(Second, Level)]) -> Track<Int> {
  var track = constant(0)
  for (start, level) in settings { track.set_from(start, level) }
  track
}

test "a value's spans hold just its seconds, and never touch" (
  settings: List<(Second, Level)>,
  level: Level,
) {
  track = track_of(settings)
  spans = track.spans_of(level, Span { from: 2, to: 18 })
  for second in 2..18 {
    expect spans.any(span => span.has(second)) == (track.at(second) == level)
  }

  for i in 1..spans.size { expect spans[i - 1].to < spans[i].from }
}

test "the spans of a value are cut to fit" {
  track = track_of([(1, 1), (4, 0), (6, 1), (8, 1), (12, 2)])
  spans = track.spans_of(1, Span { from: 2, to: 10 })
  expect spans == [Span { from: 2, to: 4 }, Span { from: 6, to: 10 }]
}
