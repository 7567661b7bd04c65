type Second = Int where 0 <= it <= 20
type Level = Int where 0 <= it <= 2

fn track_of(settings: [(Second, Level)]) -> Track<Int> {
  var track = constant(0)
  for (start, level) in settings { track.set_from(start, level) }
  track
}

test "pieces cover a span in order, and neighbors differ" (settings: List<(Second, Level)>) {
  track = track_of(settings)
  pieces = track.pieces(Span { from: 2, to: 18 })
  seconds = pieces.flat_map(piece => List.filled(piece.span.length(), piece.value))
  expect seconds == List.filled_by(16, i => track.at(2 + i))
  for i in 1..pieces.size { expect pieces[i - 1].value != pieces[i].value }
}

test "the spans of a value are cut to fit" {
  track = track_of([(1, 1), (4, 0), (6, 1), (8, 1), (12, 2)])
  spans = track.spans_of(1, Span { from: 2, to: 10 })
  expect spans == [Span { from: 2, to: 4 }, Span { from: 6, to: 10 }]
}
