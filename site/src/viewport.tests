import ./rules/span { day, hour }

const year = Span { from: 0, to: 365 * day }

fn showing(seconds: Int) -> Viewport { Viewport.of(Span { from: 0, to: seconds }) }

expect [365 * day, 31 * day, day, 4 * hour, hour].map(it => showing(it).scale())
  == [:months, :days, :hours, :five_minutes, :minutes]

test "zooming keeps the time under the pointer still" {
  expect showing(8000).zoomed(2.0, 0.25, year).span() == Span { from: 1000, to: 5000 }
}

test "zooming past the closest view doesn't slide it" {
  expect showing(600).zoomed(4.0, 0.9, year) == showing(600)
}

type Move = zoom(doublings: i8, position: u8) | pan(tenths: i8)

test "no gestures can lose the history" (moves: List<Move>) {
  var view = Viewport.of(year)
  for move in moves {
    view = match move {
      :zoom(doublings, position) =>
        view.zoomed(2.0.pow(F64(doublings)), F64(position) / 255.0, year)
      :pan(tenths) => view.panned(F64(tenths) / 10.0, year)
    }

    expect view.span().joined(year) == year and view.length >= 600.0
  }
}
